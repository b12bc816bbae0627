# Notes

## Open questions
- Does the time have to grow in step with the roster for every design? I took it to mean designs like the 200,000 customers in equal groups. If one group has over about 80% of the roster, or `nearly_always` is much under 0.9, every pair is close to being reported, and I know of no way to skip most of them without risking a missed one (rule 7). So those still count every pair, and README.md gives their times.

## Rules that must always hold
1. Every unit is in one group, and every group has exactly the size that I asked for.
2. I get the first draw that passes every tier, and never one that was picked from several.
3. The thresholds are fixed before my real draw begins, and nothing in that draw changes them.
4. If my budget runs out I get no assignment, and never the best of the failures.
5. A constant or redundant measurement is named, and has no effect on which draws pass.
6. Comparison draws meet the same sizes and thresholds as my real draw, and asking for them doesn't change it.
7. If the limits nearly always put two units together, I'm told, or else I'm warned that the comparison draws are too few to tell. This doesn't cover a pair whose share the group sizes, strata and luck could explain, since a warning on every uneven design would teach me to ignore warnings. It still covers every pair that was never apart in the comparison draws.
8. If the limits leave a unit no chance of some group, I'm warned.
9. If I get no warning, the comparison draws hold at least `least_distinct` different splits. Two draws are the same split if they put the same units together, whichever group each set of units gets.
10. A measurement that earlier ones explain to within one thousandth of its standard deviation is named, and my trial is the same as if I had left it out.
11. In every draw, each stratum has its share of each group, rounded down or up. Its share is its size times the group's, divided by the roster's. That goes for pilot, real, comparison and replayed draws, and the design accepts no assignment that breaks it.
12. Before the limits apply, every unit's chance of a group is that group's size divided by the roster's, whatever its stratum.
13. With no strata, or one for the whole roster, my seeds give the same thresholds, assignment, comparison draws and warnings as they did before there were strata, apart from `crowded_tier`.
14. Every blank is listed, exactly once, and nothing else is.
15. A roster with no blanks gives the same thresholds, assignment, comparison draws, pairs and warnings as it did before there were blanks, apart from `crowded_tier`.
16. Each of README.md's examples can be released from a new project, with no proofs of its own.
17. A copy or a total stays redundant when some of its own values are blank, so long as enough are known, and my trial is the same as if I had left it out.

## Other rules
- The user's random numbers are two 64-bit seeds, one for the pilot and one for the real draw, so that both can be published and the draw replayed. The package has no randomness of its own.
- A balance limit is the share of draws that a tier keeps, out of those that passed the tiers before it. The pilot turns that share into a threshold on the distance.
- Only the real draw's budget withholds the assignment. Comparison draws have a budget of their own, and running out of that gives a warning, since throwing away a fair assignment would invite a second try.
- The warnings use the numbers that README.md lists, unless a caller changes them.
- Pairs that are nearly always apart aren't reported, since splitting up the largest units is what the limits are for.
- A loose tier before a strict one gets no warning, though it can leave the strict one little to balance. README.md says to put the strictest first.
- There have to be two or more groups, of at least one unit each, whose sizes add up to the roster.
- Ids and measurement names have to be unique, compared exactly. An infinite value is refused, even in a measurement that's in no tier, and so is a unit with the wrong number of values.
- A value that's "not a number" is a blank. In a tier's distance it counts as the mean of that measurement's known values in its unit's stratum, or over the whole roster if the stratum has none. A unit with blanks is assigned like any other, even if all its values are blank.
- The design lists the blanks by unit id and measurement, in the roster's order of units and then of measurements. That includes a measurement that's set aside or in no tier. A blank isn't a warning.
- A measurement that's blank for every unit is refused, even if it's in no tier, naming the first in the roster's order. A roster with no units is refused for its group sizes instead.
- A stratum is a name, compared exactly, and an empty one counts as none. If only some units have one, the design is refused, naming the first without. No strata are refused for their sizes.
- Which strata round up is drawn afresh in each draw. Strata of equal size are treated alike, and so are equal groups and the units of one stratum. Renaming a stratum changes no draw.
- Distances, and which measurements are set aside, are worked out over the whole roster, whatever the strata. `limit.distance` also measures an assignment that breaks them.
- A stratum is small if its share of some group is under one unit. The design names those, with no warning. They and a trial's strata are in order of first appearance in the roster.
- A tier needs at least one measurement and a `keep` above 0 and at most 1. A measurement may be listed only once in all the tiers.
- No tiers at all gives plain randomization. A `keep` of 1 gives an infinite threshold, and a tier whose measurements were all set aside passes every draw. If its `keep` is below 1, it still gets `idle_tier`.
- A pilot is refused unless about 10 of its draws should pass every tier. The refusal says how many are needed.
- A threshold is the distance of the last pilot draw that's kept, with 1e-9 added to its square root so that rounding can't split a tie.
- A measurement is constant if its known values are all within 32 steps of a float of each other, which is about 14 digits. So one that only one unit has is constant.
- Earlier measurements are those that the tiers list first and use. One that was set aside explains nothing, so a call's length is still used after its start and its end.
- The pilot, the real draw and the comparison draws use separate random numbers, even if they're given one seed.
- Comparison draws may repeat each other or the real assignment. They say which group each unit gets, so two that only swap equal groups are different draws of one split.
- `few_assignments` is given only if the draws keep repeating, which means that the splits number at most half the draws. Groups that all hold one unit have just one split.
- A pair or a unit is reported only if, with no limits, luck would take any of them that far at most 1% of the time. With two or more strata, every pair gets the same allowance, which is for two units that choose their groups independently. Strata put no pair together more often than that.
- Comparison draws are too few to judge if there are under twice `least_distinct`, or if even a pair that was never apart, or a unit that always or never got a group, wouldn't be reported. Groups of one size count together for never.
- `nearly_always` has to be above 0.5 and at most 1.
- A program that lists every refusal or warning, or every field of a record, may need an edit when one is added.
