# Notes

## Rules that must always hold
1. Every unit is in one group, and every group has exactly the size that I asked for.
2. I get the first draw that passes every tier, and never one that was picked from several. If my budget runs out I get no assignment, and never the best of the failures.
3. The thresholds are fixed before my real draw begins, and nothing in that draw changes them.
4. A constant or redundant measurement is named, and has no effect on which draws pass, so my trial is the same as if I had left it out. It's redundant if earlier ones explain it to within one thousandth of its standard deviation. A copy or a total stays redundant when some of its own values are blank, so long as enough are known.
5. Comparison draws meet the same sizes and thresholds as my real draw, and asking for them doesn't change it.
6. If the limits nearly always put two units together, I'm told, or else I'm warned that the comparison draws are too few to tell. This doesn't cover a pair whose share the group sizes, strata and luck could explain, since a warning on every uneven design would teach me to ignore warnings. It still covers every pair that was never apart in the comparison draws.
7. If the limits leave a unit no chance of some group, I'm warned.
8. If I get no warning, the comparison draws hold at least `least_distinct` different splits. Two draws are the same split if they put the same units together, whichever group each set of units gets.
9. In every draw, each stratum has its share of each group, rounded down or up. Its share is its size times the group's, divided by the roster's. That goes for pilot, real, comparison and replayed draws, and the design accepts no assignment that breaks it.
10. Before the limits apply, every unit's chance of a group is that group's size divided by the roster's, whatever its stratum.
11. One stratum for the whole roster gives the same trial as none.
12. Seeds that I've published replay the same trial, in later versions too.
13. Every blank is listed, exactly once, and nothing else is.
14. Each of README.md's examples can be released from a new project, with no proofs of its own.
15. A unit is reported as fixed or shut out by the `nearly_always` that I gave, with the allowance for luck that's under Warnings below.

## Other rules
### What's refused
- There have to be two or more groups, of at least one unit each, whose sizes add up to the roster. A roster with no units is refused for its group sizes.
- Ids and measurement names have to be unique, compared exactly.
- An infinite value is refused even in a measurement that's in no tier.
- If several measurements are all blank, or several units lack a stratum, the refusal names the first in the roster's order.
- Strata are never refused for their sizes.
- A tier needs at least one measurement and a `keep` above 0 and at most 1. A measurement may be listed only once in all the tiers.
- A pilot is refused unless about 10 of its draws should pass every tier. The refusal says how many are needed.
- `nearly_always` has to be above 0.5 and at most 1.

### Measurements and thresholds
- A measurement is constant if its known values are all within 32 steps of a float of each other, which is about 14 digits. So one that only one unit has is constant.
- Earlier measurements are those that the tiers list first and use. One that was set aside explains nothing, so a call's length is still used after its start and its end.
- No tiers at all gives plain randomization. A tier whose measurements were all set aside passes every draw, and gets `idle_tier` if its `keep` is below 1.
- A threshold is the distance of the last pilot draw that's kept, with 1e-9 added to its square root so that rounding can't split a tie.

### Draws and strata
- The pilot, the real draw and the comparison draws use separate random numbers, even if they're given one seed.
- Comparison draws may repeat each other or the real assignment. They say which group each unit gets, so two that only swap equal groups are different draws of one split.
- A draw treats strata of equal size alike, and also equal groups, and the units of one stratum.
- Which measurements are set aside is worked out over the whole roster, and strata affect it only through what a blank counts as. `limit.distance` also measures an assignment that breaks the strata.
- `small_strata` is in order of first appearance in the roster.

### Warnings
- Running out of the comparison draws' budget doesn't withhold the assignment, since throwing away a fair one would invite a second try.
- Pairs that are nearly always apart aren't reported, since splitting up the largest units is what the limits are for.
- A loose tier before a strict one gets no warning, though it can leave the strict one little to balance.
- `few_assignments` is given only if the draws keep repeating, which means that the splits number at most half the draws. Groups that all hold one unit have just one split.
- A pair or a unit is reported only if, with no limits, luck would take any of them that far at most 1% of the time. With two or more strata, every pair gets the same allowance, which is for two units that choose their groups independently.
- Comparison draws are too few to judge if there are under twice `least_distinct`, or if even a pair that was never apart, or a unit that always or never got a group, wouldn't be reported. Groups of one size count together for never.

### Later versions
- A program that lists every refusal or warning, or every field of a record, may need an edit when one is added.
