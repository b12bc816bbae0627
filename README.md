# rerandomize

Randomizes a known roster into groups, and redraws until the groups balance. One unlucky draw can put all the largest stores in the same half of a trial. This package fixes balance limits in advance, takes the first draw that passes them, and warns you if they leave too little to chance. The method is Morgan and Rubin's rerandomization, with tiers.

Add it with `stet add PATH/TO/THIS/FOLDER trials/rerandomize`. It uses no files, clock or randomness of its own, so the same roster, in the same order, with the same seeds, gives the same trial.

```stet
import trials/rerandomize { Roster, Tier, Unit }

fn main() {
  units = List.filled_by(40, n => Unit { id: "store {n}", values: [F64(n * n), F64(n % 7)] })
  roster = Roster { measurements: ["sales", "staff"], units }

  // Keep the best-balanced 10% of draws on sales, and the better half of those on staff.
  tiers = [Tier { measurements: ["sales"], keep: 0.1 }, Tier { measurements: ["staff"], keep: 0.5 }]
  design = rerandomize.freeze(roster, [20, 20], tiers, pilot_seed: 1)
  for each in design.set_aside { Console.print("set aside: {each}") }

  // In a real trial, use a seed that nobody could know when the design was frozen, and draw once.
  trial = match design.draw(seed: 2) {
    :assigned(trial) => trial
    :warned(trial) => {
      for warning in trial.comparison.warnings { Console.print("warning: {warning}") }
      trial
    }
    :exhausted => {
      Console.print("no draw passed")
      return
    }
  }

  for ids in trial.members { Console.print(ids.join(", ")) }
}
```

demo/main.stet is a longer example, which tries strict limits and backs off. Build it with `stet build demo/main.stet -o tmp/demo`.

## Strata
If a trial is run by region, by clinic or in matched pairs, name each unit's stratum, and every draw will share each stratum fairly between the groups.

```stet
import trials/rerandomize { Roster, Tier, Unit }

fn main() {
  regions = ["North", "South", "East", "West", "Coast"]
  units =
    List.filled_by(48, n => Unit { id: "store {n}", values: [F64(n * n)], stratum: regions[n % 5] })
  roster = Roster { measurements: ["sales"], units }

  // The sizes are still for the whole roster, and the limit is all spent on sales.
  design = rerandomize.freeze(roster, [24, 24], [Tier { measurements: ["sales"], keep: 0.1 }], 1)
  for name in design.small_strata { Console.print("is {name} misspelled?") }

  match design.draw(seed: 2) {
    :assigned(trial) => {
      for stratum in trial.strata { Console.print("{stratum.name}: {stratum.counts}") }
    }
    :warned(trial) => Console.print("warnings: {trial.comparison.warnings}")
    :exhausted => Console.print("no draw passed")
  }
}
```

A stratum's share of a group is its size times the group's size, divided by the roster's. It gets that many units, rounded down or up, so here a region of 10 is split 5 and 5, and one of 9 is split 4 and 5 or 5 and 4. Which strata round up is drawn afresh in each draw, so before the limits apply every unit has the same chance of a group. Names are compared exactly, an empty one counts as none, and either every unit has one or none does. `design.small_strata` names those whose share of some group is under one unit. That's no warning, and it's expected for pairs in three groups.

**Use a stratum** for a category that has to be split exactly. It costs no draws. A unit has just one, so for two categories join their names, as in "North, large". **Use a measurement** for a quantity such as sales, or for a category that only has to be roughly even, or that would cut the strata too fine. Don't list the strata as measurements too, since there's little or nothing left of them to balance.

Where shares are rounded, some assignments can be likelier than others. If more than 32 strata have one size, they're rounded in random batches, and some assignments that the design accepts may never be drawn. Comparison draws are made in the same way as the real one, so a randomization test over them allows for both.

## Blanks
If you don't know a value, give `F64.nan()`, which is "not a number". Don't type 0, which would be balanced as if it were real.

```stet
import trials/rerandomize { Roster, Tier, Unit }

fn main() {
  var units = List.filled_by(48, n => Unit { id: "store {n}", values: [F64(100 + n * n)] })
  units[4].values[0] = F64.nan()  // This store is new, and has no sales for last year.
  roster = Roster { measurements: ["sales"], units }

  design = rerandomize.freeze(roster, [24, 24], [Tier { measurements: ["sales"], keep: 0.1 }], 1)
  for blank in design.blanks { Console.print("find {blank.measurement} for {blank.unit}") }
}
```

In a tier's distance, a blank counts as the mean of that measurement's known values in its unit's stratum, so in a matched pair it counts as the partner's value. With no strata, or if its stratum has no known value, it counts as their mean over the whole roster. A unit with blanks is assigned like any other, even if all its values are blank.

`design.blanks` lists every blank by its `unit`'s id and its `measurement`, even one that's in no tier. It's in the roster's order of units, and within a unit in its order of measurements. A blank isn't a warning, so read the list before you draw, and freeze again if you fill any in. It also shows a NaN that you didn't mean, such as one from 0 divided by 0.

A measurement that's blank for every unit is refused with `all_blank`, even if it's in no tier. An infinite value is refused too, and so is a unit with the wrong number of values.

## The calls
| Call | What it does |
|-|-|
| `freeze(roster, sizes, tiers, pilot_seed, pilot_draws = 10_000)` | Makes the pilot draws, and returns a `Design` with its `limits`, `set_aside`, `small_strata` and `blanks`. Bad input fails with a `Problem` |
| `design.compare(seed, comparing)` | Returns comparison draws, the pairs that nearly always land `together`, and `warnings`, without making the real draw. Call it while you can still change the limits |
| `design.draw(seed, budget = 1_000_000, comparing)` | Returns `:assigned(trial)`, `:warned(trial)` if its comparison has warnings, or `:exhausted` if none of `budget` draws passed |
| `design.candidate(seed, number)`, `design.accepts(groups)` | Replay any draw and judge it, for an audit. An assignment that breaks the strata isn't accepted |
| `limit.distance(groups, sizes)` | Measures any assignment on one tier. It fails with a `Mismatch` unless `sizes` are the design's and `groups` has exactly those sizes |

A `Trial` has each unit's group in `groups`, each group's ids in `members`, each stratum's `name` and `counts` in `strata`, its `distances`, the number of draws `rejected` before it, and its `comparison`. Groups, tiers and draws count from 0. To analyze the trial, run a randomization test over `trial.comparison.draws`, since an ordinary t-test doesn't know about the limits.

## How balance is measured
A tier's distance is the squared Mahalanobis distance from each group's mean to the roster's, weighted by group size and added up. So scale doesn't matter, and correlated measurements don't count twice. A later tier measures only what the earlier ones don't explain, so put the most important tier, with the strictest limit, first.

Each threshold keeps the share `keep` of the pilot draws that passed the earlier tiers. Draws that tie with it pass too, and `limit.kept` is the share that really did. Distances are over the whole roster, whatever the strata. Give a category that isn't the strata one 0-or-1 measurement for each of its values.

A measurement is set aside, and named, if it's constant, redundant or in no tier. It's redundant if a linear combination of those in use before it explains all but one thousandth of its standard deviation, as sales in cents usually do for sales in whole dollars.
- A coarser copy, whose rounding errors are over that limit, still counts as a measurement of its own. Leave it out, or those errors will be balanced as if they mattered.
- A real measurement can be set aside too, such as an end time beside a start time. When the difference is what matters, list the difference.

A measurement with blanks gets that test with its blanks filled in. It's also redundant if, on just the units where it's known, the earlier measurements in use explain it to within one thousandth of its standard deviation there. Their own blanks count as they do in the distance. This second test applies only if it's known for at least two more units than there are earlier measurements in use, since fewer leave no room for a misfit.
- List the most complete copy first. A copy or a total that's known where an earlier copy or part is blank is usually used, as it tells something new, and part of the limit then goes to balancing the units with those blanks.

## Warnings
The numbers here are the defaults of `Comparing { draws: 1000, budget: 10_000_000, nearly_always: 0.9, least_distinct: 100 }`.

| Warning | When |
|-|-|
| `joined_pairs` | Some pair shares a group in 90% of the comparison draws or more. `together` lists them |
| `fixed_unit` | A unit gets the same group in 90% of them or more |
| `shut_out` | With three or more groups, a unit gets a group of some size in 10% of them or fewer. Equal groups count together, since the limits treat them alike |
| `few_assignments` | They keep repeating fewer than 100 different splits, and the warning says how many. Draws that put the same units together are one split, so swaps of equal groups count as one |
| `too_few_comparisons` | Their budget ran out, or there are too few to judge the four above |
| `idle_tier` | A tier with a `keep` below 1 rejected no pilot draw |
| `crowded_tier` | The measurements in use, in all tiers, number one fewer than the units. The last tier that uses any then keeps the draws that are worst on the earlier ones, so list fewer. It's named, unless it keeps 1 or is idle |

Pairs and units aren't reported if the group sizes, strata and luck explain them, as for most pairs when the sizes are 95 and 5. That can hide a real one, and with no warning: with those sizes a pair is reported only from 94.8% of 1000 comparison draws, and 200 draws can miss one at 98%. So ask for more draws if one group is much the largest.

## What's proved, and what's tested
Proved, for every call that returns:
- **Sizes.** In the assignment and each comparison draw, every unit has one group, and each group has exactly the size that was asked for. `members` agrees with `groups`.
- **Strata.** The design's strata are those that the roster names, each with just its own units, in order of first appearance. `trial.strata` has their true counts. `accepts` is true exactly when an assignment has the sizes, gives each stratum its shares rounded down or up, and passes every tier.
- **The draw.** The assignment is the first of its seed's draws whose distance is within every tier's threshold, whatever the comparison settings. The outcome is `:exhausted` exactly when no draw within the budget passes. Giving no budget is the same as giving 1,000,000.
- **Thresholds.** Each comes from the pilot draws that passed the earlier tiers. It's the distance that keeps the share `keep` of them, to the nearest draw, plus a margin for ties. A `keep` of 1 gives an infinite threshold, and `kept` is the share that passed. This assumes that no distance is NaN, which is only tested, as is the size of the margin.
- **Measurements.** Each is named exactly once, either in its own tier's `limit.measurements` or in `set_aside`. It's called `in_no_tier` exactly when no tier lists it. Telling whether it's constant or redundant is only tested.
- **Blanks.** `design.blanks` has every blank exactly once, in the roster's order, and nothing else. What a blank counts as is only tested.
- **Comparison draws.** They're the first that pass the same thresholds, in order and with none skipped, from the seed's comparison stream. There are as many as were asked for, unless their budget ran out.
- **Pairs.** `together` has every pair that shares a group in at least a cutoff number of the comparison draws, with its true share, and no other pair. The cutoff, which comes from `nearly_always` and the allowance for luck, is only tested.
- **Warnings.** Unless you get `too_few_comparisons`, a pair that was never apart in the comparison draws is reported, and so is a unit that never changed groups. If there's no warning, every unit got a group of each size in some comparison draw. `crowded_tier` is given exactly when its row above says, taking a tier to keep 1 if its threshold is infinite. An `:assigned` trial has no warning and no reported pair. It has all the comparison draws that were asked for, and they hold at least `least_distinct` different splits.
- **Refusals.** `freeze` refuses every roster, list of sizes or list of tiers that breaks the rules in NOTES.md, and refuses others only with `pilot_too_small`. Which pilots it refuses as too small is only tested. `limit.distance` fails exactly when it isn't given an assignment with the design's sizes.

These proofs share three gaps:
- **That the groups are really balanced, and the draws fair, is only tested.** The proofs take the distance and the shuffle as the code computes them. They don't show that a tier's distance comes from the values of the measurements that it names.
- **With strata, the group sizes and each stratum's shares are checked on every draw,** and a draw that broke them would panic. That none does is only tested.
- **They don't rule out other panics.** Indexes and sums that aren't proved are checked at run time, and so is the range of `nearly_always`.

The compiler keeps the thresholds frozen: callers can only read them, and `draw` can't change a `Design`. test/frozen.sh checks that a caller's attempts to change one are refused.

Only tested:
- That a program which adds this package can be released. slow/release.sh tries each example here, and each of the calls, from a new project. `stet test` doesn't run it, so run it after changing a claim.
- That the distance is the Mahalanobis distance, against a textbook version with a covariance matrix.
- That a blank counts as its stratum's mean or the roster's, gives no warning, and leaves the known values balanced. That a roster with no blanks gives the trial it always did is tested by replaying known seeds.
- That some draw passes all the thresholds, and that they're the chi-squared quantiles on a large roster.
- Which measurements are constant or redundant, with or without blanks, on both sides of each limit, and that they change no trial.
- That with strata, each unit's chance of a group is the group's share of the roster, no pair is together more often than two independent units, and a small design can draw every assignment that respects them.
- That one stratum gives the same trial as none, that renaming strata changes no draw, and which strata are small.
- That without strata every passing assignment is equally likely, and the variance that's left is what theory predicts.
- That the pilot, real and comparison streams share no draws, that all 64 bits of a seed count, and that known seeds replay the same trial.
- That luck reaches a pair's cutoff at most 1% of the time, against the exact binomial distribution.
- Which units are reported as nearly always in a group, or nearly never, and their shares. The proofs cover only always and never.
- That `few_assignments` is given only when splits are few, and carries their number. What's proved is that too few splits always get some warning.
- That `together` lists each pair once, in the roster's order.
- That the time grows about in step with the roster, by test/large_customers.stet and slow/growth.stet.
- That a roomy design gets no warnings, when a tier is idle, and which `Problem` each refusal gives.

## Time and memory
Most of the time goes to the comparison draws, and grows as the limits get stricter. With the defaults, 20 measurements and limits that keep 1% of draws, 200 units take a tenth of a second, 10,000 take 5 s and 90 MB, and 50,000 take 21 s and 440 MB. Blanks add no time to the draws, and listing 900,000 of them adds about 70 MB. They do slow `freeze` if very many measurements have them, by 1 s for 100 measurements of 10,000 units.

The time grows about in step with the roster. These are for one measurement, two equal groups and a `keep` of 0.1:

| Units | 25,000 | 50,000 | 100,000 | 200,000 | 400,000 |
|-|-|-|-|-|-|
| `freeze` and `draw` | 2 s | 4 s | 8 s | 19 s, and 1.7 GB | 43 s |

That's because the search for pairs can rule most of them out without counting them. It can't if one group has over about 80% of the roster, or if you lower `nearly_always` much, and then its part of the time grows with the square of the roster. Split 90% and 10%, 200,000 units take 70 s, or about twice that on a processor without AVX-512. Split 90%, 5% and 5%, 50,000 take 28 s, so 200,000 would take several minutes.

With 10,000 units in pairs, in two groups or three, a run takes two or three times as long as without strata. Strata cost more when groups are many: in 100 groups those pairs take about 15 times as long, and in 5,000 groups several minutes.
