# rerandomize

This package randomizes a known roster into groups, and redraws until the groups balance. It's for trials on stores, clinics, customers or any other units that you can list before you start.

One unlucky draw can put all the largest stores in the same half of a trial. So you fix limits on the imbalance in advance, and the package takes the first draw that passes them. It warns you if your limits leave too little to chance. The method is Morgan and Rubin's rerandomization, with tiers.

## Running a trial
Make a project, and add the package to it.

```sh
stet new my_trial tool empty
cd my_trial
stet add PATH/TO/THIS/FOLDER trials/rerandomize
```

Save this as src/main.stet, and run it with `stet run`. The other examples on this page run in the same way.

```stet
import trials/rerandomize { Roster, Tier, Unit }

fn main() {
  units = List.filled_by(40, n => Unit { id: "store {n}", values: [F64(n * n), F64(n % 7)] })
  roster = Roster { measurements: ["sales", "staff"], units }

  // Keep the best-balanced 10% of draws on sales, and the better half of those on staff.
  tiers = [Tier { measurements: ["sales"], keep: 0.1 }, Tier { measurements: ["staff"], keep: 0.5 }]
  design = rerandomize.freeze(roster, [20, 20], tiers, pilot_seed: 1)
  for each in design.set_aside { Console.print("set aside: {each}") }

  // In a real trial, use a seed that nobody could know when the design was frozen, and draw once.
  trial = match design.draw(seed: 2) {
    :assigned(trial) => trial
    :warned(trial) => {
      for warning in trial.comparison.warnings { Console.print("warning: {warning}") }
      trial
    }
    :exhausted => {
      Console.print("no draw passed")
      return
    }
  }

  for ids in trial.members { Console.print(ids.join(", ")) }
}
```

It sets nothing aside and has no warnings, so it prints just the two groups.

```text
store 1, store 2, store 5, store 7, store 9, store 10, store 15, store 16, store 18, store 22, store 24, store 25, store 26, store 27, store 28, store 30, store 31, store 33, store 34, store 37
store 0, store 3, store 4, store 6, store 8, store 11, store 12, store 13, store 14, store 17, store 19, store 20, store 21, store 23, store 29, store 32, store 35, store 36, store 38, store 39
```

A trial has five steps.
1. **List the roster.** Each unit has an id, and a value for each measurement that you want balanced.
2. **Freeze the design.** Give `freeze` the group sizes and your tiers. A tier names some measurements, and the share of draws to `keep`, which are those best balanced on them. Put the most important tier first, and give it the strictest limit. `freeze` makes pilot draws to turn each share into a threshold, and nothing changes the thresholds afterward. It sets aside, and names, any measurement that's constant, redundant or in no tier.
3. **Check the limits.** `design.compare(seed)` makes comparison draws, which are other assignments that pass, and returns any warnings about them. It doesn't make the real draw, so you can still loosen the limits and freeze again. The example skips this step, and demo/main.stet shows it. Run that from this folder with `stet run demo/main.stet`.
4. **Draw once.** `design.draw(seed)` returns the first draw that passes every tier. The outcome is `:assigned`, or `:warned` if its comparison draws have warnings. If no draw within the budget passes, it's `:exhausted`, and there's no assignment.
5. **Analyze the results** with a randomization test over `trial.comparison.draws`, since an ordinary t-test doesn't know about the limits.

The package uses no files, clock or randomness of its own. The same roster, in the same order, with the same two 64-bit seeds, gives the same trial. So you can publish the seeds, and anyone can replay it.

### The calls
| Call | What it does |
|-|-|
| `freeze(roster, sizes, tiers, pilot_seed, pilot_draws = 10_000)` | It returns a `Design` with its `limits`, `set_aside`, `small_strata` and `blanks`. Bad input fails with a `Problem`. |
| `design.compare(seed, comparing)` | It returns the comparison `draws`, the pairs that nearly always land `together`, and the `warnings`. |
| `design.draw(seed, budget = 1_000_000, comparing)` | It returns `:assigned(trial)` or `:warned(trial)`, or `:exhausted` if none of `budget` draws passed. |
| `design.candidate(seed, number)` | It replays any of a seed's draws, for an audit. |
| `design.accepts(groups)` | It says whether an assignment has the sizes, respects the strata and passes every tier. |
| `limit.distance(groups, sizes)` | It measures any assignment on one tier. It fails with a `Mismatch` unless `sizes` are the design's and `groups` has exactly those sizes. |

A `Trial` has each unit's group in `groups`, each group's ids in `members`, and each stratum's `name` and `counts` in `strata`. It also has its `distances` on the tiers, the number of draws `rejected` before it, and its `comparison`. Groups, tiers and draws count from 0.

You can leave `comparing` out. Its default is `Comparing { draws: 1000, budget: 10_000_000, nearly_always: 0.9, least_distinct: 100 }`.

### The warnings
A warned trial still passes every tier. The numbers in this table come from the default `Comparing`.

| Warning | When it's given |
|-|-|
| `joined_pairs` | Some pair shares a group in 90% of the comparison draws or more. `together` lists those pairs. |
| `fixed_unit` | A unit gets the same group in 90% of the comparison draws or more. |
| `shut_out` | There are three or more groups, and a unit gets a group of some size in 10% of the comparison draws or fewer. Equal groups count together, since the limits treat them alike. |
| `few_assignments` | The comparison draws keep repeating fewer than 100 different splits, and the warning says how many. Draws that put the same units together are one split, so swaps of equal groups count as one. |
| `too_few_comparisons` | The comparison draws ran out of their own budget, or they're too few to judge the four warnings above. |
| `idle_tier` | A tier with a `keep` below 1 rejected no pilot draw. |
| `crowded_tier` | The measurements in use, in all tiers, number one fewer than the units. The last tier that uses any then keeps the draws that are worst on the earlier ones, so list fewer. That tier is named, unless it keeps 1 or is idle. |

### Strata
If a trial is run by region, by clinic or in matched pairs, name each unit's stratum. Every draw then shares each stratum fairly between the groups.

```stet
import trials/rerandomize { Roster, Tier, Unit }

fn main() {
  regions = ["North", "South", "East", "West", "Coast"]
  units =
    List.filled_by(48, n => Unit { id: "store {n}", values: [F64(n * n)], stratum: regions[n % 5] })
  roster = Roster { measurements: ["sales"], units }

  // The sizes are still for the whole roster, and the limit is all spent on sales.
  design = rerandomize.freeze(roster, [24, 24], [Tier { measurements: ["sales"], keep: 0.1 }], 1)
  for name in design.small_strata { Console.print("is {name} misspelled?") }

  match design.draw(seed: 2) {
    :assigned(trial) => {
      for stratum in trial.strata { Console.print("{stratum.name}: {stratum.counts}") }
    }
    :warned(trial) => Console.print("warnings: {trial.comparison.warnings}")
    :exhausted => Console.print("no draw passed")
  }
}
```

```text
North: [5, 5]
South: [5, 5]
East: [5, 5]
West: [5, 4]
Coast: [4, 5]
```

A stratum's share of a group is its size times the group's size, divided by the roster's. It gets that many units, rounded down or up, so here a region of 9 is split 4 and 5 or 5 and 4. Which strata round up is drawn afresh in each draw, so before the limits apply every unit has the same chance of a group.

Use a stratum for a category that has to be split exactly, since it costs no draws. Use a measurement for a quantity such as sales, or for a category that only has to be roughly even, or that would cut the strata too fine.

### Blanks
If you don't know a value, give `F64.nan()`, which is "not a number". Don't type 0, which would be balanced as if it were real.

```stet
import trials/rerandomize { Roster, Tier, Unit }

fn main() {
  var units = List.filled_by(48, n => Unit { id: "store {n}", values: [F64(100 + n * n)] })
  units[4].values[0] = F64.nan()  // This store is new, and has no sales for last year.
  roster = Roster { measurements: ["sales"], units }

  design = rerandomize.freeze(roster, [24, 24], [Tier { measurements: ["sales"], keep: 0.1 }], 1)
  for blank in design.blanks { Console.print("find {blank.measurement} for {blank.unit}") }
}
```

```text
find sales for store 4
```

A blank counts as the mean of that measurement's known values in its unit's stratum, so in a matched pair it counts as the partner's value. With no strata, or if its stratum has no known value, it counts as their mean over the whole roster. A blank isn't a warning, so read `design.blanks` before you draw, and freeze again if you fill any in.

## What's proved, and what's only tested
### Proved
These hold for every call that returns.
- **The sizes are exact.** In the assignment and each comparison draw, every unit has one group, and each group has the size that was asked for. `members` agrees with `groups`.
- **The strata are respected.** The design's strata are those that the roster names, each with just its own units, in order of first appearance. `trial.strata` has their true counts. `accepts` is true exactly when an assignment has the sizes, gives each stratum its shares rounded down or up, and passes every tier. It's true of the assignment and of each comparison draw.
- **You get the first draw that passes.** The assignment is the first of its seed's draws whose distance is within every tier's threshold, whatever the comparison settings. The outcome is `:exhausted` exactly when no draw within the budget passes. Giving no budget is the same as giving 1,000,000.
- **Each threshold comes from the pilot draws that passed the earlier tiers.** It's the distance that keeps the share `keep` of them, to the nearest draw, plus a margin for ties. A `keep` of 1 gives an infinite threshold, and `kept` is the share that passed. This assumes that no distance is NaN, which is only tested, as is the size of the margin.
- **Each measurement is named exactly once,** either in its own tier's `limit.measurements` or in `set_aside`. It's called `in_no_tier` exactly when no tier lists it.
- **Every blank is listed exactly once.** `design.blanks` is in the roster's order, and has nothing else.
- **The comparison draws are the first that pass the same thresholds,** in order and with none skipped, from the seed's comparison stream. There are as many as were asked for, unless their budget ran out.
- **The search for pairs is exact.** `together` has every pair that shares a group in at least a cutoff number of the comparison draws, with its true share, and no other pair. The cutoff itself, which comes from `nearly_always` and an allowance for luck, is only tested.
- **The search for fixed and shut-out units is exact.** A unit gets `fixed_unit` or `shut_out`, with its true share, exactly when it gets a group, or misses the groups of one size, in at least a cutoff number of the comparison draws. With two groups it gets only `fixed_unit`. The cutoffs are those for the `nearly_always` that you gave, and none is below that share of the draws. It's only tested that they're no higher than that share and the allowance for luck need.
- **Some warnings are never missed.** Unless you get `too_few_comparisons`, a pair that was never apart in the comparison draws is reported, and so is a unit that never changed groups. If there's no warning, every unit got a group of each size in some comparison draw. `crowded_tier` is given exactly when its row in the table says, taking a tier to keep 1 if its threshold is infinite.
- **An `:assigned` trial has no warning and no reported pair.** It has all the comparison draws that were asked for, and they hold at least `least_distinct` different splits.
- **Bad input is refused.** `freeze` refuses every roster, list of sizes or list of tiers that breaks the rules on this page or in NOTES.md, and refuses others only with `pilot_too_small`. `limit.distance` fails exactly when it isn't given an assignment with the design's sizes.

The proofs leave three gaps.
- They take the distance and the shuffle as the code computes them, and don't show that a tier's distance comes from the values of the measurements that it names. So **it's only tested that the groups are really balanced, and that the draws are fair.**
- With strata, the group sizes and each stratum's shares are checked on every draw, and a draw that broke them would panic. It's only tested that none does.
- They don't rule out other panics. Indexes and sums that aren't proved are checked at run time, and so is the range of `nearly_always`.

The compiler keeps the thresholds frozen, since callers can only read them and `draw` can't change a `Design`. test/frozen.sh checks that a caller's attempts to change one are refused.

### Only tested
- **Balance.** The distance matches a textbook Mahalanobis distance that uses a covariance matrix. Some draw passes all the thresholds, and on a large roster they're the chi-squared quantiles. The variance that's left is what theory predicts.
- **Fairness.** Without strata, every passing assignment is equally likely. With strata, each unit's chance of a group is the group's share of the roster, no pair is together more often than two independent units, and a small design can draw every assignment that respects them.
- **Seeds.** Known seeds replay the same trial, and all 64 bits of a seed count. The pilot, real and comparison streams share no draws.
- **Strata.** One stratum gives the same trial as none, renaming strata changes no draw, and the right strata are called small.
- **Measurements.** The right ones are called constant or redundant, with or without blanks and on both sides of each limit, and they change no trial.
- **Blanks.** A blank counts as its stratum's mean or the roster's, and gives no warning. With one value in five blank, the known values are still balanced.
- **Pairs.** Luck reaches a pair's cutoff at most 1% of the time, by the exact binomial distribution. `together` lists each pair once, in the roster's order.
- **Warnings.** A unit's cutoffs match a plain model for shares from 51% to 100%, with or without strata. Each warning about a unit comes once, and in order. `few_assignments` is given only when the splits are few, and carries their number. The right tiers are called idle, and a roomy design gets no warning.
- **Refusals.** Each refusal gives the right `Problem`, and the right pilots are refused as too small.
- **Time.** It grows about in step with the roster, as test/large_customers.stet and slow/growth.stet check.
- **Releasing.** A program that adds this package can be released. slow/release.sh releases each example on this page from a new project, and checks that it prints what's shown. It also tries each of the calls, and a caller with proofs of its own. `stet test` doesn't run it, so run it after changing a claim or an example.

## Finer points
### How balance is measured
A tier's distance is the squared Mahalanobis distance from each group's mean to the roster's, weighted by group size and added up. So scale doesn't matter, and correlated measurements don't count twice. A later tier measures only what the earlier ones don't explain. Distances are over the whole roster, and strata affect them only through what a blank counts as.

Each threshold keeps the share `keep` of the pilot draws that passed the earlier tiers. Draws that tie with it pass too, and `limit.kept` is the share that really did.

To balance a category that isn't the strata, give it one 0-or-1 measurement for each of its values. A yes-or-no measurement needs 0 for "no". With blanks for "no", its known values are all the same, so it's set aside as constant.

### What gets no warning
A design can have any of these faults and still give `:assigned`, so look for them yourself.
- **Ties can loosen a limit a great deal, and only `limit.kept` shows it.** If 3 of 48 stores have a 1 and the rest have a 0, a tier that should keep 0.01 keeps 0.76.
- **One outlier can leave the other units less balanced than no limits would,** since they're tilted to offset it. With uneven sizes, it can also halve its own chance of a group.
- **Many blanks favor draws that leave a group no known value.** Blanks count as the mean, so such a group looks perfectly balanced.
- **A measurement that's 0 apart from rounding is used, and takes part of its tier.** A total less its parts can be one, so leave it out.
- **Uneven sizes can hide a joined pair or a fixed unit.** They aren't reported if the group sizes, strata and luck explain them, as for most pairs when the sizes are 95 and 5. With those sizes a pair is reported only from 94.8% of 1000 comparison draws, and 200 draws can miss one at 98%. So ask for more draws if one group is much the largest.

### Which measurements are redundant
A measurement is redundant if a linear combination of those in use before it explains all but one thousandth of its standard deviation, as sales in cents usually do for sales in whole dollars. A coarser copy, whose rounding errors are over that limit, still counts as a measurement of its own. Leave it out, or those errors will be balanced as if they mattered. A real measurement can also be set aside, such as an end time beside a start time. When the difference is what matters, list the difference.

A measurement with blanks gets that test with its blanks filled in. It's also redundant if, on just the units where it's known, the earlier measurements in use explain it to within one thousandth of its standard deviation there. Their own blanks count as they do in the distance. This second test applies only if it's known for at least two more units than there are earlier measurements in use, since fewer leave no room for a misfit.

List the most complete copy first. A copy or a total that's known where an earlier copy or part is blank is usually used, as it tells something new. Part of the limit then goes to balancing the units with those blanks.

### More about strata
Either every unit has a stratum or none does. Names are compared exactly, and an empty one counts as none. A unit has just one stratum, so for two categories join their names, as in "North, large". Don't list the strata as measurements too, since there's little or nothing left of them to balance.

`design.small_strata` names the strata whose share of some group is under one unit, as a misspelled one's usually is. That isn't a warning, and it's expected for pairs in three groups.

Where shares are rounded, some assignments can be likelier than others. If more than 32 strata have one size, they're rounded in random batches, and some assignments that the design accepts may never be drawn. Comparison draws are made in the same way as the real one, so a randomization test over them allows for both.

### More about blanks
A unit with blanks is assigned like any other, even if all its values are blank. But a measurement that's blank for every unit is refused with `all_blank`, even if it's in no tier. An infinite value is refused too, and so is a unit with the wrong number of values.

`design.blanks` lists every blank by its `unit`'s id and its `measurement`, even one that's set aside or in no tier. It's in the roster's order of units, and within a unit in its order of measurements. It also shows a NaN that you didn't mean, such as one from 0 divided by 0.

### Time and memory
Most of the time goes to the comparison draws, and grows as the limits get stricter. With the defaults, 20 measurements and limits that keep 1% of draws, 200 units take a tenth of a second, 10,000 take 5 s and 90 MB, and 50,000 take 21 s and 440 MB. The times here are for a program made by `stet build` or `stet release`, since `stet run` doesn't optimize.

The time grows about in step with the roster. This table is for one measurement, two equal groups and a `keep` of 0.1.

| Units | 25,000 | 50,000 | 100,000 | 200,000 | 400,000 |
|-|-|-|-|-|-|
| `freeze` and `draw` | 2 s | 4 s | 8 s | 19 s, and 1.7 GB | 43 s |

Very uneven groups and a low `nearly_always` are slower. The search for pairs can usually rule most of them out without counting them. But if one group has over about 80% of the roster, or if you lower `nearly_always` much, it may count every pair, and its part of the time then grows with the square of the roster. Split 90% and 10%, 200,000 units take 70 s, or about twice that on a processor without AVX-512. Split 90%, 5% and 5%, 50,000 take 28 s, so 200,000 would take several minutes.

Strata add time. With 10,000 units in pairs, in two groups or three, a run takes two or three times as long as without strata. In 100 groups those pairs take about 15 times as long, and in 5,000 groups they take several minutes. Strata of many sizes are slow too. With 10,000 units in 8 groups, 500 such strata took about ten times as long as none.

Blanks add no time to the draws, and listing 900,000 of them adds about 70 MB. They do slow `freeze` if very many measurements have them, by 1 s for 100 measurements of 10,000 units.
