// Designs that leave few ways to split the roster, as a caller sees them.

import rerandomize { Comparing, Tier, Warning, freeze }
import ../inner/samples { roster_of, stores }
import ./helpers { trial_of }

test "limits that leave few splits are warned of" {
  // Just 36 assignments put two of the four towns in each group, and half are swaps of the rest.
  roster = roster_of([("town", [1.0, 1.0, 1.0, 1.0, 0.0, 0.0, 0.0, 0.0])])
  design = freeze(roster, [4, 4], [Tier { measurements: ["town"], keep: 0.1 }], 1)
  expect design.compare(2, Comparing { least_distinct: 19 }).warnings == [:few_assignments(18)]
  expect design.compare(2, Comparing { least_distinct: 18 }).warnings.is_empty()
}

test "six ways to split are warned of, though swapping the groups makes them 144 assignments" {
  roster = roster_of([("sales", [1.0, 4.0, 9.0, 16.0, 25.0, 36.0, 49.0, 64.0])])
  design = freeze(roster, [2, 2, 2, 2], [Tier { measurements: ["sales"], keep: 0.05 }], 1)
  outcome = design.draw(2)

  // Only the count ignores swaps. The draws say which group each unit gets.
  trial = trial_of(outcome)
  expect trial.rejected == 14 and trial.groups == [1, 0, 3, 2, 2, 1, 3, 0]
  expect trial.comparison.tried == 16_981 and Set.of(trial.comparison.draws).size == 144
  expect trial.comparison.draws[0] == [2, 1, 0, 3, 3, 2, 0, 1]
  expect trial.comparison.draws[999] == [2, 3, 1, 0, 0, 1, 3, 2]

  expect trial.comparison.warnings == [:few_assignments(6)]
  expect outcome is :warned(_)
}

test "swaps of equal groups are one split, wherever those groups come" {
  cases: List<(List<Int>, Int)> = [
    ([4, 4], 35),
    ([3, 5], 56),
    ([2, 1, 2], 15),
    ([1, 1, 1, 1, 1], 1),
  ]
  for (sizes, splits) in cases {
    expect freeze(stores(sizes.sum(), 1), sizes, [], 1).draw(2) is :warned(trial)
      and trial.comparison.warnings == [:few_assignments(splits)]
  }
}

test "four groups of two have 105 splits, which is just enough" {
  design = freeze(stores(8, 1), [2, 2, 2, 2], [], 1)
  expect design.draw(2) is :assigned(_)
  expect design.draw(2, comparing: Comparing { least_distinct: 105 }) is :assigned(_)
  expect design.draw(2, comparing: Comparing { least_distinct: 106 }) is :warned(trial)
    and trial.comparison.warnings == [:few_assignments(105)]
}

// Says of each pair of units whether they share a group, which is all that there is to a split.
fn pairs_together(groups: [Size]) -> List<Bool> {
  groups.flat_map(first => groups.map(second => first == second))
}

type SmallSize = Int where 1 <= it <= 3
type SmallSizes = List<SmallSize> where 2 <= it.size <= 4

test "the warning counts the ways that the draws put units together, whatever the sizes" (
  drawn: SmallSizes,
  seed: u64,
) {
  sizes = drawn.map(size => Int(size))
  tiers = [Tier { measurements: ["sales"], keep: 0.25 }]
  design = freeze(stores(sizes.sum(), seed), sizes, tiers, seed, pilot_draws: 100)
  draws = design.compare(seed, Comparing { draws: 100 }).draws
  splits = Set.of(draws.map(groups => pairs_together(groups))).size

  for least_distinct in [splits, splits + 1] {
    warnings = design.compare(seed, Comparing { draws: 100, least_distinct }).warnings
    expected: List<Warning> = if splits < least_distinct and splits <= 50 {
      [:few_assignments(splits)]
    } else {
      []
    }

    expect warnings.filter(warning => warning is :few_assignments(_)) == expected
    expect splits >= least_distinct or not warnings.is_empty()
  }
}
