// The thresholds that `freeze` sets, and what it refuses, as a caller sees them.

import rerandomize { Comparing, Roster, Tier, Unit, freeze }
import ../inner/samples { roster_of, stores }
import ../inner/textbook
import ./helpers { no_comparisons, trial_of, two_tiers }

test "thresholds on a large roster are the chi-squared quantiles" {
  design = freeze(stores(120, 1), [60, 60], two_tiers, pilot_seed: 2)

  // These are the 20% point for one degree of freedom, and the median for two.
  expect design.limits[0].threshold.is_near(0.0642, 0.008)
  expect design.limits[1].threshold.is_near(1.386, 0.15)
  expect design.limits.map(limit => limit.kept) == [0.2, 0.5]
}

test "draws that tie at a threshold are all kept" {
  // Of the 70 assignments, 36 put two of the four towns in each group.
  roster = roster_of([("town", [0.1, 0.1, 0.1, 0.1, 0.7, 0.7, 0.7, 0.7])])
  design = freeze(roster, [4, 4], [Tier { measurements: ["town"], keep: 0.05 }], 3)
  expect design.limits[0].kept.is_near(36.0 / 70.0, 0.02)
}

test "a limit measures only an assignment with its design's sizes" {
  roster = stores(6, 1)
  limit = freeze(roster, [3, 3], two_tiers, 2, pilot_draws: 100).limits[0]
  expected = textbook.distance(roster, 1, [0, 1, 1, 0, 0, 1], [3, 3])
  expect limit.distance([0, 1, 1, 0, 0, 1], [3, 3]).is_near(expected, 1e-12)

  expect limit.distance([0, 1, 1, 1, 1, 1], [1, 5]) fails :other_sizes
  expect limit.distance([0, 1, 1, 0, 0, 1], [1, 5]) fails :other_sizes
  expect limit.distance([0, 1, 1, 0, 0, 1], [3, 3, 0]) fails :other_sizes
  expect limit.distance([0, 1, 1, 1, 1, 1], [3, 3]) fails :not_an_assignment
  expect limit.distance([0, 0, 0, 0, 0, 0], [3, 3]) fails :not_an_assignment
  expect limit.distance([0, 1, 1, 0, 0, 2], [3, 3]) fails :not_an_assignment
  expect limit.distance([0, 1, 1, 0, 0], [3, 3]) fails :not_an_assignment
  expect limit.distance([], [3, 3]) fails :not_an_assignment
}

type Cell = F64 where it.is_finite()

test "on any finite values, some draw passes and every measurement is accounted for" (
  rows: [[Cell; 3]; 5],
  seed: u64,
) {
  units = List.filled_by(5, at => Unit { id: "u{at}", values: rows[at].map(cell => F64(cell)) })
  roster = Roster { measurements: ["sales", "area", "staff"], units }
  design = freeze(roster, [2, 3], two_tiers, seed, pilot_draws: 100)

  used = design.limits.flat_map(limit => limit.measurements)
  expect (used + design.set_aside.map(each => each.measurement)).sorted()
    == ["area", "sales", "staff"]

  trial = trial_of(design.draw(seed, budget: 1000, comparing: no_comparisons))
  expect trial.distances.all(distance => distance.is_finite() and distance >= 0.0)
}

test "the extremes of a float are measured like any other values" {
  values = [F64.max_value(), -F64.max_value(), 5e-324, 0.0, F64.max_value(), -F64.max_value()]
  roster = roster_of([("huge", values), ("tiny", [5e-324, 0.0, 0.0, 0.0, 0.0, 5e-324])])
  design = freeze(roster, [2, 4], [Tier { measurements: ["huge", "tiny"], keep: 0.5 }], 1, 100)
  expect design.set_aside.is_empty()

  same = roster_of([
    ("huge", [1.0, -1.0, 0.0, 0.0, 1.0, -1.0]),
    ("tiny", [1.0, 0.0, 0.0, 0.0, 0.0, 1.0]),
  ])
  expected = textbook.distance(same, 2, [0, 1, 1, 1, 0, 1], [2, 4])
  expect design.limits[0].distance([0, 1, 1, 1, 0, 1], [2, 4]).is_near(expected, 1e-12)
}

test "the defaults are those that README.md gives" {
  expect Comparing {}
    == Comparing { draws: 1000, budget: 10_000_000, nearly_always: 0.9, least_distinct: 100 }

  roster = stores(4, 1)
  expect freeze(roster, [2, 2], [Tier { measurements: ["sales"], keep: 1e-3 }], 1) succeeds
  expect freeze(
    roster,
    [2, 2],
    [Tier { measurements: ["sales"], keep: 0.9999e-3 }],
    1,
  ) fails :pilot_too_small(10_001)
}

test "a pilot that's too small for its limits is refused" {
  roster = stores(10, 1)
  expect freeze(roster, [5, 5], two_tiers, 1, pilot_draws: each(0, 99)) fails :pilot_too_small(100)
  expect freeze(roster, [5, 5], two_tiers, 1, pilot_draws: 100) succeeds

  // The number that's needed is 10 / keep, to the nearest draw.
  for (keep, needed) in [(0.3, 33), (0.15, 67)] {
    expect freeze(
      roster,
      [5, 5],
      [Tier { measurements: ["sales"], keep }],
      1,
      pilot_draws: 10,
    ) fails :pilot_too_small(needed)
  }

  tiny = [Tier { measurements: ["sales"], keep: 1e-300 }]
  expect freeze(roster, [5, 5], tiny, 1) fails :pilot_too_small(Int.max_value())
}

test "freeze checks the roster and the sizes" {
  expect freeze(stores(10, 1), [5, 4], two_tiers, 1) fails :sizes_do_not_match(10)
  expect freeze(roster_of([("x", [])]), [1, 1], [], 1) fails :sizes_do_not_match(0)

  infinite = roster_of([("x", [1.0, F64.infinity()])])
  expect freeze(infinite, [1, 1], [], 1) fails :not_finite("u1", "x")
}

test "an infinite value is refused even if no tier uses it" {
  roster = roster_of([("x", [1.0, 2.0]), ("y", [3.0, F64.infinity()])])
  expect freeze(roster, [1, 1], [Tier { measurements: ["x"], keep: 0.5 }], 1) fails :not_finite(
    "u1",
    "y",
  )
}
