// Runs 30,000 customers through the built package, which is enough for it to search for pairs by
// panels, and checks that it finds the one pair that the limit joins.

import rerandomize { Pair, Roster, Tier, Unit }

fn main() {
  var units = List.filled_by(30_000, n => Unit { id: "customer {n}", values: [F64(n % 100)] })

  // It takes both of the others to offset the largest.
  units[7].values[0] = 2_000_000.0
  units[15_000].values[0] = 1_000_000.0
  units[29_999].values[0] = 1_000_000.0

  roster = Roster { measurements: ["spend"], units }
  tiers = [Tier { measurements: ["spend"], keep: 0.1 }]
  design = rerandomize.freeze(roster, [15_000, 15_000], tiers, pilot_seed: 1)
  :warned(trial) = design.draw(seed: 2) else panic("it has no warning, or no assignment")

  comparison = trial.comparison
  if trial.rejected != 2 { panic("{trial.rejected} draws were rejected") }
  if comparison.tried != 9874 { panic("comparing took {comparison.tried} tries") }
  if comparison.warnings != [:joined_pairs(1)] { panic("the warnings are {comparison.warnings}") }

  expected = Pair { first: "customer 15000", second: "customer 29999", share: 1.0 }
  if comparison.together != [expected] { panic("the pairs are {comparison.together}") }
}
