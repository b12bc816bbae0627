// Runs a large roster through the built package, and checks the balance from the raw values.

import random
import rerandomize { Roster, Tier, Unit }

const unit_count = 5000
const sizes = [2000, 1500, 1500]

fn large_roster() -> Roster {
  var rng = random.new(1)
  units = List.filled_by(unit_count, at => {
    common = rng.normal()
    Unit { id: "u{at}", values: List.filled_by(20, _ => common + rng.normal()) }
  })

  Roster { measurements: List.filled_by(20, at => "m{at}"), units }
}

// Returns the mean, over the draws, of the squared gap between two groups' first measurement.
fn squared_gap(roster: Roster, draws: [List<Size>]) -> F64 {
  var total = 0.0
  for groups in draws {
    var sums = [0.0; 3]
    for at, unit in roster.units { sums[groups[at]] += unit.values[0] }
    total += (sums[0] / F64(sizes[0]) - sums[1] / F64(sizes[1])).powi(2)
  }

  total / F64(draws.size)
}

fn main() {
  roster = large_roster()
  tiers = [
    Tier { measurements: copy roster.measurements[..2], keep: 0.1 },
    Tier { measurements: copy roster.measurements[2..], keep: 0.2 },
  ]

  design = rerandomize.freeze(roster, sizes, tiers, pilot_seed: 1)
  :assigned(trial) = design.draw(seed: 2) else panic("a roomy design should have no warnings")
  if trial.members.map(ids => ids.size) != sizes { panic("a group has the wrong size") }

  passing = F64(trial.comparison.draws.size) / F64(trial.comparison.tried)
  if not passing.is_near(0.02, 0.005) { panic("{passing} of the draws passed, and not 2%") }

  // Morgan and Rubin's formula for what's left of the variance is P(χ²₆ ≤ a) / P(χ²₄ ≤ a), where
  // the first tier has four degrees of freedom and the threshold a. That comes to 0.169.
  plain = List.filled_by(1000, number => design.candidate(3, number))
  left = squared_gap(roster, trial.comparison.draws) / squared_gap(roster, plain)
  if not left.is_near(0.169, 0.035) { panic("{left} of the variance is left, and not 0.169") }

  Console.print(
    "{passing.to_fixed(3)} of the draws passed, and left {left.to_fixed(3)} of the variance"
  )
}
