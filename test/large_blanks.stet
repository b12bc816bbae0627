// Runs a large roster with blanks through the built package, and checks the balance from the values
// that are known.

import random
import rerandomize { Blank, Roster, Tier, Unit }

const half = 2500

// One value in five is blank. The rest are far from 0, so counting a blank as 0 would show.
fn patchy_roster() -> Roster {
  var rng = random.new(1)
  units = List.filled_by(2 * half, at => Unit {
    id: "u{at}",
    values: List.filled_by(20, m => if (at + m) % 5 == 0 {
      F64.nan()
    } else {
      50.0 + rng.normal()
    }),
  })

  Roster { measurements: List.filled_by(20, at => "m{at}"), units }
}

// Returns the mean, over the draws, of the gap between the groups' known first measurements.
fn known_gap(roster: Roster, draws: [List<Size>]) -> F64 {
  var total = 0.0
  for groups in draws {
    var sums = [0.0; 2], counts = [0.0; 2]
    for at, unit in roster.units {
      if unit.values[0].is_nan() { continue }
      sums[groups[at]] += unit.values[0]
      counts[groups[at]] += 1.0
    }

    total += (sums[0] / counts[0] - sums[1] / counts[1]).abs()
  }

  total / F64(draws.size)
}

fn main() {
  roster = patchy_roster()
  tiers = [
    Tier { measurements: copy roster.measurements[..1], keep: 0.1 },
    Tier { measurements: copy roster.measurements[1..], keep: 0.5 },
  ]

  design = rerandomize.freeze(roster, [half, half], tiers, pilot_seed: 1)
  if design.blanks.size != 20_000 { panic("{design.blanks.size} blanks were listed") }
  if design.blanks.last() != Blank { unit: "u4999", measurement: "m16" } {
    panic("the list ends with the wrong blank")
  }

  :assigned(trial) = design.draw(seed: 2) else panic("a roomy design should have no warnings")

  // The middle tenth of a normal distribution has a mean size of 0.0628, and all of it has 0.798.
  plain = List.filled_by(1000, number => design.candidate(3, number))
  left = known_gap(roster, trial.comparison.draws) / known_gap(roster, plain)
  if not left.is_near(0.079, 0.012) { panic("{left} of the gap is left, and not 0.079") }

  Console.print("{left.to_fixed(3)} of the gap between the known values is left")
}
