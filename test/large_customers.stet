// Runs 200,000 customers through the built package, and checks the trial and its time.

import rerandomize { Roster, Tier, Unit }

fn main() {
  units = List.filled_by(200_000, n => Unit { id: "customer {n}", values: [F64(n % 1000)] })
  roster = Roster { measurements: ["spend"], units }
  tiers = [Tier { measurements: ["spend"], keep: 0.1 }]

  start = Clock.monotonic()
  design = rerandomize.freeze(roster, [100_000, 100_000], tiers, pilot_seed: 1)
  frozen = Clock.monotonic()
  :assigned(trial) = design.draw(seed: 2) else panic("a roomy design should have no warnings")
  ratio = (Clock.monotonic() - frozen).float_seconds() / (frozen - start).float_seconds()

  if trial.rejected != 4 { panic("{trial.rejected} draws were rejected") }
  if trial.groups[..8] != [1, 0, 0, 0, 0, 1, 0, 1] { panic("it begins with {trial.groups[..8]}") }
  if trial.comparison.tried != 10_549 { panic("comparing took {trial.comparison.tried} tries") }

  // Both try about 10,000 draws, so it's under 2. The rest of the allowance is for a busy machine.
  Console.print("drawing took {ratio.to_fixed(1)} times as long as freezing")
  if ratio > 8.0 { panic("drawing should take little longer than its tries do") }
}
