// Runs 10,000 units in pairs through the built package, and compares its time with no strata.

import rerandomize { Roster, Tier, Unit }

const pair_count = 5000

// Returns each unit's group, and the seconds that the whole run took.
fn run(sizes: [Int], is_paired: Bool) -> (List<Size>, F64) {
  units = List.filled_by(2 * pair_count, at => Unit {
    id: "u{at}",
    values: [F64(at).sqrt()],
    stratum: if is_paired { "pair {at % pair_count}" } else { "" },
  })

  start = Clock.monotonic()
  tiers = [Tier { measurements: ["sales"], keep: 0.2 }]
  design = rerandomize.freeze(Roster { measurements: ["sales"], units }, sizes, tiers, 1)
  :assigned(trial) = design.draw(seed: 2) else panic("a roomy design should have no warnings")
  (trial.groups, (Clock.monotonic() - start).float_seconds())
}

fn main() {
  all_sizes: List<List<Int>> = [[5000, 5000], [6001, 3999], [3334, 3333, 3333]]
  for sizes in all_sizes {
    (_, plain_time) = run(sizes, false)
    (groups, paired_time) = run(sizes, true)

    // A pair stays together only as often as a group of over half the roster makes it.
    together =
      List.filled_by(pair_count, at => groups[at] == groups[at + pair_count]).count(it => it)
    if together != max(sizes[0] - pair_count, 0) { panic("{together} pairs weren't split") }

    // It's two or three times, and over 25 if the pairs are rounded one by one. The rest of the
    // allowance is for a busy machine.
    ratio = paired_time / plain_time
    Console.print("{sizes}: pairs took {ratio.to_fixed(1)} times as long")
    if ratio > 8.0 { panic("pairs should take at most a few times as long") }
  }
}
