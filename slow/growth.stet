// Checks that a trial's time grows about in step with its roster, in designs of several kinds. It
// takes a few minutes: `stet build slow/growth.stet -o tmp/growth && tmp/growth`.

import rerandomize { Roster, Tier, Unit }

// `percents` are the groups' sizes. Units are in strata of `stratum_size`, unless that's 0.
data Kind { percents: List<Int>, stratum_size: Size = 0, has_blanks: Bool = false }

fn seconds_for(kind: Kind, count: Size) -> F64 {
  units = List.filled_by(count, n => Unit {
    id: "u{n}",
    values: [F64(n % 1000), if kind.has_blanks and n % 7 == 0 { F64.nan() } else { F64(n % 13) }],
    stratum: if kind.stratum_size == 0 { "" } else { "s{n / kind.stratum_size}" },
  })

  roster = Roster { measurements: ["spend", "visits"], units }
  sizes = kind.percents.map(percent => count * percent / 100)
  tiers = [Tier { measurements: roster.measurements, keep: 0.1 }]

  start = Clock.monotonic()
  outcome = rerandomize.freeze(roster, sizes, tiers, pilot_seed: 1).draw(seed: 2)
  if outcome is not :assigned(_) { panic("a roomy design should have no warnings") }
  (Clock.monotonic() - start).float_seconds()
}

fn main() {
  kinds = [
    Kind { percents: [50, 50] },
    Kind { percents: [75, 25] },
    Kind { percents: [40, 30, 30] },
    Kind { percents: List.filled(20, 5) },
    Kind { percents: [50, 50], stratum_size: 2, has_blanks: true },
  ]

  for kind in kinds {
    ratio = seconds_for(kind, 160_000) / seconds_for(kind, 20_000)
    Console.print("{kind}: 8 times the units took {ratio.to_fixed(1)} times as long")

    // A longer roster fits less well in the processor's caches, so it's somewhat over 8.
    if ratio > 16.0 { panic("the time should grow about in step with the roster") }
  }
}
