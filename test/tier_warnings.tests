// Idle and crowded tiers, as a caller sees them.

import random
import rerandomize { Comparing, Design, Roster, Tier, Unit, Warning, freeze }
import ../inner/samples { stores }

test "a tier with so many measurements that every draw ties is warned of" {
  tiers = [Tier { measurements: ["sales", "area", "staff"], keep: 0.1 }]
  design = freeze(stores(4, 1), [2, 2], tiers, 1, pilot_draws: 200)
  expect design.compare(2).warnings == [:idle_tier(0), :few_assignments(3)]
}

test "a tier that rejected even one pilot draw isn't idle" {
  tiers = [Tier { measurements: ["sales"], keep: 0.999 }]
  design = freeze(stores(40, 1), [20, 20], tiers, 1, pilot_draws: 1000)
  expect design.limits[0].kept == 0.999 and design.compare(2).warnings.is_empty()
}

test "a tier that was asked to keep everything isn't idle" {
  design = freeze(stores(40, 1), [20, 20], [Tier { measurements: ["sales"], keep: 1.0 }], 1, 100)
  expect design.compare(2).warnings.is_empty()
}

// Twenty stores have sales and `count` more measurements.
fn stores_with(count: Size) -> Roster {
  units = List.filled_by(20, n => {
    var values: List<F64> = [F64(100 + n * n)], power = n + 2
    for _ in 0..count {
      power = power * (n + 2) % 101
      values.push(F64(power))
    }

    Unit { id: "u{n}", values }
  })

  Roster { measurements: ["sales"] + List.filled_by(count, at => "m{at + 1}"), units }
}

fn sales_then(count: Size, keep: F64) -> Design {
  roster = stores_with(count)
  tiers = [
    Tier { measurements: ["sales"], keep: 0.1 },
    Tier { measurements: copy roster.measurements[1..], keep },
  ]

  freeze(roster, [10, 10], tiers, 1)
}

test "a tier that uses up the roster's room is warned of, and its assignment stands" {
  count = each(18, 20)
  design = sales_then(count, 0.1)
  expect design.set_aside.map(each => "{each}")
    == List.filled_by(count - 18, at => "m{19 + at} follows from the measurements before it")

  :warned(trial) = design.draw(2) else panic("it has no warning, or no assignment")
  expect trial.rejected == 131
  expect trial.groups == [1, 0, 0, 0, 0, 1, 1, 1, 1, 1, 0, 0, 1, 0, 0, 0, 1, 1, 1, 0]
  expect trial.comparison.warnings.map(warning => "{warning}")
    == ["tier 1 can undo earlier tiers, since there are too many measurements for the roster"]
  expect design.compare(2) == trial.comparison
}

test "one measurement fewer gets no warning, and nor does a tier that keeps everything" {
  expect sales_then(17, 0.1).draw(2) is :assigned(_)
  expect sales_then(18, 1.0).draw(2) is :assigned(_)
}

test "with all the measurements in one tier, it's only warned of as idle" {
  roster = stores_with(18)
  design = freeze(roster, [10, 10], [Tier { measurements: roster.measurements, keep: 0.1 }], 1)
  expect design.compare(2).warnings == [:idle_tier(0)]
}

type UnitCount = Int where 4 <= it <= 8

test "a tier is warned of just when its distance can only fall as the earlier ones' rise" (
  count: UnitCount,
  has_three_groups: Bool,
  seed: u64,
) {
  // Some measurements are constant, and there may be too few or too many for the roster.
  var rng = random.new(seed), tiers = List<Tier>()
  scales = List.filled_by(count - 2 + rng.below(5), _ => F64(rng.below(6)))
  measurements = List.filled_by(scales.size, at => "m{at}")
  for name in measurements {
    if tiers.is_empty() or rng.below(3) == 0 {
      tiers.push(Tier { measurements: [], keep: if rng.below(4) == 0 { 1.0 } else { 0.8 } })
    }

    tiers[tiers.size - 1].measurements.push(name)
  }

  units =
    List.filled_by(count, n => Unit { id: "u{n}", values: scales.map(it => it * rng.normal()) })
  sizes: List<Int> = if has_three_groups { [1, 2, count - 3] } else { [2, count - 2] }
  design = freeze(Roster { measurements, units }, sizes, tiers, seed, pilot_draws: 100)
  totals = List.filled_by(20, number => {
    design.limits.sum(limit => limit.distance(design.candidate(seed, number), sizes))
  })

  warnings = design.compare(seed, Comparing { draws: 0 }).warnings
  var expected = List<Warning>()
  if totals.all(total => total.is_near(totals[0], 1e-9))
      and design.limits.find_last_where(limit => not limit.measurements.is_empty()) is some(last)
      and tiers[last].keep < 1.0
      and not warnings.has(:idle_tier(last)) {
    expected.push(:crowded_tier(last))
  }

  expect warnings.filter(warning => warning is :crowded_tier(_)) == expected
}
