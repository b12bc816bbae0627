// Designs with as many measurements as their rosters have room for, as a caller sees them.

import rerandomize { Design, Roster, Tier, Unit, freeze }

// Twenty stores have sales and `count` more measurements.
fn stores_with(count: Size) -> Roster {
  units = List.filled_by(20, n => {
    var values: List<F64> = [F64(100 + n * n)], power = n + 2
    for _ in 0..count {
      power = power * (n + 2) % 101
      values.push(F64(power))
    }

    Unit { id: "u{n}", values }
  })

  Roster { measurements: ["sales"] + List.filled_by(count, at => "m{at + 1}"), units }
}

fn sales_then(count: Size, keep: F64) -> Design {
  roster = stores_with(count)
  tiers = [
    Tier { measurements: ["sales"], keep: 0.1 },
    Tier { measurements: copy roster.measurements[1..], keep },
  ]

  freeze(roster, [10, 10], tiers, 1)
}

test "a tier that uses up the roster's room is warned of, and its assignment stands" {
  count = each(18, 20)
  design = sales_then(count, 0.1)
  expect design.set_aside.map(each => "{each}")
    == List.filled_by(count - 18, at => "m{19 + at} follows from the measurements before it")

  :warned(trial) = design.draw(2) else panic("it has no warning, or no assignment")
  expect trial.rejected == 131
  expect trial.groups == [1, 0, 0, 0, 0, 1, 1, 1, 1, 1, 0, 0, 1, 0, 0, 0, 1, 1, 1, 0]
  expect trial.comparison.warnings.map(warning => "{warning}")
    == ["tier 1 can undo earlier tiers, since there are too many measurements for the roster"]
  expect design.compare(2) == trial.comparison
}

test "one measurement fewer gets no warning, and nor does a tier that keeps everything" {
  expect sales_then(17, 0.1).draw(2) is :assigned(_)
  expect sales_then(18, 1.0).draw(2) is :assigned(_)
}

test "with all the measurements in one tier, it's only warned of as idle" {
  roster = stores_with(18)
  design = freeze(roster, [10, 10], [Tier { measurements: roster.measurements, keep: 0.1 }], 1)
  expect design.compare(2).warnings == [:idle_tier(0)]
}
