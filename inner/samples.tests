// Rosters and tiers for the tests.

import random
import ./roster { Roster, Unit }
import ./tiers { Tier }

pub fn tier(take measurements: List<Text>, keep: F64 = 0.5) -> Tier { Tier { measurements, keep } }

// Makes a roster from a column of values for each measurement. The ids are u0, u1 and so on.
pub fn roster_of(columns: [(Str, List<F64>)]) -> Roster {
  Roster {
    measurements: columns.map(column => "{column.0}"),
    units: List.filled_by(columns[0].1.size, unit => Unit {
      id: "u{unit}",
      values: columns.map(column => column.1[unit]),
    }),
  }
}

// Returns stores whose sales, area and staff are correlated, and on very different scales.
pub fn stores(count: Size, seed: u64) -> Roster {
  var rng = random.new(seed)
  units = List.filled_by(count, unit => {
    size = rng.normal()
    sales = 2e6 + 4e5 * size
    area = 900.0 + 150.0 * size + 80.0 * rng.normal()
    staff = 20.0 + 3.0 * size + 2.0 * rng.normal()
    Unit { id: "u{unit}", values: [sales, area, staff] }
  })

  Roster { measurements: ["sales", "area", "staff"], units }
}

// Returns the roster with these strata, one for each unit.
pub fn with_strata(take roster: Roster, names: [Text]) -> Roster {
  for at, name in names { roster.units[at].stratum = name }
  roster
}

// Returns the names for units that fill strata of these sizes in order. They're s0, s1 and so on.
pub fn filling(sizes: [Int]) -> List<Text> {
  var names = List<Text>()
  for stratum, size in sizes { names.grow_by(size, "s{stratum}") }
  names
}
