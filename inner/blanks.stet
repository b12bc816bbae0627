// Lists the values that a roster leaves blank.

import ./roster { Roster, Unit, is_valid }

// `unit` is the unit's id.
pub data Blank { unit: Text, measurement: Text }

pub Blank is Shown {
  fn text(self) -> Text { "unit {@unit}'s {@measurement} is blank" }
}

// A unit's blanks among the first `end` measurements.
spec fn in_unit(unit: Unit, names: [Text], end: Size) -> [Blank] {
  if end == 0 { return [] }
  earlier = in_unit(unit, names, end - 1)
  if end <= min(names.size, unit.values.size) and unit.values[end - 1].is_nan() {
    earlier + [Blank { unit: unit.id, measurement: names[end - 1] }]
  } else {
    earlier
  }
}

pub spec fn in_order(units: [Unit], names: [Text]) -> [Blank] {
  units.flat_map(unit => in_unit(unit, names, names.size))
}

// Whether every blank is listed once, no known value is, and nor is anything outside the roster.
pub spec fn are_just_those_of(blanks: [Blank], roster: Roster) -> Bool {
  (every unit in roster.units {
    every at, measurement in roster.measurements {
      at < unit.values.size
        and blanks.count_of(Blank { unit: unit.id, measurement }) == Int(unit.values[at].is_nan())
    }
  })
    and every blank in blanks {
      roster.measurements.has(blank.measurement)
        and any unit in roster.units { unit.id == blank.unit }
    }
}

pub fn of(roster: Roster) -> List<Blank> {
  proved require is_valid(roster)

  claim result == in_order(roster.units, roster.measurements)
  claim are_just_those_of(result, roster)

  var blanks = List<Blank>()
  for row, unit in roster.units {
    for at, measurement in roster.measurements {
      // Both claims hold of the earlier units, and of this one's earlier measurements.
      invariant blanks
        == in_order(roster.units[..row], roster.measurements)
          + in_unit(unit, roster.measurements, at)
      invariant every place, other in roster.units {
        every column, name in roster.measurements {
          blanks.count_of(Blank { unit: other.id, measurement: name }) == Int(
            (place < row or (place == row and column < at)) and other.values[column].is_nan()
          )
        }
      }

      if unit.values[at].is_nan() { blanks.push(Blank { unit: unit.id, measurement }) }
    }
  }

  blanks
}
