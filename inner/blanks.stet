// The values that a roster leaves blank, which are NaNs: what they count as in a distance, and the
// list of them.

import math
import ./roster { Roster, Unit, is_valid }
import ./strata { Stratum }

// `unit` is the unit's id.
pub data Blank { unit: Text, measurement: Text }

pub Blank is Shown {
  fn text(self) -> Text { "unit {@unit}'s {@measurement} is blank" }
}

// Takes one measurement's value for each unit. A blank counts as the mean of its stratum's known
// values, or of all the known values if it has no stratum, or its stratum has none.
pub fn filled(take values: List<F64>, strata: [Stratum]) -> List<F64> {
  claim result.size == (old values).size

  mean = known_mean(values)
  for stratum in strata {
    blanks = stratum.units.filter(unit => values[unit].is_nan())
    if 0 < blanks.size < stratum.units.size {
      stratum_mean = known_mean(stratum.units.map(unit => values[unit]))
      for unit in blanks { values[unit] = stratum_mean }
    }
  }

  for edit value in values {
    if value.is_nan() { value = mean }
  }

  values
}

pub fn known(values: [F64]) -> List<F64> { values.filter(value => not value.is_nan()) }

pub fn known_mean(values: [F64]) -> F64 {
  numbers = known(values)
  math.exact_sum(numbers) / F64(numbers.size)
}

// A unit's blanks among the first `end` measurements.
spec fn in_unit(unit: Unit, names: [Text], end: Size) -> [Blank] {
  if end == 0 { return [] }
  earlier = in_unit(unit, names, end - 1)
  if end <= min(names.size, unit.values.size) and unit.values[end - 1].is_nan() {
    earlier + [Blank { unit: unit.id, measurement: names[end - 1] }]
  } else {
    earlier
  }
}

pub spec fn in_order(units: [Unit], names: [Text]) -> [Blank] {
  units.flat_map(unit => in_unit(unit, names, names.size))
}

// Whether every blank is listed once, no known value is, and nor is anything outside the roster.
pub spec fn are_just_those_of(blanks: [Blank], roster: Roster) -> Bool {
  (every unit in roster.units {
    every at, measurement in roster.measurements {
      at < unit.values.size
        and blanks.count_of(Blank { unit: unit.id, measurement }) == Int(unit.values[at].is_nan())
    }
  })
    and every blank in blanks {
      roster.measurements.has(blank.measurement)
        and any unit in roster.units { unit.id == blank.unit }
    }
}

pub fn of(roster: Roster) -> List<Blank> {
  proved require is_valid(roster)

  claim result == in_order(roster.units, roster.measurements)
  claim are_just_those_of(result, roster)

  var blanks = List<Blank>()
  for row, unit in roster.units {
    for at, measurement in roster.measurements {
      // Both claims hold of the earlier units, and of this one's earlier measurements.
      invariant blanks
        == in_order(roster.units[..row], roster.measurements)
          + in_unit(unit, roster.measurements, at)
      invariant every place, other in roster.units {
        every column, name in roster.measurements {
          blanks.count_of(Blank { unit: other.id, measurement: name }) == Int(
            (place < row or (place == row and column < at)) and other.values[column].is_nan()
          )
        }
      }

      if unit.values[at].is_nan() { blanks.push(Blank { unit: unit.id, measurement }) }
    }
  }

  blanks
}
