// The units that are to be assigned, and what's known about them.

import ./problem { Problem }

// A unit has one value for each of its roster's measurements, in the same order.
pub data Unit { id: Text, values: List<F64> }

pub data Roster { measurements: List<Text>, units: List<Unit> }

// Fails unless the ids and names are unique, and each unit has a number for each measurement.
pub fn check(roster: Roster) fails Problem {
  if first_repeat(roster.measurements) is some(name) { fail :repeated_measurement(name) }
  if first_repeat(roster.units.map(unit => unit.id)) is some(id) { fail :repeated_unit(id) }

  for unit in roster.units {
    if unit.values.size != roster.measurements.size {
      fail :wrong_value_count(unit.id, unit.values.size, roster.measurements.size)
    }

    if unit.values.find_where(value => not value.is_finite()) is some(at) {
      fail :not_finite(unit.id, roster.measurements[at])
    }
  }
}

// Fails unless there are two or more groups, which have exactly one place for each unit.
pub fn check_sizes(sizes: [Int], units: Size) fails Problem {
  claim succeeds == (sizes.size >= 2 and sizes.all(size => size >= 1) and sizes.sum() == units)

  if sizes.size < 2 { fail :too_few_groups }
  if sizes.find_where(size => size < 1) is some(group) { fail :empty_group(group) }
  if sizes.sum(size => i128(size)) != units { fail :sizes_do_not_match(units) }
}

pub fn first_repeat(names: [Text]) -> Text? {
  var seen = Set<Str>()
  for name in names {
    if seen.has(name) { return name }
    seen.add(name)
  }

  none
}
