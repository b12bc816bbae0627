// The units that are to be assigned, and what's known about them.

import ./problem { Problem }

// A unit has one value for each of its roster's measurements, in the same order, and `F64.nan()`
// is a blank. Its stratum is a name, such as its region's, and an empty one counts as none.
pub data Unit { id: Text, values: List<F64>, stratum: Text = "" }

pub data Roster { measurements: List<Text>, units: List<Unit> }

pub spec fn are_unique(names: [Text]) -> Bool {
  every later in 0..names.size {
    every earlier in 0..later { names[earlier] != names[later] }
  }
}

// Whether the ids and names are unique, each unit has a number or a blank for each measurement, no
// measurement has only blanks, and either every unit has a stratum or none does.
pub spec fn is_valid(roster: Roster) -> Bool {
  are_unique(roster.measurements)
    and are_unique(roster.units.map(unit => unit.id))
    and (roster.units.all(unit => unit.stratum == "")
      or roster.units.all(unit => unit.stratum != ""))
    and (every unit in roster.units {
      unit.values.size == roster.measurements.size
        and every value in unit.values { value.is_finite() or value.is_nan() }
    })
    and every at in 0..roster.measurements.size {
      roster.units.is_empty() or any unit in roster.units { unit.values[at].is_finite() }
    }
}

pub fn check(roster: Roster) fails Problem {
  claim succeeds == is_valid(roster)

  if first_repeat(roster.measurements) is some(name) { fail :repeated_measurement(name) }
  if first_repeat(roster.units.map(unit => unit.id)) is some(id) { fail :repeated_unit(id) }

  for unit in roster.units {
    if unit.values.size != roster.measurements.size {
      fail :wrong_value_count(unit.id, unit.values.size, roster.measurements.size)
    }

    if unit.values.find_where(value => value.abs() == F64.infinity()) is some(at) {
      fail :not_finite(unit.id, roster.measurements[at])
    }
  }

  // A roster with no units has no blanks. It's refused for its group sizes.
  for at, name in roster.measurements {
    if not roster.units.is_empty() and roster.units.all(unit => unit.values[at].is_nan()) {
      fail :all_blank(name)
    }
  }

  if roster.units.any(unit => not unit.stratum.is_empty())
      and roster.units.first_where(unit => unit.stratum.is_empty()) is some(without) {
    fail :missing_stratum(without.id)
  }
}

// Whether there are two or more groups, which have exactly one place for each unit.
pub spec fn are_valid_sizes(sizes: [Int], units: Int) -> Bool {
  sizes.size >= 2 and sizes.all(size => size >= 1) and sizes.sum() == units
}

pub fn check_sizes(sizes: [Int], units: Size) fails Problem {
  claim succeeds == are_valid_sizes(sizes, units)

  if sizes.size < 2 { fail :too_few_groups }
  if sizes.find_where(size => size < 1) is some(group) { fail :empty_group(group) }
  if sizes.sum(size => i128(size)) != units { fail :sizes_do_not_match(units) }
}

pub fn first_repeat(names: [Text]) -> Text? {
  claim (result is none) == are_unique(names)

  var seen = Set<Str>()
  for at, name in names {
    invariant every each in seen {
      any earlier in 0..at { names[earlier] == each }
    }

    if seen.has(name) { return name }
    seen.add(name)
  }

  none
}
