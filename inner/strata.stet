// The sets of units that every draw shares fairly between the groups.

import ./roster { Roster }

// `units` has their places in the roster, in order.
pub data Stratum { name: Text, units: List<Size> }

// Returns the strata in order of first appearance.
pub fn of(roster: Roster) -> List<Stratum> {
  var strata = List<Stratum>(), places = Map<Str, Size>()
  for at, unit in roster.units {
    if unit.stratum.is_empty() { continue }
    if places.get(unit.stratum) is some(place) {
      strata[place].units.push(at)
    } else {
      places[unit.stratum] = strata.size
      strata.push(Stratum { name: unit.stratum, units: [at] })
    }
  }

  strata
}

// Names the strata whose share of some group is under one unit.
pub fn small(strata: [Stratum], sizes: [Int], units: Size) -> List<Text> {
  strata
    .filter(stratum => sizes.any(size => stratum.units.size * size < units))
    .map(stratum => stratum.name)
}
