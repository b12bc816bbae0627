// The sets of units that every draw shares fairly between the groups.

import ./roster { Roster, Unit }

// `units` has their places in the roster, in order.
pub data Stratum { name: Text, units: List<Size> }

// `counts` has the number of the stratum's units in each group.
pub data StratumCounts { name: Text, counts: List<Size> }

// The places of the units that name this stratum, out of the first `end`.
pub spec fn places_of(units: [Unit], name: Text, end: Size) -> [Size] {
  claim every at in result { at < end }
  claim result.is_empty() == every at in 0..min(end, units.size) { units[at].stratum != name }

  if end == 0 { return [] }
  earlier = places_of(units, name, end - 1)
  if end <= units.size and units[end - 1].stratum == name { earlier + [end - 1] } else { earlier }
}

// Whether these are the strata that the first `end` units name, each with just its own units, and
// in order of first appearance.
pub spec fn are_named_by(strata: [Stratum], units: [Unit], end: Size) -> Bool {
  end <= units.size
    and (every stratum in strata {
      stratum.name != ""
        and stratum.units.size > 0
        and stratum.units == places_of(units, stratum.name, end)
    })
    and (every unit in units[..end] {
      unit.stratum == "" or any stratum in strata { stratum.name == unit.stratum }
    })
    and every later in 1..strata.size { strata[later - 1].units[0] < strata[later].units[0] }
}

pub fn of(roster: Roster) -> List<Stratum> {
  claim are_named_by(result, roster.units, roster.units.size)
    and are_within(result, roster.units.size)

  var strata = List<Stratum>(), places = Map<Str, Size>()
  for at, unit in roster.units {
    // `strata` is right for the units so far, and `places` finds each of them by its name.
    invariant are_named_by(strata, roster.units, at)
    invariant every name, place in places { place < strata.size and strata[place].name == name }
    invariant every place, stratum in strata { places.get(stratum.name) == place }

    if unit.stratum.is_empty() { continue }
    if places.get(unit.stratum) is some(place) {
      strata[place].units.push(at)
    } else {
      places[unit.stratum] = strata.size
      strata.push(Stratum { name: unit.stratum, units: [at] })
    }
  }

  strata
}

// Names the strata whose share of some group is under one unit.
pub fn small(strata: [Stratum], sizes: [Int], units: Size) -> List<Text> {
  strata
    .filter(stratum => sizes.any(size => stratum.units.size * size < units))
    .map(stratum => stratum.name)
}

// Whether a roster of this size has every unit of these strata.
pub spec fn are_within(strata: [Stratum], units: Int) -> Bool {
  every stratum in strata {
    every unit in stratum.units { unit < units }
  }
}

// How many of these units an assignment puts in this group.
pub spec fn count_in(units: [Size], groups: [Size], group: Int) -> Int {
  units.count(unit => groups.get(unit) is some(each) and each == group)
}

// Whether each stratum has its share of each group, rounded down or up.
pub spec fn has_shares(groups: [Size], sizes: [Int], strata: [Stratum]) -> Bool {
  every stratum in strata {
    every group, size in sizes {
      is_share(count_in(stratum.units, groups, group), stratum.units.size * size, groups.size)
    }
  }
}

// Whether `count` is less than 1 away from `product` divided by `units`.
pub spec fn is_share(count: Int, product: Int, units: Int) -> Bool {
  (count - 1) * units < product < (count + 1) * units
}

pub fn are_respected(groups: [Size], sizes: [Int], strata: [Stratum]) -> Bool {
  proved require are_within(strata, groups.size) and every group in groups { group < sizes.size }

  claim never panics
  claim result == has_shares(groups, sizes, strata)

  var counts = List.filled(sizes.size, 0)
  for stratum in strata {
    // Each count is cleared once it's been checked, so one list serves every stratum.
    invariant counts.size == sizes.size and every count in counts { count == 0 }

    for done, unit in stratum.units {
      invariant counts.size == sizes.size
        and every group, count in counts { count == count_in(stratum.units[..done], groups, group) }

      counts[groups[unit]] += 1
    }

    for group, size in sizes {
      invariant counts.size == sizes.size and every each, count in counts {
        count == if each < group { 0 } else { count_in(stratum.units, groups, each) }
      }

      invariant every each in 0..group {
        is_share(
          count_in(stratum.units, groups, each),
          stratum.units.size * sizes[each],
          groups.size,
        )
      }

      // Adding 1 keeps this positive in a fair draw, where a sign would be a hard branch to
      // predict.
      excess = i128(counts[group] + 1) * i128(groups.size) - i128(stratum.units.size) * i128(size)
      if not (0 < excess < 2 * groups.size) { return false }
      counts[group] = 0
    }
  }

  true
}

pub spec fn is_tally(
  tally: StratumCounts,
  stratum: Stratum,
  groups: [Size],
  group_count: Int,
) -> Bool {
  tally.name == stratum.name
    and tally.counts.size == group_count
    and every group, count in tally.counts { count == count_in(stratum.units, groups, group) }
}

pub fn Stratum.tally(self, groups: [Size], group_count: Size) -> StratumCounts {
  claim is_tally(result, self, groups, group_count)

  var counts = List.filled(group_count, Size(0))
  for unit in @units { counts[groups[unit]] += 1 }

  StratumCounts { name: @name, counts }
}
