// Finds the pairs of units that nearly always share a group.

part proofs/pairs

import ./draws { are_draws, times_together }
import ./panels { Order, are_together_in }
import ./rows { Rows, are_rows }

// Two units, by their places in the roster, and the number of draws that put them together.
pub data Tally { first: Size, second: Size, count: Size }

// Whether a tally is that of two units which share a group in at least `least` draws.
pub spec fn is_true(tally: Tally, draws: [List<Size>], units: Int, least: Int) -> Bool {
  tally.first < tally.second < units
    and tally.count == times_together(draws, tally.first, tally.second)
    and tally.count >= least
}

// Returns the pairs that share a group in at least `least` draws, in the roster's order. With an
// `order`, it counts only the pairs that get through its panels, which gives the same answer.
pub fn together(
  draws: [List<Size>],
  units: Size,
  group_count: Size,
  least: Size,
  order: Order? = none,
) -> List<Tally> {
  require group_count >= 2, least <= draws.size
  proved require are_draws(draws, units, group_count)

  claim every tally in result { is_true(tally, draws, units, least) }
  claim every first in 0..units { lists_partners(result, draws, least, first, units) }

  rows = Rows(draws, units, group_count)
  if order is some(chosen) {
    try_linked(rows, draws, least, chosen)
  } else {
    try_all(rows, draws, least)
  }
}

simd fn try_all(rows: Rows, draws: [List<Size>], least: Size) -> List<Tally> {
  proved require are_rows(rows, draws) and least <= draws.size

  claim every tally in result { is_true(tally, draws, rows.units, least) }
  claim every first in 0..rows.units { lists_partners(result, draws, least, first, rows.units) }

  units = rows.units
  var tallies = List<Tally>()
  for first in 0..units {
    for second in first + 1..units {
      // This unit's partners are listed as far as the search has come.
      invariant lists_partners(tallies, draws, least, first, second)

      if rows.count_together(draws, first, second, least) is some(count) {
        tallies.push(Tally { first, second, count })
      }
    }
  }

  tallies
}

fn try_linked(rows: Rows, draws: [List<Size>], least: Size, order: Order) -> List<Tally> {
  proved require are_rows(rows, draws) and least <= draws.size

  claim every tally in result { is_true(tally, draws, rows.units, least) }
  claim every first in 0..rows.units { lists_partners(result, draws, least, first, rows.units) }

  units = rows.units
  all_panels = panels.of(draws.size, draws.size - least, order)

  // A pair can get through several panels.
  var found = Set<Tally>()
  for done, panel in all_panels {
    invariant every tally in found { is_true(tally, draws, units, least) }
    invariant every earlier in 0..done {
      every first in 0..units {
        has_linked(found, draws, all_panels[earlier], least, first, units)
      }
    }

    spec before = found
    keys = panels.keys(draws, panel, units)
    next = panels.links(keys)
    for first in 0..units {
      invariant every tally in found { is_true(tally, draws, units, least) }
      invariant every tally in before { found.has(tally) }
      invariant every earlier in 0..first { has_linked(found, draws, panel, least, earlier, units) }

      var second = next[first]
      while second < units {
        invariant every tally in found { is_true(tally, draws, units, least) }
        invariant every tally in before { found.has(tally) }
        invariant every earlier in 0..first {
          has_linked(found, draws, panel, least, earlier, units)
        }

        // The links skip only units with another key, which the panel doesn't keep with this one.
        invariant first < second <= units and (second == units or keys[second] == keys[first])
        invariant has_linked(found, draws, panel, least, first, second)
        decreases units - second

        if rows.count_together(draws, first, second, least) is some(count) {
          found.add(Tally { first, second, count })
        }

        second = next[second]
      }
    }
  }

  // Each pair that's wanted gets through some panel.
  prove every first in 0..units {
    every second in first + 1..units { has_if_wanted(found, draws, least, first, second) }
  } by {
    panels.some_panel_keeps(draws, first, second, all_panels, draws.size - least, order)
  }

  found.keys().sorted_by(tally => (tally.first, tally.second))
}

// Whether `tallies` pairs `first` with each later unit before `end` that it's with `least` times.
pub spec fn lists_partners(
  tallies: [Tally],
  draws: [List<Size>],
  least: Int,
  first: Int,
  end: Int,
) -> Bool {
  every second in first + 1..end {
    if times_together(draws, first, second) >= least {
      any tally in tallies { tally.first == first and tally.second == second }
    }
  }
}
