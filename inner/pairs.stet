// Finds the pairs of units that nearly always share a group.

part proofs/pairs

import ./draws { are_draws, times_together }
import ./panels { Order, are_together_in }
import ./rows { Rows, are_rows }

// Two units, by their places in the roster, and the number of draws that put them together.
pub data Tally { first: Size, second: Size, count: Size }

// Whether a tally is that of two units which share a group in at least `cutoff` draws.
pub spec fn is_true(tally: Tally, draws: [List<Size>], units: Int, cutoff: Int) -> Bool {
  tally.first < tally.second < units
    and tally.count == times_together(draws, tally.first, tally.second)
    and tally.count >= cutoff
}

// Returns the pairs that share a group in at least `cutoff` draws, in the roster's order. With an
// `order`, it counts only the pairs that get through its panels, which gives the same answer.
pub fn together(
  draws: [List<Size>],
  units: Size,
  group_count: Size,
  cutoff: Size,
  order: Order? = none,
) -> List<Tally> {
  require group_count >= 2, cutoff <= draws.size
  proved require are_draws(draws, units, group_count)

  claim every tally in result { is_true(tally, draws, units, cutoff) }
  claim every first in 0..units { lists_partners(result, draws, cutoff, first, units) }

  rows = Rows(draws, units, group_count)
  if order is some(chosen) {
    try_linked(rows, draws, cutoff, chosen)
  } else {
    try_all(rows, draws, cutoff)
  }
}

simd fn try_all(rows: Rows, draws: [List<Size>], cutoff: Size) -> List<Tally> {
  proved require are_rows(rows, draws) and cutoff <= draws.size

  claim every tally in result { is_true(tally, draws, rows.units, cutoff) }
  claim every first in 0..rows.units { lists_partners(result, draws, cutoff, first, rows.units) }

  units = rows.units
  var tallies = List<Tally>()
  for first in 0..units {
    for second in first + 1..units {
      // This unit's partners are listed as far as the search has come.
      invariant lists_partners(tallies, draws, cutoff, first, second)

      if rows.count_together(draws, first, second, cutoff) is some(count) {
        tallies.push(Tally { first, second, count })
      }
    }
  }

  tallies
}

fn try_linked(rows: Rows, draws: [List<Size>], cutoff: Size, order: Order) -> List<Tally> {
  proved require are_rows(rows, draws) and cutoff <= draws.size

  claim every tally in result { is_true(tally, draws, rows.units, cutoff) }
  claim every first in 0..rows.units { lists_partners(result, draws, cutoff, first, rows.units) }

  units = rows.units
  all_panels = panels.of(draws.size, cutoff, order)

  // A pair can get through several panels.
  var found = Set<Tally>()
  for done, panel in all_panels {
    invariant every tally in found { is_true(tally, draws, units, cutoff) }
    invariant every earlier in 0..done {
      every first in 0..units {
        has_linked(found, draws, all_panels[earlier], cutoff, first, units)
      }
    }

    spec before = found
    keys = panels.keys(draws, panel, units)
    next = panels.links(keys)
    for first in 0..units {
      invariant every tally in found { is_true(tally, draws, units, cutoff) }
      invariant every tally in before { found.has(tally) }
      invariant every earlier in 0..first {
        has_linked(found, draws, panel, cutoff, earlier, units)
      }

      var second = next[first]
      while second < units {
        invariant every tally in found { is_true(tally, draws, units, cutoff) }
        invariant every tally in before { found.has(tally) }
        invariant every earlier in 0..first {
          has_linked(found, draws, panel, cutoff, earlier, units)
        }

        // The links skip only units with another key, which the panel doesn't keep with this one.
        invariant first < second <= units and (second == units or keys[second] == keys[first])
        invariant has_linked(found, draws, panel, cutoff, first, second)
        decreases units - second

        if rows.count_together(draws, first, second, cutoff) is some(count) {
          found.add(Tally { first, second, count })
        }

        second = next[second]
      }
    }
  }

  // Each pair that's wanted gets through some panel.
  prove every first in 0..units {
    every second in first + 1..units { has_if_wanted(found, draws, cutoff, first, second) }
  } by {
    panels.some_panel_keeps(draws, first, second, all_panels, cutoff, order)
  }

  found.keys().sorted_by(tally => (tally.first, tally.second))
}

// Whether `tallies` pairs `first` with each later unit before `end` that it's with `cutoff` times.
pub spec fn lists_partners(
  tallies: [Tally],
  draws: [List<Size>],
  cutoff: Int,
  first: Int,
  end: Int,
) -> Bool {
  every second in first + 1..end {
    if times_together(draws, first, second) >= cutoff {
      any tally in tallies { tally.first == first and tally.second == second }
    }
  }
}
