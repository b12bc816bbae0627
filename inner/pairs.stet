// Finds the pairs of units that nearly always share a group.

part proofs/pairs

import ./draws { are_draws, times_together }
import ./panels { Order, are_together_in }
import ./rows { Rows, are_rows }

// Two units, by their places in the roster, and the number of draws that put them together.
pub data CountedPair { first: Size, second: Size, count: Size }

// Whether these are two of the units, with their true count, and it's at least `cutoff`.
pub spec fn reaches_cutoff(
  pair: CountedPair,
  draws: [List<Size>],
  units: Int,
  cutoff: Int,
) -> Bool {
  pair.first < pair.second < units
    and pair.count == times_together(draws, pair.first, pair.second)
    and pair.count >= cutoff
}

// Returns the pairs that share a group in at least `cutoff` draws, in the roster's order. With an
// `order`, it counts only the pairs that get through its panels, which gives the same answer.
pub fn together(
  draws: [List<Size>],
  units: Size,
  group_count: Size,
  cutoff: Size,
  order: Order? = none,
) -> List<CountedPair> {
  require group_count >= 2, cutoff <= draws.size
  proved require are_draws(draws, units, group_count)

  claim every pair in result { reaches_cutoff(pair, draws, units, cutoff) }
  claim every first in 0..units { lists_partners(result, draws, cutoff, first, units) }

  rows = Rows(draws, units, group_count)
  if order is some(chosen) {
    search_by_panels(rows, draws, cutoff, chosen)
  } else {
    search_every_pair(rows, draws, cutoff)
  }
}

simd fn search_every_pair(rows: Rows, draws: [List<Size>], cutoff: Size) -> List<CountedPair> {
  proved require are_rows(rows, draws) and cutoff <= draws.size

  claim every pair in result { reaches_cutoff(pair, draws, rows.units, cutoff) }
  claim every first in 0..rows.units { lists_partners(result, draws, cutoff, first, rows.units) }

  units = rows.units
  var pairs = List<CountedPair>()
  for first in 0..units {
    for second in first + 1..units {
      // This unit's partners are listed as far as the search has come.
      invariant lists_partners(pairs, draws, cutoff, first, second)

      if rows.count_together(draws, first, second, cutoff) is some(count) {
        pairs.push(CountedPair { first, second, count })
      }
    }
  }

  pairs
}

fn search_by_panels(
  rows: Rows,
  draws: [List<Size>],
  cutoff: Size,
  order: Order,
) -> List<CountedPair> {
  proved require are_rows(rows, draws) and cutoff <= draws.size

  claim every pair in result { reaches_cutoff(pair, draws, rows.units, cutoff) }
  claim every first in 0..rows.units { lists_partners(result, draws, cutoff, first, rows.units) }

  units = rows.units
  all_panels = panels.of(draws.size, cutoff, order)

  // A pair can get through several panels.
  var found = Set<CountedPair>()
  for done, panel in all_panels {
    invariant every pair in found { reaches_cutoff(pair, draws, units, cutoff) }
    invariant every earlier in 0..done {
      every first in 0..units {
        has_linked(found, draws, all_panels[earlier], cutoff, first, units)
      }
    }

    spec before = found
    keys = panels.keys(draws, panel, units)
    next = panels.links(keys)
    for first in 0..units {
      invariant every pair in found { reaches_cutoff(pair, draws, units, cutoff) }
      invariant every pair in before { found.has(pair) }
      invariant every earlier in 0..first {
        has_linked(found, draws, panel, cutoff, earlier, units)
      }

      var second = next[first]
      while second < units {
        invariant every pair in found { reaches_cutoff(pair, draws, units, cutoff) }
        invariant every pair in before { found.has(pair) }
        invariant every earlier in 0..first {
          has_linked(found, draws, panel, cutoff, earlier, units)
        }

        // The links skip only units with another key, which the panel doesn't keep with this one.
        invariant first < second <= units and (second == units or keys[second] == keys[first])
        invariant has_linked(found, draws, panel, cutoff, first, second)
        decreases units - second

        if rows.count_together(draws, first, second, cutoff) is some(count) {
          found.add(CountedPair { first, second, count })
        }

        second = next[second]
      }
    }
  }

  // Each pair that's wanted gets through some panel.
  prove every first in 0..units {
    every second in first + 1..units { has_if_wanted(found, draws, cutoff, first, second) }
  } by {
    panels.some_panel_keeps(draws, first, second, all_panels, cutoff, order)
  }

  found.keys().sorted_by(pair => (pair.first, pair.second))
}

// Whether `pairs` pairs `first` with each later unit before `end` that it's with `cutoff` times.
pub spec fn lists_partners(
  pairs: [CountedPair],
  draws: [List<Size>],
  cutoff: Int,
  first: Int,
  end: Int,
) -> Bool {
  every second in first + 1..end {
    if times_together(draws, first, second) >= cutoff {
      any pair in pairs { pair.first == first and pair.second == second }
    }
  }
}
