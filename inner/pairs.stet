// Finds the pairs of units that nearly always share a group. It either counts every pair's draws,
// or counts just the pairs that get through some panel, whichever should be quicker.

part proofs/pairs

import ./cutoffs { Cutoffs, chance_if_independent }
import ./draws { are_draws, times_together }
import ./panels { Order, are_together_in }
import ./rows { Rows, are_rows }

// Two units' ids, and the share of the comparison draws that put them in the same group.
pub data Pair { first: Text, second: Text, share: F64 }

// Whether `found` has every pair that shares a group in at least `cutoff` draws.
pub spec fn misses_no_pair(found: [Pair], draws: [List<Size>], ids: [Text], cutoff: Int) -> Bool {
  every first in 0..ids.size {
    every second in first + 1..ids.size {
      if times_together(draws, first, second) >= cutoff {
        any pair in found { pair.first == ids[first] and pair.second == ids[second] }
      }
    }
  }
}

// Whether two units have this pair's ids and its share, and are together in at least `cutoff`
// draws.
pub spec fn is_real_pair(pair: Pair, draws: [List<Size>], ids: [Text], cutoff: Int) -> Bool {
  any first in 0..ids.size {
    any second in first + 1..ids.size {
      pair.first == ids[first]
        and pair.second == ids[second]
        and times_together(draws, first, second) >= cutoff
        and identical(pair.share, F64(times_together(draws, first, second)) / F64(draws.size))
    }
  }
}

// Returns the pairs that nearly always land together, more often than the group sizes and the
// strata explain.
pub fn joined_pairs(draws: [List<Size>], ids: [Text], cutoffs: Cutoffs) -> List<Pair> {
  proved require cutoffs.are_for(draws, ids.size)

  claim match cutoffs.joined {
    some(cutoff) => misses_no_pair(result, draws, ids, cutoff)
      and every pair in result { is_real_pair(pair, draws, ids, cutoff) }
    none => result.is_empty()
  }

  cutoff = cutoffs.joined else return []
  order = quickest_order(draws.size, cutoff, cutoffs.sizes)
  together(draws, ids.size, cutoffs.sizes.size, cutoff, order).map(pair => Pair {
    first: ids[pair.first],
    second: ids[pair.second],
    share: F64(pair.count) / F64(draws.size),
  })
}

// These are rough measurements, in nanoseconds. They only choose between searches that give the
// same answer, so a wrong one costs nothing but time.
const two_group_count_time = 0.003   // Counting one draw for one pair, with two groups.
const many_group_count_time = 0.012  // The same, with three or more.
const key_time = 0.25                // Adding one draw to one unit's key.
const link_time = 10.0               // Linking one unit in one panel.
const follow_time = 15.0             // Following a link to another unit's row.

// Returns the order of panels that should find the pairs soonest, or none if counting every pair is
// quicker, as it is on a short roster.
fn quickest_order(draws: Size, cutoff: Size, sizes: [Int]) -> Order? {
  // The totals are for each unit, whose partners are the units after it.
  partners = F64(sizes.sum()) / 2.0
  chance = chance_if_independent(sizes)
  count_time = F64(draws)
    * if sizes.size == 2 { two_group_count_time } else { many_group_count_time }
  var quickest: Order? = none, least_time = partners * count_time
  for order in 1..=8 {
    // A draw is in half of its stretch's panels.
    hash_time = key_time * F64(draws) * F64(1 << (order - 1))
    if hash_time > least_time { break }

    time = hash_time + panels.of(draws, cutoff, order)
      .sum(panel => link_time + partners * chance.powi(panel.size) * (follow_time + count_time))
    if time < least_time {
      quickest = order
      least_time = time
    }
  }

  quickest
}

// Two units, by their places in the roster, and the number of draws that put them together.
data CountedPair { first: Size, second: Size, count: Size }

// Whether these are two of the units, with their true count, and it's at least `cutoff`.
spec fn reaches_cutoff(pair: CountedPair, draws: [List<Size>], units: Int, cutoff: Int) -> Bool {
  pair.first < pair.second < units
    and pair.count == times_together(draws, pair.first, pair.second)
    and pair.count >= cutoff
}

// Returns the pairs that share a group in at least `cutoff` draws, in the roster's order. With an
// `order`, it counts only the pairs that get through its panels, which gives the same answer.
fn together(
  draws: [List<Size>],
  units: Size,
  group_count: Size,
  cutoff: Size,
  order: Order?,
) -> List<CountedPair> {
  require group_count >= 2, cutoff <= draws.size
  proved require are_draws(draws, units, group_count)

  claim every pair in result { reaches_cutoff(pair, draws, units, cutoff) }
  claim every first in 0..units { lists_partners(result, draws, cutoff, first, units) }

  rows = Rows(draws, units, group_count)
  if order is some(chosen) {
    search_by_panels(rows, draws, cutoff, chosen)
  } else {
    search_every_pair(rows, draws, cutoff)
  }
}

simd fn search_every_pair(rows: Rows, draws: [List<Size>], cutoff: Size) -> List<CountedPair> {
  proved require are_rows(rows, draws) and cutoff <= draws.size

  claim every pair in result { reaches_cutoff(pair, draws, rows.units, cutoff) }
  claim every first in 0..rows.units { lists_partners(result, draws, cutoff, first, rows.units) }

  units = rows.units
  var pairs = List<CountedPair>()
  for first in 0..units {
    for second in first + 1..units {
      // This unit's partners are listed as far as the search has come.
      invariant lists_partners(pairs, draws, cutoff, first, second)

      if rows.count_together(draws, first, second, cutoff) is some(count) {
        pairs.push(CountedPair { first, second, count })
      }
    }
  }

  pairs
}

fn search_by_panels(
  rows: Rows,
  draws: [List<Size>],
  cutoff: Size,
  order: Order,
) -> List<CountedPair> {
  proved require are_rows(rows, draws) and cutoff <= draws.size

  claim every pair in result { reaches_cutoff(pair, draws, rows.units, cutoff) }
  claim every first in 0..rows.units { lists_partners(result, draws, cutoff, first, rows.units) }

  units = rows.units
  all_panels = panels.of(draws.size, cutoff, order)

  // A pair can get through several panels.
  var found = Set<CountedPair>()
  for done, panel in all_panels {
    invariant every pair in found { reaches_cutoff(pair, draws, units, cutoff) }
    invariant every earlier in 0..done {
      every first in 0..units {
        has_linked(found, draws, all_panels[earlier], cutoff, first, units)
      }
    }

    spec before = found
    keys = panels.keys(draws, panel, units)
    next = panels.links(keys)
    for first in 0..units {
      invariant every pair in found { reaches_cutoff(pair, draws, units, cutoff) }
      invariant every pair in before { found.has(pair) }
      invariant every earlier in 0..first {
        has_linked(found, draws, panel, cutoff, earlier, units)
      }

      var second = next[first]
      while second < units {
        invariant every pair in found { reaches_cutoff(pair, draws, units, cutoff) }
        invariant every pair in before { found.has(pair) }
        invariant every earlier in 0..first {
          has_linked(found, draws, panel, cutoff, earlier, units)
        }

        // The links skip only units with another key, which the panel doesn't keep with this one.
        invariant first < second <= units and (second == units or keys[second] == keys[first])
        invariant has_linked(found, draws, panel, cutoff, first, second)
        decreases units - second

        if rows.count_together(draws, first, second, cutoff) is some(count) {
          found.add(CountedPair { first, second, count })
        }

        second = next[second]
      }
    }
  }

  // Each pair that's wanted gets through some panel.
  prove every first in 0..units {
    every second in first + 1..units { has_if_wanted(found, draws, cutoff, first, second) }
  } by {
    panels.some_panel_keeps(draws, first, second, all_panels, cutoff, order)
  }

  found.keys().sorted_by(pair => (pair.first, pair.second))
}

// Whether `pairs` lists `first` with each later unit before `end` that it's with `cutoff` times.
spec fn lists_partners(
  pairs: [CountedPair],
  draws: [List<Size>],
  cutoff: Int,
  first: Int,
  end: Int,
) -> Bool {
  every second in first + 1..end {
    if times_together(draws, first, second) >= cutoff {
      any pair in pairs { pair.first == first and pair.second == second }
    }
  }
}
