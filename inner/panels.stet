// Narrows the search for pairs. A panel is a few of the draws, and the panels are chosen so that
// two units which are seldom apart are together throughout one of them, while few others are. This
// is Pagh's CoveringLSH, and it never misses a pair.

part proofs/panels

import ./draws { apart_or_together, draws_apart, group_in, times_together }

// The draws are cut into stretches, so many that such a pair is apart in under `order` draws of one
// of them. Each stretch has a panel for each pattern of `order` bits, except 0. So each order has
// about twice the panels of the one before, but they're longer, and fewer pairs get through them.
pub type Order = Int where 1 <= it <= 8

pub spec fn are_together_in(draws: [List<Size>], panel: [Size], first: Int, second: Int) -> Bool {
  every number in panel {
    group_in(draws, number, first) == group_in(draws, number, second)
  }
}

// Returns the numbers of each panel's draws, for pairs that are together in `cutoff` draws or more.
pub fn of(draws: Size, cutoff: Size, order: Order) -> List<List<Size>> {
  require cutoff <= draws

  claim are_panels(result, draws, cutoff, order)
  claim every panel in result {
    every number in panel { number < draws }
  }

  stretches = (draws - cutoff) / order + 1
  length = draws / stretches

  var panels = List<List<Size>>()
  for stretch in 0..stretches {
    for pattern in 1..1 << order {
      panels.push(panel_of(stretch * length, (stretch + 1) * length, u8(pattern)))
    }
  }

  panels
}

fn panel_of(start: Size, end: Size, pattern: u8) -> List<Size> {
  claim is_picked(result, start, end, pattern)

  var panel = List<Size>()
  for number in start..end {
    if picks(pattern, number) { panel.push(number) }
  }

  panel
}

// Each pattern picks about half of the draws.
fn picks(pattern: u8, number: Int) -> Bool { (pattern & u8.wrap(number)).count_ones() % 2 == 1 }

// Returns a hash of each unit's groups in a panel's draws. A weak one is safe, since units that the
// panel keeps together always get the same key, and each pair with one key is then counted in full.
// So a collision costs a little time, and can't add a pair or lose one.
pub simd fn keys(draws: [List<Size>], panel: [Size], units: Size) -> List<u64> {
  proved require every number in panel { number < draws.size and draws[number].size == units }

  claim are_keys(result, draws, panel) and result.size == units

  var hashes = List.filled(units, u64(0))
  for done, number in panel {
    // Units that have been together so far have the same hash.
    invariant are_keys(hashes, draws, panel[..done]) and hashes.size == units

    for unit, group in draws[number] { hashes[unit] = hashes[unit] *% 33 +% u64(group) }
  }

  hashes
}

// Returns, for each unit, the next one with the same key, or else the number of units.
pub fn links(hashes: [u64]) -> List<Size> {
  claim result.size == hashes.size
  claim every unit, later in result { is_next(hashes, unit, later) }

  units = hashes.size
  var next = List.filled(units, Size(units)), firsts = Map<u64, Size>()
  firsts.reserve(units)
  for unit, key in reverse hashes {
    // Each key that's been met has the earliest of its units so far.
    invariant every each, first in firsts { unit <= first < units and hashes[first] == each }
    invariant every done in unit..units {
      firsts.get(hashes[done]) is some(first) and first <= done
    }

    next[unit] = firsts.put(key, unit) else units
  }

  next
}
