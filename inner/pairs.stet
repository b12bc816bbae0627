// Counts how often each pair of units shares a group, 64 draws at a time.

part proofs/pairs

import masks
import ./draws { apart_or_together, are_draws, draws_apart, group_in, times_together }
import ./panels { Order, are_together_in }

// Two units, by their places in the roster, and the number of draws that put them together.
pub data Tally { first: Size, second: Size, count: Size }

// Whether a tally is that of two units which share a group in at least `least` draws.
pub spec fn is_true(tally: Tally, draws: [List<Size>], units: Int, least: Int) -> Bool {
  tally.first < tally.second < units
    and tally.count == times_together(draws, tally.first, tally.second)
    and tally.count >= least
}

// Returns the pairs that share a group in at least `least` draws, in the roster's order. With an
// `order`, it counts only the pairs that get through its panels, which gives the same answer.
pub fn together(
  draws: [List<Size>],
  units: Size,
  group_count: Size,
  least: Size,
  order: Order? = none,
) -> List<Tally> {
  require group_count >= 2, least <= draws.size
  proved require are_draws(draws, units, group_count)

  claim every tally in result { is_true(tally, draws, units, least) }
  claim every first in 0..units { lists_partners(result, draws, least, first, units) }

  rows = rows_of(draws, units, group_count)
  if order is some(chosen) {
    try_linked(rows, draws, least, chosen)
  } else {
    try_all(rows, draws, least)
  }
}

// The units' rows are end to end in `words`, since the search for pairs mostly waits for memory.
type Rows { units: Size, group_count: Size, bits: Size, blocks: Size, words: List<u64> }

fn rows_of(draws: [List<Size>], units: Size, group_count: Size) -> Rows {
  proved require are_draws(draws, units, group_count)

  claim are_rows(result, draws) and result.units == units

  var bits: Size = 1
  while 1 << bits < group_count { bits += 1 }
  blocks = draws.size.ceil_div(64)
  width = blocks * bits

  var words = List<u64>()
  words.reserve(units * width)
  for unit in 0..units {
    invariant words.size == unit * width
    invariant every done in 0..unit {
      is_row(words[done * width..][..width], draws, done, blocks, bits)
    }

    words.extend(row_of(draws, unit, blocks, bits))
  }

  Rows { units, group_count, bits, blocks, words }
}

simd fn try_all(rows: Rows, draws: [List<Size>], least: Size) -> List<Tally> {
  proved require are_rows(rows, draws) and least <= draws.size

  claim every tally in result { is_true(tally, draws, rows.units, least) }
  claim every first in 0..rows.units { lists_partners(result, draws, least, first, rows.units) }

  units = rows.units
  var tallies = List<Tally>()
  for first in 0..units {
    for second in first + 1..units {
      // This unit's partners are listed as far as the search has come.
      invariant lists_partners(tallies, draws, least, first, second)

      if tally_of(rows, draws, first, second, least) is some(tally) { tallies.push(tally) }
    }
  }

  tallies
}

fn try_linked(rows: Rows, draws: [List<Size>], least: Size, order: Order) -> List<Tally> {
  proved require are_rows(rows, draws) and least <= draws.size

  claim every tally in result { is_true(tally, draws, rows.units, least) }
  claim every first in 0..rows.units { lists_partners(result, draws, least, first, rows.units) }

  units = rows.units
  all_panels = panels.of(draws.size, draws.size - least, order)

  // A pair can get through several panels.
  var found = Set<Tally>()
  for done, panel in all_panels {
    invariant every tally in found { is_true(tally, draws, units, least) }
    invariant every earlier in 0..done {
      every first in 0..units {
        has_linked(found, draws, all_panels[earlier], least, first, units)
      }
    }

    spec before = found
    keys = panels.keys(draws, panel, units)
    next = panels.links(keys)
    for first in 0..units {
      invariant every tally in found { is_true(tally, draws, units, least) }
      invariant every tally in before { found.has(tally) }
      invariant every earlier in 0..first { has_linked(found, draws, panel, least, earlier, units) }

      var second = next[first]
      while second < units {
        invariant every tally in found { is_true(tally, draws, units, least) }
        invariant every tally in before { found.has(tally) }
        invariant every earlier in 0..first {
          has_linked(found, draws, panel, least, earlier, units)
        }

        // The links skip only units with another key, which the panel doesn't keep with this one.
        invariant first < second <= units and (second == units or keys[second] == keys[first])
        invariant has_linked(found, draws, panel, least, first, second)
        decreases units - second

        if tally_of(rows, draws, first, second, least) is some(tally) { found.add(tally) }
        second = next[second]
      }
    }
  }

  // Each pair that's wanted gets through some panel.
  prove every first in 0..units {
    every second in first + 1..units { has_if_wanted(found, draws, least, first, second) }
  } by {
    panels.some_panel_keeps(draws, first, second, all_panels, draws.size - least, order)
  }

  found.keys().sorted_by(tally => (tally.first, tally.second))
}

inline fn tally_of(
  rows: Rows,
  draws: [List<Size>],
  first: Size,
  second: Size,
  least: Size,
) -> Tally? {
  proved require are_rows(rows, draws) and first < second < rows.units and least <= draws.size

  claim match result {
    some(tally) =>
      tally.first == first and tally.second == second and is_true(tally, draws, rows.units, least)
    none => times_together(draws, first, second) < least
  }

  width = rows.blocks * rows.bits
  a = rows.words[first * width..][..width]
  b = rows.words[second * width..][..width]
  proof rows_count_draws(
    draws, first, second, a, b, rows.blocks, rows.bits, rows.units, rows.group_count,
  )
  apart = try count_apart(a, b, rows.bits, draws.size - least)
  Tally { first, second, count: draws.size - apart }
}

// Whether `tallies` pairs `first` with each later unit before `end` that it's with `least` times.
pub spec fn lists_partners(
  tallies: [Tally],
  draws: [List<Size>],
  least: Int,
  first: Int,
  end: Int,
) -> Bool {
  every second in first + 1..end {
    if times_together(draws, first, second) >= least {
      any tally in tallies { tally.first == first and tally.second == second }
    }
  }
}

// A unit's row has, for each block of 64 draws, a word for each bit of its groups' indexes.
fn row_of(draws: [List<Size>], unit: Size, blocks: Size, bits: Size) -> List<u64> {
  require 1 <= bits <= 64
  proved require every groups in draws { unit < groups.size }

  claim is_row(result, draws, unit, blocks, bits)

  List.filled_by(blocks * bits, at => word_of(draws, unit, at / bits, at % bits))
}

fn word_of(draws: [List<Size>], unit: Size, block: Size, bit: Size) -> u64 {
  require bit < 64
  proved require every groups in draws { unit < groups.size }

  claim is_word(result, draws, unit, block, bit)

  masks.bitmask_x64(
    k => block * 64 + k < draws.size and (u64(draws[block * 64 + k][unit]) >> bit) & 1 == 1
  )
}

// Returns none if the count is over `most`, which for most pairs it is within a few blocks.
inline fn count_apart(a: [u64], b: [u64], bits: Size, most: Size) -> Int? {
  require a.size == b.size, bits >= 1
  proved require a.size % bits == 0

  spec blocks = a.size / bits

  claim match result {
    some(apart) => apart == lanes_apart(a, b, blocks, bits) and apart <= most
    none => lanes_apart(a, b, blocks, bits) > most
  }

  var apart = 0

  // With two groups, it's several times quicker to count every block than to look for an early end.
  if bits == 1 {
    for at in 0..a.size {
      invariant apart == lanes_apart(a, b, at, bits)

      apart += (a[at] ^ b[at]).count_ones()
    }

    return if apart <= most { apart } else { none }
  }

  spec var block = 0
  for start in 0..a.size by bits {
    invariant start == block * bits and apart == lanes_apart(a, b, block, bits) and apart <= most

    var differing: u64 = 0
    for at in start..start + bits {
      invariant differing == differing_lanes(a, b, start, at)

      differing |= a[at] ^ b[at]
    }

    apart += differing.count_ones()
    spec block += 1
    proof apart_only_grows(a, b, block, blocks, bits)
    if apart > most { return none }
  }

  apart
}
