// Counts how often each pair of units shares a group, 64 draws at a time.

part proofs/pairs

import masks

// Two units, by their places in the roster, and the number of draws that put them together.
pub data Tally { first: Size, second: Size, count: Size }

pub spec fn times_together(draws: [List<Size>], first: Int, second: Int) -> Int {
  draws.count(groups => groups.get(first) == groups.get(second))
}

// Whether each draw puts each unit in one of the groups.
pub spec fn are_draws(draws: [List<Size>], units: Int, group_count: Int) -> Bool {
  every groups in draws {
    groups.size == units and every group in groups { group < group_count }
  }
}

// Returns the pairs that share a group in at least `least` draws, in the roster's order.
pub fn together(draws: [List<Size>], units: Size, group_count: Size, least: Size) -> List<Tally> {
  require group_count >= 2, least <= draws.size
  proved require are_draws(draws, units, group_count)

  claim every tally in result {
    tally.first < tally.second < units
      and tally.count == times_together(draws, tally.first, tally.second)
      and tally.count >= least
  }

  claim every first in 0..units { lists_partners(result, draws, least, first, units) }

  var bits: Size = 1
  while 1 << bits < group_count { bits += 1 }
  blocks = draws.size.ceil_div(64)
  width = blocks * bits

  // The rows are end to end, since the search for pairs mostly waits for memory.
  var rows = List<u64>()
  rows.reserve(units * width)
  for unit in 0..units {
    invariant rows.size == unit * width
    invariant every done in 0..unit {
      is_row(rows[done * width..][..width], draws, done, blocks, bits)
    }

    rows.extend(row_of(draws, unit, blocks, bits))
  }

  var tallies = List<Tally>()
  for first in 0..units {
    row = rows[first * width..][..width]
    for second in first + 1..units {
      invariant every earlier in 0..first { lists_partners(tallies, draws, least, earlier, units) }

      // This unit's partners are listed as far as the search has come.
      invariant lists_partners(tallies, draws, least, first, second)

      other = rows[second * width..][..width]
      proof rows_count_draws(draws, first, second, row, other, blocks, bits, units, group_count)
      apart = count_apart(row, other, bits, draws.size - least) else continue
      tallies.push(Tally { first, second, count: draws.size - apart })
    }
  }

  tallies
}

// Whether `tallies` pairs `first` with each later unit before `end` that it's with `least` times.
pub spec fn lists_partners(
  tallies: [Tally],
  draws: [List<Size>],
  least: Int,
  first: Int,
  end: Int,
) -> Bool {
  every second in first + 1..end {
    if times_together(draws, first, second) >= least {
      any tally in tallies { tally.first == first and tally.second == second }
    }
  }
}

// A unit's row has, for each block of 64 draws, a word for each bit of its groups' indexes.
fn row_of(draws: [List<Size>], unit: Size, blocks: Size, bits: Size) -> List<u64> {
  require 1 <= bits <= 64
  proved require every groups in draws { unit < groups.size }

  claim is_row(result, draws, unit, blocks, bits)

  List.filled_by(blocks * bits, at => word_of(draws, unit, at / bits, at % bits))
}

fn word_of(draws: [List<Size>], unit: Size, block: Size, bit: Size) -> u64 {
  require bit < 64
  proved require every groups in draws { unit < groups.size }

  claim is_word(result, draws, unit, block, bit)

  masks.bitmask_x64(
    k => block * 64 + k < draws.size and (u64(draws[block * 64 + k][unit]) >> bit) & 1 == 1
  )
}

// Returns none as soon as the count is over `most`, which for most pairs is within a few blocks.
inline fn count_apart(a: [u64], b: [u64], bits: Size, most: Size) -> Int? {
  require a.size == b.size, bits >= 1
  proved require a.size % bits == 0

  spec blocks = a.size / bits

  claim match result {
    some(apart) => apart == lanes_apart(a, b, blocks, bits) and apart <= most
    none => lanes_apart(a, b, blocks, bits) > most
  }

  var apart = 0
  spec var block = 0
  for start in 0..a.size by bits {
    invariant start == block * bits and apart == lanes_apart(a, b, block, bits) and apart <= most

    var differing: u64 = 0
    for at in start..start + bits {
      invariant differing == differing_lanes(a, b, start, at)

      differing |= a[at] ^ b[at]
    }

    apart += differing.count_ones()
    spec block += 1
    proof apart_only_grows(a, b, block, blocks, bits)
    if apart > most { return none }
  }

  apart
}
