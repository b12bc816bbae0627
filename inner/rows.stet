// Packs each unit's groups into a row of bits, so that a pair's draws can be counted 64 at a time.

part proofs/rows

import masks
import ./draws { apart_or_together, are_draws, draws_apart, group_in, times_together }

// The units' rows are end to end in `words`, since the search for pairs mostly waits for memory.
pub type Rows {
  pub readonly units: Size,
  group_count: Size,
  bits: Size,
  blocks: Size,
  words: List<u64>,
}

pub fn Rows.new(draws: [List<Size>], units: Size, group_count: Size) -> Rows {
  proved require are_draws(draws, units, group_count)

  claim are_rows(result, draws) and result.units == units

  var bits: Size = 1
  while 1 << bits < group_count { bits += 1 }
  blocks = draws.size.ceil_div(64)
  width = blocks * bits

  var words = List<u64>()
  words.reserve(units * width)
  for unit in 0..units {
    invariant words.size == unit * width
    invariant every done in 0..unit {
      is_row(words[done * width..][..width], draws, done, blocks, bits)
    }

    words.extend(row_of(draws, unit, blocks, bits))
  }

  Rows { units, group_count, bits, blocks, words }
}

// Returns the number of draws in which two units share a group, or none if it's under `cutoff`.
pub inline fn Rows.count_together(
  self,
  draws: [List<Size>],
  first: Size,
  second: Size,
  cutoff: Size,
) -> Size? {
  proved require are_rows(self, draws) and first < second < @units and cutoff <= draws.size

  claim match result {
    some(count) => count == times_together(draws, first, second) and count >= cutoff
    none => times_together(draws, first, second) < cutoff
  }

  width = @blocks * @bits
  a = @words[first * width..][..width]
  b = @words[second * width..][..width]
  proof rows_count_draws(draws, first, second, a, b, @blocks, @bits, @units, @group_count)
  count_shared(a, b, @bits, draws.size, cutoff)
}

// A unit's row has, for each block of 64 draws, a word for each bit of its groups' indexes.
fn row_of(draws: [List<Size>], unit: Size, blocks: Size, bits: Size) -> List<u64> {
  require 1 <= bits <= 64
  proved require every groups in draws { unit < groups.size }

  claim is_row(result, draws, unit, blocks, bits)

  List.filled_by(blocks * bits, at => word_of(draws, unit, at / bits, at % bits))
}

fn word_of(draws: [List<Size>], unit: Size, block: Size, bit: Size) -> u64 {
  require bit < 64
  proved require every groups in draws { unit < groups.size }

  claim is_word(result, draws, unit, block, bit)

  masks.bitmask_x64(
    k => block * 64 + k < draws.size and (u64(draws[block * 64 + k][unit]) >> bit) & 1 == 1
  )
}

// Returns the number of the draws in which two rows agree, or none if it's under `cutoff`. For most
// pairs, that's plain within a few blocks.
inline fn count_shared(a: [u64], b: [u64], bits: Size, draws: Size, cutoff: Size) -> Int? {
  require a.size == b.size, bits >= 1
  proved require a.size % bits == 0 and cutoff <= draws

  spec blocks = a.size / bits

  claim match result {
    some(count) => count == draws - lanes_apart(a, b, blocks, bits) and count >= cutoff
    none => draws - lanes_apart(a, b, blocks, bits) < cutoff
  }

  var apart = 0

  // With two groups, it's several times quicker to count every block than to look for an early end.
  if bits == 1 {
    for at in 0..a.size {
      invariant apart == lanes_apart(a, b, at, bits)

      apart += (a[at] ^ b[at]).count_ones()
    }

    return if apart <= draws - cutoff { draws - apart } else { none }
  }

  spec var block = 0
  for start in 0..a.size by bits {
    invariant start == block * bits and apart == lanes_apart(a, b, block, bits)

    var differing: u64 = 0
    for at in start..start + bits {
      invariant differing == differing_lanes(a, b, start, at)

      differing |= a[at] ^ b[at]
    }

    apart += differing.count_ones()
    spec block += 1
    proof apart_only_grows(a, b, block, blocks, bits)
    if apart > draws - cutoff { return none }
  }

  draws - apart
}
