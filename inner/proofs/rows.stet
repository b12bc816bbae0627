// Shows that counting bits in the packed rows is the same as counting draws.

part of rows

// Lane k of a word has one bit of the unit's group in the block's draw k. Spare lanes are 0.
spec fn is_word(word: u64, draws: [List<Size>], unit: Int, block: Int, bit: Int) -> Bool {
  every k in 0..64 {
    has_bit(word, k) == has_bit(group_in(draws, block * 64 + k, unit), bit)
  }
}

spec fn is_row(row: [u64], draws: [List<Size>], unit: Int, blocks: Int, bits: Int) -> Bool {
  bits >= 1
    and row.size == blocks * bits
    and every at, word in row { is_word(word, draws, unit, at / bits, at % bits) }
}

pub spec fn are_rows(rows: Rows, draws: [List<Size>]) -> Bool {
  width = rows.blocks * rows.bits
  are_draws(draws, rows.units, rows.group_count)
    and 1 <= rows.bits < 63
    and rows.group_count <= 1 << rows.bits
    and rows.blocks * 64 >= draws.size
    and rows.words.size == rows.units * width
    and every unit in 0..rows.units {
      is_row(rows.words[unit * width..][..width], draws, unit, rows.blocks, rows.bits)
    }
}

// The lanes in which any of the words from `start` to `end` differ.
spec fn differing_lanes(a: [u64], b: [u64], start: Int, end: Int) -> u64 {
  decreases end - start

  if end <= start { return 0 }
  differing_lanes(a, b, start, end - 1) | ((a.get(end - 1) else 0) ^ (b.get(end - 1) else 0))
}

// The lanes in which two rows differ, which `count_shared` has counted after this many blocks.
spec fn lanes_apart(a: [u64], b: [u64], blocks: Int, bits: Int) -> Int {
  if blocks <= 0 { return 0 }
  start = (blocks - 1) * bits
  lanes_apart(a, b, blocks - 1, bits) + differing_lanes(a, b, start, start + bits).count_ones()
}

// So the count can stop as soon as it's too high.
proof fn apart_only_grows(a: [u64], b: [u64], some_blocks: Int, blocks: Int, bits: Int) {
  require some_blocks <= blocks

  claim lanes_apart(a, b, some_blocks, bits) <= lanes_apart(a, b, blocks, bits)
}

// Two groups' indexes differ exactly when one of their low bits does.
proof fn low_bits_differ(x: u64, y: u64, bits: Int) {
  require 0 <= bits < 63, x < 1 << bits, y < 1 << bits

  claim (x != y) == differ_below(x, y, bits)

  differ_below_is(x, y, bits)
}

spec fn differ_below(x: u64, y: u64, bits: Int) -> Bool {
  bits > 0 and (differ_below(x, y, bits - 1) or has_bit(x, bits - 1) != has_bit(y, bits - 1))
}

proof fn differ_below_is(x: u64, y: u64, bits: Int) {
  require 0 <= bits < 63
  decreases bits

  claim differ_below(x, y, bits) == ((x ^ y) & ((u64(1) <<% bits) -% 1) != 0)

  if bits > 0 { differ_below_is(x, y, bits - 1) }
}

// A lane differs when one of the bits that have been compared does.
proof fn lane_differs(
  draws: [List<Size>],
  first: Int,
  second: Int,
  a: [u64],
  b: [u64],
  blocks: Int,
  bits: Int,
  block: Int,
  done: Int,
  k: Int,
) {
  require is_row(a, draws, first, blocks, bits), is_row(b, draws, second, blocks, bits)
  require 0 <= block < blocks, 0 <= done <= bits, 0 <= k < 64
  decreases done

  claim has_bit(differing_lanes(a, b, block * bits, block * bits + done), k) == differ_below(
    group_in(draws, block * 64 + k, first),
    group_in(draws, block * 64 + k, second),
    done,
  )

  if done > 0 {
    lane_differs(draws, first, second, a, b, blocks, bits, block, done - 1, k)
  }
}

// If a word has a bit set for each draw that puts two units apart, its ones count those draws.
proof fn word_counts_draws(
  draws: [List<Size>],
  first: Int,
  second: Int,
  word: u64,
  start: Int,
  lanes: Int,
) {
  require 0 <= lanes <= 64, start >= 0
  require every k in 0..64 {
    has_bit(word, k) == (group_in(draws, start + k, first) != group_in(draws, start + k, second))
  }

  decreases lanes

  claim draws_apart(draws, first, second, start + lanes)
    == draws_apart(draws, first, second, start) + count_ones(word, lanes)

  if lanes > 0 {
    word_counts_draws(draws, first, second, word, start, lanes - 1)
  }
}

proof fn blocks_count_draws(
  draws: [List<Size>],
  first: Int,
  second: Int,
  a: [u64],
  b: [u64],
  blocks: Int,
  bits: Int,
  done: Int,
) {
  require is_row(a, draws, first, blocks, bits), is_row(b, draws, second, blocks, bits)
  require 0 <= done <= blocks, bits < 63
  require every groups in draws {
    every group in groups { group < 1 << bits }
  }

  decreases done

  claim lanes_apart(a, b, done, bits) == draws_apart(draws, first, second, done * 64)

  if done > 0 {
    block = done - 1
    blocks_count_draws(draws, first, second, a, b, blocks, bits, block)
    word = differing_lanes(a, b, block * bits, block * bits + bits)
    prove every k in 0..64 {
      has_bit(word, k)
        == (group_in(draws, block * 64 + k, first) != group_in(draws, block * 64 + k, second))
    } by {
      lane_differs(draws, first, second, a, b, blocks, bits, block, bits, k)
      low_bits_differ(
        group_in(draws, block * 64 + k, first),
        group_in(draws, block * 64 + k, second),
        bits,
      )
    }

    word_counts_draws(draws, first, second, word, block * 64, 64)
  }
}

// This is what `Rows.count_together` relies on.
proof fn rows_count_draws(
  draws: [List<Size>],
  first: Int,
  second: Int,
  a: [u64],
  b: [u64],
  blocks: Int,
  bits: Int,
  units: Int,
  group_count: Int,
) {
  require is_row(a, draws, first, blocks, bits), is_row(b, draws, second, blocks, bits)
  require are_draws(draws, units, group_count), 0 <= first < units, 0 <= second < units
  require bits < 63, group_count <= 1 << bits, blocks * 64 >= draws.size

  claim lanes_apart(a, b, blocks, bits) == draws.size - times_together(draws, first, second)

  blocks_count_draws(draws, first, second, a, b, blocks, bits, blocks)
  apart_or_together(draws, first, second, blocks * 64)
}
