// Shows that two units which are seldom apart are together throughout some panel.

part of panels

spec fn is_picked(panel: [Size], start: Int, end: Int, pattern: u8) -> Bool {
  every number in panel { start <= number < end and picks(pattern, number) }
}

// Whether there's a panel for each stretch and each pattern.
pub spec fn are_panels(panels: [List<Size>], draws: Size, cutoff: Size, order: Order) -> Bool {
  if cutoff > draws { return false }

  stretches = (draws - cutoff) / order + 1
  length = draws / stretches
  every stretch in 0..stretches {
    every pattern in 1..1 << order {
      any panel in panels {
        is_picked(panel, stretch * length, (stretch + 1) * length, u8(pattern))
      }
    }
  }
}

// Whether units that a panel keeps together have the same key.
pub spec fn are_keys(hashes: [u64], draws: [List<Size>], panel: [Size]) -> Bool {
  every first in 0..hashes.size {
    every second in 0..hashes.size {
      if are_together_in(draws, panel, first, second) { hashes[first] == hashes[second] }
    }
  }
}

pub spec fn is_next(hashes: [u64], unit: Int, next: Int) -> Bool {
  0 <= unit < next <= hashes.size
    and (next == hashes.size or hashes[next] == hashes[unit])
    and every skipped in unit + 1..next { hashes[skipped] != hashes[unit] }
}

// Has a bit for each of these draws that puts the units apart, which is 1 if the pattern picks it.
spec fn marks(
  draws: [List<Size>],
  first: Int,
  second: Int,
  start: Size,
  end: Size,
  pattern: u8,
) -> Int {
  if end <= start { return 0 }
  earlier = marks(draws, first, second, start, end - 1, pattern)
  if group_in(draws, end - 1, first) == group_in(draws, end - 1, second) { return earlier }
  2 * earlier + Int(picks(pattern, end - 1))
}

proof fn marks_are_few(
  draws: [List<Size>],
  first: Int,
  second: Int,
  start: Size,
  end: Size,
  pattern: u8,
  bits: Int,
) {
  require start <= end, 0 <= bits <= 8
  require draws_apart(draws, first, second, end) - draws_apart(draws, first, second, start) <= bits
  decreases end

  claim 0 <= marks(draws, first, second, start, end, pattern) < 1 << bits

  if start < end {
    is_apart = group_in(draws, end - 1, first) != group_in(draws, end - 1, second)
    marks_are_few(draws, first, second, start, end - 1, pattern, bits - Int(is_apart))
  }
}

// Whether a pattern picks none of these draws that put the units apart.
spec fn avoids(
  draws: [List<Size>],
  first: Int,
  second: Int,
  start: Size,
  end: Size,
  pattern: u8,
) -> Bool {
  every number in start..end {
    if picks(pattern, number) {
      group_in(draws, number, first) == group_in(draws, number, second)
    }
  }
}

// The difference of two patterns picks the draws that they disagree on.
proof fn difference_avoids(
  draws: [List<Size>],
  first: Int,
  second: Int,
  start: Size,
  end: Size,
  a: u8,
  b: u8,
) {
  require marks(draws, first, second, start, end, a) == marks(draws, first, second, start, end, b)
  decreases end

  claim avoids(draws, first, second, start, end, a ^ b)

  if start < end {
    prove picks(a ^ b, end - 1) == (picks(a, end - 1) != picks(b, end - 1)) by bits
    difference_avoids(draws, first, second, start, end - 1, a, b)
  }
}

// There are more patterns than marks, so two have the same marks, and their difference will do.
proof fn some_pattern_avoids(
  draws: [List<Size>],
  first: Int,
  second: Int,
  start: Size,
  end: Size,
  order: Order,
) {
  require start <= end
  require draws_apart(draws, first, second, end) - draws_apart(draws, first, second, start) < order

  claim any pattern in 1..1 << order { avoids(draws, first, second, start, end, u8(pattern)) }

  if every pattern in 1..1 << order { not avoids(draws, first, second, start, end, u8(pattern)) } {
    all_marks = range_list(0, 1 << order)
      .map(pattern => marks(draws, first, second, start, end, u8.wrap(pattern)))
    prove every a in 0..1 << order { 0 <= all_marks[a] < 1 << (order - 1) } by {
      marks_are_few(draws, first, second, start, end, u8(a), order - 1)
    }

    prove every a in 0..1 << order {
      every b in 0..a { all_marks[a] != all_marks[b] }
    } by {
      difference_avoids(draws, first, second, start, end, u8(a), u8(b))
    }

    pigeonhole_in_range(all_marks, each => each, 0, 1 << (order - 1))
  }
}

// Units that no panel keeps together are apart at least `order` times in each stretch.
proof fn often_apart(
  draws: [List<Size>],
  first: Int,
  second: Int,
  panels: [List<Size>],
  cutoff: Size,
  order: Order,
  done: Int,
) {
  require draws.size <= Size.largest(),
    are_panels(panels, draws.size, cutoff, order),
    0 <= done <= (draws.size - cutoff) / order + 1
  require every panel in panels { not are_together_in(draws, panel, first, second) }
  decreases done

  spec length = draws.size / ((draws.size - cutoff) / order + 1)

  claim draws_apart(draws, first, second, done * length) >= done * order

  if done > 0 {
    often_apart(draws, first, second, panels, cutoff, order, done - 1)
    start = (done - 1) * length
    end = done * length
    prove every pattern in 1..1 << order {
      not avoids(draws, first, second, start, end, u8(pattern))
    } by {
      stretch = done - 1
      prove any panel in panels {
        is_picked(panel, stretch * length, (stretch + 1) * length, u8(pattern))
      }
    }

    if draws_apart(draws, first, second, end) - draws_apart(draws, first, second, start) < order {
      some_pattern_avoids(draws, first, second, start, end, order)
    }
  }
}

// This is what the search for pairs relies on.
pub proof fn some_panel_keeps(
  draws: [List<Size>],
  first: Size,
  second: Size,
  panels: [List<Size>],
  cutoff: Size,
  order: Order,
) {
  require draws.size <= Size.largest(), are_panels(panels, draws.size, cutoff, order)
  require every groups in draws { first < groups.size and second < groups.size }

  claim if times_together(draws, first, second) >= cutoff {
    any panel in panels { are_together_in(draws, panel, first, second) }
  }

  if every panel in panels { not are_together_in(draws, panel, first, second) } {
    stretches = (draws.size - cutoff) / order + 1
    often_apart(draws, first, second, panels, cutoff, order, stretches)

    // The stretches add up to more draws apart than the cutoff leaves.
    apart_or_together(draws, first, second, draws.size)
  }
}
