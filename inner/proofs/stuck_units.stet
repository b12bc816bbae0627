// Lemmas for finding the fixed units, and for what follows if there are none.

part of stuck_units

// What Boyer and Moore's vote keeps true. So no group but the leader can have over half the draws.
spec fn is_vote(draws: [List<Size>], unit: Int, leader: Int, lead: Int) -> Bool {
  lead >= 0 and every group: Size {
    2 * times_in(draws, unit, group) <= draws.size + if group == leader { lead } else { -lead }
  }
}

proof fn one_more_vote(draws: [List<Size>], number: Int, unit: Int, leader: Int, lead: Int) {
  require 0 <= number < draws.size,
    0 <= unit < draws[number].size,
    is_vote(draws[..number], unit, leader, lead)

  spec group = draws[number][unit]
  spec next = if lead == 0 { Int(group) } else { leader }

  claim is_vote(draws[..number + 1], unit, next, lead + if next == group { 1 } else { -1 })
}

// With two groups, a unit that isn't always in the other one is sometimes in this one.
proof fn in_one_of_two(draws: [List<Size>], sizes: [Int], units: Int, unit: Int, group: Int) {
  require sizes.size == 2, are_draws(draws, units, 2), 0 <= unit < units, 0 <= group < 2

  claim times_in_size(draws, sizes, unit, sizes[group]) + times_in(draws, unit, 1 - group)
    >= draws.size

  if draws.size > 0 {
    in_one_of_two(draws[..draws.size - 1], sizes, units, unit, group)
  }
}

// Neither of two groups always has a unit, so each of them sometimes does.
pub proof fn all_get_both(draws: [List<Size>], sizes: [Int], ids: [Text]) {
  require sizes.size == 2, are_draws(draws, ids.size, 2)
  require every group in 0..2 { misses_no_unit([], draws, ids, group, draws.size) }

  claim every size in sizes { all_get_size(draws, sizes, ids.size, size) }

  // A unit that was always in one group would have been named.
  prove every group in 0..2 {
    every unit in 0..ids.size { times_in(draws, unit, group) < draws.size }
  }

  prove every group in 0..2 {
    every unit in 0..ids.size { times_in_size(draws, sizes, unit, sizes[group]) > 0 }
  } by {
    in_one_of_two(draws, sizes, ids.size, unit, group)
  }
}
