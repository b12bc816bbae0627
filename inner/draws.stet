// The terms in which claims describe a list of draws, each of which has a group for each unit.

// Whether each draw puts each unit in one of the groups.
pub spec fn are_draws(draws: [List<Size>], units: Int, group_count: Int) -> Bool {
  every groups in draws {
    groups.size == units and every group in groups { group < group_count }
  }
}

pub spec fn times_together(draws: [List<Size>], first: Int, second: Int) -> Int {
  draws.count(groups => groups.get(first) == groups.get(second))
}

pub spec fn group_in(draws: [List<Size>], number: Int, unit: Int) -> u64 {
  if 0 <= number < draws.size and 0 <= unit < draws[number].size {
    u64(draws[number][unit])
  } else {
    0
  }
}

// The number of draws before `end` that put the two units apart.
pub spec fn draws_apart(draws: [List<Size>], first: Int, second: Int, end: Int) -> Int {
  if end <= 0 { return 0 }
  draws_apart(draws, first, second, end - 1)
    + Int(group_in(draws, end - 1, first) != group_in(draws, end - 1, second))
}

pub proof fn apart_or_together(draws: [List<Size>], first: Int, second: Int, end: Int) {
  require end >= 0,
    first >= 0,
    second >= 0,
    every groups in draws { first < groups.size and second < groups.size }
  decreases end

  claim draws_apart(draws, first, second, end)
      + times_together(draws[..min(end, draws.size)], first, second)
    == min(end, draws.size)

  if end > 0 { apart_or_together(draws, first, second, end - 1) }
}
