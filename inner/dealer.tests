type GroupSize = Int where 1 <= it <= 9

test "each group gets exactly its size" (sizes: List<GroupSize>, seed: u64, number: Size) {
  groups = Dealer(sizes.map(size => Int(size))).deal(seed, :real, number)
  expect groups.size == sizes.sum()
  for group, size in sizes { expect groups.count(each => each == group) == size }
}

test "every assignment is about equally likely" {
  dealer = Dealer([2, 1, 2])
  var counts = Map<List<Size>, Int>()
  for number in 0..30_000 { counts.increment(dealer.deal(7, :real, number)) }

  // There are 5! / (2! 2!) assignments, and each count has a standard deviation of 31.
  expect counts.size == 30
  expect counts.all((_, count) => 875 <= count <= 1125)
}

test "stages and neighboring seeds share no draws" {
  dealer = Dealer([30, 30])
  var seen = Set<List<Size>>()
  for seed in 0..3 {
    for stage in Stage.all {
      for number in 0..100 { seen.add(dealer.deal(u64(seed), stage, number)) }
    }
  }

  expect seen.size == 900
}

test "every bit of the seed changes the draw" (seed: u64) {
  dealer = Dealer([30, 30])
  for stage in Stage.all {
    draws = List.filled_by(64, bit => dealer.deal(seed ^ (u64(1) << bit), stage, 0))
    expect Set.of(draws + [dealer.deal(seed, stage, 0)]).size == 65
  }
}

test "every bit of a draw's number changes the draw" {
  dealer = Dealer([30, 30])
  draws = List.filled_by(56, bit => dealer.deal(7, :real, 1 << bit))
  expect Set.of(draws + [dealer.deal(7, :real, 0)]).size == 57
}
