import random

fn plain_together(draws: [List<Size>], units: Size, cutoff: Size) -> List<CountedPair> {
  var pairs = List<CountedPair>()
  for first in 0..units {
    for second in first + 1..units {
      count = draws.count(groups => groups[first] == groups[second])
      if count >= cutoff { pairs.push(CountedPair { first, second, count }) }
    }
  }

  pairs
}

test "the counts are those of a plain loop, at every cutoff" {
  group_count = each(2, 3, 4, 5, 9)
  draw_count = each(0, 1, 63, 64, 65, 130)
  var rng = random.new(group_count * 1000 + draw_count)
  draws = List.filled_by(draw_count, _ => List.filled_by(6, _ => Size(rng.below(group_count))))
  for cutoff in 0..=draw_count {
    expect together(draws, 6, group_count, cutoff, none) == plain_together(draws, 6, cutoff)
  }
}

type GroupCount = Int where 2 <= it <= 40
type DrawCount = Int where 0 <= it <= 130
type Slack = Int where 0 <= it <= 12

test "panels of any order find the pairs of a plain loop, once each and in order" (
  order: Order,
  group_count: GroupCount,
  draw_count: DrawCount,
  slack: Slack,
  seed: u64,
) {
  var rng = random.new(seed)
  var draws = List.filled_by(draw_count, _ => List.filled_by(12, _ => Size(rng.below(group_count))))

  // Most units follow an earlier one in all but a few draws, on either side of the cutoff.
  for unit in 3..12 {
    leader = rng.below(unit)
    apart = [0, slack, slack + 1][rng.below(3)]
    rng.shuffle(edit draws)
    for number in 0..draw_count {
      draws[number][unit] = (draws[number][leader] + Int(number < apart)) % group_count
    }
  }

  cutoff = max(draw_count - slack, 0)
  expect together(draws, 12, group_count, cutoff, order) == plain_together(draws, 12, cutoff)
}

test "groups that differ only in a high bit are different" {
  expect together([[0, 256, 256]], 3, 257, 1, none)
    == [CountedPair { first: 1, second: 2, count: 1 }]
}

test "panels are used on a long roster, unless they'd let most pairs through" {
  expect quickest_order(1000, 900, [100_000, 100_000]) is not none
  expect quickest_order(1000, 900, [24, 24]) is none
  expect quickest_order(1000, 900, [180_000, 20_000]) is none
  expect quickest_order(1000, 620, [100_000, 100_000]) is none
}

test "with uneven sizes, a pair is reported as soon as luck can't explain it" {
  apart = each(52, 53)
  draws = List.filled_by(1000, number => {
    var groups = List.filled(100, Size(0))
    for place in 0..4 { groups[2 + (number + place) % 98] = 1 }
    groups[if number < apart { 0 } else { 2 + (number + 4) % 98 }] = 1
    groups
  })

  ids = List.filled_by(100, unit => "u{unit}")
  found = joined_pairs(draws, ids, Cutoffs(1000, [95, 5], [], 0.9))
  expect found.filter(pair => pair.first == "u0")
    == if apart == 52 { [Pair { first: "u0", second: "u1", share: 0.948 }] } else { [] }
}
