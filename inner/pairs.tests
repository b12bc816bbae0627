import random

fn plain_together(draws: [List<Size>], units: Size, least: Size) -> List<Tally> {
  var tallies = List<Tally>()
  for first in 0..units {
    for second in first + 1..units {
      count = draws.count(groups => groups[first] == groups[second])
      if count >= least { tallies.push(Tally { first, second, count }) }
    }
  }

  tallies
}

test "the counts are those of a plain loop, at every cutoff" {
  group_count = each(2, 3, 4, 5, 9)
  draw_count = each(0, 1, 63, 64, 65, 130)
  var rng = random.new(group_count * 1000 + draw_count)
  draws = List.filled_by(draw_count, _ => List.filled_by(6, _ => Size(rng.below(group_count))))
  for least in 0..=draw_count {
    expect together(draws, 6, group_count, least) == plain_together(draws, 6, least)
  }
}

test "groups that differ only in a high bit are different" {
  expect together([[0, 256, 256]], 3, 257, 1) == [Tally { first: 1, second: 2, count: 1 }]
}
