test "with ordinary sizes, the cutoff is just the share that's asked for" {
  expect pair_cutoff(1000, [10, 10], [], 0.9) == 900
  expect pair_cutoff(1000, [40_000, 20_000], [], 0.9) == 900
  expect pair_cutoff(999, [3, 3, 3], [], 0.95) == 950
  expect pair_cutoff(200, [2, 2], [], 1.0) == 200
  expect pair_cutoff(1000, [1, 1, 1], [], 0.9) == 900
}

test "nearly always is more than half the time, and at most all of it" {
  expect NearlyAlways.of(each(0.500001, 1.0)) is not none
  expect NearlyAlways.of(each(0.5, 1.000001, F64.nan())) is none
}

test "the cutoff rises where luck would reach it" {
  // With no limits, a pair is together in 904 of 1000 draws, give or take 9.
  expect pair_cutoff(1000, [95, 5], [], 0.9) is some(count) and 940 <= count <= 955
  expect pair_cutoff(1000, [999, 1], [], 0.9) is none
  expect pair_cutoff(each(0, 1, 10), [10, 10], [], 0.9) is none
}

// These were worked out apart from this code, from Chernoff's bound and a rate of 1%. With 100,000
// draws, a rate of 0.9% or 1.1% would move them.
test "with uneven sizes, the cutoffs allow for false alarms 1% of the time" {
  expect pair_cutoff(1000, [95, 5], [], 0.9) == 948
  expect pair_cutoff(100_000, [95, 5], [], 0.9) == 90_878
  expect pair_cutoff(100_000, [190, 6, 4], [], 0.9) == 90_832
  expect group_cutoffs(1000, [95, 5], 0.9) == [978, 900]
  expect group_cutoffs(100_000, [190, 6, 4], 0.9) == [95_320, 90_000, 90_000]
}

fn equal_strata(count: Size, units: Size) -> List<Stratum> {
  List.filled_by(count, at => Stratum {
    name: "s{at}",
    units: List.filled_by(units / count, turn => Size(turn * count + at)),
  })
}

// These were worked out in the same way, for chances of 0.905 and 0.9038.
test "with two or more strata, a pair's cutoff is that of two independent units" {
  expect pair_cutoff(1000, [95, 5], equal_strata(each(2, 100), 100), 0.9) == 949
  expect pair_cutoff(100_000, [95, 5], equal_strata(2, 100), 0.9) == 90_972
  expect pair_cutoff(100_000, [190, 6, 4], equal_strata(2, 200), 0.9) == 90_879
  expect pair_cutoff(100_000, [95, 5], equal_strata(1, 100), 0.9) == 90_878
}

// The exact chance of at least `least` heads, from the binomial distribution.
fn tail(tosses: Size, chance: F64, least: Size) -> F64 {
  var term = chance.powi(tosses), total = 0.0
  for heads in reverse least..=tosses {
    total += term
    term *= F64(heads) / F64(tosses - heads + 1) * (1.0 - chance) / chance
  }

  total
}

test "luck reaches a cutoff at most 1% of the time, and it isn't much higher than that needs" {
  (large, small) = each((95, 5), (90, 10), (48, 2), (970, 30))
  draws = each(400, 1000)
  units = F64(large + small)
  all_pairs = units * (units - 1.0) / 2.0
  chance = 1.0 - F64(large * small) / all_pairs

  least = pair_cutoff(draws, [large, small], [], 0.51) else panic("there are enough draws")
  expect all_pairs * tail(draws, chance, least) <= 0.01
  expect all_pairs * tail(draws, chance, least - 6) > 0.01
}

test "missing a group takes as many draws as being fixed in the only other one" {
  expect shut_out_cutoff(1000, [95, 5], 5, 0.9) == 978
  expect shut_out_cutoff(1000, [95, 5], 95, 0.9) == 900
}

// The 765 and 764 were worked out apart from this code, from Chernoff's bound and a rate of 1%.
test "a unit's cutoff is the share that's asked for, unless luck needs a higher one" {
  for count in 501..=1000 {
    cutoffs = Cutoffs(1000, [70, 15, 15], [], F64(count) / 1000.0)
    expect cutoffs.fixed == [max(count, 765), count, count]
    expect cutoffs.shut_out == [(70, count), (15, max(count, 764))]
  }
}

// The fewest draws that reach the share, and that luck gives any of `events` events at most at
// this `rate`, by Chernoff's bound. It shares no code with the package.
fn plain_cutoff(draws: Size, percent: Int, chance: F64, events: Int, rate: F64) -> Size? {
  for hits in 1..=draws {
    share = F64(hits) / F64(draws)
    if 100 * hits < percent * draws or share <= chance { continue }

    var log_bound = F64(hits) * (chance / share).ln()
    if hits < draws {
      log_bound += F64(draws - hits) * ((1.0 - chance) / (1.0 - share)).ln()
    }

    if log_bound <= (rate / F64(events)).ln() { return hits }
  }

  none
}

// The rate is 1%. These two differ only if a bound is just that, when rounding decides.
fn plain_cutoffs(draws: Size, percent: Int, chance: F64, events: Int) -> List<Size?> {
  [0.01 - 1e-12, 0.01 + 1e-12].map(rate => plain_cutoff(draws, percent, chance, events, rate))
}

test "a bound of just 1% can round to either side" {
  // Each of 400 events has a chance of 1 in 40,000.
  expect plain_cutoffs(2, 51, 0.005, 400) == [none, 2]
  expect group_cutoffs(2, [199, 1], 0.51) == [none, none]
}

type Draws = Int where 0 <= it <= 2000
type Percent = Int where 51 <= it <= 100
type GroupSize = Int where 1 <= it <= 200
type Sizes = List<GroupSize> where 2 <= it.size <= 5

test "a unit's cutoffs agree with a plain model, whatever the share, sizes and strata" (
  draws: Draws,
  percent: Percent,
  drawn: Sizes,
  has_strata: Bool,
) {
  sizes = drawn.map(size => Int(size))
  units = sizes.sum()
  strata = equal_strata(if has_strata { units } else { 1 }, units)
  cutoffs = Cutoffs(draws, sizes, strata, F64(percent) / 100.0)
  for group, size in sizes {
    chance = F64(size) / F64(units)
    expect plain_cutoffs(draws, percent, chance, units * sizes.size).has(cutoffs.fixed[group])
  }

  for (size, cutoff) in cutoffs.shut_out {
    elsewhere = F64(units - size * sizes.count(other => other == size)) / F64(units)
    expect plain_cutoffs(draws, percent, elsewhere, units * Set.of(sizes).size).has(cutoff)
  }
}

fn can_judge(draws: Size, sizes: [Int], least_distinct: Size) -> Bool {
  Cutoffs(draws, sizes, [], 0.9).can_judge(least_distinct)
}

test "each kind of warning has its own least number of draws" {
  expect not can_judge(199, [8, 8], 100) and can_judge(200, [8, 8], 100)

  // One of 120 pairs is together 12 times running by luck 1.3% of the time, and 13 times 0.6%.
  expect group_cutoffs(12, [8, 8], 0.9) == [12, 12]
  expect not can_judge(12, [8, 8], 0) and can_judge(13, [8, 8], 0)

  // Here it's a unit in the larger group that takes the most draws, wherever that group comes.
  sizes = each([97, 3], [3, 97])
  expect pair_cutoff(325, sizes, [], 0.9) is not none
  expect not can_judge(325, sizes, 100) and can_judge(326, sizes, 100)

  // One of 100 units misses a group of 2 by luck 490 times running just over 1% of the time, when
  // each of the two sizes is counted.
  expect not can_judge(490, [49, 49, 2], 100) and can_judge(491, [49, 49, 2], 100)
}
