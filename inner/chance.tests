test "with ordinary sizes, the cutoff is just the share that's asked for" {
  expect pair_cutoff(1000, [10, 10], 0.9) == 900
  expect pair_cutoff(1000, [40_000, 20_000], 0.9) == 900
  expect pair_cutoff(999, [3, 3, 3], 0.95) == 950
  expect pair_cutoff(200, [2, 2], 1.0) == 200
  expect pair_cutoff(1000, [1, 1, 1], 0.9) == 900
}

test "the cutoff rises where luck would reach it" {
  // With no limits, a pair is together in 904 of 1000 draws, give or take 9.
  expect pair_cutoff(1000, [95, 5], 0.9) is some(count) and 940 <= count <= 955
  expect pair_cutoff(1000, [999, 1], 0.9) is none
  expect pair_cutoff(each(0, 1, 10), [10, 10], 0.9) is none
}

test "a unit is fixed from exactly the share that's asked for, wherever its misses come" {
  misses = each(20, 21)
  first_miss = each(0, 90, 179)
  draws = List.filled_by(200, number => {
    group = if first_miss <= number < first_miss + misses { number % 2 } else { 2 }
    List.filled_by(
      3,
      unit => Size(if unit == 0 { group } else { (group + 1 + (unit + number / 2) % 2) % 3 }),
    )
  })

  expected: List<Warning> = if misses == 20 { [:fixed_unit("a", 2, 0.9)] } else { [] }
  expect fixed_units(draws, ["a", "b", "c"], [1, 1, 1], 0.9) == expected
}

test "each warning reads as a sentence" {
  warnings: List<Warning> = [
    :joined_pairs(1),
    :fixed_unit("Elm", 1, 0.987),
    :few_assignments(6),
    :too_few_comparisons(3),
    :idle_tier(0),
  ]
  expect warnings.map(warning => "{warning}") == [
    "1 pair is nearly always together",
    "Elm is in group 1 in 98.7% of the comparison draws",
    "the comparison draws hold only 6 different assignments",
    "too few comparison draws (3) to judge how much chance is left",
    "tier 0 rejected no pilot draw, so it does little or nothing",
  ]
}
