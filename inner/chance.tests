test "with ordinary sizes, the cutoff is just the share that's asked for" {
  expect pair_cutoff(1000, [10, 10], 0.9) == 900
  expect pair_cutoff(1000, [40_000, 20_000], 0.9) == 900
  expect pair_cutoff(999, [3, 3, 3], 0.95) == 950
  expect pair_cutoff(200, [2, 2], 1.0) == 200
  expect pair_cutoff(1000, [1, 1, 1], 0.9) == 900
}

test "the cutoff rises where luck would reach it" {
  // With no limits, a pair is together in 904 of 1000 draws, give or take 9.
  expect pair_cutoff(1000, [95, 5], 0.9) is some(count) and 940 <= count <= 955
  expect pair_cutoff(1000, [999, 1], 0.9) is none
  expect pair_cutoff(each(0, 1, 10), [10, 10], 0.9) is none
}
