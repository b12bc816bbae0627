test "splits are few only if the draws keep repeating them" {
  // Each of three units is alone twice, once in each group.
  draws = List.filled_by(6, number => {
    List.filled_by(3, unit => Size((Int(unit == number % 3) + number) % 2))
  })

  expect few_splits(draws, 2, 4) == 3
  expect few_splits(draws, 2, 3) is none
  expect few_splits(draws[..5], 2, 4) is none
  expect few_splits([], 2, 4) is none
}
