test "a unit is fixed from exactly the share that's asked for, wherever its misses come" {
  misses = each(20, 21)
  first_miss = each(0, 90, 179)
  draws = List.filled_by(200, number => {
    group = if first_miss <= number < first_miss + misses { number % 2 } else { 2 }
    List.filled_by(
      3,
      unit => Size(if unit == 0 { group } else { (group + 1 + (unit + number / 2) % 2) % 3 }),
    )
  })

  expected: List<Warning> = if misses == 20 { [:fixed_unit("a", 2, 0.9)] } else { [] }
  expect fixed_units(draws, ["a", "b", "c"], [1, 1, 1], 0.9) == expected
}

test "a unit is shut out from exactly the share that's asked for, with equal groups as one" {
  hits = each(0, 20, 21)
  draws = List.filled_by(200, number => {
    // The first unit gets a group of 1 in just `hits` draws, and the others take turns.
    first = Size(if number < hits { number % 2 * 2 } else { 1 })
    var groups: List<Size> = [0, 1, 1, 2]
    groups.swap(0, groups.find(first) else panic("each group has a place"))
    groups.swap(1, 1 + number % 3)
    groups.swap(2, 2 + number / 3 % 2)
    groups
  })

  expected: List<Warning> = if hits <= 20 { [:shut_out("a", 1, F64(hits) / 200.0)] } else { [] }
  expect shut_out_units(draws, ["a", "b", "c", "d"], [1, 2, 1], 0.9) == expected
}

test "each warning reads as a sentence" {
  warnings: List<Warning> = [
    :joined_pairs(1),
    :fixed_unit("Elm", 1, 0.987),
    :shut_out("Oak", 4, 0.012),
    :few_assignments(6),
    :few_assignments(1),
    :too_few_comparisons(3),
    :idle_tier(0),
    :crowded_tier(1),
  ]
  expect warnings.map(warning => "{warning}") == [
    "1 pair is nearly always together",
    "Elm is in group 1 in 98.7% of the comparison draws",
    "Oak is in a group of 4 in just 1.2% of the comparison draws",
    "the comparison draws hold only 6 different splits, counting swaps of equal groups as one",
    "the comparison draws hold only 1 split, counting swaps of equal groups as one",
    "too few comparison draws (3) to judge how much chance is left",
    "tier 0 rejected no pilot draw, so it does little or nothing",
    "tier 1 can undo earlier tiers, since there are too many measurements for the roster",
  ]
}
