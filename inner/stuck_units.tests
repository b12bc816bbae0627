test "a unit is fixed from exactly the share that's asked for, wherever its misses come" {
  misses = each(20, 21)
  first_miss = each(0, 90, 179)
  draws = List.filled_by(200, number => {
    group = if first_miss <= number < first_miss + misses { number % 2 } else { 2 }
    List.filled_by(
      3,
      unit => Size(if unit == 0 { group } else { (group + 1 + (unit + number / 2) % 2) % 3 }),
    )
  })

  expected: List<Warning> = if misses == 20 { [:fixed_unit("a", 2, 0.9)] } else { [] }
  expect fixed_units(draws, ["a", "b", "c"], Cutoffs(200, [1, 1, 1], [], 0.9)) == expected
}

test "a unit is shut out from exactly the share that's asked for, with equal groups as one" {
  hits = each(0, 20, 21)
  draws = List.filled_by(200, number => {
    // The first unit gets a group of 1 in just `hits` draws, and the others take turns.
    first = Size(if number < hits { number % 2 * 2 } else { 1 })
    var groups: List<Size> = [0, 1, 1, 2]
    groups.swap(0, groups.find(first) else panic("each group has a place"))
    groups.swap(1, 1 + number % 3)
    groups.swap(2, 2 + number / 3 % 2)
    groups
  })

  expected: List<Warning> = if hits <= 20 { [:shut_out("a", 1, F64(hits) / 200.0)] } else { [] }
  expect shut_out_units(draws, ["a", "b", "c", "d"], Cutoffs(200, [1, 2, 1], [], 0.9)) == expected
}
