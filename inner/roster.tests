fn with_second(take unit: Unit) -> Roster {
  Roster { measurements: ["sales", "area"], units: [Unit { id: "a", values: [1.0, 2.0] }, unit] }
}

test "units may have the same values, but not the same id" {
  expect check(with_second(Unit { id: "b", values: [1.0, 2.0] })) succeeds
  expect check(with_second(Unit { id: "a", values: [3.0, 4.0] })) fails :repeated_unit("a")
}

test "two measurements can't share a name" {
  roster = Roster { measurements: ["sales", "area", "sales"], units: [] }
  expect check(roster) fails :repeated_measurement("sales")
}

test "a unit needs one value for each measurement" {
  count = each(0, 1, 3)
  roster = with_second(Unit { id: "b", values: List.filled(count, each(1.0, F64.nan())) })
  expect check(roster) fails :wrong_value_count("b", count, 2)
}

test "an infinite value is refused by name, even after a blank" {
  values: List<F64> = [each(1.0, F64.nan()), each(F64.infinity(), -F64.infinity())]
  expect check(with_second(Unit { id: "b", values })) fails :not_finite("b", "area")
}

test "a unit may be all blanks, but a measurement may not" {
  var roster = with_second(Unit { id: "b", values: [F64.nan(), -F64.nan()] })
  expect check(roster) succeeds
  roster.units[0].values[1] = F64.nan()
  expect check(roster) fails :all_blank("area")
  roster.units[0].values[0] = F64.nan()
  expect check(roster) fails :all_blank("sales")
}

test "the groups have one place for each unit" {
  expect check_sizes([1, 3, 2], 6) succeeds
  expect check_sizes([], 0) fails :too_few_groups
  expect check_sizes([6], 6) fails :too_few_groups
  expect check_sizes([6, 0], 6) fails :empty_group(1)
  expect check_sizes([-1, 7], 6) fails :empty_group(0)
  expect check_sizes([3, 2], 6) fails :sizes_do_not_match(6)
  expect check_sizes([3, 4], 6) fails :sizes_do_not_match(6)
  expect check_sizes([Int.max_value(), Int.max_value(), 8], 6) fails :sizes_do_not_match(6)
}
