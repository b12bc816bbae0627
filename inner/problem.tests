test "each refusal says what to mend" {
  cases: List<(Problem, Str)> = [
    (:repeated_unit("Elm"), "two units have the id Elm"),
    (:repeated_measurement("area"), "two measurements have the name area"),
    (:wrong_value_count("Elm", 1, 2), "unit Elm has 1 value, and needs 2"),
    (:not_finite("Elm", "area"), "unit Elm's area isn't a finite number"),
    (:all_blank("area"), "area is blank for every unit"),
    (:missing_stratum("Elm"), "unit Elm has no stratum, though others do"),
    (:too_few_groups, "there have to be at least two groups"),
    (:empty_group(1), "the size of group 1 has to be at least 1"),
    (:sizes_do_not_match(16), "the group sizes have to add up to the 16 units"),
    (:empty_tier(0), "tier 0 has no measurements"),
    (:bad_keep(1), "tier 1 has to keep a share that's above 0 and at most 1"),
    (:unknown_measurement("salse"), "a tier lists salse, which the roster doesn't have"),
    (:listed_twice("area"), "the tiers list area more than once"),
    (:pilot_too_small(500), "these limits need pilot_draws of at least 500"),
  ]

  for (problem, message) in cases { expect "{problem}" == message }
}

test "each mismatch says what's wrong" {
  expect Mismatch.all.map(mismatch => "{mismatch}") == [
    "the limit was frozen for other group sizes",
    "each unit needs one group, and each group needs exactly its size",
  ]
}
