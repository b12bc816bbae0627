test "each warning reads as a sentence" {
  warnings: List<Warning> = [
    :joined_pairs(1),
    :fixed_unit("Elm", 1, 0.987),
    :shut_out("Oak", 4, 0.012),
    :few_assignments(6),
    :few_assignments(1),
    :too_few_comparisons(3),
    :idle_tier(0),
    :crowded_tier(1),
  ]
  expect warnings.map(warning => "{warning}") == [
    "1 pair is nearly always together",
    "Elm is in group 1 in 98.7% of the comparison draws",
    "Oak is in a group of 4 in just 1.2% of the comparison draws",
    "the comparison draws hold only 6 different splits, counting swaps of equal groups as one",
    "the comparison draws hold only 1 split, counting swaps of equal groups as one",
    "too few comparison draws (3) to judge how much chance is left",
    "tier 0 rejected no pilot draw, so it does little or nothing",
    "tier 1 can undo earlier tiers, since there are too many measurements for the roster",
  ]
}
