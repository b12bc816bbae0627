// The signs that a design's limits leave too little to chance, or don't do their job.

pub type Warning =
  | joined_pairs(count: Int)
  | fixed_unit(unit: Text, group: Int, share: F64)
  | shut_out(unit: Text, group_size: Int, share: F64)
  | few_assignments(distinct: Int)
  | too_few_comparisons(found: Int)
  | idle_tier(Int)
  | crowded_tier(Int)

pub Warning is Shown {
  fn text(self) -> Text {
    match self {
      :joined_pairs(count) => "{count.with_noun("pair is", "pairs are")} nearly always together"
      :fixed_unit(unit, group, share) =>
        "{unit} is in group {group} in {percent(share)} of the comparison draws"
      :shut_out(unit, group_size, share) =>
        "{unit} is in a group of {group_size} in just {percent(share)} of the comparison draws"
      :few_assignments(distinct) =>
        "the comparison draws hold only {distinct.with_noun("split", "different splits")}, "
          + "counting swaps of equal groups as one"
      :too_few_comparisons(found) =>
        "too few comparison draws ({found}) to judge how much chance is left"
      :idle_tier(tier) => "tier {tier} rejected no pilot draw, so it does little or nothing"
      :crowded_tier(tier) =>
        "tier {tier} can undo earlier tiers, since there are too many measurements for the roster"
    }
  }
}

fn percent(share: F64) -> Text { "{(100.0 * share).to_fixed(1)}%" }
