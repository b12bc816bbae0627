// The reasons that a design is refused. Groups and tiers are given by their index, from 0.

pub type Problem =
  | repeated_unit(Text)
  | repeated_measurement(Text)
  | wrong_value_count(unit: Text, found: Int, expected: Int)
  | not_finite(unit: Text, measurement: Text)
  | all_blank(measurement: Text)
  | missing_stratum(unit: Text)
  | too_few_groups
  | empty_group(Int)
  | sizes_do_not_match(units: Int)
  | empty_tier(Int)
  | bad_keep(Int)
  | unknown_measurement(Text)
  | listed_twice(Text)
  | pilot_too_small(needed: Int)

pub Problem is Shown {
  fn text(self) -> Text {
    match self {
      :repeated_unit(id) => "two units have the id {id}"
      :repeated_measurement(name) => "two measurements have the name {name}"
      :wrong_value_count(unit, found, expected) =>
        "unit {unit} has {found.with_noun("value", "values")}, and needs {expected}"
      :not_finite(unit, measurement) => "unit {unit}'s {measurement} isn't a finite number"
      :all_blank(measurement) => "{measurement} is blank for every unit"
      :missing_stratum(unit) => "unit {unit} has no stratum, though others do"
      :too_few_groups => "there have to be at least two groups"
      :empty_group(group) => "the size of group {group} has to be at least 1"
      :sizes_do_not_match(units) => "the group sizes have to add up to the {units} units"
      :empty_tier(tier) => "tier {tier} has no measurements"
      :bad_keep(tier) => "tier {tier} has to keep a share that's above 0 and at most 1"
      :unknown_measurement(name) => "a tier lists {name}, which the roster doesn't have"
      :listed_twice(name) => "the tiers list {name} more than once"
      :pilot_too_small(needed) => "these limits need pilot_draws of at least {needed}"
    }
  }
}

// The reasons that a limit won't measure what it was given.
pub type Mismatch = other_sizes | not_an_assignment

pub Mismatch is Shown {
  fn text(self) -> Text {
    match self {
      :other_sizes => "the limit was frozen for other group sizes"
      :not_an_assignment => "each unit needs one group, and each group needs exactly its size"
    }
  }
}
