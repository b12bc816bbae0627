// The reasons that a design is refused. Groups and tiers are given by their index, from 0.

pub type Problem =
  | repeated_unit(Text)
  | repeated_measurement(Text)
  | wrong_value_count(unit: Text, found: Int, expected: Int)
  | not_finite(unit: Text, measurement: Text)
  | too_few_groups
  | empty_group(Int)
  | sizes_do_not_match(units: Int)

pub Problem is Shown {
  fn text(self) -> Text {
    match self {
      :repeated_unit(id) => "two units have the id {id}"
      :repeated_measurement(name) => "two measurements have the name {name}"
      :wrong_value_count(unit, found, expected) =>
        "unit {unit} has {found.with_noun("value", "values")}, and needs {expected}"
      :not_finite(unit, measurement) => "unit {unit}'s {measurement} isn't a finite number"
      :too_few_groups => "there have to be at least two groups"
      :empty_group(group) => "the size of group {group} has to be at least 1"
      :sizes_do_not_match(units) => "the group sizes have to add up to the {units} units"
    }
  }
}
