// Randomizing within strata, as a caller sees it.

import rerandomize { Design, Roster, Tier, freeze }
import ../inner/samples { filling, roster_of, stores, with_strata }

const regions = [14, 10, 8, 6, 6, 4]

fn regional_design(names: [Text]) -> Design {
  roster = roster_of([("sales", List.filled_by(48, n => F64(100 + n * n)))])
  freeze(with_strata(roster, names), [24, 24], [Tier { measurements: ["sales"], keep: 0.1 }], 1)
}

// Has no tiers.
fn plain_design(names: [Text], sizes: [Int]) -> Design {
  freeze(with_strata(stores(names.size, 1), names), sizes, [], 1)
}

test "if only some units have a stratum, the first without one is named" {
  var names = filling(regions)
  names[3] = ""
  names[9] = ""
  expect regional_design(names) fails :missing_stratum("u3")
  expect plain_design(["", "", "", "a"], [2, 2]) fails :missing_stratum("u0")
  expect plain_design(["a", "a", "a", ""], [2, 2]) fails :missing_stratum("u3")
}

test "a misspelled region is small, unless its share of each group is a whole unit" {
  var names = List<Text>.filled(14, "North") + filling(regions[1..])
  expect regional_design(names).small_strata.is_empty()
  names[3] = "north"
  expect regional_design(names).small_strata == ["north"]
  names[9] = "north"
  expect regional_design(names).small_strata.is_empty()
}

test "small strata are judged by the smallest group, and come in order of first appearance" {
  names: List<Text> = ["z", "b", "b", "a", "b", "z", "b", "a"]
  expect plain_design(names, each([2, 6], [6, 2])).small_strata == ["z", "a"]
  expect plain_design(names, [4, 4]).small_strata.is_empty()
  expect plain_design(List.filled(8, each("", "all")), [1, 7]).small_strata.is_empty()
}
