// Shows that a list of first members stands for just one split.

part of splits

// Whether `firsts` has, for each unit, the first unit in its group.
spec fn names_first_members(firsts: [Size], groups: [Size]) -> Bool {
  firsts.size == groups.size and every unit in 0..groups.size {
    firsts[unit] <= unit
      and groups[firsts[unit]] == groups[unit]
      and every earlier in 0..firsts[unit] { groups[earlier] != groups[unit] }
  }
}

// Two draws have the same first members exactly when they're the same split.
proof fn one_name_for_each_split(a_firsts: [Size], a: [Size], b_firsts: [Size], b: [Size]) {
  require names_first_members(a_firsts, a), names_first_members(b_firsts, b)

  claim (a_firsts == b_firsts) == is_same_split(a, b)
}
