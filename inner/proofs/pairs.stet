// The terms in which the search by panels says how far it has come.

part of pairs

spec fn has_if_wanted(
  found: Set<CountedPair>,
  draws: [List<Size>],
  cutoff: Int,
  first: Int,
  second: Int,
) -> Bool {
  times_together(draws, first, second) < cutoff
    or any pair in found { pair.first == first and pair.second == second }
}

// Whether `found` has `first`'s partners before `end`, of those that this panel keeps with it.
spec fn has_linked(
  found: Set<CountedPair>,
  draws: [List<Size>],
  panel: [Size],
  cutoff: Int,
  first: Int,
  end: Int,
) -> Bool {
  every second in first + 1..end {
    if are_together_in(draws, panel, first, second) {
      has_if_wanted(found, draws, cutoff, first, second)
    }
  }
}
