// Counts the different ways in which the comparison draws split the roster.

part proofs/splits

// Whether two draws put the same units together, whichever group each set of units gets.
pub spec fn is_same_split(a: [Size], b: [Size]) -> Bool {
  a.size == b.size and every first in 0..a.size {
    every second in 0..a.size { (a[first] == a[second]) == (b[first] == b[second]) }
  }
}

// The number of different splits in the first `end` draws.
pub spec fn count_splits(draws: [List<Size>], end: Int) -> Int {
  if not (0 < end <= draws.size) { return 0 }
  count_splits(draws, end - 1)
    + Int(every earlier in 0..end - 1 { not is_same_split(draws[earlier], draws[end - 1]) })
}

// Returns the number of different splits, if it's under `least` and the draws keep repeating them.
// A short sample of a large set has few splits too, but no repeats.
pub fn few_splits(draws: [List<Size>], group_count: Size, least: Size) -> Int? {
  proved require every groups in draws {
    every group in groups { group < group_count }
  }

  spec distinct = count_splits(draws, draws.size)

  claim result == if 0 < distinct < least and distinct <= draws.size / 2 { distinct } else { none }

  var seen = Set<List<Size>>()
  for number, groups in draws {
    invariant seen.size == count_splits(draws, number) and (number == 0 or seen.size < least)

    // `seen` has the split of each draw so far, and no others.
    invariant every split in seen {
      any earlier in 0..number { names_first_members(split, draws[earlier]) }
    }

    invariant every earlier in 0..number {
      any split in seen { names_first_members(split, draws[earlier]) }
    }

    split = first_members(groups, group_count)

    // So it already has this one exactly if an earlier draw is the same split.
    prove every earlier in 0..number {
      every other in seen {
        if names_first_members(other, draws[earlier]) {
          (other == split) == is_same_split(draws[earlier], groups)
        }
      }
    } by {
      one_name_for_each_split(other, draws[earlier], split, groups)
    }

    seen.add(split)
    if seen.size >= least { return none }
  }

  if 0 < seen.size <= draws.size / 2 { seen.size } else { none }
}

// Returns, for each unit, the first unit in its group. Swapping groups doesn't change that.
fn first_members(groups: [Size], group_count: Size) -> List<Size> {
  proved require every group in groups { group < group_count }

  claim names_first_members(result, groups)

  var firsts = List.filled(group_count, Size(0))
  for unit, group in reverse groups {
    // Each group that's been met has the earliest of its units so far.
    invariant firsts.size == group_count and every later in unit..groups.size {
      unit <= firsts[groups[later]] <= later and groups[firsts[groups[later]]] == groups[later]
    }

    firsts[group] = unit
  }

  groups.map(group => firsts[group])
}
