// Finds the units that the limits fix in one group, or shut out of the groups of some size.

part proofs/stuck_units

import ./cutoffs { Cutoffs }
import ./draws { are_draws }
import ./warning { Warning }

pub spec fn times_in(draws: [List<Size>], unit: Int, group: Int) -> Int {
  draws.count(groups => groups.get(unit) is some(each) and each == group)
}

// Whether `warnings` names every unit that's in this group in at least `least` draws.
pub spec fn misses_no_unit(
  warnings: [Warning],
  draws: [List<Size>],
  ids: [Text],
  group: Int,
  least: Int,
) -> Bool {
  every unit, id in ids {
    if times_in(draws, unit, group) >= least {
      any warning in warnings {
        warning is :fixed_unit(named, its_group, _) and named == id and its_group == group
      }
    }
  }
}

// Whether some unit has this id and this share of the group, and is in it in at least `cutoff`
// draws.
pub spec fn is_fixed(
  id: Str,
  group: Int,
  share: F64,
  draws: [List<Size>],
  ids: [Text],
  cutoff: Size?,
) -> Bool {
  cutoff is some(least) and any unit in 0..ids.size {
    ids[unit] == id
      and times_in(draws, unit, group) >= least
      and identical(share, F64(times_in(draws, unit, group)) / F64(draws.size))
  }
}

// Returns a warning for each unit that nearly always gets one group, more often than that group's
// size explains. That can happen to an outlier which only the largest group can absorb.
pub fn fixed_units(draws: [List<Size>], ids: [Text], cutoffs: Cutoffs) -> List<Warning> {
  proved require cutoffs.are_for(draws, ids.size)

  claim every warning in result { warning is :fixed_unit(_, _, _) }
  claim every group, cutoff in cutoffs.fixed {
    if cutoff is some(least) { misses_no_unit(result, draws, ids, group, least) }
  }

  claim every warning in result {
    if warning is :fixed_unit(id, group, share) {
      0 <= group < cutoffs.sizes.size
        and is_fixed(id, group, share, draws, ids, cutoffs.fixed[group])
    }
  }

  // Nearly always is more than half the time, so Boyer and Moore's vote finds the only candidate.
  var leaders = List.filled(ids.size, Size(0)), leads = List.filled(ids.size, 0)
  for number, groups in draws {
    // For each unit, only its leader can have over half of the draws so far.
    invariant every unit in 0..ids.size {
      is_vote(draws[..number], unit, leaders[unit], leads[unit])
    }

    for unit, group in groups {
      // The units before this one have had this draw's vote.
      invariant every each in 0..unit {
        is_vote(draws[..number + 1], each, leaders[each], leads[each])
      }

      // The rest haven't.
      invariant every each in unit..ids.size {
        is_vote(draws[..number], each, leaders[each], leads[each])
      }

      // Counting this draw's vote keeps that true of this unit.
      proof one_more_vote(draws, number, unit, leaders[unit], leads[unit])
      if leads[unit] == 0 { leaders[unit] = group }
      leads[unit] += if leaders[unit] == group { 1 } else { -1 }
    }
  }

  var counts = List.filled(ids.size, 0)
  for number, groups in draws {
    invariant counts.size == ids.size and every unit in 0..ids.size {
      counts[unit] == times_in(draws[..number], unit, leaders[unit])
    }

    for unit, group in groups { counts[unit] += Int(group == leaders[unit]) }
  }

  var warnings = List<Warning>()
  for unit, group in leaders {
    if cutoffs.fixed[group] is some(least) and counts[unit] >= least {
      warnings.push(:fixed_unit(ids[unit], group, F64(counts[unit]) / F64(draws.size)))
    }
  }

  warnings
}

// The number of draws that put a unit in a group of this size.
pub spec fn times_in_size(draws: [List<Size>], sizes: [Int], unit: Int, size: Int) -> Int {
  draws.count(groups => groups.get(unit) is some(group) and sizes.get(group) == size)
}

// Whether each of the first `units` units gets a group of this size in some draw.
pub spec fn all_get_size(draws: [List<Size>], sizes: [Int], units: Int, size: Int) -> Bool {
  every unit in 0..units { times_in_size(draws, sizes, unit, size) > 0 }
}

// Whether `warnings` names every unit that misses the groups of this size in at least `cutoff`
// draws.
pub spec fn misses_no_shut_out(
  warnings: [Warning],
  draws: [List<Size>],
  sizes: [Int],
  ids: [Text],
  size: Int,
  cutoff: Size?,
) -> Bool {
  every unit, id in ids {
    if cutoff is some(least) and draws.size - times_in_size(draws, sizes, unit, size) >= least {
      any warning in warnings {
        warning is :shut_out(named, its_size, _) and named == id and its_size == size
      }
    }
  }
}

// Whether some unit has this id and this share of the groups of this size, and misses them in at
// least `cutoff` draws.
pub spec fn is_shut_out(
  id: Str,
  size: Int,
  share: F64,
  draws: [List<Size>],
  sizes: [Int],
  ids: [Text],
  cutoff: Size?,
) -> Bool {
  cutoff is some(least) and any unit in 0..ids.size {
    ids[unit] == id
      and draws.size - times_in_size(draws, sizes, unit, size) >= least
      and identical(share, F64(times_in_size(draws, sizes, unit, size)) / F64(draws.size))
  }
}

// Returns a warning for each unit that nearly never gets a group of some size, less often than the
// sizes explain. An outlier that moves between the larger groups isn't fixed, but may have no
// chance of the smallest. Equal groups are equally likely for any unit, so they count together.
pub fn shut_out_units(draws: [List<Size>], ids: [Text], cutoffs: Cutoffs) -> List<Warning> {
  proved require cutoffs.are_for(draws, ids.size)

  claim every warning in result { warning is :shut_out(_, _, _) }
  claim if result.is_empty() {
    every each in cutoffs.shut_out {
      each.1 is none or all_get_size(draws, cutoffs.sizes, ids.size, each.0)
    }
  }

  claim every each in cutoffs.shut_out {
    misses_no_shut_out(result, draws, cutoffs.sizes, ids, each.0, each.1)
  }

  claim every warning in result {
    if warning is :shut_out(id, size, share) {
      any each in cutoffs.shut_out {
        each.0 == size and is_shut_out(id, size, share, draws, cutoffs.sizes, ids, each.1)
      }
    }
  }

  sizes = cutoffs.sizes
  var warnings = List<Warning>()
  for done, (size, cutoff) in cutoffs.shut_out {
    // Until there's a warning, every unit has had each size that could be judged.
    invariant if warnings.is_empty() {
      every each in cutoffs.shut_out[..done] {
        each.1 is none or all_get_size(draws, sizes, ids.size, each.0)
      }
    }

    least = cutoff else continue
    for unit, id in ids {
      invariant if warnings.is_empty() { all_get_size(draws, sizes, unit, size) }

      count = draws.count(groups => sizes[groups[unit]] == size)
      if draws.size - count >= least {
        warnings.push(:shut_out(id, size, F64(count) / F64(draws.size)))
      }
    }
  }

  warnings
}
