// The checks of a comparison, each of which returns its own kinds of warning. `Design.compare`
// lists them in this order.

import ./cutoffs { Cutoffs }
import ./limits { Limit, crowded_tier, is_crowded }
import ./pairs { Pair }
import ./splits { count_splits, few_splits }
import ./stuck_units {
  all_get_size, fixed_units, is_fixed, is_shut_out, misses_no_shut_out, misses_no_unit,
  shut_out_units,
}
import ./warning { Warning }

pub fn tier_warnings(limits: [Limit], units: Size) -> List<Warning> {
  claim every warning in result { warning is :idle_tier(_) | :crowded_tier(_) }
  claim every tier, limit in limits {
    result.has(:idle_tier(tier)) == limit.is_idle()
      and result.has(:crowded_tier(tier)) == is_crowded(limits, units, tier)
  }

  var warnings = List<Warning>()
  for tier, limit in limits {
    invariant every warning in warnings {
      warning is :idle_tier(idle) and 0 <= idle < tier and limits[idle].is_idle()
    }

    invariant every idle in 0..tier {
      if limits[idle].is_idle() { warnings.has(:idle_tier(idle)) }
    }

    if limit.is_idle() { warnings.push(:idle_tier(tier)) }
  }

  if crowded_tier(limits, units) is some(tier) { warnings.push(:crowded_tier(tier)) }
  warnings
}

// Warns if the draws are fewer than were `wanted` or too few to judge, or hold too few splits.
pub fn sample_warnings(
  draws: [List<Size>],
  cutoffs: Cutoffs,
  wanted: Size,
  least_distinct: Size,
) -> List<Warning> {
  proved require draws.size == cutoffs.draws and every groups in draws {
    every group in groups { group < cutoffs.sizes.size }
  }

  claim every warning in result { warning is :too_few_comparisons(_) | :few_assignments(_) }
  claim result.has(:too_few_comparisons(draws.size))
    == (draws.size < wanted or not cutoffs.can_judge(least_distinct))

  // The claim above covers this one, but a caller's proof of an index uses only short claims.
  claim draws.size >= wanted or not result.is_empty()

  // Either of the two warnings covers a shortage of splits.
  claim count_splits(draws, draws.size) >= least_distinct or not result.is_empty()

  var warnings = List<Warning>()
  if draws.size < wanted or not cutoffs.can_judge(least_distinct) {
    warnings.push(:too_few_comparisons(draws.size))
  }

  if few_splits(draws, cutoffs.sizes.size, least_distinct) is some(distinct) {
    warnings.push(:few_assignments(distinct))
  }

  warnings
}

pub fn pair_warnings(together: [Pair]) -> List<Warning> {
  if together.is_empty() { [] } else { [:joined_pairs(together.size)] }
}

pub fn unit_warnings(draws: [List<Size>], ids: [Text], cutoffs: Cutoffs) -> List<Warning> {
  proved require cutoffs.are_for(draws, ids.size)

  claim every warning in result { warning is :fixed_unit(_, _, _) | :shut_out(_, _, _) }

  // Each warning is of a unit that reaches its cutoff.
  claim every warning in result {
    match warning {
      :fixed_unit(id, group, share) => 0 <= group < cutoffs.sizes.size
        and is_fixed(id, group, share, draws, ids, cutoffs.fixed[group])
      :shut_out(id, size, share) => cutoffs.sizes.size != 2 and any each in cutoffs.shut_out {
        each.0 == size and is_shut_out(id, size, share, draws, cutoffs.sizes, ids, each.1)
      }
      else => true
    }
  }

  // Each unit that reaches a cutoff is named.
  claim every group, cutoff in cutoffs.fixed {
    if cutoff is some(least) { misses_no_unit(result, draws, ids, group, least) }
  }

  claim cutoffs.sizes.size == 2 or every each in cutoffs.shut_out {
    misses_no_shut_out(result, draws, cutoffs.sizes, ids, each.0, each.1)
  }

  // With every cutoff and no warning, each unit got a group of each size.
  claim if result.is_empty() and cutoffs.are_complete() {
    every size in cutoffs.sizes { all_get_size(draws, cutoffs.sizes, ids.size, size) }
  }

  fixed = fixed_units(draws, ids, cutoffs)
  if cutoffs.sizes.size != 2 { return fixed + shut_out_units(draws, ids, cutoffs) }

  // With two groups, a unit that's shut out of one has just been reported as fixed in the other.
  proof if fixed.is_empty() and cutoffs.are_complete() {
    stuck_units.all_get_both(draws, cutoffs.sizes, ids)
  }

  fixed
}
