// Looks through the comparison draws for signs that the limits leave too little to chance.

part proofs/chance

import ./draws { are_draws, times_together }
import ./pairs
import ./panels

// With no limits at all, luck alone raises each kind of alarm at most this often.
const false_alarm_rate = 0.01

// The share of draws that counts as nearly always.
pub type NearlyAlways = F64 where 0.5 < it <= 1.0

// Two units' ids, and the share of the comparison draws that put them in the same group.
pub data Pair { first: Text, second: Text, share: F64 }

pub type Warning =
  | joined_pairs(count: Int)
  | fixed_unit(unit: Text, group: Int, share: F64)
  | shut_out(unit: Text, group_size: Int, share: F64)
  | few_assignments(distinct: Int)
  | too_few_comparisons(found: Int)
  | idle_tier(Int)
  | crowded_tier(Int)

pub Warning is Shown {
  fn text(self) -> Text {
    match self {
      :joined_pairs(count) => "{count.with_noun("pair is", "pairs are")} nearly always together"
      :fixed_unit(unit, group, share) =>
        "{unit} is in group {group} in {percent(share)} of the comparison draws"
      :shut_out(unit, group_size, share) =>
        "{unit} is in a group of {group_size} in just {percent(share)} of the comparison draws"
      :few_assignments(distinct) =>
        "the comparison draws hold only {distinct.with_noun("split", "different splits")}, "
          + "counting swaps of equal groups as one"
      :too_few_comparisons(found) =>
        "too few comparison draws ({found}) to judge how much chance is left"
      :idle_tier(tier) => "tier {tier} rejected no pilot draw, so it does little or nothing"
      :crowded_tier(tier) =>
        "tier {tier} can undo earlier tiers, since there are too many measurements for the roster"
    }
  }
}

fn percent(share: F64) -> Text { "{(100.0 * share).to_fixed(1)}%" }

// Whether `found` has every pair that shares a group in at least `least` draws.
pub spec fn misses_no_pair(found: [Pair], draws: [List<Size>], ids: [Text], least: Int) -> Bool {
  every first in 0..ids.size {
    every second in first + 1..ids.size {
      if times_together(draws, first, second) >= least {
        any pair in found { pair.first == ids[first] and pair.second == ids[second] }
      }
    }
  }
}

// Whether two units have this pair's ids and its share, and are together in at least `least` draws.
pub spec fn is_real_pair(pair: Pair, draws: [List<Size>], ids: [Text], least: Int) -> Bool {
  any first in 0..ids.size {
    any second in first + 1..ids.size {
      pair.first == ids[first]
        and pair.second == ids[second]
        and times_together(draws, first, second) >= least
        and identical(pair.share, F64(times_together(draws, first, second)) / F64(draws.size))
    }
  }
}

// Returns the pairs that nearly always land together, more often than the group sizes and the
// strata explain.
pub fn joined_pairs(
  draws: [List<Size>],
  ids: [Text],
  sizes: [Int],
  nearly_always: NearlyAlways,
  strata: Size = 0,
) -> List<Pair> {
  proved require are_draws(draws, ids.size, sizes.size)

  claim match pair_cutoff(draws.size, sizes, nearly_always, strata) {
    some(least) => misses_no_pair(result, draws, ids, least)
      and every pair in result { is_real_pair(pair, draws, ids, least) }
    none => result.is_empty()
  }

  least = pair_cutoff(draws.size, sizes, nearly_always, strata) else return []
  order = panels.quickest_order(draws.size, least, sizes, chance_if_independent(sizes))
  pairs.together(draws, ids.size, sizes.size, least, order).map(pair => Pair {
    first: ids[pair.first],
    second: ids[pair.second],
    share: F64(pair.count) / F64(draws.size),
  })
}

pub spec fn times_in(draws: [List<Size>], unit: Int, group: Int) -> Int {
  draws.count(groups => groups.get(unit) is some(each) and each == group)
}

// Whether `warnings` names every unit that's in this group in at least `least` draws.
pub spec fn misses_no_unit(
  warnings: [Warning],
  draws: [List<Size>],
  ids: [Text],
  group: Int,
  least: Int,
) -> Bool {
  every unit, id in ids {
    if times_in(draws, unit, group) >= least {
      any warning in warnings {
        warning is :fixed_unit(named, its_group, _) and named == id and its_group == group
      }
    }
  }
}

// Returns a warning for each unit that nearly always gets one group, more often than that group's
// size explains. That can happen to an outlier which only the largest group can absorb.
pub fn fixed_units(
  draws: [List<Size>],
  ids: [Text],
  sizes: [Int],
  nearly_always: NearlyAlways,
) -> List<Warning> {
  proved require are_draws(draws, ids.size, sizes.size)

  claim every warning in result { warning is :fixed_unit(_, _, _) }
  claim every group, cutoff in group_cutoffs(draws.size, sizes, nearly_always) {
    if cutoff is some(least) { misses_no_unit(result, draws, ids, group, least) }
  }

  // Nearly always is more than half the time, so Boyer and Moore's vote finds the only candidate.
  var leaders = List.filled(ids.size, Size(0)), leads = List.filled(ids.size, 0)
  for number, groups in draws {
    // For each unit, only its leader can have over half of the draws so far.
    invariant every unit in 0..ids.size {
      is_vote(draws[..number], unit, leaders[unit], leads[unit])
    }

    for unit, group in groups {
      // The units before this one have had this draw's vote.
      invariant every each in 0..unit {
        is_vote(draws[..number + 1], each, leaders[each], leads[each])
      }

      // The rest haven't.
      invariant every each in unit..ids.size {
        is_vote(draws[..number], each, leaders[each], leads[each])
      }

      // Counting this draw's vote keeps that true of this unit.
      proof one_more_vote(draws, number, unit, leaders[unit], leads[unit])
      if leads[unit] == 0 { leaders[unit] = group }
      leads[unit] += if leaders[unit] == group { 1 } else { -1 }
    }
  }

  var counts = List.filled(ids.size, 0)
  for number, groups in draws {
    invariant counts.size == ids.size and every unit in 0..ids.size {
      counts[unit] == times_in(draws[..number], unit, leaders[unit])
    }

    for unit, group in groups { counts[unit] += Int(group == leaders[unit]) }
  }

  cutoffs = group_cutoffs(draws.size, sizes, nearly_always)
  var warnings = List<Warning>()
  for unit, group in leaders {
    if cutoffs[group] is some(least) and counts[unit] >= least {
      warnings.push(:fixed_unit(ids[unit], group, F64(counts[unit]) / F64(draws.size)))
    }
  }

  warnings
}

// The number of draws that put a unit in a group of this size.
pub spec fn times_in_size(draws: [List<Size>], sizes: [Int], unit: Int, size: Int) -> Int {
  draws.count(groups => groups.get(unit) is some(group) and sizes.get(group) == size)
}

// Returns a warning for each unit that nearly never gets a group of some size, less often than the
// sizes explain. An outlier that moves between the larger groups isn't fixed, but may have no
// chance of the smallest. Equal groups are equally likely for any unit, so they count together.
pub fn shut_out_units(
  draws: [List<Size>],
  ids: [Text],
  sizes: [Int],
  nearly_always: NearlyAlways,
) -> List<Warning> {
  proved require are_draws(draws, ids.size, sizes.size)

  claim every warning in result { warning is :shut_out(_, _, _) }
  claim if result.is_empty() {
    every size in sizes {
      shut_out_cutoff(draws.size, sizes, size, nearly_always) is none
        or every unit in 0..ids.size { times_in_size(draws, sizes, unit, size) > 0 }
    }
  }

  var warnings = List<Warning>()
  distinct = Set.of(sizes).keys()
  for done, size in distinct {
    // Until there's a warning, every unit has had each size that could be judged.
    invariant if warnings.is_empty() {
      every each in distinct[..done] {
        shut_out_cutoff(draws.size, sizes, each, nearly_always) is none
          or every unit in 0..ids.size { times_in_size(draws, sizes, unit, each) > 0 }
      }
    }

    least = shut_out_cutoff(draws.size, sizes, size, nearly_always) else continue
    spec before = warnings.size
    for unit, id in ids {
      invariant warnings.size >= before
      invariant if warnings.is_empty() {
        every each in 0..unit { times_in_size(draws, sizes, each, size) > 0 }
      }

      count = draws.count(groups => sizes[groups[unit]] == size)
      prove count == times_in_size(draws, sizes, unit, size)
      if draws.size - count >= least {
        warnings.push(:shut_out(id, size, F64(count) / F64(draws.size)))
      }
    }
  }

  warnings
}

// Whether two draws put the same units together, whichever group each set of units gets.
pub spec fn is_same_split(a: [Size], b: [Size]) -> Bool {
  a.size == b.size and every first in 0..a.size {
    every second in 0..a.size { (a[first] == a[second]) == (b[first] == b[second]) }
  }
}

// The number of different splits in the first `end` draws.
pub spec fn count_splits(draws: [List<Size>], end: Int) -> Int {
  if not (0 < end <= draws.size) { return 0 }
  count_splits(draws, end - 1)
    + Int(every earlier in 0..end - 1 { not is_same_split(draws[earlier], draws[end - 1]) })
}

// Returns the number of different splits, if it's under `least` and the draws keep repeating them.
// A short sample of a large set has few splits too, but no repeats.
pub fn few_splits(draws: [List<Size>], group_count: Size, least: Size) -> Int? {
  proved require every groups in draws {
    every group in groups { group < group_count }
  }

  spec distinct = count_splits(draws, draws.size)

  claim result == if 0 < distinct < least and distinct <= draws.size / 2 { distinct } else { none }

  var seen = Set<List<Size>>()
  for number, groups in draws {
    invariant seen.size == count_splits(draws, number) and (number == 0 or seen.size < least)

    // `seen` has the split of each draw so far, and no others.
    invariant every split in seen {
      any earlier in 0..number { names_first_members(split, draws[earlier]) }
    }

    invariant every earlier in 0..number {
      any split in seen { names_first_members(split, draws[earlier]) }
    }

    split = first_members(groups, group_count)

    // So it already has this one exactly if an earlier draw is the same split.
    prove every earlier in 0..number {
      every other in seen {
        if names_first_members(other, draws[earlier]) {
          (other == split) == is_same_split(draws[earlier], groups)
        }
      }
    } by {
      one_name_for_each_split(other, draws[earlier], split, groups)
    }

    seen.add(split)
    if seen.size >= least { return none }
  }

  if 0 < seen.size <= draws.size / 2 { seen.size } else { none }
}

// Returns, for each unit, the first unit in its group. Swapping groups doesn't change that.
fn first_members(groups: [Size], group_count: Size) -> List<Size> {
  proved require every group in groups { group < group_count }

  claim names_first_members(result, groups)

  var firsts = List.filled(group_count, Size(0))
  for unit, group in reverse groups {
    // Each group that's been met has the earliest of its units so far.
    invariant firsts.size == group_count and every later in unit..groups.size {
      unit <= firsts[groups[later]] <= later and groups[firsts[groups[later]]] == groups[later]
    }

    firsts[group] = unit
  }

  groups.map(group => firsts[group])
}

// Whether this many draws are enough for each of the other warnings to be possible.
pub fn can_judge(
  draws: Size,
  sizes: [Int],
  nearly_always: NearlyAlways,
  least_distinct: Size,
  strata: Size = 0,
) -> Bool {
  claim if result { draws > 0 and draws / 2 >= least_distinct }

  draws / 2 >= least_distinct
    and pair_cutoff(draws, sizes, nearly_always, strata) is not none
    and group_cutoffs(draws, sizes, nearly_always).all(least => least is not none)
    and Set.of(sizes).all(size => shut_out_cutoff(draws, sizes, size, nearly_always) is not none)
}

pub fn group_cutoffs(draws: Size, sizes: [Int], nearly_always: NearlyAlways) -> List<Size?> {
  units = F64(sizes.sum())
  sizes.map(size => cutoff(draws, F64(size) / units, units * F64(sizes.size), nearly_always))
}

// Returns the fewest draws in which a unit has to miss the groups of this size.
pub fn shut_out_cutoff(draws: Size, sizes: [Int], size: Int, nearly_always: NearlyAlways) -> Size? {
  claim if result is some(least) { least <= draws }

  units = F64(sizes.sum())
  elsewhere = F64(sizes.filter(other => other != size).sum())
  cutoff(draws, elsewhere / units, units * F64(Set.of(sizes).size), nearly_always)
}

pub fn pair_cutoff(
  draws: Size,
  sizes: [Int],
  nearly_always: NearlyAlways,
  strata: Size = 0,
) -> Size? {
  all_pairs = pair_count(sizes.sum())
  chance = if strata <= 1 {
    sizes.sum(size => pair_count(size)) / all_pairs
  } else {
    // A pair's chance depends on its strata, but is never more than if its units chose their groups
    // independently, since one stratum's rounding up never makes another's likelier.
    chance_if_independent(sizes)
  }

  cutoff(draws, chance, all_pairs, nearly_always)
}

// The chance that two units share a group, if each chooses its own independently.
fn chance_if_independent(sizes: [Int]) -> F64 {
  sizes.sum(size => F64(size) * F64(size)) / F64(sizes.sum()).powi(2)
}

fn pair_count(units: Int) -> F64 { F64(units) * F64(units - 1) / 2.0 }

// Returns the fewest draws that count as nearly always, for an event that would have this `chance`
// with no limits. The count also has to be too high for any of `events` such events to reach by
// luck, or sizes of 95 and 5 would be reported for thousands of pairs. It's none if no count is.
fn cutoff(draws: Size, chance: F64, events: F64, nearly_always: NearlyAlways) -> Size? {
  claim if result is some(least) {
    draws / 2 < least <= draws
      and F64(least) / F64(draws) >= nearly_always
      and is_beyond_luck(least, draws, chance, events)
  }

  claim every count in draws / 2 + 1..(result else draws + 1) {
    F64(count) / F64(draws) < nearly_always or not is_beyond_luck(count, draws, chance, events)
  }

  // Nearly always is more than half the time.
  for count in draws / 2 + 1..=draws {
    if F64(count) / F64(draws) >= nearly_always and is_beyond_luck(count, draws, chance, events) {
      return count
    }
  }

  none
}

fn is_beyond_luck(count: Size, draws: Size, chance: F64, events: F64) -> Bool {
  share = F64(count) / F64(draws)

  // This is Chernoff's bound on the tail of a binomial distribution.
  share > chance and events * (-F64(draws) * divergence(share, chance)).exp() <= false_alarm_rate
}

// The Kullback-Leibler divergence between two coins.
fn divergence(share: F64, chance: F64) -> F64 {
  heads = share * (share / chance).ln()
  if share == 1.0 {
    heads
  } else {
    heads + (1.0 - share) * ((1.0 - share) / (1.0 - chance)).ln()
  }
}
