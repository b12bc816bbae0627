// Works out how many of the comparison draws count as nearly always.

import ./draws { are_draws }
import ./strata { Stratum }

// With no limits at all, luck alone raises each kind of alarm at most this often.
const false_alarm_rate = 0.01

// The share of draws that counts as nearly always.
pub type NearlyAlways = F64 where 0.5 < it <= 1.0

// Each cutoff is the fewest draws in which something has to happen to be reported. It's none if
// luck could explain even all of them.
pub type Cutoffs {
  // The number of draws and the group sizes that they were worked out for.
  pub readonly draws: Size,
  pub readonly sizes: List<Int>,
  // For two units to share a group.
  pub readonly joined: Size?,
  // For a unit to get a group, with an item for each group.
  pub readonly fixed: List<Size?>,
  // For a unit to miss the groups of one size, with each different size and its cutoff.
  pub readonly shut_out: List<(Int, Size?)>,
}
  claim is_majority(@joined, @draws)
  claim @fixed.size == @sizes.size and every each in @fixed { is_majority(each, @draws) }
  claim every each in @shut_out { is_majority(each.1, @draws) }
  claim every each in @shut_out { @sizes.has(each.0) }
  claim every size in @sizes {
    any each in @shut_out { each.0 == size }
  }

// Whether a cutoff, if there is one, is over half of the draws and at most all of them.
pub spec fn is_majority(count: Size?, draws: Int) -> Bool {
  if count is some(least) { draws / 2 < least <= draws } else { true }
}

// Whether a cutoff, if there is one, is at least this share of the draws.
spec fn reaches(count: Size?, draws: Size, share: F64) -> Bool {
  if count is some(least) { F64(least) / F64(draws) >= share } else { true }
}

pub fn Cutoffs.new(
  draws: Size,
  sizes: [Int],
  strata: [Stratum],
  nearly_always: NearlyAlways,
) -> Cutoffs {
  claim result.draws == draws and result.sizes == sizes
  claim result.joined == pair_cutoff(draws, sizes, strata, nearly_always)
  claim result.fixed == group_cutoffs(draws, sizes, nearly_always)
  claim every each in result.shut_out {
    each.1 == shut_out_cutoff(draws, sizes, each.0, nearly_always)
  }

  Cutoffs {
    draws,
    sizes,
    joined: pair_cutoff(draws, sizes, strata, nearly_always),
    fixed: group_cutoffs(draws, sizes, nearly_always),
    shut_out: Set.of(sizes)
      .keys()
      .map(size => (size, shut_out_cutoff(draws, sizes, size, nearly_always))),
  }
}

// Whether they were worked out for these draws, each of which puts each unit in one of the groups.
pub spec fn Cutoffs.are_for(self, draws: [List<Size>], units: Int) -> Bool {
  draws.size == @draws and are_draws(draws, units, @sizes.size)
}

// Whether the draws are enough for each of the other warnings to be possible.
pub fn Cutoffs.can_judge(self, least_distinct: Size) -> Bool {
  claim if result { @draws > 0 and @draws / 2 >= least_distinct }

  @draws / 2 >= least_distinct and @are_complete()
}

pub fn Cutoffs.are_complete(self) -> Bool {
  @joined is not none
    and @fixed.all(least => least is not none)
    and @shut_out.all(((_, least)) => least is not none)
}

pub fn pair_cutoff(
  draws: Size,
  sizes: [Int],
  strata: [Stratum],
  nearly_always: NearlyAlways,
) -> Size? {
  all_pairs = pair_count(sizes.sum())
  chance = if strata.size <= 1 {
    sizes.sum(size => pair_count(size)) / all_pairs
  } else {
    // A pair's chance depends on its strata, but is never more than if its units chose their groups
    // independently, since one stratum's rounding up never makes another's likelier.
    chance_if_independent(sizes)
  }

  cutoff(draws, chance, all_pairs, nearly_always)
}

pub fn group_cutoffs(draws: Size, sizes: [Int], nearly_always: NearlyAlways) -> List<Size?> {
  claim every each in result { reaches(each, draws, nearly_always) }

  units = F64(sizes.sum())
  sizes.map(size => cutoff(draws, F64(size) / units, units * F64(sizes.size), nearly_always))
}

pub fn shut_out_cutoff(draws: Size, sizes: [Int], size: Int, nearly_always: NearlyAlways) -> Size? {
  claim if result is some(least) { least <= draws }
  claim reaches(result, draws, nearly_always)

  units = F64(sizes.sum())
  elsewhere = F64(sizes.filter(other => other != size).sum())
  cutoff(draws, elsewhere / units, units * F64(Set.of(sizes).size), nearly_always)
}

// The chance that two units share a group, if each chooses its own independently.
pub fn chance_if_independent(sizes: [Int]) -> F64 {
  sizes.sum(size => F64(size) * F64(size)) / F64(sizes.sum()).powi(2)
}

fn pair_count(units: Int) -> F64 { F64(units) * F64(units - 1) / 2.0 }

// Returns the fewest draws that count as nearly always, for an event that would have this `chance`
// with no limits. The count also has to be too high for any of `events` such events to reach by
// luck, or sizes of 95 and 5 would be reported for thousands of pairs. It's none if no count is.
fn cutoff(draws: Size, chance: F64, events: F64, nearly_always: NearlyAlways) -> Size? {
  claim if result is some(least) {
    draws / 2 < least <= draws
      and F64(least) / F64(draws) >= nearly_always
      and is_beyond_luck(least, draws, chance, events)
  }

  claim every count in draws / 2 + 1..(result else draws + 1) {
    F64(count) / F64(draws) < nearly_always or not is_beyond_luck(count, draws, chance, events)
  }

  // Nearly always is more than half the time.
  for count in draws / 2 + 1..=draws {
    if F64(count) / F64(draws) >= nearly_always and is_beyond_luck(count, draws, chance, events) {
      return count
    }
  }

  none
}

fn is_beyond_luck(count: Size, draws: Size, chance: F64, events: F64) -> Bool {
  share = F64(count) / F64(draws)

  // This is Chernoff's bound on the tail of a binomial distribution.
  share > chance and events * (-F64(draws) * divergence(share, chance)).exp() <= false_alarm_rate
}

// The Kullback-Leibler divergence between two coins.
fn divergence(share: F64, chance: F64) -> F64 {
  heads = share * (share / chance).ln()
  if share == 1.0 {
    heads
  } else {
    heads + (1.0 - share) * ((1.0 - share) / (1.0 - chance)).ln()
  }
}
