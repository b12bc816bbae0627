// Looks through the comparison draws for signs that the limits leave too little to chance.

import ./pairs

// With no limits at all, luck alone raises each kind of alarm at most this often.
const false_alarm_rate = 0.01

// The share of draws that counts as nearly always.
pub type NearlyAlways = F64 where 0.5 < it <= 1.0

// Two units' ids, and the share of the comparison draws that put them in the same group.
pub data Pair { first: Text, second: Text, share: F64 }

// Returns the pairs that nearly always land together, more often than the group sizes explain.
pub fn joined_pairs(
  draws: [List<Size>],
  ids: [Text],
  sizes: [Int],
  nearly_always: NearlyAlways,
) -> List<Pair> {
  least = pair_cutoff(draws.size, sizes, nearly_always) else return []
  pairs.together(draws, ids.size, sizes.size, least).map(tally => Pair {
    first: ids[tally.first],
    second: ids[tally.second],
    share: F64(tally.count) / F64(draws.size),
  })
}

fn pair_cutoff(draws: Size, sizes: [Int], nearly_always: NearlyAlways) -> Size? {
  all_pairs = pair_count(sizes.sum())
  cutoff(draws, sizes.sum(size => pair_count(size)) / all_pairs, all_pairs, nearly_always)
}

fn pair_count(units: Int) -> F64 { F64(units) * F64(units - 1) / 2.0 }

// Returns the fewest draws that count as nearly always, for an event that would have this `chance`
// with no limits. The count also has to be too high for any of `events` such events to reach by
// luck, or sizes of 95 and 5 would be reported for thousands of pairs. It's none if no count is.
fn cutoff(draws: Size, chance: F64, events: F64, nearly_always: NearlyAlways) -> Size? {
  for count in 1..=draws {
    share = F64(count) / F64(draws)
    if share < nearly_always or share <= chance { continue }

    // This is Chernoff's bound on the tail of a binomial distribution.
    luck = (-F64(draws) * divergence(share, chance)).exp()
    if events * luck <= false_alarm_rate { return count }
  }

  none
}

// The Kullback-Leibler divergence between two coins.
fn divergence(share: F64, chance: F64) -> F64 {
  heads = share * (share / chance).ln()
  if share == 1.0 {
    heads
  } else {
    heads + (1.0 - share) * ((1.0 - share) / (1.0 - chance)).ln()
  }
}
