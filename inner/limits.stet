// Sets each tier's threshold from pilot draws.

part proofs/limits

import ./dealer { Dealer, has_sizes, is_assignment }
import ./metric { Metric }
import ./problem { Mismatch, Problem }
import ./tiers { Tier }

// A threshold that rests on fewer pilot draws could keep a very different share than was asked for.
const least_passing_draws = 10.0

// Equal distances can come out slightly different, when they're added up from different units. This
// margin on a threshold's square root lets them all pass, so that rounding favors no assignment.
const tie_margin = 1e-9

// A tier with its threshold. A draw passes if its distance is at most that.
pub type Limit {
  // The tier's measurements, less those that were set aside.
  pub readonly measurements: List<Text>,
  pub readonly threshold: F64,
  // The share that passed, of the pilot draws that reached this tier. Ties can raise it above
  // `keep`.
  pub readonly kept: F64,
  // The group sizes that the threshold was set for.
  pub readonly sizes: List<Int>,
  metric: Metric,
}
  claim @sizes.size <= @sizes.sum() and @sizes.sum() == @metric.units

// Measures an assignment of the whole roster, with the design's sizes. Anything else is refused,
// since its number could look like good balance: with every unit in one group it would be 0.
pub fn Limit.distance(self, groups: [Size], sizes: [Int]) -> F64 fails Mismatch {
  claim succeeds == (sizes == @sizes and has_sizes(groups, @sizes))
  claim if succeeds { identical(result, dealt_distance(self, groups)) }

  if sizes != @sizes { fail :other_sizes }
  if not is_assignment(groups, @sizes) { fail :not_an_assignment }
  dealt_distance(self, groups)
}

// Skips the check, for the package's own draws. It isn't a method, so that callers can't reach it.
pub fn dealt_distance(limit: Limit, groups: [Size]) -> F64 {
  proved require has_sizes(groups, limit.sizes)

  limit.metric.distance(groups, limit.sizes)
}

pub fn passes(limits: [Limit], groups: [Size]) -> Bool {
  proved require every limit in limits { has_sizes(groups, limit.sizes) }

  claim result == is_within(limits, groups)

  limits.all(limit => dealt_distance(limit, groups) <= limit.threshold)
}

pub spec fn is_within(limits: [Limit], groups: [Size]) -> Bool {
  every limit in limits {
    has_sizes(groups, limit.sizes) and dealt_distance(limit, groups) <= limit.threshold
  }
}

// Whether the tier was meant to reject draws, but couldn't tell the pilot's apart. That happens if
// its measurements were all set aside, or are so many that every assignment has the same distance.
pub fn Limit.is_idle(self) -> Bool { @kept == 1.0 and @threshold.is_finite() }

// Whether the measurements in use are one fewer than the units, and this is the last tier to use
// any, and it neither keeps 1 nor is idle.
pub spec fn is_crowded(limits: [Limit], units: Int, tier: Int) -> Bool {
  opaque

  limits.sum(limit => limit.measurements.size) == units - 1
    and 0 <= tier < limits.size
    and limits[tier].measurements.size > 0
    and (every later in tier + 1..limits.size { limits[later].measurements.size == 0 })
    and limits[tier].threshold.is_finite()
    and limits[tier].kept != 1.0
}

// With one measurement fewer than the units, the tiers' distances have the same total in every
// draw. So the last tier that uses any, if it rejects draws at all, keeps those that are worst on
// the earlier ones.
pub fn crowded_tier(limits: [Limit], units: Size) -> Int? {
  claim every tier in 0..limits.size { (result == tier) == is_crowded(limits, units, tier) }

  if limits.sum(limit => limit.measurements.size) != units - 1 { return none }

  last = try limits.find_last_where(limit => not limit.measurements.is_empty())
  if limits[last].threshold.is_finite() and not limits[last].is_idle() { last } else { none }
}

// The numbers of the pilot draws that pass all of `limits`, out of the seed's first `draws`.
pub spec fn survivors(dealer: Dealer, limits: [Limit], seed: u64, draws: Size) -> [Size] {
  require every limit in limits { limit.sizes == dealer.sizes }

  claim result.size <= draws

  if draws == 0 { return [] }
  earlier = survivors(dealer, limits, seed, draws - 1)
  if is_within(limits, dealer.dealt(seed, :pilot, draws - 1)) {
    earlier + [draws - 1]
  } else {
    earlier
  }
}

// Whether a limit's threshold and `kept` are those that these pilot draws give.
pub spec fn is_set_by(limit: Limit, keep: F64, dealer: Dealer, seed: u64, numbers: [Size]) -> Bool {
  require limit.sizes == dealer.sizes, numbers.size <= Size.largest()

  distances = numbers.map(number => dealt_distance(limit, dealer.dealt(seed, :pilot, number)))
  kept = distances.count(distance => distance <= limit.threshold)
  is_threshold(limit.threshold, distances, keep)
    and identical(limit.kept, F64(kept) / F64(numbers.size))
}

// Whether a threshold is the margin above a distance that has the share `keep` at or below it, and
// less than that below it.
pub spec fn is_threshold(threshold: F64, distances: [F64], keep: F64) -> Bool {
  require distances.size <= Size.largest()

  if keep == 1.0 { return threshold == F64.infinity() }
  if distances.any(distance => distance.is_nan()) { return true }

  wanted = max((keep * F64(distances.size)).round().to_int() else 0, 1)
  any last_kept in distances {
    distances.count(distance => distance < last_kept)
        < wanted
        <= distances.count(distance => distance <= last_kept)
      and identical(threshold, with_margin(last_kept))
  }
}

// Each threshold comes from the pilot draws that passed the earlier tiers. So some assignment
// always passes them all, which separate thresholds couldn't promise on a small roster.
pub fn from_pilot(
  dealer: Dealer,
  tiers: [Tier],
  metrics: [Metric],
  seed: u64,
  draws: Size,
) -> List<Limit> fails Problem {
  require metrics.size == tiers.size
  proved require every metric in metrics { metric.units == dealer.places.size }

  claim succeeds or (fails :pilot_too_small(needed) and draws < needed)
  claim if succeeds { result.size == tiers.size }
  claim if succeeds {
    every limit in result { limit.sizes == dealer.sizes }
  }

  claim if succeeds {
    every at, limit in result {
      limit.measurements == metrics[at].measurements
        and identical(limit.metric, metrics[at])
        and is_set_by(
          limit,
          tiers[at].keep,
          dealer,
          seed,
          survivors(dealer, result[..at], seed, draws),
        )
    }
  }

  needed = draws_needed(tiers, metrics)
  if draws < needed { fail :pilot_too_small(needed) }

  var limits = List<Limit>(), passing = List.filled_by(draws, number => Size(number))
  for at, metric in metrics {
    invariant limits.size == at and every limit in limits { limit.sizes == dealer.sizes }
    invariant passing == survivors(dealer, limits, seed, draws)
    invariant every tier, limit in limits {
      limit.measurements == metrics[tier].measurements
        and identical(limit.metric, metrics[tier])
        and is_set_by(
          limit,
          tiers[tier].keep,
          dealer,
          seed,
          survivors(dealer, limits[..tier], seed, draws),
        )
    }

    (limit, still_passing) = next_limit(dealer, metric, tiers[at].keep, seed, passing)
    proof one_more_tier(dealer, limits, limit, seed, draws)

    // So the draws that still pass are the survivors of the tiers so far.
    prove still_passing == survivors(dealer, limits + [limit], seed, draws)
    limits.push(limit)
    passing = still_passing
  }

  limits
}

// Returns the limit that these pilot draws give, and the numbers of those that pass it.
fn next_limit(
  dealer: Dealer,
  metric: Metric,
  keep: F64,
  seed: u64,
  numbers: [Size],
) -> (Limit, List<Size>) {
  proved require metric.units == dealer.places.size

  claim result.0.sizes == dealer.sizes and result.0.measurements == metric.measurements
  claim identical(result.0.metric, metric) and is_set_by(result.0, keep, dealer, seed, numbers)
  claim result.1 == within(result.0, dealer, seed, numbers)

  distances =
    numbers.map(number => metric.distance(dealer.deal(seed, :pilot, number), dealer.sizes))
  threshold = threshold_for(distances, keep)

  var passing = List<Size>()
  for index, number in numbers {
    invariant passing == numbers[..index].filter(
      each => metric.distance(dealer.dealt(seed, :pilot, each), dealer.sizes) <= threshold
    )
    invariant passing.size == distances[..index].count(distance => distance <= threshold)

    if distances[index] <= threshold { passing.push(number) }
  }

  kept = F64(passing.size) / F64(numbers.size)
  (
    Limit { measurements: metric.measurements, threshold, kept, sizes: dealer.sizes, metric },
    passing,
  )
}

fn draws_needed(tiers: [Tier], metrics: [Metric]) -> Int {
  var share = 1.0
  for at, tier in tiers {
    if not metrics[at].measurements.is_empty() { share *= tier.keep }
  }

  // A number that's too large for an Int is still more than any pilot has.
  (least_passing_draws / share).round().to_int_clamped()
}

fn threshold_for(distances: [F64], keep: F64) -> F64 {
  claim is_threshold(result, distances, keep)

  // Rounding never leaves a threshold that rejects every draw.
  claim if distances.size > 0 and distances.all(distance => 0.0 <= distance <= 1e10) {
    distances.any(distance => distance <= result)
  }

  // The largest pilot distance would still reject a few real draws.
  if keep == 1.0 { return F64.infinity() }

  count = (keep * F64(distances.size)).round().to_int() else panic("keep is between 0 and 1")
  sorted = distances.sorted()
  at = max(count, 1) - 1
  last_kept = sorted[at]
  proof if not distances.any(distance => distance.is_nan()) { counts_around(distances, sorted, at) }
  with_margin(last_kept)
}

fn with_margin(distance: F64) -> F64 {
  // The margin outweighs the rounding, up to distances far above any threshold in practice.
  claim if 0.0 <= distance <= 1e10 { result >= distance }

  root = distance.sqrt() + tie_margin
  root * root
}
