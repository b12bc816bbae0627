// Sets each tier's threshold from pilot draws.

import ./dealer { Dealer, has_sizes, is_assignment }
import ./metric { Metric }
import ./problem { Mismatch, Problem }
import ./tiers { Tier }

// A threshold that rests on fewer pilot draws could keep a very different share than was asked for.
const least_passing_draws = 10.0

// Equal distances can come out slightly different, when they're added up from different units. This
// margin on a threshold's square root lets them all pass, so that rounding favors no assignment.
const tie_margin = 1e-9

// A tier with its threshold. A draw passes if its distance is at most that.
pub type Limit {
  // The tier's measurements, less those that were set aside.
  pub readonly measurements: List<Text>,
  pub readonly threshold: F64,
  // The share that passed, of the pilot draws that reached this tier. Ties can raise it above
  // `keep`.
  pub readonly kept: F64,
  // The group sizes that the threshold was set for.
  pub readonly sizes: List<Int>,
  metric: Metric,
}
  claim @sizes.size <= @sizes.sum() and @sizes.sum() == @metric.units

// Measures an assignment of the whole roster, with the design's sizes. Anything else is refused,
// since its number could look like good balance: with every unit in one group it would be 0.
pub fn Limit.distance(self, groups: [Size], sizes: [Int]) -> F64 fails Mismatch {
  claim succeeds == (sizes == @sizes and has_sizes(groups, @sizes))
  claim if succeeds { identical(result, dealt_distance(self, groups)) }

  if sizes != @sizes { fail :other_sizes }
  if not is_assignment(groups, @sizes) { fail :not_an_assignment }
  dealt_distance(self, groups)
}

// Skips the check, for the package's own draws. It isn't a method, so that callers can't reach it.
pub fn dealt_distance(limit: Limit, groups: [Size]) -> F64 {
  proved require has_sizes(groups, limit.sizes)

  limit.metric.distance(groups, limit.sizes)
}

pub fn passes(limits: [Limit], groups: [Size]) -> Bool {
  proved require every limit in limits { has_sizes(groups, limit.sizes) }

  claim result == every limit in limits { dealt_distance(limit, groups) <= limit.threshold }

  limits.all(limit => dealt_distance(limit, groups) <= limit.threshold)
}

// Whether the tier was meant to reject draws, but couldn't tell the pilot's apart. That happens if
// its measurements were all set aside, or are so many that every assignment has the same distance.
pub fn Limit.is_idle(self) -> Bool { @kept == 1.0 and @threshold.is_finite() }

// Each threshold comes from the pilot draws that passed the earlier tiers. So some assignment
// always passes them all, which separate thresholds couldn't promise on a small roster.
pub fn from_pilot(
  dealer: Dealer,
  tiers: [Tier],
  metrics: [Metric],
  seed: u64,
  draws: Size,
) -> List<Limit> fails Problem {
  require metrics.size == tiers.size
  proved require every metric in metrics { metric.units == dealer.places.size }

  claim if succeeds { result.size == tiers.size }
  claim if succeeds {
    every limit in result { limit.sizes == dealer.sizes }
  }

  needed = draws_needed(tiers, metrics)
  if draws < needed { fail :pilot_too_small(needed) }

  var limits = List<Limit>(), passing = List.filled_by(draws, number => Size(number))
  for at, metric in metrics {
    distances =
      passing.map(number => metric.distance(dealer.deal(seed, :pilot, number), dealer.sizes))
    threshold = threshold_for(distances, tiers[at].keep)

    var still_passing = List<Size>()
    for index, number in passing {
      if distances[index] <= threshold { still_passing.push(number) }
    }

    kept = F64(still_passing.size) / F64(passing.size)
    limits.push(Limit {
      measurements: metric.measurements,
      threshold,
      kept,
      sizes: dealer.sizes,
      metric,
    })

    passing = still_passing
  }

  limits
}

fn draws_needed(tiers: [Tier], metrics: [Metric]) -> Int {
  var share = 1.0
  for at, tier in tiers {
    if not metrics[at].measurements.is_empty() { share *= tier.keep }
  }

  // A number that's too large for an Int is still more than any pilot has.
  (least_passing_draws / share).round().to_int_clamped()
}

fn threshold_for(distances: [F64], keep: F64) -> F64 {
  // The largest pilot distance would still reject a few real draws.
  if keep == 1.0 { return F64.infinity() }

  count = (keep * F64(distances.size)).round().to_int() else panic("keep is between 0 and 1")
  last_kept = distances.sorted()[max(count, 1) - 1]
  (last_kept.sqrt() + tie_margin).powi(2)
}
