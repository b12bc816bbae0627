// Lemmas for how the pilot draws set the thresholds.

part of limits

// The survivors of one more tier are those of the earlier tiers that are within its threshold.
proof fn one_more_tier(dealer: Dealer, limits: [Limit], limit: Limit, seed: u64, draws: Size) {
  require limit.sizes == dealer.sizes, every each in limits { each.sizes == dealer.sizes }

  claim survivors(dealer, limits + [limit], seed, draws)
    == within(limit, dealer, seed, survivors(dealer, limits, seed, draws))

  if draws > 0 { one_more_tier(dealer, limits, limit, seed, draws - 1) }
}

spec fn within(limit: Limit, dealer: Dealer, seed: u64, numbers: [Size]) -> [Size] {
  require limit.sizes == dealer.sizes

  numbers.filter(
    number => dealt_distance(limit, dealer.dealt(seed, :pilot, number)) <= limit.threshold
  )
}

// In a sorted list, an item's index says how many are below it.
proof fn counts_around(distances: [F64], sorted: [F64], at: Int) {
  require is_permutation(sorted, distances), 0 <= at < sorted.size
  require every distance in sorted[..at + 1] { distance <= sorted[at] }
  require every distance in sorted[at..] { not (distance < sorted[at]) }

  claim distances.count(distance => distance < sorted[at]) <= at
  claim distances.count(distance => distance <= sorted[at]) > at

  prove sorted[..at + 1].count(distance => distance <= sorted[at]) == at + 1
  prove sorted[at..].count(distance => distance < sorted[at]) == 0
}
