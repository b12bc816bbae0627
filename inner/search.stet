// Redraws until an assignment passes.

import ./dealer { Dealer, Stage }
import ./limits { Limit }

pub fn passes(limits: [Limit], groups: [Size], sizes: [Int]) -> Bool {
  limits.all(limit => limit.distance(groups, sizes) <= limit.threshold)
}

pub data Found { number: Size, groups: List<Size> }

// Returns the first draw that passes, of those numbered from `start` up to but not including `end`.
pub fn first_passing(
  dealer: Dealer,
  limits: [Limit],
  seed: u64,
  stage: Stage,
  start: Size,
  end: Size,
) -> Found? {
  claim if result is some(found) {
    start <= found.number < end
      and found.groups == dealer.deal(seed, stage, found.number)
      and passes(limits, found.groups, dealer.sizes)
  }

  claim every number in start..(result?.number else end) {
    not passes(limits, dealer.deal(seed, stage, number), dealer.sizes)
  }

  for number in start..end {
    groups = dealer.deal(seed, stage, number)
    if passes(limits, groups, dealer.sizes) { return Found { number, groups } }
  }

  none
}
