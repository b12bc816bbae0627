// Redraws until an assignment passes.

import ./dealer { Dealer, Stage, has_sizes }
import ./limits { Limit, is_within, passes }
import ./strata { has_shares }

pub data Found { number: Size, groups: List<Size> }

// Returns the first draw that passes, of those numbered from `start` up to but not including `end`.
pub fn first_passing(
  dealer: Dealer,
  limits: [Limit],
  seed: u64,
  stage: Stage,
  start: Size,
  end: Size,
) -> Found? {
  proved require every limit in limits { limit.sizes == dealer.sizes }

  claim if result is some(found) {
    start <= found.number < end
      and dealer.deal(seed, stage, found.number) returns _
      and found.groups == dealer.deal(seed, stage, found.number)
      and passes(limits, found.groups)
  }

  claim every number in start..(result?.number else end) {
    not passes(limits, dealer.dealt(seed, stage, number))
  }

  for number in start..end {
    groups = dealer.deal(seed, stage, number)
    if passes(limits, groups) { return Found { number, groups } }
  }

  none
}

// The comparison draws that pass, in order, out of the seed's first `tried`. `compare`'s claims use
// this, so it mustn't call `passes`, which stops a caller's release from proving them.
pub spec fn passing_comparisons(
  dealer: Dealer,
  limits: [Limit],
  seed: u64,
  tried: Size,
) -> [List<Size>] {
  if tried == 0 { return [] }
  earlier = passing_comparisons(dealer, limits, seed, tried - 1)
  groups = dealer.dealt(seed, :comparison, tried - 1)
  if is_within(limits, groups) { earlier + [groups] } else { earlier }
}

// `tried` counts the draws that it took to find them.
pub data Sample { draws: List<List<Size>>, tried: Size }

// Returns the first `wanted` comparison draws that pass, or as many as the budget allows. Repeats
// stay in, so that they're a fair sample of what the real draw could have been.
pub fn sample(dealer: Dealer, limits: [Limit], seed: u64, wanted: Size, budget: Size) -> Sample {
  proved require every limit in limits { limit.sizes == dealer.sizes }

  claim every groups in result.draws { has_sizes(groups, dealer.sizes) and passes(limits, groups) }
  claim every groups in result.draws { has_shares(groups, dealer.sizes, dealer.strata) }

  // None that passes is skipped, and it stops at the last one that's wanted.
  claim result.draws == passing_comparisons(dealer, limits, seed, result.tried)
  claim result.tried == 0
    or passing_comparisons(dealer, limits, seed, result.tried - 1).size < wanted

  claim result.draws.size <= wanted and result.tried <= budget
  claim result.draws.size == wanted or result.tried == budget

  var draws = List<List<Size>>(), tried: Size = 0
  while draws.size < wanted {
    // Each search resumes just after the last draw that passed, so none is skipped or repeated.
    invariant draws == passing_comparisons(dealer, limits, seed, tried)

    next = first_passing(dealer, limits, seed, :comparison, tried, budget)
    prove every end in tried..=(next?.number else budget) {
      passing_comparisons(dealer, limits, seed, end) == draws
    }

    found = next else return Sample { draws, tried: budget }
    tried = found.number + 1
    draws.push(found.groups)
  }

  Sample { draws, tried }
}
