// The tests that need a design's private fields, to deal its pilot and comparison draws again. What
// a caller can see is tested in test/.

import ./inner/samples { filling, stores, with_strata }
import ./inner/textbook
import ./test/helpers { passes_by_the_book, two_tiers }

test "each tier keeps its share of the pilot draws that passed the one before" (seed: u64) {
  roster = stores(30, seed)
  design = freeze(roster, [12, 10, 8], two_tiers, seed, pilot_draws: 100)
  var first = 0, both = 0
  for number in 0..100 {
    groups = design.dealer.deal(seed, :pilot, number)
    sales = textbook.distance(roster, 1, groups, [12, 10, 8])
    rest = textbook.distance(roster, 3, groups, [12, 10, 8]) - sales
    if sales > design.limits[0].threshold { continue }
    first += 1
    if rest <= design.limits[1].threshold { both += 1 }
  }

  expect first == 20 and both == 10
}

test "with strata, the pilot draws respect them, and a tier keeps its share of those" (seed: u64) {
  roster = with_strata(stores(40, seed), filling([10, 30]))
  design = freeze(roster, [16, 24], two_tiers, seed, pilot_draws: 100)
  pilot = List.filled_by(100, number => design.dealer.deal(seed, :pilot, number))
  expect pilot.all(groups => groups[..10].sum() == 6)
  expect pilot.count(groups => passes_by_the_book(design, roster, groups)) == 10
}

test "comparison draws are the first that pass in a stream of their own" (seed: u64) {
  roster = stores(40, seed)
  design = freeze(roster, [10, 14, 16], two_tiers, seed, pilot_draws: 100)
  comparison = design.compare(seed, Comparing { draws: 5 })
  tried = List.filled_by(comparison.tried, number => design.dealer.deal(seed, :comparison, number))
  expect comparison.draws == tried.filter(groups => passes_by_the_book(design, roster, groups))
  expect comparison.draws.size == 5 and comparison.draws.last() == tried.last()
}

test "one seed for everything still gives three separate sets of draws" (seed: u64) {
  design = freeze(stores(60, 1), [30, 30], [], seed)
  pilot = List.filled_by(50, number => design.dealer.deal(seed, :pilot, number))
  real = List.filled_by(50, number => design.candidate(seed, number))
  expect Set.of(pilot + real + design.compare(seed, Comparing { draws: 50 }).draws).size == 150
}
