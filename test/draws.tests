// The real draw and the comparison draws, as a caller sees them.

import rerandomize { Comparing, Tier, freeze }
import ../inner/samples { roster_of, stores }
import ./helpers { no_comparisons, passes_by_the_book, trial_of, two_tiers }

test "the result is the first draw that passes by the textbook's distance" (seed: u64) {
  roster = stores(15, seed)
  design = freeze(roster, [4, 6, 5], two_tiers, seed, pilot_draws: 100)
  trial = trial_of(design.draw(seed, comparing: no_comparisons))
  expect trial.groups == design.candidate(seed, trial.rejected)
  for number in 0..=trial.rejected {
    expect passes_by_the_book(design, roster, design.candidate(seed, number))
      == (number == trial.rejected)
  }

  expect trial.members.map(ids => ids.size) == [4, 6, 5]
  for at, unit in roster.units { expect trial.members[trial.groups[at]].has(unit.id) }
}

test "a budget that's one draw short gives no assignment" (seed: u64) {
  design = freeze(stores(16, 1), [8, 8], two_tiers, 2, pilot_draws: 100)
  trial = trial_of(design.draw(seed, comparing: no_comparisons))
  expect design.draw(seed, budget: trial.rejected) is :exhausted
  expect design.draw(seed, budget: 0) is :exhausted
  expect trial_of(design.draw(seed, budget: trial.rejected + 1, comparing: no_comparisons)).groups
    == trial.groups
}

test "with no budget given, an assignment is found after half a million draws" {
  set_time_limit(120s)
  roster = roster_of([("sales", List.filled_by(40, n => F64(n).sqrt()))])
  tiers = [Tier { measurements: ["sales"], keep: 0.00001 }]
  design = freeze(roster, [20, 20], tiers, 1, pilot_draws: 1_000_000)
  expect trial_of(design.draw(18, comparing: no_comparisons)).rejected == 501_388
}

test "with no tiers, the first draw is taken" {
  design = freeze(stores(9, 1), [4, 5], [], 2)
  expect trial_of(design.draw(3)).rejected == 0
}

test "the largest stores never all land in one half" {
  sales = List.filled_by(16, at => if at < 4 { 900.0 + F64(at) } else { 100.0 + 7.0 * F64(at) })
  design =
    freeze(roster_of([("sales", sales)]), [8, 8], [Tier { measurements: ["sales"], keep: 0.25 }], 1)
  for seed in 0..200 {
    expect trial_of(design.draw(u64(seed), comparing: no_comparisons)).groups[..4].sum() == 2
  }
}

test "an assignment with the wrong shape isn't accepted" {
  design = freeze(stores(4, 1), [1, 3], [Tier { measurements: ["sales"], keep: 1.0 }], 2)
  expect design.accepts([1, 0, 1, 1])
  expect not design.accepts([0, 0, 1, 1]) and not design.accepts([0, 1, 1, 2])
  expect not design.accepts([0, 1, 1]) and not design.accepts([0, 1, 1, 1, 1])
}

test "swapping two equal groups never changes the verdict, so neither is favored" (seed: u64) {
  design = freeze(stores(8, seed), [4, 4], two_tiers, seed, pilot_draws: 200)
  for number in 0..200 {
    groups = design.candidate(seed, number)
    expect design.accepts(groups) == design.accepts(groups.map(group => Size(1 - group)))
  }
}

test "comparison draws pass the same limits, and don't change the assignment" (seed: u64) {
  roster = stores(40, seed)
  design = freeze(roster, [10, 14, 16], two_tiers, seed, pilot_draws: 100)
  trial = trial_of(design.draw(seed, comparing: Comparing { draws: 10 }))
  expect trial.groups == trial_of(design.draw(seed, comparing: no_comparisons)).groups
  expect trial.comparison == design.compare(seed, Comparing { draws: 10 })
  expect trial.comparison.draws.size == 10 and not trial.comparison.draws.has(trial.groups)
  expect trial.comparison.draws.all(groups => passes_by_the_book(design, roster, groups))
}

test "comparison draws stop at their own budget, and the assignment stands" {
  design = freeze(stores(20, 1), [10, 10], two_tiers, 2, pilot_draws: 500)
  full = design.compare(3, Comparing { draws: 20 })
  short =
    trial_of(design.draw(3, comparing: Comparing { draws: 20, budget: full.tried - 1 })).comparison
  expect short.draws == full.draws[..19] and short.tried == full.tried - 1
}

test "real and comparison draws are both even over the assignments that pass" {
  roster = stores(7, 5)
  design = freeze(roster, [3, 4], two_tiers, 1)
  var passing = Set<List<Size>>()
  for bits in 0..128 {
    groups = List.filled_by(7, unit => Size((bits >> unit) & 1))
    if groups.sum() == 4 and passes_by_the_book(design, roster, groups) { passing.add(groups) }
  }

  count = 1000 * passing.size
  real = List.filled_by(
    count,
    seed => trial_of(design.draw(u64(seed), comparing: no_comparisons)).groups,
  )
  for draws in [real, design.compare(1, Comparing { draws: count }).draws] {
    expect passing.size >= 3 and Set.of(draws) == passing
    for groups in passing { expect 880 <= draws.count(each => each == groups) <= 1120 }
  }
}

// If this changes, a trial that was published can't be replayed. So don't update it to match.
test "published 64-bit seeds replay the same trial" {
  roster = roster_of([("sales", List.filled_by(12, at => F64(at * at * at)))])
  tiers = [Tier { measurements: ["sales"], keep: 0.1 }]
  design = freeze(roster, [3, 4, 5], tiers, pilot_seed: 0xfedc_ba98_7654_3210)
  trial = trial_of(design.draw(seed: 0x8123_4567_89ab_cdef))
  expect design.limits[0].threshold.is_near(0.2780094317311128, 1e-12)
  expect trial.rejected == 1 and trial.groups == [1, 2, 0, 1, 2, 0, 1, 2, 2, 0, 2, 1]
  expect trial.comparison.tried == 9545
  expect trial.comparison.draws[0] == [1, 0, 2, 1, 1, 2, 0, 2, 2, 0, 2, 1]
  expect trial.comparison.draws[999] == [2, 2, 0, 2, 1, 2, 1, 1, 0, 0, 1, 2]
}
