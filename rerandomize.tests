import random
import ./inner/samples { filling, roster_of, stores, with_strata }
import ./inner/textbook
import ./test/helpers { trial_of }

const two_tiers: List<Tier> = [
  Tier { measurements: ["sales"], keep: 0.2 },
  Tier { measurements: ["area", "staff"], keep: 0.5 },
]

test "thresholds on a large roster are the chi-squared quantiles" {
  design = freeze(stores(120, 1), [60, 60], two_tiers, pilot_seed: 2)

  // These are the 20% point for one degree of freedom, and the median for two.
  expect design.limits[0].threshold.is_near(0.0642, 0.008)
  expect design.limits[1].threshold.is_near(1.386, 0.15)
  expect design.limits.map(limit => limit.kept) == [0.2, 0.5]
}

test "each tier keeps its share of the pilot draws that passed the one before" (seed: u64) {
  roster = stores(30, seed)
  design = freeze(roster, [12, 10, 8], two_tiers, seed, pilot_draws: 100)
  var first = 0, both = 0
  for number in 0..100 {
    groups = design.dealer.deal(seed, :pilot, number)
    sales = textbook.distance(roster, 1, groups, [12, 10, 8])
    rest = textbook.distance(roster, 3, groups, [12, 10, 8]) - sales
    if sales > design.limits[0].threshold { continue }
    first += 1
    if rest <= design.limits[1].threshold { both += 1 }
  }

  expect first == 20 and both == 10
}

test "with strata, the pilot draws respect them, and a tier keeps its share of those" (seed: u64) {
  roster = with_strata(stores(40, seed), filling([10, 30]))
  design = freeze(roster, [16, 24], two_tiers, seed, pilot_draws: 100)
  pilot = List.filled_by(100, number => design.dealer.deal(seed, :pilot, number))
  expect pilot.all(groups => groups[..10].sum() == 6)
  expect pilot.count(groups => passes_by_the_book(design, roster, groups)) == 10
}

test "draws that tie at a threshold are all kept" {
  // Of the 70 assignments, 36 put two of the four towns in each group.
  roster = roster_of([("town", [0.1, 0.1, 0.1, 0.1, 0.7, 0.7, 0.7, 0.7])])
  design = freeze(roster, [4, 4], [Tier { measurements: ["town"], keep: 0.05 }], 3)
  expect design.limits[0].kept.is_near(36.0 / 70.0, 0.02)
}

test "a pilot that's too small for its limits is refused" {
  roster = stores(10, 1)
  expect freeze(roster, [5, 5], two_tiers, 1, pilot_draws: each(0, 99)) fails :pilot_too_small(100)
  expect freeze(roster, [5, 5], two_tiers, 1, pilot_draws: 100) succeeds

  // The number that's needed is 10 / keep, to the nearest draw.
  for (keep, needed) in [(0.3, 33), (0.15, 67)] {
    expect freeze(
      roster,
      [5, 5],
      [Tier { measurements: ["sales"], keep }],
      1,
      pilot_draws: 10,
    ) fails :pilot_too_small(needed)
  }

  tiny = [Tier { measurements: ["sales"], keep: 1e-300 }]
  expect freeze(roster, [5, 5], tiny, 1) fails :pilot_too_small(Int.max_value())
}

test "the defaults are those that README.md gives" {
  expect Comparing {}
    == Comparing { draws: 1000, budget: 10_000_000, nearly_always: 0.9, least_distinct: 100 }

  roster = stores(4, 1)
  expect freeze(roster, [2, 2], [Tier { measurements: ["sales"], keep: 1e-3 }], 1) succeeds
  expect freeze(
    roster,
    [2, 2],
    [Tier { measurements: ["sales"], keep: 0.9999e-3 }],
    1,
  ) fails :pilot_too_small(10_001)
}

test "an infinite value is refused even if no tier uses it" {
  roster = roster_of([("x", [1.0, 2.0]), ("y", [3.0, F64.infinity()])])
  expect freeze(roster, [1, 1], [Tier { measurements: ["x"], keep: 0.5 }], 1) fails :not_finite(
    "u1",
    "y",
  )
}

test "constant and redundant measurements change nothing about the trial" (seed: u64) {
  plain = stores(20, seed)
  padded = Roster {
    measurements: ["open", "cents"] + plain.measurements + ["mix"],
    units: plain.units.map(unit => Unit {
      ..unit,
      values: [1.0, unit.values[0] * 100.0] + unit.values + [unit.values[1] - unit.values[2]],
    }),
  }

  tiers = [
    Tier { measurements: ["open"], keep: 0.01 },
    Tier { measurements: ["sales", "cents"], keep: 0.2 },
    Tier { measurements: ["area", "staff"], keep: 0.5 },
    Tier { measurements: ["mix"], keep: 0.01 },
  ]

  comparing = Comparing { draws: 5 }
  expected = trial_of(freeze(plain, [8, 12], two_tiers, seed, 100).draw(seed, comparing: comparing))
  design = freeze(padded, [8, 12], tiers, seed, 100)
  found = trial_of(design.draw(seed, comparing: comparing))
  expect design.set_aside.map(each => each.measurement) == ["open", "cents", "mix"]
  expect found.groups == expected.groups and found.comparison.draws == expected.comparison.draws
  expect found.distances == [0.0] + expected.distances + [0.0]
  expect found.comparison.warnings == [:idle_tier(0), :idle_tier(3), :too_few_comparisons(5)]
}

fn sales_and_dollars() -> (List<F64>, List<F64>) {
  sales = List.filled_by(40, n => 20_000.0 + 137.37 * F64(n) * F64(n))
  dollars = sales.map(value => value.round())
  (sales, dollars)
}

test "sales in whole dollars are set aside beside sales in cents, and change nothing" {
  (sales, dollars) = sales_and_dollars()
  roster = roster_of([("sales", sales), ("dollars", dollars)])
  design = freeze(roster, [20, 20], [Tier { measurements: ["sales", "dollars"], keep: 0.1 }], 1)
  expect design.set_aside == [SetAside { measurement: "dollars", reason: :redundant }]

  plain = freeze(
    roster_of([("sales", sales)]),
    [20, 20],
    [Tier { measurements: ["sales"], keep: 0.1 }],
    1,
  )
  expect design.limits[0].threshold == plain.limits[0].threshold
  expect design.draw(2) == plain.draw(2)
}

test "of a measurement and its rounded copy, the one that the tier lists first is used" {
  (sales, dollars) = sales_and_dollars()
  roster = roster_of([("sales", sales), ("dollars", dollars)])
  design = freeze(roster, [20, 20], [Tier { measurements: ["dollars", "sales"], keep: 0.1 }], 1)
  expect design.set_aside == [SetAside { measurement: "sales", reason: :redundant }]
  expect design.limits[0].measurements == ["dollars"]
}

test "a later tier's measurement is set aside just under a thousandth, and used just over" {
  a = [1.0, 1.0, -1.0, -1.0]
  tiers = [Tier { measurements: ["a"], keep: 0.5 }, Tier { measurements: ["b"], keep: 0.5 }]

  under = freeze(roster_of([("a", a), ("b", [1000.9, 999.1, -999.1, -1000.9])]), [2, 2], tiers, 1)
  expect under.set_aside == [SetAside { measurement: "b", reason: :redundant }]

  over = freeze(roster_of([("a", a), ("b", [1001.1, 998.9, -998.9, -1001.1])]), [2, 2], tiers, 1)
  expect over.set_aside.is_empty() and over.limits[1].measurements == ["b"]
}

test "an end time is set aside beside its start, and their difference is still used" {
  start = List.filled_by(40, n => F64(1_700_000_000 + 86_400 * n))
  length = List.filled_by(40, n => F64(600 + 60 * (n % 7)))
  end = List.filled_by(40, n => start[n] + length[n])
  roster = roster_of([("start", start), ("end", end), ("length", length)])
  design =
    freeze(roster, [20, 20], [Tier { measurements: ["start", "end", "length"], keep: 0.1 }], 1)
  expect design.set_aside == [SetAside { measurement: "end", reason: :redundant }]
  expect design.limits[0].measurements == ["start", "length"]
}

// Mixes patterns of 1 and -1 over 16 units, which are uncorrelated and have the same variance. So
// the mix's standard deviation goes with the length of `weights`, of which there can be 15.
fn mix_of(weights: [F64], offset: F64) -> List<F64> {
  List.filled_by(16, unit => {
    var value = offset
    for at, weight in weights {
      value += if (u64(unit) & u64(at + 1)).count_ones() % 2 == 0 { weight } else { -weight }
    }

    value
  })
}

type EarlierCount = Int where 1 <= it <= 6

test "whatever earlier measurements explain to within a thousandth is named, and changes nothing" (
  count: EarlierCount,
  is_in_later_tier: Bool,
  seed: u64,
) {
  // The earlier measurements are correlated, and between them explain the first `count` patterns.
  var rng = random.new(seed), columns = List<(Str, List<F64>)>()
  for at, name in ["a", "b", "c", "d", "e", "f"][..count] {
    columns.push(
      (name, mix_of(List.filled_by(at, _ => rng.normal()) + [1.0], 100.0 * rng.normal()))
    )
  }

  earlier = columns.map(column => "{column.0}")
  columns.push(("last", mix_of(List.filled_by(15, _ => 1.0 + rng.float()), 0.0)))
  plain_tiers = [
    Tier { measurements: earlier, keep: 0.5 },
    Tier { measurements: ["last"], keep: 0.5 },
  ]
  plain = freeze(roster_of(columns), [5, 5, 6], plain_tiers, seed, pilot_draws: 50)

  var tiers = copy plain_tiers
  if is_in_later_tier {
    tiers[1].measurements.insert(0, "near")
  } else {
    tiers[0].measurements.push("near")
  }

  scale = (10.0 * rng.normal()).exp()
  explained = List.filled_by(count, _ => scale * rng.normal())
  length = explained.sum(weight => weight * weight).sqrt()
  for new_share in [0.0, 1e-6, 1e-3 * rng.float(), 0.9999e-3, 1.0001e-3, 0.1] {
    new_weight = length * new_share / (1.0 - new_share * new_share).sqrt()
    near = mix_of(explained + [new_weight], 1000.0 * length * rng.normal())
    design = freeze(roster_of(columns + [("near", near)]), [5, 5, 6], tiers, seed, pilot_draws: 50)
    if new_share > 1e-3 {
      expect design.set_aside.is_empty()
      continue
    }

    comparing = Comparing { draws: 5 }
    expect design.set_aside == [SetAside { measurement: "near", reason: :redundant }]
    expect design.limits == plain.limits
    expect design.draw(seed, comparing: comparing) == plain.draw(seed, comparing: comparing)
  }
}

test "a total that's 100% for every store is set aside as constant" {
  var rng = random.new(1)
  totals = List.filled_by(200, _ => {
    departments = List.filled_by(30, _ => rng.float())
    sales = departments.sum()
    var total = 0.0
    for department in departments { total += 100.0 * department / sales }
    total
  })

  tiers = [Tier { measurements: ["total"], keep: 0.5 }]
  design = freeze(roster_of([("total", totals)]), [100, 100], tiers, 1, pilot_draws: 100)
  expect design.set_aside == [SetAside { measurement: "total", reason: :constant }]
}

test "a design names what it uses and what it sets aside" {
  roster =
    roster_of([("open", [1.0, 1.0, 1.0]), ("feet", [3.0, 6.0, 12.0]), ("yards", [1.0, 2.0, 4.0])])
  tiers = [
    Tier { measurements: ["open", "feet"], keep: 0.5 },
    Tier { measurements: ["yards"], keep: 1e-9 },
  ]
  design = freeze(roster, [1, 2], tiers, 1, pilot_draws: 100)
  expect design.limits[0].measurements == ["feet"]
  expect design.limits[1].measurements.is_empty() and design.limits[1].kept == 1.0
  expect design.set_aside == [
    SetAside { measurement: "open", reason: :constant },
    SetAside { measurement: "yards", reason: :redundant },
  ]
}

test "freeze checks the roster and the sizes" {
  expect freeze(stores(10, 1), [5, 4], two_tiers, 1) fails :sizes_do_not_match(10)
  expect freeze(roster_of([("x", [])]), [1, 1], [], 1) fails :sizes_do_not_match(0)

  infinite = roster_of([("x", [1.0, F64.infinity()])])
  expect freeze(infinite, [1, 1], [], 1) fails :not_finite("u1", "x")
}

const no_comparisons = Comparing { draws: 0 }

// Applies the thresholds of a design on `two_tiers` to the textbook's distances.
fn passes_by_the_book(design: Design, roster: Roster, groups: [Size]) -> Bool {
  sales = textbook.distance(roster, 1, groups, design.sizes())
  rest = textbook.distance(roster, 3, groups, design.sizes()) - sales
  sales <= design.limits[0].threshold and rest <= design.limits[1].threshold
}

test "the result is the first draw that passes by the textbook's distance" (seed: u64) {
  roster = stores(15, seed)
  design = freeze(roster, [4, 6, 5], two_tiers, seed, pilot_draws: 100)
  trial = trial_of(design.draw(seed, comparing: no_comparisons))
  expect trial.groups == design.candidate(seed, trial.rejected)
  for number in 0..=trial.rejected {
    expect passes_by_the_book(design, roster, design.candidate(seed, number))
      == (number == trial.rejected)
  }

  expect trial.members.map(ids => ids.size) == [4, 6, 5]
  for at, unit in roster.units { expect trial.members[trial.groups[at]].has(unit.id) }
}

test "a budget that's one draw short gives no assignment" (seed: u64) {
  design = freeze(stores(16, 1), [8, 8], two_tiers, 2, pilot_draws: 100)
  trial = trial_of(design.draw(seed, comparing: no_comparisons))
  expect design.draw(seed, budget: trial.rejected) is :exhausted
  expect design.draw(seed, budget: 0) is :exhausted
  expect trial_of(design.draw(seed, budget: trial.rejected + 1, comparing: no_comparisons)).groups
    == trial.groups
}

test "with no budget given, an assignment is found after half a million draws" {
  set_time_limit(120s)
  roster = roster_of([("sales", List.filled_by(40, n => F64(n).sqrt()))])
  tiers = [Tier { measurements: ["sales"], keep: 0.00001 }]
  design = freeze(roster, [20, 20], tiers, 1, pilot_draws: 1_000_000)
  expect trial_of(design.draw(18, comparing: no_comparisons)).rejected == 501_388
}

test "with no tiers, the first draw is taken" {
  design = freeze(stores(9, 1), [4, 5], [], 2)
  expect trial_of(design.draw(3)).rejected == 0
}

test "the largest stores never all land in one half" {
  sales = List.filled_by(16, at => if at < 4 { 900.0 + F64(at) } else { 100.0 + 7.0 * F64(at) })
  design =
    freeze(roster_of([("sales", sales)]), [8, 8], [Tier { measurements: ["sales"], keep: 0.25 }], 1)
  for seed in 0..200 {
    expect trial_of(design.draw(u64(seed), comparing: no_comparisons)).groups[..4].sum() == 2
  }
}

test "an assignment with the wrong shape isn't accepted" {
  design = freeze(stores(4, 1), [1, 3], [Tier { measurements: ["sales"], keep: 1.0 }], 2)
  expect design.accepts([1, 0, 1, 1])
  expect not design.accepts([0, 0, 1, 1]) and not design.accepts([0, 1, 1, 2])
  expect not design.accepts([0, 1, 1]) and not design.accepts([0, 1, 1, 1, 1])
}

test "a limit measures only an assignment with its design's sizes" {
  roster = stores(6, 1)
  limit = freeze(roster, [3, 3], two_tiers, 2, pilot_draws: 100).limits[0]
  expected = textbook.distance(roster, 1, [0, 1, 1, 0, 0, 1], [3, 3])
  expect limit.distance([0, 1, 1, 0, 0, 1], [3, 3]).is_near(expected, 1e-12)

  expect limit.distance([0, 1, 1, 1, 1, 1], [1, 5]) fails :other_sizes
  expect limit.distance([0, 1, 1, 0, 0, 1], [1, 5]) fails :other_sizes
  expect limit.distance([0, 1, 1, 0, 0, 1], [3, 3, 0]) fails :other_sizes
  expect limit.distance([0, 1, 1, 1, 1, 1], [3, 3]) fails :not_an_assignment
  expect limit.distance([0, 0, 0, 0, 0, 0], [3, 3]) fails :not_an_assignment
  expect limit.distance([0, 1, 1, 0, 0, 2], [3, 3]) fails :not_an_assignment
  expect limit.distance([0, 1, 1, 0, 0], [3, 3]) fails :not_an_assignment
  expect limit.distance([], [3, 3]) fails :not_an_assignment
}

test "swapping two equal groups never changes the verdict, so neither is favored" (seed: u64) {
  design = freeze(stores(8, seed), [4, 4], two_tiers, seed, pilot_draws: 200)
  for number in 0..200 {
    groups = design.candidate(seed, number)
    expect design.accepts(groups) == design.accepts(groups.map(group => Size(1 - group)))
  }
}

test "comparison draws pass the same limits, and don't change the assignment" (seed: u64) {
  roster = stores(40, seed)
  design = freeze(roster, [10, 14, 16], two_tiers, seed, pilot_draws: 100)
  trial = trial_of(design.draw(seed, comparing: Comparing { draws: 10 }))
  expect trial.groups == trial_of(design.draw(seed, comparing: no_comparisons)).groups
  expect trial.comparison == design.compare(seed, Comparing { draws: 10 })
  expect trial.comparison.draws.size == 10 and not trial.comparison.draws.has(trial.groups)
  expect trial.comparison.draws.all(groups => passes_by_the_book(design, roster, groups))
}

test "comparison draws are the first that pass in a stream of their own" (seed: u64) {
  roster = stores(40, seed)
  design = freeze(roster, [10, 14, 16], two_tiers, seed, pilot_draws: 100)
  comparison = design.compare(seed, Comparing { draws: 5 })
  tried = List.filled_by(comparison.tried, number => design.dealer.deal(seed, :comparison, number))
  expect comparison.draws == tried.filter(groups => passes_by_the_book(design, roster, groups))
  expect comparison.draws.size == 5 and comparison.draws.last() == tried.last()
}

test "one seed for everything still gives three separate sets of draws" (seed: u64) {
  design = freeze(stores(60, 1), [30, 30], [], seed)
  pilot = List.filled_by(50, number => design.dealer.deal(seed, :pilot, number))
  real = List.filled_by(50, number => design.candidate(seed, number))
  expect Set.of(pilot + real + design.compare(seed, Comparing { draws: 50 }).draws).size == 150
}

// If this changes, a trial that was published can't be replayed. So don't update it to match.
test "published 64-bit seeds replay the same trial" {
  roster = roster_of([("sales", List.filled_by(12, at => F64(at * at * at)))])
  tiers = [Tier { measurements: ["sales"], keep: 0.1 }]
  design = freeze(roster, [3, 4, 5], tiers, pilot_seed: 0xfedc_ba98_7654_3210)
  trial = trial_of(design.draw(seed: 0x8123_4567_89ab_cdef))
  expect design.limits[0].threshold.is_near(0.2780094317311128, 1e-12)
  expect trial.rejected == 1 and trial.groups == [1, 2, 0, 1, 2, 0, 1, 2, 2, 0, 2, 1]
  expect trial.comparison.tried == 9545
  expect trial.comparison.draws[0] == [1, 0, 2, 1, 1, 2, 0, 2, 2, 0, 2, 1]
  expect trial.comparison.draws[999] == [2, 2, 0, 2, 1, 2, 1, 1, 0, 0, 1, 2]
}

test "comparison draws stop at their own budget, and the assignment stands" {
  design = freeze(stores(20, 1), [10, 10], two_tiers, 2, pilot_draws: 500)
  full = design.compare(3, Comparing { draws: 20 })
  short =
    trial_of(design.draw(3, comparing: Comparing { draws: 20, budget: full.tried - 1 })).comparison
  expect short.draws == full.draws[..19] and short.tried == full.tried - 1
}

test "real and comparison draws are both even over the assignments that pass" {
  roster = stores(7, 5)
  design = freeze(roster, [3, 4], two_tiers, 1)
  var passing = Set<List<Size>>()
  for bits in 0..128 {
    groups = List.filled_by(7, unit => Size((bits >> unit) & 1))
    if groups.sum() == 4 and passes_by_the_book(design, roster, groups) { passing.add(groups) }
  }

  count = 1000 * passing.size
  real = List.filled_by(
    count,
    seed => trial_of(design.draw(u64(seed), comparing: no_comparisons)).groups,
  )
  for draws in [real, design.compare(1, Comparing { draws: count }).draws] {
    expect passing.size >= 3 and Set.of(draws) == passing
    for groups in passing { expect 880 <= draws.count(each => each == groups) <= 1120 }
  }
}

// It takes both of the 50s to offset the 100.
fn lopsided_design() -> Design {
  sales = [100.0, 50.0, 50.0] + List.filled_by(13, at => F64(at) / 10.0)
  freeze(roster_of([("sales", sales)]), [8, 8], [Tier { measurements: ["sales"], keep: 0.2 }], 1)
}

test "a pair that the limits force together is reported" {
  expect lopsided_design().compare(2).together == [Pair { first: "u1", second: "u2", share: 1.0 }]
}

test "the pairs are just those that reach the share that's asked for" {
  nearly_always = each(0.65, 0.75, 0.9)
  comparison = freeze(stores(10, 3), [5, 5], two_tiers, 1).compare(2, Comparing { nearly_always })
  var expected = List<Pair>()
  for a in 0..10 {
    for b in a + 1..10 {
      share = F64(comparison.draws.count(groups => groups[a] == groups[b])) / 1000.0
      if share >= nearly_always { expected.push(Pair { first: "u{a}", second: "u{b}", share }) }
    }
  }

  expect comparison.together == expected
  expect comparison.warnings.has(:joined_pairs(expected.size)) == not expected.is_empty()
  expect nearly_always > 0.7 or expected.size >= 2
}

test "pairs that only the group sizes keep together aren't reported" {
  expect freeze(stores(100, 1), [95, 5], [], 1).compare(2).together.is_empty()
}

test "a roomy design has no warnings" {
  expect freeze(stores(40, 1), [20, 20], two_tiers, 1, pilot_draws: 1000).draw(2) is :assigned(_)
}

test "a joined pair comes with a warning that the caller has to match" {
  expect lopsided_design().draw(2) is :warned(trial)
    and trial.comparison.warnings == [:joined_pairs(1)]
}

test "however few the comparison draws, a forced pair is reported or they're called too few" {
  design = lopsided_design()
  for draws in 0..40 {
    comparison = design.compare(2, Comparing { draws, least_distinct: 0 })
    is_reported = comparison.together.has(Pair { first: "u1", second: "u2", share: 1.0 })
    expect is_reported == (draws >= 13)
    expect is_reported != comparison.warnings.has(:too_few_comparisons(draws))
  }
}

test "draws too few to show a fixed unit are warned of, even if they'd show a pair" {
  design = freeze(stores(100, 1), [97, 3], [], 1)
  expect design.compare(2, Comparing { draws: 325 }).warnings == [:too_few_comparisons(325)]
  expect design.compare(2, Comparing { draws: 326 }).warnings.is_empty()
}

test "an outlier that only the larger group can absorb is warned of" {
  sales = List.filled_by(29, at => F64(at)) + [5000.0]
  tiers = [Tier { measurements: ["sales"], keep: 0.5 }]
  design = freeze(roster_of([("sales", sales)]), [10, 20], tiers, 1)
  expect design.compare(2).warnings == [:fixed_unit("u29", 1, 1.0)]
}

test "an outlier that can never get the smallest of three groups is warned of" {
  sales = List.filled_by(19, at => 100.0 + 10.0 * F64(at)) + [2000.0]
  tiers = [Tier { measurements: ["sales"], keep: 0.1 }]
  design = freeze(roster_of([("sales", sales)]), [8, 8, 4], tiers, 1)
  comparison = design.compare(2)
  expect comparison.draws.all(groups => groups[19] != 2)

  // The smallest store is squeezed out too, from the 200 draws that the sizes would give it.
  expect comparison.draws.count(groups => groups[0] == 2) == 85
  expect comparison.warnings == [:shut_out("u0", 4, 0.085), :shut_out("u19", 4, 0.0)]
}

test "groups that are small and many get no warning just for that" {
  sizes = List.filled(40, 2) + List.filled(each(0, 40), 3)
  expect freeze(stores(sizes.sum(), 1), sizes, [], 1).compare(2).warnings.is_empty()
}

type GroupSize = Int where 1 <= it <= 8

// This looks at each group by itself, where the claim on `compare` counts equal groups together.
test "with no warning, every unit gets every group in some draw" (
  drawn: [GroupSize; 4],
  has_four_groups: Bool,
  seed: u64,
) {
  sizes = drawn[..if has_four_groups { 4 } else { 3 }].map(size => Int(size))
  var rng = random.new(seed)
  sales = List.filled_by(sizes.sum(), _ => rng.normal().exp())
  tiers = [Tier { measurements: ["sales"], keep: 0.25 }]
  design = freeze(roster_of([("sales", sales)]), sizes, tiers, seed, pilot_draws: 100)
  comparison = design.compare(seed, Comparing { draws: 400 })
  if not comparison.warnings.is_empty() { return }

  for unit in 0..sales.size {
    expect Set.of(comparison.draws.map(groups => groups[unit])).size == sizes.size
  }
}

test "limits that leave few splits are warned of" {
  // Just 36 assignments put two of the four towns in each group, and half are swaps of the rest.
  roster = roster_of([("town", [1.0, 1.0, 1.0, 1.0, 0.0, 0.0, 0.0, 0.0])])
  design = freeze(roster, [4, 4], [Tier { measurements: ["town"], keep: 0.1 }], 1)
  expect design.compare(2, Comparing { least_distinct: 19 }).warnings == [:few_assignments(18)]
  expect design.compare(2, Comparing { least_distinct: 18 }).warnings.is_empty()
}

test "six ways to split are warned of, though swapping the groups makes them 144 assignments" {
  roster = roster_of([("sales", [1.0, 4.0, 9.0, 16.0, 25.0, 36.0, 49.0, 64.0])])
  design = freeze(roster, [2, 2, 2, 2], [Tier { measurements: ["sales"], keep: 0.05 }], 1)
  outcome = design.draw(2)

  // Only the count ignores swaps. The draws say which group each unit gets.
  trial = trial_of(outcome)
  expect trial.rejected == 14 and trial.groups == [1, 0, 3, 2, 2, 1, 3, 0]
  expect trial.comparison.tried == 16_981 and Set.of(trial.comparison.draws).size == 144
  expect trial.comparison.draws[0] == [2, 1, 0, 3, 3, 2, 0, 1]
  expect trial.comparison.draws[999] == [2, 3, 1, 0, 0, 1, 3, 2]

  expect trial.comparison.warnings == [:few_assignments(6)]
  expect outcome is :warned(_)
}

test "swaps of equal groups are one split, wherever those groups come" {
  cases: List<(List<Int>, Int)> = [
    ([4, 4], 35),
    ([3, 5], 56),
    ([2, 1, 2], 15),
    ([1, 1, 1, 1, 1], 1),
  ]
  for (sizes, splits) in cases {
    expect freeze(stores(sizes.sum(), 1), sizes, [], 1).draw(2) is :warned(trial)
      and trial.comparison.warnings == [:few_assignments(splits)]
  }
}

test "four groups of two have 105 splits, which is just enough" {
  design = freeze(stores(8, 1), [2, 2, 2, 2], [], 1)
  expect design.draw(2) is :assigned(_)
  expect design.draw(2, comparing: Comparing { least_distinct: 105 }) is :assigned(_)
  expect design.draw(2, comparing: Comparing { least_distinct: 106 }) is :warned(trial)
    and trial.comparison.warnings == [:few_assignments(105)]
}

// Says of each pair of units whether they share a group, which is all that there is to a split.
fn pairs_together(groups: [Size]) -> List<Bool> {
  groups.flat_map(first => groups.map(second => first == second))
}

type SmallSize = Int where 1 <= it <= 3
type SmallSizes = List<SmallSize> where 2 <= it.size <= 4

test "the warning counts the ways that the draws put units together, whatever the sizes" (
  drawn: SmallSizes,
  seed: u64,
) {
  sizes = drawn.map(size => Int(size))
  tiers = [Tier { measurements: ["sales"], keep: 0.25 }]
  design = freeze(stores(sizes.sum(), seed), sizes, tiers, seed, pilot_draws: 100)
  draws = design.compare(seed, Comparing { draws: 100 }).draws
  splits = Set.of(draws.map(groups => pairs_together(groups))).size

  for least_distinct in [splits, splits + 1] {
    warnings = design.compare(seed, Comparing { draws: 100, least_distinct }).warnings
    expected: List<Warning> = if splits < least_distinct and splits <= 50 {
      [:few_assignments(splits)]
    } else {
      []
    }

    expect warnings.filter(warning => warning is :few_assignments(_)) == expected
    expect splits >= least_distinct or not warnings.is_empty()
  }
}

test "too few comparison draws never pass for a clean result" {
  design = freeze(stores(40, 1), [20, 20], [], 1)
  draws = each(0, 1, 50, 199)
  expect design.compare(2, Comparing { draws }).warnings == [:too_few_comparisons(draws)]
  expect design.compare(2, Comparing { budget: 999 }).warnings == [:too_few_comparisons(999)]
  expect design.compare(2, Comparing { draws: 200 }).warnings.is_empty()
}

test "sizes too uneven for the comparison draws to judge are warned of" {
  expect freeze(stores(300, 1), [299, 1], [], 1).compare(2).warnings == [:too_few_comparisons(1000)]
}

test "a tier with so many measurements that every draw ties is warned of" {
  tiers = [Tier { measurements: ["sales", "area", "staff"], keep: 0.1 }]
  design = freeze(stores(4, 1), [2, 2], tiers, 1, pilot_draws: 200)
  expect design.compare(2).warnings == [:idle_tier(0), :few_assignments(3)]
}

test "a tier that rejected even one pilot draw isn't idle" {
  tiers = [Tier { measurements: ["sales"], keep: 0.999 }]
  design = freeze(stores(40, 1), [20, 20], tiers, 1, pilot_draws: 1000)
  expect design.limits[0].kept == 0.999 and design.compare(2).warnings.is_empty()
}

test "a tier that was asked to keep everything isn't idle" {
  design = freeze(stores(40, 1), [20, 20], [Tier { measurements: ["sales"], keep: 1.0 }], 1, 100)
  expect design.compare(2).warnings.is_empty()
}

type Cell = F64 where it.is_finite()

test "on any finite values, some draw passes and every measurement is accounted for" (
  rows: [[Cell; 3]; 5],
  seed: u64,
) {
  units = List.filled_by(5, at => Unit { id: "u{at}", values: rows[at].map(cell => F64(cell)) })
  roster = Roster { measurements: ["sales", "area", "staff"], units }
  design = freeze(roster, [2, 3], two_tiers, seed, pilot_draws: 100)

  used = design.limits.flat_map(limit => limit.measurements)
  expect (used + design.set_aside.map(each => each.measurement)).sorted()
    == ["area", "sales", "staff"]

  trial = trial_of(design.draw(seed, budget: 1000, comparing: no_comparisons))
  expect trial.distances.all(distance => distance.is_finite() and distance >= 0.0)
}

test "the extremes of a float are measured like any other values" {
  values = [F64.max_value(), -F64.max_value(), 5e-324, 0.0, F64.max_value(), -F64.max_value()]
  roster = roster_of([("huge", values), ("tiny", [5e-324, 0.0, 0.0, 0.0, 0.0, 5e-324])])
  design = freeze(roster, [2, 4], [Tier { measurements: ["huge", "tiny"], keep: 0.5 }], 1, 100)
  expect design.set_aside.is_empty()

  same = roster_of([
    ("huge", [1.0, -1.0, 0.0, 0.0, 1.0, -1.0]),
    ("tiny", [1.0, 0.0, 0.0, 0.0, 0.0, 1.0]),
  ])
  expected = textbook.distance(same, 2, [0, 1, 1, 1, 0, 1], [2, 4])
  expect design.limits[0].distance([0, 1, 1, 1, 0, 1], [2, 4]).is_near(expected, 1e-12)
}
