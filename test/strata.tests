// Randomizing within strata, as a caller sees it.

import random
import rerandomize { Comparing, Design, Pair, StratumCounts, Tier, Trial, freeze }
import ../inner/samples { filling, roster_of, stores, with_strata }
import ./helpers { design_on, store_sales, trial_of }

const regions = [14, 10, 8, 6, 6, 4]

// Has no tiers.
fn plain_design(names: [Text], sizes: [Int]) -> Design {
  freeze(with_strata(stores(names.size, 1), names), sizes, [], 1)
}

test "if only some units have a stratum, the first without one is named" {
  var names = filling(regions)
  names[3] = ""
  names[9] = ""
  expect design_on([("sales", store_sales)], strata: names) fails :missing_stratum("u3")
  expect plain_design(["", "", "", "a"], [2, 2]) fails :missing_stratum("u0")
  expect plain_design(["a", "a", "a", ""], [2, 2]) fails :missing_stratum("u3")
}

test "a misspelled region is small, unless its share of each group is a whole unit" {
  var names = List<Text>.filled(14, "North") + filling(regions[1..])
  expect design_on([("sales", store_sales)], strata: names).small_strata.is_empty()
  names[3] = "north"
  expect design_on([("sales", store_sales)], strata: names).small_strata == ["north"]
  names[9] = "north"
  expect design_on([("sales", store_sales)], strata: names).small_strata.is_empty()
}

test "small strata are judged by the smallest group, and come in order of first appearance" {
  names: List<Text> = ["z", "b", "b", "a", "b", "z", "b", "a"]
  expect plain_design(names, each([2, 6], [6, 2])).small_strata == ["z", "a"]
  expect plain_design(names, [4, 4]).small_strata.is_empty()
  expect plain_design(List.filled(8, each("", "all")), [1, 7]).small_strata.is_empty()
}

// Counts each stratum's units in each group, in order of first appearance.
fn table_of(names: [Text], groups: [Size], group_count: Size) -> List<List<Size>> {
  var rows = Map<Text, List<Size>>()
  for unit, name in names {
    rows.get_or_insert(name, List.filled(group_count, 0))[groups[unit]] += 1
  }

  rows.values()
}

// Whether each group has its size, and each stratum has its share of it, rounded down or up.
fn is_fair(names: [Text], groups: [Size], sizes: [Int]) -> Bool {
  rows = table_of(names, groups, sizes.size)
  for group, size in sizes {
    if rows.sum(row => row[group]) != size { return false }
    for row in rows {
      share = F64(row.sum() * size) / F64(names.size)
      if F64(row[group]) != share.floor() and F64(row[group]) != share.ceil() { return false }
    }
  }

  true
}

test "every region is split evenly, and the tier keeps its share of those draws" {
  names = filling(regions)
  :assigned(trial) = design_on([("sales", store_sales)], strata: names).draw(2, budget: 1000)
    else panic("it has a warning")
  for groups in [trial.groups] + trial.comparison.draws {
    expect table_of(names, groups, 2) == [[7, 7], [5, 5], [4, 4], [3, 3], [3, 3], [2, 2]]
  }

  expect trial.strata.map(stratum => stratum.counts) == table_of(names, trial.groups, 2)
  expect trial.comparison.draws.size == 1000 and 8000 <= trial.comparison.tried <= 12_000
}

test "one stratum for the whole roster gives the same trial as none" {
  one = design_on([("sales", store_sales)], strata: filling([48]))
  plain = design_on([("sales", store_sales)])
  expect one.limits[0].threshold == plain.limits[0].threshold

  expected = trial_of(plain.draw(2))
  expect expected.strata.is_empty()
  expect trial_of(one.draw(2))
    == Trial { ..expected, strata: [StratumCounts { name: "s0", counts: [24, 24] }] }
}

test "a trial lists what each stratum got, in order of first appearance" (seed: u64) {
  names: List<Text> = ["z", "b", "b", "a", "b", "z", "b", "a", "a"]
  trial = trial_of(plain_design(names, [2, 3, 4]).draw(seed, comparing: Comparing { draws: 0 }))
  expect trial.strata.map(stratum => stratum.name) == ["z", "b", "a"]
  expect trial.strata.map(stratum => stratum.counts) == table_of(names, trial.groups, 3)
}

test "of two odd strata, either may round up" {
  names = filling([3, 3, 4])
  comparison = plain_design(names, [5, 5]).compare(2)
  tables = Set.of(comparison.draws.map(groups => table_of(names, groups, 2)))
  expect tables.keys().sorted() == [[[1, 2], [2, 1], [2, 2]], [[2, 1], [1, 2], [2, 2]]]
  expect comparison.warnings == [:few_assignments(54)]
}

test "a share of four thirds is rounded up a third of the time" {
  draws = plain_design(filling([4, 8]), [4, 8]).compare(2, Comparing { draws: 30_000 }).draws
  counts = draws.map(groups => groups[..4].count(group => group == 0))
  expect counts.all(count => count == 1 or count == 2)
  expect 9600 <= counts.count(count => count == 2) <= 10_400
}

test "with three groups, every unit's chances are those of the group sizes" {
  design = plain_design(filling([3, 3, 4]), [2, 3, 5])
  comparison = design.compare(2, Comparing { draws: 30_000 })
  expect comparison.draws.all(groups => groups[6..].count(group => group == 2) == 2)
  for unit in 0..10 {
    for group, chance in [0.2, 0.3, 0.5] {
      count = comparison.draws.count(groups => groups[unit] == group)
      expect (F64(count) / 30_000.0).is_near(chance, 0.015)
    }
  }

  expect design.small_strata == ["s0", "s1", "s2"]
  expect comparison.warnings.is_empty() and design.draw(2) is :assigned(_)
}

test "a pair's units may be anywhere in the roster" {
  design = plain_design(List.filled_by(12, n => "pair {n % 6}"), [6, 6])
  expect design.compare(2).warnings == [:few_assignments(32)]
  expect design.accepts(List.filled_by(12, n => Size(n / 6)))
  expect not design.accepts(List.filled_by(12, n => Size(n % 2)))
  expect not design.accepts([]) and not design.accepts(List.filled_by(12, n => Size(n / 6 * 2)))
}

test "strata of one unit each make every assignment equally likely" {
  var counts = Map<List<Size>, Int>()
  design = plain_design(filling([1, 1, 1, 1]), [2, 2])
  for groups in design.compare(2, Comparing { draws: 30_000 }).draws { counts.increment(groups) }
  expect counts.size == 6 and counts.all((_, count) => 4700 <= count <= 5300)
}

test "the design accepts just the assignments that respect the strata, and can draw them all" {
  cases: List<(List<Int>, List<Int>)> = [
    ([1, 1, 3, 3], [4, 4]),
    ([2, 5], [1, 2, 4]),
    ([4, 2, 1], [3, 3, 1]),
    ([2, 2, 2], [1, 1, 2, 2]),
  ]
  for (strata, sizes) in cases {
    names = filling(strata)
    design = plain_design(names, sizes)
    var fair = Set<List<Size>>()
    for code in 0..sizes.size.pow(names.size) {
      groups = List.filled_by(names.size, unit => Size(code / sizes.size.pow(unit) % sizes.size))
      expect design.accepts(groups) == is_fair(names, groups, sizes)
      if is_fair(names, groups, sizes) { fair.add(groups) }
    }

    expect Set.of(List.filled_by(5000, number => design.candidate(2, number))) == fair
  }
}

type UnitCount = Int where 2 <= it <= 150

test "any strata can be shared between any groups, whatever they're called" (
  units: UnitCount,
  seed: u64,
) {
  var rng = random.new(seed)
  most_strata = 1 + rng.below(4 * units)
  numbers = List.filled_by(units, _ => rng.below(most_strata))
  var sizes = List.filled(2 + rng.below(min(units - 1, 12)), 1)
  for _ in sizes.size..units {
    sizes[min(rng.below(sizes.size), rng.below(sizes.size))] += 1
  }

  names = numbers.map(number => "{number}")
  design = plain_design(names, sizes)
  renamed = plain_design(numbers.map(number => "{1000 - number}"), sizes)
  for number in 0..5 {
    groups = design.candidate(seed, number)
    expect is_fair(names, groups, sizes) and groups == renamed.candidate(seed, number)
  }
}

test "hundreds of strata of a few sizes each get their shares" (seed: u64) {
  var rng = random.new(seed)
  var names =
    filling(List.filled_by(60 + rng.below(300), _ => 1 + rng.below(2) * 2 + rng.below(2) * 4))
  rng.shuffle(edit names)
  var sizes = List.filled(2 + rng.below(6), 1)
  for _ in sizes.size..names.size {
    sizes[min(rng.below(sizes.size), rng.below(sizes.size))] += 1
  }

  expect is_fair(names, plain_design(names, sizes).candidate(seed, 0), sizes)
}

test "among many strata, no unit is favored and no pair is together more than by chance" {
  // These make batches of three and two pairs, of two and one single units, and one stratum of
  // five.
  names = filling(List.filled(34, 2) + List.filled(33, 1) + [5] + List.filled(34, 2))
  sizes = [18, 55, 101]
  design = plain_design(names, sizes)
  draws = List.filled_by(20_000, number => design.candidate(2, number))

  // No share here has a standard deviation over 0.0036.
  by_chance = sizes.sum(size => (F64(size) / 174.0).powi(2))
  for unit in 0..174 {
    for group, size in sizes {
      count = draws.count(groups => groups[unit] == group)
      expect (F64(count) / 20_000.0).is_near(F64(size) / 174.0, 0.014)
    }

    for other in [0, 68, 101] {
      count = draws.count(groups => groups[unit] == groups[other])
      expect other == unit or F64(count) / 20_000.0 <= by_chance + 0.014
    }
  }
}

test "among many pairs, any two of four equal groups meet equally often" {
  design = plain_design(filling(List.filled(100, 2)), [50, 50, 50, 50])
  var counts = Map<List<Size>, Int>()
  for number in 0..6000 { counts.increment(copy design.candidate(2, number)[..2]) }

  // Each count has a standard deviation of 21.
  expect counts.size == 12 and counts.all((_, count) => 425 <= count <= 575)
}

// If this changes, a trial that was published can't be replayed. So don't update it to match.
test "published seeds replay the same stratified trial" {
  names = filling([3, 4] + List.filled(40, 2))
  roster = with_strata(roster_of([("sales", List.filled_by(87, n => F64(n * n)))]), names)
  design = freeze(roster, [20, 30, 37], [Tier { measurements: ["sales"], keep: 0.1 }], 1, 1000)
  trial = trial_of(design.draw(2, comparing: Comparing { draws: 10 }))
  expect design.limits[0].threshold.is_near(0.11067052954378268, 1e-12)
  expect trial.rejected == 7 and trial.comparison.tried == 79
  expect trial.groups.map(group => "{group}").join("")
    == "201121002121210022110122112122021120202122020021221202101121221100220212101121220202121"
}

test "without blanks, strata change no distance, and nothing that's set aside" {
  names = filling([5, 7])
  roster = roster_of([
    ("region", names.map(name => F64(Int(name == "s0")))),
    ("sales", List.filled_by(12, n => F64(n * n))),
    ("cents", List.filled_by(12, n => F64(100 * n * n))),
  ])
  tiers = [Tier { measurements: roster.measurements, keep: 0.5 }]
  plain = freeze(roster, [5, 7], tiers, 1, pilot_draws: 100)
  design = freeze(with_strata(roster, names), [5, 7], tiers, 1, pilot_draws: 100)
  expect design.set_aside == plain.set_aside and design.set_aside.size == 1

  by_region = List.filled_by(12, n => Size(Int(n >= 5)))
  expect design.limits[0].distance(by_region, [5, 7]) == plain.limits[0].distance(by_region, [5, 7])
}

test "a pair that the limits and the strata force together is reported" {
  sales = List.filled_by(24, n => if n == 0 or n == 2 { 1000.0 } else { F64(n) })
  roster = with_strata(roster_of([("sales", sales)]), filling(List.filled(12, 2)))
  design = freeze(roster, [12, 12], [Tier { measurements: ["sales"], keep: 0.2 }], 1)
  expect design.compare(2).together == [
    Pair { first: "u0", second: "u3", share: 1.0 },
    Pair { first: "u1", second: "u2", share: 1.0 },
  ]
}

// Strata keep their own units apart, so two from different strata are together more often than
// they'd be with none. In the first case that's 68% of the time, and not 64%.
test "what the sizes and the strata explain isn't reported, however many the draws" {
  cases: List<(List<Int>, List<Int>)> = [
    ([5, 5], [8, 2]),
    ([2, 2, 2], [3, 3]),
    ([3, 3, 4, 1], [9, 2]),
    ([2, 2, 2, 5], [8, 1, 2]),
  ]
  (strata, sizes) = cases[each(0..4)]
  comparing = Comparing { draws: each(500, 20_000), nearly_always: 0.501, least_distinct: 0 }
  expect plain_design(filling(strata), sizes).compare(2, comparing).warnings.is_empty()
}

test "one stratum for the whole roster gives the same warnings as none" {
  // Here a pair that was never apart is beyond luck from 13 draws, but with two strata from 14.
  comparing = Comparing { draws: each(12, 13, 14), least_distinct: 0 }
  expect plain_design(filling([16]), [8, 8]).compare(2, comparing)
    == plain_design(List.filled(16, ""), [8, 8]).compare(2, comparing)
  expect plain_design(filling([8, 8]), [8, 8]).compare(2, comparing).warnings.is_empty()
    == (comparing.draws == 14)
}
