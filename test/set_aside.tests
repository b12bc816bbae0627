// Constants, copies and totals, with and without blanks, as a caller sees them.

import random
import rerandomize { Blank, Comparing, Roster, SetAside, Tier, Unit, freeze }
import ../inner/samples { filling, roster_of, stores, with_strata }
import ./helpers { design_on, store_sales, trial_of, two_tiers, unwarned_trial }

test "a design names what it uses and what it sets aside" {
  roster =
    roster_of([("open", [1.0, 1.0, 1.0]), ("feet", [3.0, 6.0, 12.0]), ("yards", [1.0, 2.0, 4.0])])
  tiers = [
    Tier { measurements: ["open", "feet"], keep: 0.5 },
    Tier { measurements: ["yards"], keep: 1e-9 },
  ]
  design = freeze(roster, [1, 2], tiers, 1, pilot_draws: 100)
  expect design.limits[0].measurements == ["feet"]
  expect design.limits[1].measurements.is_empty() and design.limits[1].kept == 1.0
  expect design.set_aside == [
    SetAside { measurement: "open", reason: :constant },
    SetAside { measurement: "yards", reason: :redundant },
  ]
}

test "constant and redundant measurements change nothing about the trial" (seed: u64) {
  plain = stores(20, seed)
  padded = Roster {
    measurements: ["open", "cents"] + plain.measurements + ["mix"],
    units: plain.units.map(unit => Unit {
      ..unit,
      values: [1.0, unit.values[0] * 100.0] + unit.values + [unit.values[1] - unit.values[2]],
    }),
  }

  tiers = [
    Tier { measurements: ["open"], keep: 0.01 },
    Tier { measurements: ["sales", "cents"], keep: 0.2 },
    Tier { measurements: ["area", "staff"], keep: 0.5 },
    Tier { measurements: ["mix"], keep: 0.01 },
  ]

  comparing = Comparing { draws: 5 }
  expected = trial_of(freeze(plain, [8, 12], two_tiers, seed, 100).draw(seed, comparing: comparing))
  design = freeze(padded, [8, 12], tiers, seed, 100)
  found = trial_of(design.draw(seed, comparing: comparing))
  expect design.set_aside.map(each => each.measurement) == ["open", "cents", "mix"]
  expect found.groups == expected.groups and found.comparison.draws == expected.comparison.draws
  expect found.distances == [0.0] + expected.distances + [0.0]
  expect found.comparison.warnings == [:idle_tier(0), :idle_tier(3), :too_few_comparisons(5)]
}

test "a total that's 100% for every store is set aside as constant" {
  var rng = random.new(1)
  totals = List.filled_by(200, _ => {
    departments = List.filled_by(30, _ => rng.float())
    sales = departments.sum()
    var total = 0.0
    for department in departments { total += 100.0 * department / sales }
    total
  })

  tiers = [Tier { measurements: ["total"], keep: 0.5 }]
  design = freeze(roster_of([("total", totals)]), [100, 100], tiers, 1, pilot_draws: 100)
  expect design.set_aside == [SetAside { measurement: "total", reason: :constant }]
}

fn sales_and_dollars() -> (List<F64>, List<F64>) {
  sales = List.filled_by(40, n => 20_000.0 + 137.37 * F64(n) * F64(n))
  dollars = sales.map(value => value.round())
  (sales, dollars)
}

test "sales in whole dollars are set aside beside sales in cents, and change nothing" {
  (sales, dollars) = sales_and_dollars()
  roster = roster_of([("sales", sales), ("dollars", dollars)])
  design = freeze(roster, [20, 20], [Tier { measurements: ["sales", "dollars"], keep: 0.1 }], 1)
  expect design.set_aside == [SetAside { measurement: "dollars", reason: :redundant }]

  plain = freeze(
    roster_of([("sales", sales)]),
    [20, 20],
    [Tier { measurements: ["sales"], keep: 0.1 }],
    1,
  )
  expect design.limits[0].threshold == plain.limits[0].threshold
  expect design.draw(2) == plain.draw(2)
}

test "of a measurement and its rounded copy, the one that the tier lists first is used" {
  (sales, dollars) = sales_and_dollars()
  roster = roster_of([("sales", sales), ("dollars", dollars)])
  design = freeze(roster, [20, 20], [Tier { measurements: ["dollars", "sales"], keep: 0.1 }], 1)
  expect design.set_aside == [SetAside { measurement: "sales", reason: :redundant }]
  expect design.limits[0].measurements == ["dollars"]
}

test "a later tier's measurement is set aside just under a thousandth, and used just over" {
  a = [1.0, 1.0, -1.0, -1.0]
  tiers = [Tier { measurements: ["a"], keep: 0.5 }, Tier { measurements: ["b"], keep: 0.5 }]

  under = freeze(roster_of([("a", a), ("b", [1000.9, 999.1, -999.1, -1000.9])]), [2, 2], tiers, 1)
  expect under.set_aside == [SetAside { measurement: "b", reason: :redundant }]

  over = freeze(roster_of([("a", a), ("b", [1001.1, 998.9, -998.9, -1001.1])]), [2, 2], tiers, 1)
  expect over.set_aside.is_empty() and over.limits[1].measurements == ["b"]
}

test "an end time is set aside beside its start, and their difference is still used" {
  start = List.filled_by(40, n => F64(1_700_000_000 + 86_400 * n))
  length = List.filled_by(40, n => F64(600 + 60 * (n % 7)))
  end = List.filled_by(40, n => start[n] + length[n])
  roster = roster_of([("start", start), ("end", end), ("length", length)])
  design =
    freeze(roster, [20, 20], [Tier { measurements: ["start", "end", "length"], keep: 0.1 }], 1)
  expect design.set_aside == [SetAside { measurement: "end", reason: :redundant }]
  expect design.limits[0].measurements == ["start", "length"]
}

// Mixes patterns of 1 and -1 over 16 units, which are uncorrelated and have the same variance. So
// the mix's standard deviation goes with the length of `weights`, of which there can be 15.
fn mix_of(weights: [F64], offset: F64) -> List<F64> {
  List.filled_by(16, unit => {
    var value = offset
    for at, weight in weights {
      value += if (u64(unit) & u64(at + 1)).count_ones() % 2 == 0 { weight } else { -weight }
    }

    value
  })
}

type EarlierCount = Int where 1 <= it <= 6

test "whatever earlier measurements explain to within a thousandth is named, and changes nothing" (
  count: EarlierCount,
  is_in_later_tier: Bool,
  seed: u64,
) {
  // The earlier measurements are correlated, and between them explain the first `count` patterns.
  var rng = random.new(seed), columns = List<(Str, List<F64>)>()
  for at, name in ["a", "b", "c", "d", "e", "f"][..count] {
    columns.push(
      (name, mix_of(List.filled_by(at, _ => rng.normal()) + [1.0], 100.0 * rng.normal()))
    )
  }

  earlier = columns.map(column => "{column.0}")
  columns.push(("last", mix_of(List.filled_by(15, _ => 1.0 + rng.float()), 0.0)))
  plain_tiers = [
    Tier { measurements: earlier, keep: 0.5 },
    Tier { measurements: ["last"], keep: 0.5 },
  ]
  plain = freeze(roster_of(columns), [5, 5, 6], plain_tiers, seed, pilot_draws: 50)

  var tiers = copy plain_tiers
  if is_in_later_tier {
    tiers[1].measurements.insert(0, "near")
  } else {
    tiers[0].measurements.push("near")
  }

  scale = (10.0 * rng.normal()).exp()
  explained = List.filled_by(count, _ => scale * rng.normal())
  length = explained.sum(weight => weight * weight).sqrt()
  for new_share in [0.0, 1e-6, 1e-3 * rng.float(), 0.9999e-3, 1.0001e-3, 0.1] {
    new_weight = length * new_share / (1.0 - new_share * new_share).sqrt()
    near = mix_of(explained + [new_weight], 1000.0 * length * rng.normal())
    design = freeze(roster_of(columns + [("near", near)]), [5, 5, 6], tiers, seed, pilot_draws: 50)
    if new_share > 1e-3 {
      expect design.set_aside.is_empty()
      continue
    }

    comparing = Comparing { draws: 5 }
    expect design.set_aside == [SetAside { measurement: "near", reason: :redundant }]
    expect design.limits == plain.limits
    expect design.draw(seed, comparing: comparing) == plain.draw(seed, comparing: comparing)
  }
}

const cents: List<F64> = store_sales.map(value => 100.0 * value)
const web: List<F64> = List.filled_by(48, n => F64(20 + 37 * n % 101))
const sales_and_web: List<F64> = List.filled_by(48, n => store_sales[n] + web[n])

fn blank_at(take values: List<F64>, unit: Size) -> List<F64> {
  values[unit] = F64.nan()
  values
}

fn known_for_first(values: [F64], count: Size) -> List<F64> {
  values[..count] + List.filled(values.size - count, F64.nan())
}

fn redundant(measurement: Str) -> SetAside { SetAside { measurement, reason: :redundant } }

test "with blanks, a constant and a copy are still named, and change nothing" {
  sales = blank_at(blank_at(store_sales, 4), 10)
  open = List.filled_by(48, n => if n % 5 == 0 { F64.nan() } else { 0.1 })
  design = design_on([("open", open), ("sales", sales), ("cents", sales.map(it => 100.0 * it))])
  expect design.set_aside == [
    SetAside { measurement: "open", reason: :constant },
    SetAside { measurement: "cents", reason: :redundant },
  ]

  expect unwarned_trial(design) == unwarned_trial(design_on([("sales", sales)]))
}

test "a copy with a blank of its own is named, and changes nothing" {
  is_paired = each(false, true)
  sizes = if is_paired { [24, 24] } else { each([24, 24], [36, 12]) }
  strata = filling(List.filled(if is_paired { 24 } else { 0 }, 2))
  design = design_on([("sales", store_sales), ("cents", blank_at(cents, 4))], sizes, strata)
  expect design.set_aside == [redundant("cents")]
  expect design.blanks == [Blank { unit: "u4", measurement: "cents" }]

  plain = design_on([("sales", store_sales)], sizes, strata)
  outcome = design.draw(2)
  expect design.limits[0].threshold == plain.limits[0].threshold
  expect outcome is :assigned(_) and outcome == plain.draw(2)
}

test "where a copy is known, an earlier measurement's blank counts as its stratum's mean" {
  // Store 47's blank counts as its partner's sales, which are 2216. Its real ones are 2309.
  last = each(221_600.0, 230_900.0)
  columns = [("sales", blank_at(store_sales, 47)), ("cents", blank_at(cents[..47] + [last], 4))]
  design = design_on(columns, strata: filling([2; 24]))
  if last == 221_600.0 {
    expect design.set_aside == [redundant("cents")]
  } else {
    expect design.set_aside.is_empty() and design.limits[0].measurements == ["sales", "cents"]
  }
}

test "a total with a blank is redundant, whether or not its part has that blank" {
  part = if each(false, true) { blank_at(web, 8) } else { copy web }
  expect design_on([
    ("sales", store_sales),
    ("web", part),
    ("total", blank_at(sales_and_web, 8)),
  ]).set_aside == [redundant("total")]
}

test "a total that's known where its part is blank is used" {
  design = design_on([("sales", store_sales), ("web", blank_at(web, 8)), ("total", sales_and_web)])
  expect design.limits[0].measurements == ["sales", "web", "total"]
}

test "a copy has to be known for two more units than there are earlier measurements" {
  expect design_on([("sales", store_sales), ("cents", known_for_first(cents, 1))]).set_aside
    == [SetAside { measurement: "cents", reason: :constant }]
  expect design_on([("sales", store_sales), ("cents", known_for_first(cents, 2))]).set_aside
    .is_empty()
  expect design_on([("sales", store_sales), ("cents", known_for_first(cents, 3))]).set_aside
    == [redundant("cents")]
  expect design_on([("sales", store_sales), ("web", known_for_first(web, 3))]).set_aside.is_empty()
}

test "a copy with the same blanks is redundant, even if just two units have it" {
  design =
    design_on([("sales", known_for_first(store_sales, 2)), ("cents", known_for_first(cents, 2))])
  expect design.set_aside == [redundant("cents")]
}

type PartCount = Int where 1 <= it <= 5

test "any total is redundant wherever its blanks are, so long as enough of it is known" (
  count: PartCount,
  has_strata: Bool,
  seed: u64,
) {
  var rng = random.new(seed), parts = List<(Str, List<F64>)>()
  var whole = List.filled(16, 100.0 * rng.normal())
  for name in ["a", "b", "c", "d", "e"][..count] {
    // A part's blank makes the total blank too.
    var part = List.filled_by(16, _ => 50.0 + rng.normal())
    if rng.below(2) == 0 { part[rng.below(16)] = F64.nan() }
    weight = rng.normal()
    for unit, value in part { whole[unit] += weight * value }
    parts.push((name, part))
  }

  first = Tier { measurements: parts.map(part => "{part.0}"), keep: 0.5 }
  parts.push(("last", List.filled_by(16, _ => rng.normal())))
  strata = filling(List.filled(if has_strata { 4 } else { 0 }, 4))
  plain_tiers = [first, Tier { measurements: ["last"], keep: 0.5 }]
  plain = freeze(with_strata(roster_of(parts), strata), [5, 11], plain_tiers, seed, 40)

  tiers = [first, Tier { measurements: ["total", "last"], keep: 0.5 }]
  comparing = Comparing { draws: 3 }
  var order = List.filled_by(16, unit => unit)
  rng.shuffle(edit order)
  for unit in order {
    whole[unit] = F64.nan()
    if whole.count(value => not value.is_nan()) < count + 2 { break }

    roster = with_strata(roster_of(parts + [("total", whole)]), strata)
    design = freeze(roster, [5, 11], tiers, seed, 40)
    expect design.set_aside == [redundant("total")]
    expect design.limits == plain.limits
    expect design.draw(seed, comparing: comparing) == plain.draw(seed, comparing: comparing)
  }
}
