// Copies and totals that have blanks, as a caller sees them.

import random
import rerandomize { Blank, Comparing, SetAside, Tier, freeze }
import ../inner/samples { filling, roster_of, with_strata }
import ./helpers { design_on, store_sales }

const cents: List<F64> = store_sales.map(value => 100.0 * value)
const web: List<F64> = List.filled_by(48, n => F64(20 + 37 * n % 101))
const total: List<F64> = List.filled_by(48, n => store_sales[n] + web[n])

fn blank_at(take values: List<F64>, unit: Size) -> List<F64> {
  values[unit] = F64.nan()
  values
}

fn known_for_first(values: [F64], count: Size) -> List<F64> {
  values[..count] + List.filled(values.size - count, F64.nan())
}

fn redundant(measurement: Str) -> SetAside { SetAside { measurement, reason: :redundant } }

test "a copy with a blank of its own is named, and changes nothing" {
  is_paired = each(false, true)
  sizes = if is_paired { [24, 24] } else { each([24, 24], [36, 12]) }
  strata = filling(List.filled(if is_paired { 24 } else { 0 }, 2))
  design = design_on([("sales", store_sales), ("cents", blank_at(cents, 4))], sizes, strata)
  expect design.set_aside == [redundant("cents")]
  expect design.blanks == [Blank { unit: "u4", measurement: "cents" }]

  plain = design_on([("sales", store_sales)], sizes, strata)
  outcome = design.draw(2)
  expect design.limits[0].threshold == plain.limits[0].threshold
  expect outcome is :assigned(_) and outcome == plain.draw(2)
}

test "a total with a blank is redundant, whether or not its part has that blank" {
  part = if each(false, true) { blank_at(web, 8) } else { copy web }
  expect design_on([("sales", store_sales), ("web", part), ("total", blank_at(total, 8))]).set_aside
    == [redundant("total")]
}

test "a total that's known where its part is blank is used" {
  design = design_on([("sales", store_sales), ("web", blank_at(web, 8)), ("total", total)])
  expect design.limits[0].measurements == ["sales", "web", "total"]
}

test "a copy has to be known for two more units than there are earlier measurements" {
  expect design_on([("sales", store_sales), ("cents", known_for_first(cents, 1))]).set_aside
    == [SetAside { measurement: "cents", reason: :constant }]
  expect design_on([("sales", store_sales), ("cents", known_for_first(cents, 2))]).set_aside
    .is_empty()
  expect design_on([("sales", store_sales), ("cents", known_for_first(cents, 3))]).set_aside
    == [redundant("cents")]
  expect design_on([("sales", store_sales), ("web", known_for_first(web, 3))]).set_aside.is_empty()
}

test "a copy with the same blanks is redundant, even if just two units have it" {
  design =
    design_on([("sales", known_for_first(store_sales, 2)), ("cents", known_for_first(cents, 2))])
  expect design.set_aside == [redundant("cents")]
}

type PartCount = Int where 1 <= it <= 5

test "any total is redundant wherever its blanks are, so long as enough of it is known" (
  count: PartCount,
  has_strata: Bool,
  seed: u64,
) {
  var rng = random.new(seed), parts = List<(Str, List<F64>)>()
  var whole = List.filled(16, 100.0 * rng.normal())
  for name in ["a", "b", "c", "d", "e"][..count] {
    // A part's blank makes the total blank too.
    var part = List.filled_by(16, _ => 50.0 + rng.normal())
    if rng.below(2) == 0 { part[rng.below(16)] = F64.nan() }
    weight = rng.normal()
    for unit, value in part { whole[unit] += weight * value }
    parts.push((name, part))
  }

  first = Tier { measurements: parts.map(part => "{part.0}"), keep: 0.5 }
  parts.push(("last", List.filled_by(16, _ => rng.normal())))
  strata = filling(List.filled(if has_strata { 4 } else { 0 }, 4))
  plain_tiers = [first, Tier { measurements: ["last"], keep: 0.5 }]
  plain = freeze(with_strata(roster_of(parts), strata), [5, 11], plain_tiers, seed, 40)

  tiers = [first, Tier { measurements: ["total", "last"], keep: 0.5 }]
  comparing = Comparing { draws: 3 }
  var order = List.filled_by(16, unit => unit)
  rng.shuffle(edit order)
  for unit in order {
    whole[unit] = F64.nan()
    if whole.count(value => not value.is_nan()) < count + 2 { break }

    roster = with_strata(roster_of(parts + [("total", whole)]), strata)
    design = freeze(roster, [5, 11], tiers, seed, 40)
    expect design.set_aside == [redundant("total")]
    expect design.limits == plain.limits
    expect design.draw(seed, comparing: comparing) == plain.draw(seed, comparing: comparing)
  }
}
