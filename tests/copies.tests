// Copies and totals that have blanks, as a caller sees them.

import rerandomize { Blank, Design, SetAside, Tier, freeze }
import ../inner/samples { filling, roster_of, with_strata }

const sales: List<F64> = List.filled_by(48, n => F64(100 + n * n))
const cents: List<F64> = sales.map(value => 100.0 * value)
const web: List<F64> = List.filled_by(48, n => F64(20 + 37 * n % 101))
const total: List<F64> = List.filled_by(48, n => sales[n] + web[n])

fn blank_at(take values: List<F64>, unit: Size) -> List<F64> {
  values[unit] = F64.nan()
  values
}

fn known_for_first(values: [F64], count: Size) -> List<F64> {
  values[..count] + List.filled(values.size - count, F64.nan())
}

fn design_on(columns: [(Str, List<F64>)], sizes: [Int] = [24, 24], strata: [Text] = []) -> Design {
  roster = with_strata(roster_of(columns), strata)
  freeze(roster, sizes, [Tier { measurements: roster.measurements, keep: 0.1 }], 1)
}

fn redundant(measurement: Str) -> SetAside { SetAside { measurement, reason: :redundant } }

test "a copy with a blank of its own is named, and changes nothing" {
  is_paired = each(false, true)
  sizes = if is_paired { [24, 24] } else { each([24, 24], [36, 12]) }
  strata = filling(List.filled(if is_paired { 24 } else { 0 }, 2))
  design = design_on([("sales", sales), ("cents", blank_at(cents, 4))], sizes, strata)
  expect design.set_aside == [redundant("cents")]
  expect design.blanks == [Blank { unit: "u4", measurement: "cents" }]

  plain = design_on([("sales", sales)], sizes, strata)
  outcome = design.draw(2)
  expect design.limits[0].threshold == plain.limits[0].threshold
  expect outcome is :assigned(_) and outcome == plain.draw(2)
}

test "a total with a blank is redundant, whether or not its part has that blank" {
  part = if each(false, true) { blank_at(web, 8) } else { copy web }
  expect design_on([("sales", sales), ("web", part), ("total", blank_at(total, 8))]).set_aside
    == [redundant("total")]
}

test "a total that's known where its part is blank is used" {
  design = design_on([("sales", sales), ("web", blank_at(web, 8)), ("total", total)])
  expect design.limits[0].measurements == ["sales", "web", "total"]
}

test "a copy has to be known for two more units than there are earlier measurements" {
  expect design_on([("sales", sales), ("cents", known_for_first(cents, 1))]).set_aside
    == [SetAside { measurement: "cents", reason: :constant }]
  expect design_on([("sales", sales), ("cents", known_for_first(cents, 2))]).set_aside.is_empty()
  expect design_on([("sales", sales), ("cents", known_for_first(cents, 3))]).set_aside
    == [redundant("cents")]
  expect design_on([("sales", sales), ("web", known_for_first(web, 3))]).set_aside.is_empty()
}

test "a copy with the same blanks is redundant, even if just two units have it" {
  design = design_on([("sales", known_for_first(sales, 2)), ("cents", known_for_first(cents, 2))])
  expect design.set_aside == [redundant("cents")]
}
