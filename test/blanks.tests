// Rosters with blanks, as a caller sees them.

import random
import rerandomize { Blank, Comparing, Design, Roster, SetAside, Trial, freeze }
import ../inner/samples { filling, roster_of, stores, tier, with_strata }
import ../inner/textbook
import ./helpers { design_on, store_sales, unwarned_trial }

const blank = F64.nan()

// Stores 4 and 10 get `unknown`. The mean of the other 46 is 874.
fn sales_with(unknown: F64) -> List<F64> {
  List.filled_by(48, n => if n == 4 or n == 10 { unknown } else { store_sales[n] })
}

fn areas() -> List<F64> {
  List.filled_by(48, n => if n == 0 { blank } else { F64(50 + n % 7) })
}

test "distances with a blank, worked out by hand" {
  roster = roster_of([("sales", [10.0, 20.0, blank, 60.0])])
  design = freeze(roster, [2, 2], [tier(["sales"], 1.0)], 1)
  expect design.limits[0].distance([0, 0, 1, 1], [2, 2]).is_near(27.0 / 14.0, 1e-9)
  expect design.limits[0].distance([0, 1, 0, 1], [2, 2]).is_near(6.0 / 7.0, 1e-9)
}

fn sales_and_staff() -> Design {
  roster = roster_of([
    ("sales", [10.0, blank, 20.0, 30.0, 40.0, 50.0]),
    ("staff", [blank, blank, 7.0, 2.0, 6.0, 1.0]),
  ])
  freeze(roster, [3, 3], [tier(["staff", "sales"], 1.0)], 1)
}

test "each measurement has its own mean, and a unit may be all blanks" {
  design = sales_and_staff()
  expect design.limits[0].distance([0, 0, 0, 1, 1, 1], [3, 3]).is_near(660.0 / 211.0, 1e-9)
  expect design.draw(2) is :warned(trial) and trial.members[trial.groups[1]].has("u1")
}

test "blanks give the trial that typing the mean would, and no warning" {
  blanked = design_on([("sales", sales_with(blank))])
  typed = design_on([("sales", sales_with(874.0))])
  expect blanked.limits[0].threshold == typed.limits[0].threshold
  expect unwarned_trial(blanked) == unwarned_trial(typed)
}

test "with strata, blanks give the trial that typing their stratum's mean would" {
  // The first region's other 12 stores have sales of 1903 in all.
  regions = filling([14, 10, 8, 6, 6, 4])
  blanked = design_on([("sales", sales_with(blank))], strata: regions)
  typed = design_on([("sales", sales_with(1903.0 / 12.0))], strata: regions)
  expect blanked.limits[0].threshold.is_near(typed.limits[0].threshold, 1e-15)

  trial = unwarned_trial(blanked)
  expected = unwarned_trial(typed)
  expect trial.distances[0].is_near(expected.distances[0], 1e-15)
  expect Trial { ..trial, distances: expected.distances } == expected
  expect trial.strata.map(stratum => stratum.counts)
    == [[7, 7], [5, 5], [4, 4], [3, 3], [3, 3], [2, 2]]
}

test "with blanks, one stratum still gives the same trial as none" {
  columns = [("sales", sales_with(blank))]
  trial = unwarned_trial(design_on(columns, strata: filling([48])))
  expect Trial { ..trial, strata: [] } == unwarned_trial(design_on(columns))
}

// The last `count` stores get `unknown`, and the strata are runs of `size` stores.
fn design_ending_in(unknown: F64, count: Size, size: Size) -> Design {
  sales = List.filled_by(48, n => if n >= 48 - count { unknown } else { store_sales[n] })
  design_on([("sales", sales)], strata: filling(List.filled(48 / size, size)))
}

test "a blank counts as its stratum's mean, or the roster's if its stratum has no known value" {
  (count, size, mean) = each((1, 2, 2216.0), (2, 2, 782.5), (1, 4, 6377.0 / 3.0))
  blanked = design_ending_in(blank, count, size)
  typed = design_ending_in(mean, count, size)
  expect blanked.limits[0].threshold.is_near(typed.limits[0].threshold, 1e-9)
  expect blanked.blanks.map(each => each.unit) == List.filled_by(count, at => "u{48 - count + at}")

  found = unwarned_trial(blanked)
  expected = unwarned_trial(typed)
  expect found.groups == expected.groups and found.comparison == expected.comparison
}

test "a blank in a measurement that's in no tier doesn't change the trial" {
  design = design_on([("sales", sales_with(blank))], unlisted: [("area", areas())])
  expect design.set_aside == [SetAside { measurement: "area", reason: :in_no_tier }]
  expect unwarned_trial(design) == unwarned_trial(design_on([("sales", sales_with(blank))]))
}

test "a measurement that's all blanks is refused, in a tier or not, and so is an infinite value" {
  var sales = sales_with(blank)
  nothing = List.filled(48, blank)
  expect design_on([("sales", sales)], unlisted: [("area", nothing)]) fails :all_blank("area")
  expect design_on([("sales", nothing)], unlisted: [("area", areas())]) fails :all_blank("sales")

  sales[7] = F64.infinity()
  expect design_on([("sales", sales)], unlisted: [("area", areas())]) fails :not_finite(
    "u7",
    "sales",
  )
}

// Blanks about a third of the values, but none of the last four stores'.
fn patchy_stores(seed: u64) -> Roster {
  var roster = stores(12, seed), rng = random.new(seed)
  for edit unit in roster.units[..8] {
    for edit value in unit.values {
      if rng.below(2) == 0 { value = blank }
    }
  }

  roster
}

type StratumCount = Int where 0 <= it <= 8

test "with blanks anywhere and any strata, each tier's distance is the textbook's" (
  strata: StratumCount,
  seed: u64,
) {
  var rng = random.stream(seed, 1)
  names = List.filled_by(if strata == 0 { 0 } else { 12 }, _ => "s{rng.below(strata)}")
  roster = with_strata(patchy_stores(seed), names)
  tiers = [tier(["sales"], 0.5), tier(["area", "staff"], 0.5)]
  design = freeze(roster, [5, 3, 4], tiers, seed, pilot_draws: 40)
  groups = design.candidate(seed, 0)
  first = textbook.distance(roster, 1, groups, [5, 3, 4])
  whole = textbook.distance(roster, 3, groups, [5, 3, 4])
  expect design.limits[0].distance(groups, [5, 3, 4]).is_near(first, 1e-9)
  expect design.limits[1].distance(groups, [5, 3, 4]).is_near(whole - first, 1e-9)
}

test "in matched pairs, the others are never tilted to make up for one with a blank" (seed: u64) {
  roster = with_strata(patchy_stores(seed), filling([2; 6]))
  design = freeze(roster, [6, 6], [tier(["sales"], 0.5)], seed, pilot_draws: 40)
  groups = design.candidate(seed, 0)
  distance = design.limits[0].distance(groups, [6, 6])
  for at, unit in roster.units {
    if not unit.values[0].is_nan() { continue }

    var swapped = copy groups
    swapped.swap(at, at ^ 1)
    expect design.limits[0].distance(swapped, [6, 6]).is_near(distance, 1e-9)
  }
}

fn listed(design: Design) -> List<Text> { design.blanks.map(each => "{each}") }

test "a blank is listed by unit and measurement" {
  roster = roster_of([("sales", [10.0, 20.0, blank, 60.0])])
  expect freeze(roster, [2, 2], [tier(["sales"], 1.0)], 1).blanks
    == [Blank { unit: "u2", measurement: "sales" }]
}

test "a mean that was typed isn't a blank" {
  expect design_on([("sales", sales_with(874.0))]).blanks.is_empty()
  expect listed(design_on([("sales", sales_with(blank))]))
    == ["unit u4's sales is blank", "unit u10's sales is blank"]
}

test "a unit's blanks are in the roster's order of measurements, and not the tier's" {
  expect listed(sales_and_staff())
    == ["unit u0's staff is blank", "unit u1's sales is blank", "unit u1's staff is blank"]
}

test "blanks are listed even if their measurement is in no tier" {
  expect listed(design_on([("sales", sales_with(blank))], unlisted: [("area", areas())]))
    == ["unit u0's area is blank", "unit u4's sales is blank", "unit u10's sales is blank"]
}

type Cell = F64 where it.is_finite()

test "on any finite values and blanks, some draw passes, with a finite distance" (
  rows: [[Cell?; 2]; 5],
  seed: u64,
) {
  a = List.filled_by(5, at => rows[at][0].map(cell => F64(cell)) else blank)
  b = List.filled_by(5, at => rows[at][1].map(cell => F64(cell)) else blank)
  roster = roster_of([("a", a), ("b", b)])
  tiers = [tier(["a"], 0.5), tier(["b"], 0.5)]
  if [a, b].any(values => values.all(value => value.is_nan())) {
    expect freeze(roster, [2, 3], tiers, seed, pilot_draws: 100) fails :all_blank(_)
    return
  }

  design = freeze(roster, [2, 3], tiers, seed, pilot_draws: 100)
  expect design.draw(seed, budget: 1000, comparing: Comparing { draws: 0 }) is :warned(trial)
    and trial.distances.all(distance => distance.is_finite() and distance >= 0.0)
}
