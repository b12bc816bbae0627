// The warnings as a whole, and comparison draws too few to judge, as a caller sees them.

import rerandomize { Comparing, Roster, Unit, freeze }
import ../inner/samples { stores, tier }
import ./helpers { store_sales, two_tiers }

test "a roomy design has no warnings" {
  expect freeze(stores(40, 1), [20, 20], two_tiers, 1, pilot_draws: 1000).draw(2) is :assigned(_)
}

test "too few comparison draws never pass for a clean result" {
  design = freeze(stores(40, 1), [20, 20], [], 1)
  draws = each(0, 1, 50, 199)
  expect design.compare(2, Comparing { draws }).warnings == [:too_few_comparisons(draws)]
  expect design.compare(2, Comparing { budget: 999 }).warnings == [:too_few_comparisons(999)]
  expect design.compare(2, Comparing { draws: 200 }).warnings.is_empty()
}

test "sizes too uneven for the comparison draws to judge are warned of" {
  expect freeze(stores(300, 1), [299, 1], [], 1).compare(2).warnings == [:too_few_comparisons(1000)]
}

test "draws too few to show a fixed unit are warned of, even if they'd show a pair" {
  design = freeze(stores(100, 1), [97, 3], [], 1)
  expect design.compare(2, Comparing { draws: 325 }).warnings == [:too_few_comparisons(325)]
  expect design.compare(2, Comparing { draws: 326 }).warnings.is_empty()
}

test "a design that earns every kind of warning gets them in order" {
  units = List.filled_by(6, n => Unit {
    id: "u{n}",
    values: [1.0, store_sales[n]] + List.filled_by(4, at => F64((n + 2).pow(at + 2) % 101)),
  })

  roster = Roster { measurements: ["open", "sales", "a", "b", "c", "d"], units }
  tiers = [tier(["open"], 0.5), tier(["sales"], 0.2), tier(["a", "b", "c", "d"], 0.2)]
  outcome = freeze(roster, [3, 2, 1], tiers, 1).draw(2, comparing: Comparing { draws: 150 })
  :warned(trial) = outcome else panic("it has no warning, or no assignment")
  expect trial.rejected == 14
  expect trial.comparison.together.map(pair => (pair.first, pair.second)) == [("u0", "u5")]
  expect trial.comparison.warnings == [
    :idle_tier(0),
    :crowded_tier(2),
    :too_few_comparisons(150),
    :few_assignments(3),
    :joined_pairs(1),
    :fixed_unit("u0", 0, 1.0),
    :fixed_unit("u5", 0, 1.0),
    :shut_out("u4", 3, 0.0),
    :shut_out("u0", 2, 0.0),
    :shut_out("u5", 2, 0.0),
    :shut_out("u0", 1, 0.0),
    :shut_out("u2", 1, 0.0),
    :shut_out("u3", 1, 0.0),
    :shut_out("u5", 1, 0.0),
  ]
}
