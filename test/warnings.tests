// The warnings as a whole, and comparison draws too few to judge, as a caller sees them.

import rerandomize { Comparing, freeze }
import ../inner/samples { stores }
import ./helpers { two_tiers }

test "a roomy design has no warnings" {
  expect freeze(stores(40, 1), [20, 20], two_tiers, 1, pilot_draws: 1000).draw(2) is :assigned(_)
}

test "too few comparison draws never pass for a clean result" {
  design = freeze(stores(40, 1), [20, 20], [], 1)
  draws = each(0, 1, 50, 199)
  expect design.compare(2, Comparing { draws }).warnings == [:too_few_comparisons(draws)]
  expect design.compare(2, Comparing { budget: 999 }).warnings == [:too_few_comparisons(999)]
  expect design.compare(2, Comparing { draws: 200 }).warnings.is_empty()
}

test "sizes too uneven for the comparison draws to judge are warned of" {
  expect freeze(stores(300, 1), [299, 1], [], 1).compare(2).warnings == [:too_few_comparisons(1000)]
}

test "draws too few to show a fixed unit are warned of, even if they'd show a pair" {
  design = freeze(stores(100, 1), [97, 3], [], 1)
  expect design.compare(2, Comparing { draws: 325 }).warnings == [:too_few_comparisons(325)]
  expect design.compare(2, Comparing { draws: 326 }).warnings.is_empty()
}
