// Designs that could surprise a caller, but get no warning. README.md tells of each.

import rerandomize { SetAside }
import ./helpers { design_on, store_sales, unwarned_trial }

test "a flag with blanks for no is set aside as constant, and changes nothing" {
  flag = List.filled_by(48, n => if n % 4 == 0 { 1.0 } else { F64.nan() })
  design = design_on([("sales", store_sales), ("flag", flag)])
  expect design.set_aside == [SetAside { measurement: "flag", reason: :constant }]
  expect design.blanks.size == 36 and design.blanks.all(each => each.measurement == "flag")

  plain = design_on([("sales", store_sales)])
  expect design.limits[0].threshold == plain.limits[0].threshold
  expect unwarned_trial(design) == unwarned_trial(plain)
}

test "ties can loosen a limit a great deal, and only its `kept` shows it" {
  design = design_on([("flagship", List.filled_by(48, n => F64(Int(n < 3))))], keep: 0.01)
  expect design.limits[0].kept == 0.7631
  expect unwarned_trial(design).rejected == 0
}

test "with uneven sizes, an outlier can lose half of its chance of a group" {
  trial = unwarned_trial(design_on([("sales", store_sales[..47] + [6000.0])], [32, 16]))
  expect trial.comparison.draws.size == 1000
  expect trial.comparison.draws.count(groups => groups[47] == 1) == 170
}

test "a measurement that's 0 apart from rounding is used" {
  design = design_on([("sales", store_sales), ("rest", List.filled(47, 0.0) + [1e-15])])
  expect design.set_aside.is_empty() and design.limits[0].measurements == ["sales", "rest"]
  expect design.draw(2) is :assigned(_)
}
