import random

const sales = [3.0, 1.0, 4.0, 1.5, 9.0, 2.6]
const area = [2.7, 1.8, 2.8, 1.0, 8.0, 4.5]

fn scores_of(edit basis: Basis, values: [F64]) -> List<F64> {
  :scores(scores) = basis.add(values) else panic("the measurement was set aside")
  scores
}

test "scores are standardized and uncorrelated, even for near copies" (seed: u64) {
  var rng = random.new(seed), basis = Basis([]), earlier = List<List<F64>>()
  common = List.filled_by(20, _ => rng.normal())
  for _ in 0..6 {
    scores = scores_of(edit basis, common.map(value => 50.0 + value + 1e-2 * rng.normal()))
    expect math.sum(scores).is_near(0.0, 1e-12)
    expect math.dot(scores, scores).is_near(19.0, 1e-12)
    expect earlier.all(other => math.dot(scores, other).is_near(0.0, 3e-14))
    earlier.push(scores)
  }
}

test "the unit of measure doesn't matter, however large or small" {
  scale = each(1e-300, 1e-9, 1e9, 1.9e307)
  var plain = Basis([]), scaled = Basis([])
  expected = scores_of(edit plain, sales)
  for at, score in scores_of(edit scaled, sales.map(value => value * scale)) {
    expect score.is_near(expected[at], 1e-14)
  }
}

test "small differences between large values still count" {
  var basis = Basis([])
  scores = scores_of(edit basis, [1e14, 1e14 + 1.0, 1e14 + 1.0])
  expect scores[0].is_near(-2.0 / F64(3).sqrt(), 1e-14)
}

test "a measurement that differs only by rounding is constant" {
  var basis = Basis([])
  expect basis.add([0.0, -0.0, 0.0]) == :constant
  expect basis.add([7e300, 7e300, 7e300]) == :constant
  expect basis.add([0.3, 0.1 + 0.2, 0.3]) == :constant
}

type Parts = Int where 2 <= it <= 100

test "a whole that's split into parts and added up again is constant" (parts: Parts, seed: u64) {
  var rng = random.new(seed), basis = Basis([])
  whole = (10.0 * rng.normal()).exp()
  totals = List.filled_by(50, _ => {
    weights = List.filled_by(parts, _ => rng.normal().exp())
    all_weights = weights.sum()
    var total = 0.0
    for weight in weights { total += whole * weight / all_weights }
    total
  })

  expect basis.add(totals) == :constant
}

test "whether a measurement is constant doesn't depend on the roster's order" {
  steps = each(0..=40)
  values = List.filled_by(3, at => F64.from_bits(F64(100).bits() + u64(at * steps)))
  var sorted = Basis([]), middle_first = Basis([])
  expect (sorted.add(values) == :constant)
    == (middle_first.add([values[1], values[0], values[2]]) == :constant)
}

test "a measurement is constant up to 32 steps of a float, and no further" {
  start = each(1.0, -1.5, 1e-300, 3e300)
  steps = each(0..=40)
  var basis = Basis([])
  added = basis.add([start, start, F64.from_bits(start.bits() + u64(steps))])
  expect (added == :constant) == (steps <= 32)
}

test "a measurement is redundant if at most a thousandth of its standard deviation is new" {
  new_share = each(1e-12, 1e-9, 0.99e-7, 1.01e-7, 1e-5, 0.99e-3, 1.01e-3, 0.1)
  scale = each(1e-200, 1.0, 7e9)
  offset = each(0.0, 1000.0)

  // These two are uncorrelated, and have the same standard deviation.
  known = [1.0, 1.0, -1.0, -1.0]
  new = [1.0, -1.0, 1.0, -1.0]
  var basis = Basis([])
  _ = basis.add(known)
  added = basis.add(List.filled_by(4, at => scale * (offset + known[at] + new_share * new[at])))
  expect (added == :redundant) == (new_share < 1e-3)
}

test "a copy that's finely rounded is redundant, but a coarser one isn't" {
  thirds = sales.map(value => value / 3.0)
  var basis = Basis([])
  _ = basis.add(thirds)
  expect basis.add(thirds.map(value => (value * 1e8).round() / 1e8)) == :redundant
  expect basis.add(thirds.map(value => (value * 1000.0).round() / 1000.0)) == :redundant

  // These are so small that even cents leave more than a thousandth of their spread.
  expect basis.add(thirds.map(value => (value * 100.0).round() / 100.0)) is :scores(_)
}

test "a copy, a conversion and a total are redundant" {
  var basis = Basis([])
  _ = basis.add(sales)
  expect basis.add(sales) == :redundant
  expect basis.add(sales.map(value => 32.0 - 1.8 * value)) == :redundant
  expect basis.add(area) is :scores(_)
  expect basis.add(List.filled_by(6, at => sales[at] + area[at])) == :redundant
}

test "the last of a category's indicators is redundant" {
  var basis = Basis([])
  expect basis.add([1.0, 0.0, 0.0, 1.0, 0.0]) is :scores(_)
  expect basis.add([0.0, 1.0, 0.0, 0.0, 1.0]) is :scores(_)
  expect basis.add([0.0, 0.0, 1.0, 0.0, 0.0]) == :redundant
}

test "five units have room for just four measurements" (seed: u64) {
  var rng = random.new(seed), basis = Basis([])
  added = List.filled_by(9, _ => basis.add(List.filled_by(5, _ => rng.normal())))
  expect added.count(each => each == :redundant) == 5
}

const blank = F64.nan()

test "a blank counts as the mean, however large, small or close together the known values are" {
  (offset, scale) = each((0.0, 1.0), (0.0, 5e-324), (1e308, 1e307), (1e14, 1.0), (-1e14, 1.0))
  var typed = Basis([]), blanked = Basis([])
  expected = scores_of(edit typed, [7.0 / 3.0, 0.0, 1.0, 7.0 / 3.0, 6.0])
  values = [blank, 0.0, 1.0, blank, 6.0].map(value => offset + scale * value)
  for at, score in scores_of(edit blanked, values) { expect score.is_near(expected[at], 1e-14) }
}

test "blanks don't change whether a measurement is constant" {
  start = each(0.1, 1.0, -1.5, 1e-300, F64.max_value())
  steps = each(0..=40)
  values = List.filled(each(1, 3, 100), start) + [F64.from_bits(start.bits() - u64(steps))]
  var plain = Basis([]), blanked = Basis([])
  expect (blanked.add([blank] + values + [blank]) == :constant) == (plain.add(values) == :constant)
}

test "a measurement that only one unit has is constant" {
  var basis = Basis([])
  expect basis.add([blank, 7.0, blank]) == :constant
}

test "a copy with the same blanks is redundant, however large its offset" {
  offset = each(0.0, 32.0, 1e14)
  values = [blank, 0.0, 1.0, blank, 1.0]
  var basis = Basis([])
  expect basis.add(values) is :scores(_)
  expect basis.add(values.map(value => offset - 2.0 * value)) == :redundant
}

test "just the units where a measurement is known decide whether a thousandth of it is new" {
  new_share = each(0.0, 1e-9, 0.99e-3, 1.01e-3, 0.1)
  scale = each(1e-200, 1.0, 7e9)
  elsewhere = each(3.0, -1e6, 1e20, 1e300)

  // On the first four units, these two are uncorrelated and have the same standard deviation.
  earlier = [1.0, 1.0, -1.0, -1.0, elsewhere]
  new = [1.0, -1.0, 1.0, -1.0, blank]
  var basis = Basis([])
  _ = basis.add(earlier)
  added = basis.add(List.filled_by(5, at => scale * (9.0 + earlier[at] + new_share * new[at])))
  expect (added == :redundant) == (new_share < 1e-3)
}

test "an earlier measurement's blank counts as its mean, where a later one is known" {
  typed = each(3.0, 3.1)
  var basis = Basis([])
  _ = basis.add([blank, 0.0, 1.0, 2.0, 9.0])
  expect (basis.add([typed, 0.0, 1.0, 2.0, blank]) == :redundant) == (typed == 3.0)
}

test "only the measurements in use count toward the units that have to be known" {
  var basis = Basis([])
  _ = basis.add(sales)
  expect basis.add(sales) == :redundant and basis.add([7.0; 6]) == :constant
  expect basis.add(sales[..3] + [blank; 3]) == :redundant
  expect basis.add(area) is :scores(_)
  expect basis.add(sales[..4] + [blank; 2]) == :redundant
  expect basis.add(sales[..3] + [blank; 3]) is :scores(_)
}

test "on the known units, an earlier measurement's rounding errors explain nothing" {
  // Apart from the last unit and a rounding error, this is a constant, or a copy of the first.
  second = each([0.3, 0.1 + 0.2, 0.3, 0.3, 0.3, 9.0], [0.1, 0.1 + 0.2, 0.7, 0.2, 0.9, 9.0])
  var basis = Basis([])
  _ = basis.add([0.1, 0.3, 0.7, 0.2, 0.9, 0.5])
  expect basis.add(second) is :scores(_)
  expect basis.add([0.0, 1.0, 0.0, 0.0, 0.0, blank]) is :scores(_)
}

test "on the known units, even a small difference between earlier measurements explains a copy" {
  lengths = [6.0, 1.0, 3.0, 3.0, 8.0, 1e7]
  starts = sales.map(value => 1e7 * value)
  var basis = Basis([])
  _ = basis.add(starts)
  expect basis.add(List.filled_by(6, at => starts[at] + lengths[at])) is :scores(_)
  expect basis.add(lengths[..5] + [blank]) == :redundant
}

test "the thousandth is of the standard deviation once the strata have filled the blanks" {
  new_share = each(0.99e-3, 1.01e-3)
  strata = [Stratum { name: "a", units: [0, 1, 2, 3] }, Stratum { name: "b", units: [4] }]

  // The filled values are 0, 0, 0, 0 and 5, whose squares about their mean add up to 20.
  misfit = new_share * F64(10).sqrt()
  var basis = Basis(strata)
  _ = basis.add([misfit, -misfit, 0.0, 0.0, 5.0])
  expect (basis.add([0.0, blank, blank, blank, 5.0]) == :redundant) == (new_share < 1e-3)
}
