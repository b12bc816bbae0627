// Turns correlated measurements into uncorrelated scores, by the Gram-Schmidt process. This gives
// the Mahalanobis distance without inverting a covariance matrix, which would square its rounding
// errors, and it finds the constant and redundant measurements along the way.

import math

// A measurement is redundant if earlier ones explain all but this share of its standard deviation.
// What's left would be balanced as if it mattered, though in a rounded copy it's only the rounding.
const redundancy_tolerance = 1e-3

// Scaled values that span no more than this, which is 32 steps of a float, are the same apart from
// rounding. That's enough for totals of a hundred percentages each.
const rounding = 16.0 * F64.epsilon()

// Each direction has an item for each unit, a mean of 0 and a length of 1, and is at right angles
// to the others.
pub type Basis { directions: List<List<F64>> = [] }

// Scores have a mean of 0 and a sample variance of 1, and are uncorrelated with all earlier ones.
pub type Added = scores(List<F64>) | constant | redundant

pub fn Basis.new() -> Basis { Basis {} }

// Takes one measurement's value for each unit, and returns what's new in it. If nothing is, the
// basis stays as it was. A NaN is a blank, which counts as the mean of the known values. There has
// to be at least one of those, and they have to be finite.
pub fn Basis.add(edit self, values: [F64]) -> Added {
  claim if result is :scores(scores) { scores.size == values.size }
  claim if result is not :scores(_) { identical(self, old self) }

  var rest = scaled_below_one(values)
  if span(known(rest)) <= rounding { return :constant }

  // Blanks are filled last, since a mean that was rounded at the size of the values could overflow,
  // or miss by enough to make a copy look like a new measurement.
  center(edit rest)
  fill_blanks(edit rest)
  spread = length(rest)

  // The second pass removes what the first one's rounding left behind.
  for _ in 0..2 {
    for direction in @directions { remove_direction(edit rest, direction) }
    center(edit rest)
  }

  left = length(rest)
  if left <= redundancy_tolerance * spread { return :redundant }

  direction = rest.map(value => value / left)
  scale = F64(values.size - 1).sqrt()
  scores = direction.map(value => value * scale)
  @directions.push(direction)
  :scores(scores)
}

// Scaling by a power of two is exact, and keeps the squares from overflowing or vanishing.
fn scaled_below_one(values: [F64]) -> List<F64> {
  var largest = 0.0
  for value in values { largest = largest.max_ignoring_nan(value.abs()) }
  (_, exponent) = largest.frexp()
  values.map(value => value.ldexp(-exponent))
}

fn span(values: [F64]) -> F64 {
  var least = values[0], most = values[0]
  for value in values {
    least = min(least, value)
    most = max(most, value)
  }

  most - least
}

fn known(values: [F64]) -> List<F64> { values.filter(value => not value.is_nan()) }

fn known_mean(values: [F64]) -> F64 {
  numbers = known(values)
  math.exact_sum(numbers) / F64(numbers.size)
}

// A blank stays blank.
fn center(edit values: [F64]) {
  mean = known_mean(values)
  for edit value in values { value -= mean }
}

fn fill_blanks(edit values: [F64]) {
  mean = known_mean(values)
  for edit value in values {
    if value.is_nan() { value = mean }
  }
}

fn remove_direction(edit values: [F64], direction: [F64]) {
  amount = math.dot(values, direction)
  for at in 0..values.size { values[at] -= amount * direction[at] }
}

fn length(values: [F64]) -> F64 { math.dot(values, values).sqrt() }
