// Turns correlated measurements into uncorrelated scores, by the Gram-Schmidt process. This gives
// the Mahalanobis distance without inverting a covariance matrix, which would square its rounding
// errors, and it finds the constant and redundant measurements along the way. blanks.stet has the
// rule for what a blank counts as.

import math
import ./blanks { filled, known, known_mean }
import ./strata { Stratum }

// A measurement is redundant if earlier ones explain all but this share of its standard deviation.
// What's left would be balanced as if it mattered, though in a rounded copy it's only the rounding.
const redundancy_tolerance = 1e-3

// Scaled values that span no more than this, which is 32 steps of a float, are the same apart from
// rounding. That's enough for totals of a hundred percentages each.
const constant_span = 16.0 * F64.epsilon()

// On some of the units, a measurement that's in use can follow from the others. If no more than
// this share of its standard deviation is left, that's rounding, and mustn't explain anything.
const noise_tolerance = 1e-10

// `columns` and `directions` have an item for each measurement in use, with a number for each unit.
pub type Basis {
  // These decide what a blank counts as.
  strata: [Stratum],
  // The scaled values, with their blanks filled in. They aren't centered, since an outlier would
  // move the mean so far that the other units' differences were rounded away.
  columns: List<List<F64>> = [],
  // Each has a mean of 0 and a length of 1, and is at right angles to the others.
  directions: List<List<F64>> = [],
}

// Scores have a mean of 0 and a sample variance of 1, and are uncorrelated with all earlier ones.
pub type Added = scores(List<F64>) | constant | redundant

pub fn Basis.new(strata: [Stratum]) -> Basis { Basis { strata } }

// Takes one measurement's value for each unit, and returns what's new in it. If nothing is, the
// basis stays as it was. A NaN is a blank. There has to be at least one known value, and they have
// to be finite.
pub fn Basis.add(edit self, values: [F64]) -> Added {
  claim if result is :scores(scores) { scores.size == values.size }
  claim if result is not :scores(_) { identical(self, old self) }

  scaled = scaled_below_one(values)
  if is_constant(known(scaled)) { return :constant }
  direction = @unexplained_direction(scaled) else return :redundant
  if @explains_where_known(scaled) { return :redundant }

  :scores(@keep(scaled, direction))
}

// Returns the direction of what the measurements in use don't explain in some scaled values, with
// their blanks filled in, or none if that's too little to use.
fn Basis.unexplained_direction(self, values: [F64]) -> List<F64>? {
  claim if result is some(direction) { direction.size == values.size }

  // Centering comes first, since a mean that was rounded at the size of the values could miss by
  // enough to make a copy look like a new measurement.
  new_direction(filled(centered(values), @strata), @directions, redundancy_tolerance)
}

// Whether scaled values have blanks, and the measurements in use explain the rest of them.
fn Basis.explains_where_known(self, values: [F64]) -> Bool {
  units = List.filled_by(values.size, unit => unit).filter(unit => not values[unit].is_nan())

  // The mean and each measurement can fit one unit exactly, so it takes one more to show a misfit.
  if units.size == values.size or units.size < @columns.size + 2 { return false }

  // This starts again from the columns, since an outlier elsewhere can round away all that the
  // directions say about these units.
  var directions = List<List<F64>>()
  for column in @columns {
    part = scaled_below_one(units.map(unit => column[unit]))
    if is_constant(part) { continue }

    if new_direction(centered(part), directions, noise_tolerance) is some(new) {
      directions.push(new)
    }
  }

  new_direction(centered(known(values)), directions, redundancy_tolerance) is none
}

// Puts a measurement in use, and returns its scores.
fn Basis.keep(edit self, take values: List<F64>, take direction: List<F64>) -> List<F64> {
  claim result.size == (old direction).size

  scale = F64(values.size - 1).sqrt()
  scores = direction.map(value => value * scale)
  @columns.push(filled(values, @strata))
  @directions.push(direction)
  scores
}

// Returns the direction of what `directions` don't explain in some roughly centered values, or
// none if that's at most the share `tolerance` of their standard deviation.
fn new_direction(take rest: List<F64>, directions: [List<F64>], tolerance: F64) -> List<F64>? {
  claim if result is some(direction) { direction.size == (old rest).size }

  // Blanks that were filled in from their strata have moved the mean.
  mean = known_mean(rest)
  spread = length(rest.map(value => value - mean))

  // The second pass removes what the first one's rounding left behind.
  for _ in 0..2 {
    for direction in directions { remove_direction(edit rest, direction) }
    rest = centered(rest)
  }

  left = length(rest)
  if left <= tolerance * spread { return none }

  rest.map(value => value / left)
}

// Scaling by a power of two is exact, and keeps the squares from overflowing or vanishing.
fn scaled_below_one(values: [F64]) -> List<F64> {
  var largest = 0.0
  for value in values { largest = largest.max_ignoring_nan(value.abs()) }
  (_, exponent) = largest.frexp()
  values.map(value => value.ldexp(-exponent))
}

// Takes scaled values that have no blanks.
fn is_constant(values: [F64]) -> Bool {
  var least = values[0], most = values[0]
  for value in values {
    least = min(least, value)
    most = max(most, value)
  }

  most - least <= constant_span
}

// A blank stays blank.
fn centered(take values: List<F64>) -> List<F64> {
  mean = known_mean(values)
  for edit value in values { value -= mean }
  values
}

fn remove_direction(edit values: [F64], direction: [F64]) {
  amount = math.dot(values, direction)
  for at in 0..values.size { values[at] -= amount * direction[at] }
}

fn length(values: [F64]) -> F64 { math.dot(values, values).sqrt() }
