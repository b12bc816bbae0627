// Measures how far an assignment is from balance on one tier's measurements.

import math

// `scores` has a row for each unit, with an item for each name in `measurements`.
pub type Metric {
  pub readonly measurements: List<Text>,
  pub readonly units: Size,
  scores: List<F64>,
}
  claim @scores.size == @units * @measurements.size

// Takes a column of uncorrelated scores for each measurement.
pub fn Metric.new(take measurements: List<Text>, columns: [List<F64>], units: Size) -> Metric {
  require columns.size == measurements.size, columns.all(column => column.size == units)

  claim result.measurements == measurements and result.units == units

  var scores = List<F64>()
  for unit in 0..units {
    for column in columns { scores.push(column[unit]) }
  }

  Metric { measurements, units, scores }
}

// Returns the squared Mahalanobis distance from each group's mean to the roster's, times the
// group's size, added up over the groups. For two groups that's Morgan and Rubin's M.
pub fn Metric.distance(self, groups: [Size], sizes: [Int]) -> F64 {
  proved require groups.size == @units and sizes.size <= @units
  proved require every group in groups { group < sizes.size }

  claim never panics

  width = @measurements.size
  if groups.size * width != @scores.size { panic("an assignment needs one group for each unit") }

  var totals = List.filled(sizes.size * width, 0.0)
  for unit, group in groups {
    add_row(edit totals[group * width..][..width], @scores[unit * width..][..width])
  }

  var distance = 0.0
  for group, size in sizes {
    total = totals[group * width..][..width]
    distance += math.dot(total, total) / F64(size)
  }

  distance
}

inline fn add_row(edit total: [F64], row: [F64]) {
  require row.size == total.size

  for at in 0..total.size { total[at] += row[at] }
}
