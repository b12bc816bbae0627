// The Mahalanobis distance as a textbook gives it, from the covariance matrix and the groups'
// means. It shares no code with the package.

import ./roster { Roster }

// Uses the roster's first `width` measurements. A blank counts as the mean of the known values in
// its stratum, or in the whole roster if its stratum has none.
pub fn distance(roster: Roster, width: Size, groups: [Size], sizes: [Int]) -> F64 {
  rows = roster.units.map(unit => List.filled_by(width, at => {
    if unit.values[at].is_nan() { mean_of_known(roster, at, unit.stratum) } else { unit.values[at] }
  }))

  overall = means(rows, width)
  covariance = List.filled_by(width, a => List.filled_by(width, b => {
    rows.sum(row => (row[a] - overall[a]) * (row[b] - overall[b])) / F64(rows.size - 1)
  }))

  var total = 0.0
  for group, size in sizes {
    var members = List<List<F64>>()
    for unit, row in rows {
      if groups[unit] == group { members.push(row) }
    }

    within = means(members, width)
    gap = List.filled_by(width, at => within[at] - overall[at])
    for at, weight in solve(covariance, gap) { total += F64(size) * gap[at] * weight }
  }

  total
}

fn mean_of_known(roster: Roster, at: Int, stratum: Str) -> F64 {
  known = roster.units.filter(unit => not unit.values[at].is_nan())
  near = known.filter(unit => unit.stratum == stratum)
  units = if near.is_empty() { known } else { near }
  units.sum(unit => unit.values[at]) / F64(units.size)
}

fn means(rows: [List<F64>], width: Size) -> List<F64> {
  List.filled_by(width, at => rows.sum(row => row[at]) / F64(rows.size))
}

// Gauss-Jordan elimination, which needs no pivoting on a covariance matrix.
fn solve(matrix: [List<F64>], right: [F64]) -> List<F64> {
  size = right.size
  var rows = List.filled_by(size, at => matrix[at] + [right[at]])
  for pivot in 0..size {
    for row in 0..size {
      if row == pivot { continue }
      factor = rows[row][pivot] / rows[pivot][pivot]
      for column in 0..=size { rows[row][column] -= factor * rows[pivot][column] }
    }
  }

  List.filled_by(size, at => rows[at][size] / rows[at][at])
}
