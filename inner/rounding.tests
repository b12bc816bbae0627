import random

// Cuts `total` into parts of at least 1, each about `mean` in size.
fn parts_of(total: Int, mean: Int, edit rng: Rng) -> List<Int> {
  var parts: List<Int> = [1]
  for _ in 1..total {
    if rng.below(mean) == 0 { parts.push(1) } else { parts[parts.size - 1] += 1 }
  }

  parts
}

type Total = Int where 1 <= it <= 60

test "every share is rounded down or up, and every total is kept" (total: Total, seed: u64) {
  var rng = random.new(seed)
  rows = parts_of(total, 1 + rng.below(9), edit rng)
  columns = parts_of(total, 1 + rng.below(9), edit rng)
  counts = round_shares(rows, columns, edit rng)

  expect counts.map(row => row.sum()) == rows
  for column, size in columns {
    expect counts.sum(row => row[column]) == size
    for at, row in rows {
      expect row * size / total <= counts[at][column] <= (row * size).ceil_div(total)
    }
  }
}

test "each mean is the exact share, and rows round up together no more than by chance" {
  rows = [1, 2, 3, 7, 4]
  columns = [2, 3, 5, 7]
  var rng = random.new(1)
  tables = List.filled_by(40_000, _ => round_shares(rows, columns, edit rng))

  // No mean here has a standard deviation over 0.0025.
  for column, size in columns {
    shares = rows.map(row => F64(row * size) / 17.0)
    for row, share in shares {
      expect (F64(tables.sum(table => table[row][column])) / 40_000.0).is_near(share, 0.01)
      for other in 0..row {
        both = tables.count(
          table => F64(table[row][column]) > share and F64(table[other][column]) > shares[other]
        )
        by_chance = (share - share.floor()) * (shares[other] - shares[other].floor())
        expect F64(both) / 40_000.0 <= by_chance + 0.005
      }
    }
  }
}

test "every rounding can come up" {
  var rng = random.new(1)

  // These count the tables of 0s and 1s that have those totals.
  cases: List<(List<Int>, List<Int>, Int)> = [
    ([1, 1, 1, 1], [1, 1, 1, 1], 24),
    ([2, 2, 2, 2], [2, 2, 2, 2], 90),
    ([2, 2, 2, 2, 2, 2], [3, 3, 3, 3], 1860),
  ]
  for (rows, columns, count) in cases {
    expect Set.of(List.filled_by(20 * count, _ => round_shares(rows, columns, edit rng))).size
      == count
  }
}
