// Rounds a table of shares to whole numbers at random, and keeps the total of each row and column.
// The method is Gandhi, Khuller, Parthasarathy and Srinivasan's dependent rounding.

import random { Rng }

// A share that wasn't whole at the start. Rows and columns are both called lines, and the columns
// are numbered after the rows. Its fraction is `part` over the table's total.
type Cell { row: Size, column: Size, part: Int }

// `lines` lists the cells of each line. One that has become whole is dropped when it's next picked.
type Table { total: Int, cells: List<Cell>, lines: List<List<Size>> }

// Returns, for each row, its total times each column's over the whole table's, rounded down or up.
// Each one's mean is its exact share. No two in a column both round up more often than if they were
// independent, which the cutoff for pairs relies on. Every such rounding can come up, and the order
// of the rows and columns favors none.
pub fn round_shares(rows: [Int], columns: [Int], edit rng: Rng) -> List<List<Size>> {
  require rows.sum() == columns.sum(), rows.sum() > 0

  total = rows.sum()
  var table = Table { total, cells: [], lines: List.filled(rows.size + columns.size, []) }
  var counts = rows.map(row => columns.map(column => Size(row * column / total)))
  for row, row_total in rows {
    for column, column_total in columns {
      part = row_total * column_total % total
      if part > 0 { table.add(Cell { row, column: rows.size + column, part }) }
    }
  }

  table.make_whole(edit rng)
  for cell in table.cells {
    counts[cell.row][cell.column - rows.size] += Int(cell.part == total)
  }

  counts
}

fn Table.add(edit self, cell: Cell) {
  @lines[cell.row].push(@cells.size)
  @lines[cell.column].push(@cells.size)
  @cells.push(cell)
}

// A line's total is whole, so if it has one fraction it has another. A walk from fraction to
// fraction, along columns and rows in turn, can therefore go on until it closes a cycle.
fn Table.make_whole(edit self, edit rng: Rng) {
  var starts = List.filled_by(@cells.size, at => Size(at)), path = List<Size>()

  // For each line that the walk has reached, this is the place in `path` of the cell it left by.
  var left_at = List<Size?>.filled(@lines.size, none)
  while pick_fraction(edit starts, @cells, @total, none, edit rng) is some(start) {
    left_at[@cells[start].row] = 0
    path.push(start)
    var line = @cells[start].column
    while left_at[line] is none {
      next = pick_fraction(edit @lines[line], @cells, @total, path.last(), edit rng)
        else panic("a line never has just one fraction")
      left_at[line] = path.size
      path.push(next)
      line = @cells[next].row + @cells[next].column - line
    }

    cycle_start = left_at[line] else panic("the walk ends at a line that it has left before")
    @shift(path[cycle_start..], edit rng)
    for at in path {
      left_at[@cells[at].row] = none
      left_at[@cells[at].column] = none
    }

    path.clear()
  }
}

// Picks evenly from those of `choices` that aren't whole yet, apart from `except`.
inline fn pick_fraction(
  edit choices: List<Size>,
  cells: [Cell],
  total: Int,
  except: Size?,
  edit rng: Rng,
) -> Size? {
  while choices.size > Int(except is not none) {
    at = rng.below(choices.size)
    choice = choices[at]
    if not (0 < cells[choice].part < total) {
      _ = choices.swap_remove(at)
    } else if except != choice {
      return choice
    }
  }

  none
}

// Adds to every other cell of a cycle and takes as much from the rest, until one of them is whole.
// That changes no line's total, and the odds of the two directions keep each cell's mean.
fn Table.shift(edit self, cycle: [Size], edit rng: Rng) {
  var up = @total, down = @total
  for step, at in cycle {
    room = if step % 2 == 0 { @total - @cells[at].part } else { @cells[at].part }
    up = min(up, room)
    down = min(down, @total - room)
  }

  change = if rng.below(up + down) < down { up } else { -down }
  for step, at in cycle {
    @cells[at].part += if step % 2 == 0 { change } else { -change }
  }
}
