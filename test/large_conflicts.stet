// Guards the conflicts that are reported for large tables, and the time that it takes to leave out
// very many empty lines.

import margins { Puzzle }
import ./kit/checks { check, check_in_time }

// The first third of the rows can only use the first third of the columns, and have 7 too many.
fn finds_large_conflict(size: Size) -> Bool {
  block = size / 3
  column_totals = List.filled(size, 1000)
  var row_totals = copy column_totals
  row_totals[0] += 7
  row_totals[size - 1] -= 7
  var puzzle = Puzzle.new(row_totals, column_totals)
  for row in 0..block {
    for column in block..size { puzzle.set(row, column, :known(0)) }
  }

  _ = margins.fill(puzzle) catch conflict {
    // Seen from the other side, the rest of the columns have 7 too many for the rest of the rows.
    (first, count) = if conflict.too_large is :rows { (0, block) } else { (block, size - block) }
    lines = List.filled_by(count, at => Size(first + at))
    return conflict.rows == lines and conflict.columns == lines and conflict.gap == 7
  }

  false
}

// All the columns but the first are empty, and the cells of every other one are known to be 0.
fn check_empty_columns(width: Size) {
  var puzzle = Puzzle.new([4, 3], List.filled_by(width, column => if column == 0 { 5 } else { 0 }))
  for column in 1..width by 2 {
    for row in 0..2 { puzzle.set(row, column, :known(0)) }
  }

  kept = List.filled_by(width.ceil_div(2), at => Size(2 * at))
  check_in_time("a conflict with empty columns, 2 by {width}", 5s, () => {
    _ = margins.fill(puzzle) catch conflict {
      return conflict.columns == kept and conflict.gap == 2
    }

    false
  })
}

// The argument, if there is one, is the square table's number of rows. The long table has five
// times as many columns as that one has cells.
fn main() {
  size = Size(Env.args().first()?.to_int() else 200)
  check("a conflict in a block, {size} by {size}", finds_large_conflict(size))
  check_empty_columns(size * size * 5)
}
