// Solves large tables of several kinds in a built program, checks the answers, and prints the
// times.

import margins { Clue, ForcedCell, Puzzle, Solution, Table }
import random

type Kind = no_clues | zero_or_one | rounded | suppressed | banded | tight_blocks

// Returns a cell of the hidden table, and what the puzzle is told about it.
fn draw_cell(edit rng: random.Rng, kind: Kind, row: Size, column: Size, size: Size) -> (Int, Clue) {
  value = Int(rng.below(1_000_000))
  match kind {
    :no_clues => (value, :unknown)
    :zero_or_one => (value % 2, :at_most(1))
    :rounded => (value, :between(value - value % 100, value - value % 100 + 99))
    :suppressed => (value, if rng.below(size) < 10 { :unknown } else { :known(value) })
    :banded => if (row - column).abs() <= 2 { (value, :unknown) } else { (0, :known(0)) }
    :tight_blocks => {
      // The top right quarter is unknown, but the totals force all of it to 0.
      (is_top, is_left) = (row < size / 2, column < size / 2)
      if is_top == is_left {
        (value, :unknown)
      } else {
        (0, if is_top { :unknown } else { :known(0) })
      }
    }
  }
}

fn column_sums(table: Table, width: Size) -> List<Int> {
  List.filled_by(width, column => table.sum(values => values[column]))
}

// Says whether a table meets the totals, and is within ranges that are within the bounds.
fn fits(table: Table, puzzle: Puzzle, solution: Solution) -> Bool {
  for row, ranges in solution.ranges {
    for column, range in ranges {
      bounds = puzzle.bounds[row][column]
      if not bounds.has(range.low) or not bounds.has(range.high) { return false }
      if not range.has(table[row][column]) { return false }
    }
  }

  table.map(values => values.sum()) == puzzle.row_totals
    and column_sums(table, puzzle.width()) == puzzle.column_totals
}

// Returns the cells whose range has one value though their bounds have more, in reading order.
fn expected_forced(puzzle: Puzzle, solution: Solution) -> List<ForcedCell> {
  var cells = List<ForcedCell>()
  for row, ranges in solution.ranges {
    for column, range in ranges {
      if range.low == range.high and range != puzzle.bounds[row][column] {
        cells.push(ForcedCell { row, column, value: solution.filling[row][column] })
      }
    }
  }

  cells
}

fn run(kind: Kind, size: Size) -> Bool {
  var rng = random.new(1)
  cells = List.filled_by(size, row => {
    List.filled_by(size, column => draw_cell(edit rng, kind, row, column, size))
  })

  hidden = cells.map(row => row.map(cell => cell.0))
  var puzzle = Puzzle.new(hidden.map(values => values.sum()), column_sums(hidden, size))
  for row in 0..size {
    for column in 0..size { puzzle.set(row, column, cells[row][column].1) }
  }

  start = Clock.monotonic()
  filling = margins.fill(puzzle)
  filled = Clock.monotonic()
  solution = margins.solve(puzzle)
  solved = Clock.monotonic()
  second = margins.fillings(puzzle).get(1) else return false
  times =
    "fill {filled - start}, solve {solved - filled}, two fillings {Clock.monotonic() - solved}"
  Console.print("{kind.name}, {size} by {size}: {times}")

  forced_count = if kind is :tight_blocks { size / 2 * (size - size / 2) } else { 0 }
  solution.forced.size >= forced_count
    and solution.forced == expected_forced(puzzle, solution)
    and [hidden, filling, solution.filling, second].all(table => fits(table, puzzle, solution))
}

// The first third of the rows can only use the first third of the columns, and have 7 too many.
fn finds_large_conflict(size: Size) -> Bool {
  block = size / 3
  column_totals = List.filled(size, 1000)
  var row_totals = copy column_totals
  row_totals[0] += 7
  row_totals[size - 1] -= 7
  var puzzle = Puzzle.new(row_totals, column_totals)
  for row in 0..block {
    for column in block..size { puzzle.set(row, column, :known(0)) }
  }

  _ = margins.fill(puzzle) catch conflict {
    // Seen from the other side, the rest of the columns have 7 too many for the rest of the rows.
    (first, count) = if conflict.too_large is :rows { (0, block) } else { (block, size - block) }
    lines = List.filled_by(count, at => Size(first + at))
    return conflict.rows == lines and conflict.columns == lines and conflict.gap == 7
  }

  false
}

// All the columns but the first are empty, and the cells of every other one are known to be 0.
fn trims_long_conflict(width: Size) -> Bool {
  var puzzle = Puzzle.new([4, 3], List.filled_by(width, column => if column == 0 { 5 } else { 0 }))
  for column in 1..width by 2 {
    for row in 0..2 { puzzle.set(row, column, :known(0)) }
  }

  start = Clock.monotonic()
  _ = margins.fill(puzzle) catch conflict {
    time = Clock.monotonic() - start
    Console.print("a conflict with empty columns, 2 by {width}: {time}")
    kept = List.filled_by(width.ceil_div(2), at => Size(2 * at))
    return conflict.columns == kept and conflict.gap == 2 and time < 5s
  }

  false
}

// The argument, if there is one, is the number of rows and of columns.
fn main() -> u8 {
  size = Size(Env.args().first()?.to_int() else 200)
  are_conflicts_right = finds_large_conflict(size) and trims_long_conflict(size * size * 5)
  if Kind.all.all(kind => run(kind, size)) and are_conflicts_right { 0 } else { 1 }
}
