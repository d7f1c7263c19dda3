// Solves large tables of several kinds in a built program, checks the answers, and prints the
// times.

import margins { Clue, Puzzle, Solution, Table }
import random

type Kind = no_clues | zero_or_one | rounded | suppressed | banded | tight_blocks

// Returns a cell of the hidden table, and what the puzzle is told about it.
fn draw_cell(edit rng: random.Rng, kind: Kind, row: Size, column: Size, size: Size) -> (Int, Clue) {
  value = Int(rng.below(1_000_000))
  match kind {
    :no_clues => (value, :unknown)
    :zero_or_one => (value % 2, :at_most(1))
    :rounded => (value, :between(value - value % 100, value - value % 100 + 99))
    :suppressed => (value, if rng.below(size) < 10 { :unknown } else { :known(value) })
    :banded => if (row - column).abs() <= 2 { (value, :unknown) } else { (0, :known(0)) }
    :tight_blocks => {
      // The top right quarter is unknown, but the totals force all of it to 0.
      (is_top, is_left) = (row < size / 2, column < size / 2)
      if is_top == is_left {
        (value, :unknown)
      } else {
        (0, if is_top { :unknown } else { :known(0) })
      }
    }
  }
}

fn column_sums(table: Table, width: Size) -> List<Int> {
  List.filled_by(width, column => table.sum(values => values[column]))
}

// Says whether a table meets the totals, and is within ranges that are within the bounds.
fn fits(table: Table, puzzle: Puzzle, solution: Solution) -> Bool {
  for row, ranges in solution.ranges {
    for column, range in ranges {
      bounds = puzzle.bounds[row][column]
      if not bounds.has(range.low) or not bounds.has(range.high) { return false }
      if not range.has(table[row][column]) { return false }
    }
  }

  table.map(values => values.sum()) == puzzle.row_totals
    and column_sums(table, puzzle.width()) == puzzle.column_totals
}

fn run(kind: Kind, size: Size) -> Bool {
  var rng = random.new(1)
  cells = List.filled_by(size, row => {
    List.filled_by(size, column => draw_cell(edit rng, kind, row, column, size))
  })

  hidden = cells.map(row => row.map(cell => cell.0))
  var puzzle = Puzzle.new(hidden.map(values => values.sum()), column_sums(hidden, size))
  for row in 0..size {
    for column in 0..size { puzzle.set(row, column, cells[row][column].1) }
  }

  start = Clock.monotonic()
  filling = margins.fill(puzzle)
  filled = Clock.monotonic()
  solution = margins.solve(puzzle)
  solved = Clock.monotonic()
  second = margins.fillings(puzzle).get(1) else return false
  times =
    "fill {filled - start}, solve {solved - filled}, two fillings {Clock.monotonic() - solved}"
  Console.print("{kind.name}, {size} by {size}: {times}")

  forced_count = if kind is :tight_blocks { size / 2 * (size - size / 2) } else { 0 }
  solution.forced.size >= forced_count
    and [hidden, filling, solution.filling, second].all(table => fits(table, puzzle, solution))
}

// The argument, if there is one, is the number of rows and of columns.
fn main() -> u8 {
  size = Size(Env.args().first()?.to_int() else 200)
  if Kind.all.all(kind => run(kind, size)) { 0 } else { 1 }
}
