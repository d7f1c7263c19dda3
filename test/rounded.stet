// Solves large tables whose totals are all rounded, in a built program. It checks the answers, and
// that they take at most 20 times as long as those for exact totals and no other clues.

import margins { Clue, Puzzle, Solution, Table }
import random

const size = 300

type Kind = no_clues | small_counts | zero_or_one | rounded | suppressed

fn rounded(value: Int, step: Int) -> Clue { :rounded((value + step / 2) / step * step, step) }

// Returns a cell of the true table, and what the puzzle is told about it.
fn draw_cell(edit rng: random.Rng, kind: Kind) -> (Int, Clue) {
  value = Int(rng.below(1_000_000))
  match kind {
    :no_clues => (value, :unknown)
    :small_counts => (value % 20, :unknown)
    :zero_or_one => (value % 2, :at_most(1))
    :rounded => (value, rounded(value, 5))
    :suppressed => (value, if rng.below(size) < 10 { :unknown } else { :known(value) })
  }
}

fn row_sums(table: Table) -> List<Int> { table.map(values => values.sum()) }

fn column_sums(table: Table) -> List<Int> {
  List.filled_by(size, column => table.sum(values => values[column]))
}

// Returns a true table, and a puzzle that has its totals rounded to a step.
fn draw(kind: Kind, step: Int) -> (Table, Puzzle) {
  var rng = random.new(1), puzzle = Puzzle.of_size(size, size)
  var table = List.filled(size, List.filled(size, 0))
  for row in 0..size {
    for column in 0..size {
      (value, clue) = draw_cell(edit rng, kind)
      table[row][column] = value
      puzzle.set(row, column, clue)
    }
  }

  for row, sum in row_sums(table) { puzzle.set_total(:row(row), rounded(sum, step)) }
  for column, sum in column_sums(table) { puzzle.set_total(:column(column), rounded(sum, step)) }
  puzzle.set_total(:grand, rounded(row_sums(table).sum(), step))
  (table, puzzle)
}

fn is_within_ranges(table: Table, solution: Solution) -> Bool {
  (every row, sum in row_sums(table) { solution.totals.rows[row].has(sum) })
    and (every column, sum in column_sums(table) { solution.totals.columns[column].has(sum) })
    and solution.totals.grand.has(row_sums(table).sum())
    and every row, values in table {
      every column, value in values { solution.ranges[row][column].has(value) }
    }
}

// Returns the seconds that solving took, or none if the answer is wrong.
fn seconds_for(kind: Kind, step: Int) -> F64? {
  (table, puzzle) = draw(kind, step)
  start = Clock.monotonic()
  solution = margins.solve(puzzle)
  time = Clock.monotonic() - start
  Console.print("{kind.name}, with totals in steps of {step}: {time}")

  totals = solution.totals
  is_right = is_within_ranges(table, solution)
    and is_within_ranges(solution.filling, solution)
    and row_sums(solution.filling).sum() == totals.grand.low
    and (totals.rows + totals.columns).all(range => range.high - range.low < step)
  if is_right { time.float_seconds() } else { none }
}

fn main() -> u8 {
  for kind in Kind.all {
    exact = seconds_for(:no_clues, 1) else return 1
    for step in [5, 1000] {
      seconds = seconds_for(kind, step) else return 1
      if seconds > 20.0 * exact { return 1 }
    }
  }

  0
}
