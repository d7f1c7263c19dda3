// Checks and times the answers for large tables. A script ends at the first check that fails.

import margins { Clue, Puzzle, Solution, Table }
import ./tables { column_sums, rounded, row_sums }

fn meets(total: Clue, sum: Int) -> Bool {
  match total {
    :unknown => true
    :rounded(_, step) => total == rounded(sum, step)
    else => total == :known(sum)
  }
}

pub fn is_filling(table: Table, puzzle: Puzzle) -> Bool {
  table.size == puzzle.height()
    and meets(puzzle.grand_clue, row_sums(table).sum())
    and (every column, sum in column_sums(table) { meets(puzzle.column_clues[column], sum) })
    and every row, values in table {
      meets(puzzle.row_clues[row], values.sum())
        and every column, bounds in puzzle.bounds[row] { bounds.has(values[column]) }
    }
}

// Says whether each of a table's cells and totals lies in its range.
pub fn is_within_ranges(table: Table, solution: Solution) -> Bool {
  (every row, sum in row_sums(table) { solution.totals.rows[row].has(sum) })
    and (every column, sum in column_sums(table) { solution.totals.columns[column].has(sum) })
    and solution.totals.grand.has(row_sums(table).sum())
    and every row, values in table {
      every column, value in values { solution.ranges[row][column].has(value) }
    }
}

// Says whether a solution agrees with its puzzle, and with the true table that was published.
pub fn is_solution(solution: Solution, puzzle: Puzzle, table: Table) -> Bool {
  is_filling(solution.filling, puzzle)
    and row_sums(solution.filling).sum() == solution.totals.grand.low
    and is_within_ranges(solution.filling, solution)
    and is_within_ranges(table, solution)
    and every row, ranges in solution.ranges {
      every column, range in ranges {
        puzzle.bounds[row][column].has(range.low) and puzzle.bounds[row][column].has(range.high)
      }
    }
}

pub data Failed { name: Text, why: Text }

pub fn check(name: Str, is_right: Bool) fails Failed {
  if not is_right { fail Failed { name, why: "wrong answer" } }
}

// Returns what some work returns, and how long it took.
pub fn timed<T, E>(work: fn() -> T fails E) -> (T, Duration) fails E {
  start = Clock.monotonic()
  answer = work()
  (answer, Clock.monotonic() - start)
}

// Fails unless `is_right` returns true within the limit.
pub fn check_in_time<E>(name: Str, limit: Duration, is_right: fn() -> Bool fails E) {
  (answer, time) = timed(is_right)
  Console.print("{name}: {time}")
  check(name, answer)
  if time > limit { fail Failed { name, why: "took {time}" } }
}

// Fails unless `time_for` is at most `limit` times as long for a puzzle as for a plain one. The two
// are timed one after the other, so the machine's speed doesn't matter. Other work on the machine
// can spoil a timing, so a slow one is taken up to `tries` times.
pub fn check_pace<E>(
  name: Str,
  limit: F64,
  tries: Size,
  puzzle: Puzzle,
  plain: Puzzle,
  time_for: fn(Puzzle) -> Duration fails E,
) {
  for _ in 0..tries {
    ratio = time_for(puzzle).float_seconds() / time_for(plain).float_seconds()
    Console.print("{name}: {ratio.to_fixed(1)} times as long, of at most {limit}")
    if ratio <= limit { return }
  }

  fail Failed { name, why: "too slow" }
}
