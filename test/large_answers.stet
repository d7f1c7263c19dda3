// Guards the answers that `fill`, `solve` and `fillings` give for large tables of several kinds,
// and prints their times.

import margins { ForcedCell, Puzzle, Solution }
import ./kit/checks { check, is_filling, is_solution, is_within_ranges, timed }
import ./kit/tables { Kind, draw_kind }

// Returns the cells whose range has one value though their bounds have more, in reading order.
fn expected_forced(puzzle: Puzzle, solution: Solution) -> List<ForcedCell> {
  var cells = List<ForcedCell>()
  for row, ranges in solution.ranges {
    for column, range in ranges {
      if range.low == range.high and range != puzzle.bounds[row][column] {
        cells.push(ForcedCell { row, column, value: solution.filling[row][column] })
      }
    }
  }

  cells
}

fn check_kind(kind: Kind, size: Size) {
  name = "{kind.name}, {size} by {size}"
  (table, puzzle) = draw_kind(kind, size, size, :exact)
  (filling, to_fill) = timed(() => margins.fill(puzzle))
  (solution, to_solve) = timed(() => margins.solve(puzzle))
  (second, to_list) = timed(() => margins.fillings(puzzle).get(1))
  Console.print("{name}: fill {to_fill}, solve {to_solve}, two fillings {to_list}")

  check(name, is_solution(solution, puzzle, table))
  for found in [some(filling), second] {
    check(name, found is some(one) and is_filling(one, puzzle) and is_within_ranges(one, solution))
  }

  forced_count = if kind is :tight_blocks { size / 2 * (size - size / 2) } else { 0 }
  check(name, solution.forced.size >= forced_count)
  check(name, solution.forced == expected_forced(puzzle, solution))
}

// The argument, if there is one, is the number of rows and of columns.
fn main() {
  size = Size(Env.args().first()?.to_int() else 200)
  kinds = [Kind.no_clues, :zero_or_one, :between_hundreds, :suppressed, :banded, :tight_blocks]
  for kind in kinds { check_kind(kind, size) }
}
