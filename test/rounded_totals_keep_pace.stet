// Guards the answers that `solve` gives for large tables whose totals are all rounded, and that
// they take at most 20 times as long as those for exact totals and no other clues.

import margins { Puzzle }
import ./kit/checks { check, check_pace, is_solution, timed }
import ./kit/tables { Kind, draw_kind }

const size = 300

// Returns a table's puzzle, once it has checked the solution.
fn checked_puzzle(name: Str, kind: Kind, step: Int) -> Puzzle {
  (table, puzzle) = draw_kind(kind, size, size, :all_rounded(step))
  solution = margins.solve(puzzle)
  lines = solution.totals.rows + solution.totals.columns
  check(name, is_solution(solution, puzzle, table))
  check(name, lines.all(range => range.high - range.low < step))
  puzzle
}

fn time_to_solve(puzzle: Puzzle) -> Duration { timed(() => margins.solve(puzzle)).1 }

fn main() {
  plain = checked_puzzle("exact totals", :no_clues, 1)
  for kind in [Kind.no_clues, :small_counts, :zero_or_one, :rounded_to_fives, :suppressed] {
    for step in [5, 1000] {
      name = "{kind.name}, with totals in steps of {step}"
      check_pace(name, 20.0, 1, checked_puzzle(name, kind, step), plain, time_to_solve)
    }
  }
}
