// Checks that a conflict doesn't send anyone to a blank line, which is one whose total's clue
// allows only 0, when the other totals conflict by themselves.

import margins { Clue, Conflict, Puzzle }
import random
import ./kit/draws { misprinted, sparse }
import ./kit/reports { conflict_of, sentence }

test "a blank column isn't named if no total for it would mend the table" {
  var puzzle = Puzzle.new([9, 1], [5, 0])
  puzzle.set(0, 1, :known(0))
  puzzle.set_total(:column(1), each(Clue.known(0), Clue.at_most(0), Clue.rounded(0, 2)))
  puzzle.set_total(:grand, each(Clue.unknown, Clue.known(3)))
  expect margins.fill(puzzle) fails Conflict { rows: [0], columns: [0], gap: 4, .. }
  expect sentence(puzzle)
    == "row 0 must add up to 9, but the cells there hold at most 5 if column 0 must add up to 5"
}

test "nor is a blank row" {
  var puzzle = Puzzle.new([5, 0], [9, 1])
  puzzle.set(1, 0, :known(0))
  expect margins.fill(puzzle) fails Conflict { rows: [0], columns: [0], gap: 4, .. }
  expect sentence(puzzle)
    == "column 0 must add up to 9, but the cells there hold at most 5 if row 0 must add up to 5"
}

test "a line that conflicts with its own cells is reported in place of a blank one" {
  var puzzle = Puzzle.new([54, 10], [54, 0])
  for (row, column, value) in [(0, 0, 44), (0, 1, 0), (1, 0, 10)] {
    puzzle.set(row, column, :known(value))
  }

  expect margins.fill(puzzle) fails Conflict { rows: [0], columns: [], gap: 10, .. }
  expect sentence(puzzle) == "row 0 must add up to 54, but the cells there hold at most 44"
}

test "blank lines are named if any of their totals could be the mistake" {
  puzzle = Puzzle.new([4, 3], [5, 0, 0, 0])
  expect margins.fill(puzzle) fails Conflict { gap: 2, .. }
  expect sentence(puzzle)
    == "rows 0 and 1 must add up to 7, but the cells there hold at most 5"
      + " if columns 0, 1, 2 and 3 must add up to 5"
}

test "a needless blank line is still named when another one is needed" {
  var puzzle = Puzzle.new([9, 1], [5, 0, 0])
  puzzle.set(0, 1, :known(0))
  expect margins.fill(puzzle) fails Conflict { rows: [0, 1], columns: [0, 1, 2], gap: 5, .. }
}

test "a conflict is kept if a blank line's total would have to pass the largest Int" {
  largest = Int.max_value()
  puzzle = Puzzle.new([0], [largest, 3])
  expect margins.fill(puzzle) fails Conflict { rows: [0], columns: [0, 1], row_total: 0, .. }
}

test "a blank line is only named if other totals for such lines would mend the table" (seed: u32) {
  var rng = random.new(seed)
  for _ in 0..10 {
    for published in [sparse(edit rng), misprinted(edit rng, rng.below(5), rng.below(5))] {
      conflict = conflict_of(published.puzzle()) else continue
      if conflict.grand_total is none
          and published.has_blank_among(conflict.rows, conflict.columns) {
        mended = published.without_blank_totals()
        expect mended.is_filled_by(margins.fill(mended.puzzle()))
      }
    }
  }
}
