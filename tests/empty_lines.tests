// Checks that a conflict leaves out the rows and columns that add nothing to its sums.

import margins { Clue, Conflict, Puzzle }
import random
import ./kit/draws { sparse }
import ./kit/model { Published, most }
import ./kit/reports { checked_conflict, sentence }

test "empty rows are left out of the side that's too large" {
  puzzle = Puzzle.new([4, 0, 0, 3, 0], [2, 3])
  expect margins.fill(puzzle) fails Conflict { rows: [0, 3], columns: [0, 1], gap: 2, .. }
  expect sentence(puzzle)
    == "rows 0 and 3 must add up to 7, but the cells there hold at most 5"
      + " if columns 0 and 1 must add up to 5"
}

test "so are empty columns, and the sentence is worded for the one that's left" {
  puzzle = Puzzle.new([2, 3], [0, 9, 0])
  expect margins.fill(puzzle) fails Conflict { rows: [0, 1], columns: [1], gap: 4, .. }
  expect sentence(puzzle)
    == "column 1 must add up to 9, but the cells there hold at most 5"
      + " if rows 0 and 1 must add up to 5"
}

test "any total that allows 0 is empty on the side that's too large" {
  puzzle =
    Published.new([:known(9), :rounded(0, 5), :at_most(6), :at_least(0)], [:known(5)]).puzzle()
  expect margins.fill(puzzle) fails Conflict { rows: [0], are_rows_exact: true, gap: 4, .. }
  expect sentence(puzzle)
    == "row 0 must add up to 9, but the cells there hold at most 5 if column 0 must add up to 5"
}

test "an empty line on the other side is left out if its cells are known to be 0" {
  var puzzle = Puzzle.new([4, 3], [5, 0])
  for row in 0..2 { puzzle.set(row, 1, :known(0)) }
  expect margins.fill(puzzle) fails Conflict { rows: [0, 1], columns: [0], gap: 2, .. }
  expect sentence(puzzle)
    == "rows 0 and 1 must add up to 7, but the cells there hold at most 5"
      + " if column 0 must add up to 5"
}

test "it's kept just if its cells could otherwise make up the whole gap" {
  var puzzle = Puzzle.new([4, 3], [5, 0])
  expect margins.fill(puzzle) fails Conflict { columns: [0, 1], gap: 2, .. }
  for row in 0..2 { puzzle.set(row, 1, :at_most(1)) }
  expect margins.fill(puzzle) fails Conflict { columns: [0, 1], gap: 2, .. }
  puzzle.set(0, 1, :known(0))
  expect margins.fill(puzzle) fails Conflict { columns: [0], gap: 1, .. }
}

test "if the gap can't spare all the empty lines, the earlier ones are left out" {
  var puzzle = Published.new([:known(8)], [:known(0), :at_most(0), :known(5), :known(0)]).puzzle()
  for column in [0, 1, 3] { puzzle.set(0, column, :at_most(1)) }
  expect margins.fill(puzzle) fails Conflict { columns: [2, 3], gap: 1, .. }
}

test "a total that allows more than 0 isn't empty on the other side" {
  ten = Clue.rounded(10, 5)
  puzzle = Published.new([ten, ten], [:rounded(5, 5), :rounded(0, 5)]).puzzle()
  expect margins.fill(puzzle) fails Conflict { rows: [0, 1], columns: [0, 1], gap: 7, .. }
  expect sentence(puzzle)
    == "rows 0 and 1 must add up to at least 16, but the cells there hold at most 9"
      + " if columns 0 and 1 must add up to at most 9"
}

test "empty lines are left out when they're weighed against the grand total" {
  puzzle =
    Published.new([:known(4), :known(0), :known(5)], [:unknown, :unknown], :at_most(7)).puzzle()
  expect margins.fill(puzzle) fails Conflict {
    rows: [0, 2],
    columns: [],
    grand_total: some(_),
    gap: 2,
    ..,
  }

  expect sentence(puzzle)
    == "the grand total must be at most 7, but the cells hold at least 9"
      + " if rows 0 and 2 must add up to 9"
}

test "an empty line is kept if the grand total's gap would be too small without it" {
  var puzzle = Published.new([:known(4), :known(0), :known(5)], [:unknown], :known(13)).puzzle()
  puzzle.set(1, 0, :at_most(1))
  expect margins.fill(puzzle) fails Conflict { rows: [0, 1, 2], columns: [], gap: 4, .. }
  puzzle.set(1, 0, :known(0))
  expect margins.fill(puzzle) fails Conflict { rows: [0, 2], columns: [], gap: 4, .. }
}

test "a missing total isn't named if it's only needed along with an empty line" {
  largest = Int.max_value()
  var puzzle = Published.new([:known(largest), :known(5), :at_least(0)], [:unknown]).puzzle()
  puzzle.set(0, 0, :at_most(largest - 1))
  puzzle.set(1, 0, :at_most(5))
  expect margins.fill(puzzle) fails Conflict { rows: [0, 1], columns: [], gap: 1, .. }
}

test "what an empty line's cells must hold widens the gap, but never makes the limit negative" {
  var puzzle = Published.new([:known(5), :at_most(20)], [:known(3)]).puzzle()
  puzzle.set(1, 0, :known(1))
  expect sentence(puzzle)
    == "row 0 must add up to 5, but the cells there hold at most 2 if column 0 must add up to 3"

  puzzle.set(1, 0, :known(10))
  expect sentence(puzzle) == "column 0 must add up to 3, but the cells there hold at least 10"
}

test "an empty line is named if its own cells overfill it" {
  var puzzle = Published.new([:known(5), :known(0)], [:at_least(3)]).puzzle()
  puzzle.set(1, 0, :known(10))
  expect sentence(puzzle) == "row 1 must add up to 0, but the cells there hold at least 10"

  // No total for row 1 would mend this one.
  puzzle.set_total(:column(0), :known(3))
  expect sentence(puzzle) == "column 0 must add up to 3, but the cells there hold at least 10"
}

test "a puzzle that can be filled still has answers for its empty lines" {
  puzzle = Puzzle.new([3, 0], [0, 3])
  expect margins.fillings(puzzle).list() == [[[0, 3], [0, 0]]]
  expect margins.solve(puzzle).forced.size == 4
}

test "the sparse tables need empty rows and columns, with the grand total and without" {
  var rng = random.new(1), counts = Map<(Text, Bool), Int>()
  for _ in 0..2000 {
    published = sparse(edit rng)
    conflict = checked_conflict(published) else continue
    has_grand_total = conflict.grand_total is not none
    if conflict.rows.any(row => most(published.rows[row]) == 0) {
      counts.increment(("rows", has_grand_total))
    }

    if conflict.columns.any(column => most(published.columns[column]) == 0) {
      counts.increment(("columns", has_grand_total))
    }
  }

  expect counts.size == 4 and counts.values().all(count => count >= 10)
}
