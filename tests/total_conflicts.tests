// Checks what a conflict says when totals are rounded, bounded or missing.

import margins { Clue, Conflict, Puzzle }
import random
import ./kit/draws { clue_for, small_published }
import ./kit/model { Published, grand_sum, least }
import ./kit/reports { checked_conflict, conflict_of, end_of, sentence }

test "a conflict takes the nearest ends of rounded totals, and leaves out a missing one" {
  (ten, five) = (Clue.rounded(10, 5), Clue.rounded(5, 5))
  puzzle =
    Published.new([ten, ten, :unknown], [five, five], each(Clue.unknown, Clue.known(100))).puzzle()
  expect margins.fill(puzzle) fails Conflict {
    rows: [0, 1],
    columns: [0, 1],
    row_total: 16,
    column_total: 14,
    grand_total: none,
    too_large: :rows,
    gap: 2,
    ..,
  }

  expect sentence(puzzle)
    == "rows 0 and 1 must add up to at least 16, but the cells there hold at most 14"
      + " if columns 0 and 1 must add up to at most 14"
}

test "a bounded total conflicts with its own cells" {
  var puzzle = Published.new([:at_most(3)], [:unknown]).puzzle()
  puzzle.set(0, 0, :known(5))
  expect sentence(puzzle) == "row 0 must add up to at most 3, but the cells there hold at least 5"
}

test "a line that its own cells overfill is reported in place of a negative limit" {
  var puzzle = Published.new([:known(5), :unknown], [:known(3)]).puzzle()
  puzzle.set(1, 0, :known(10))
  expect margins.fill(puzzle) fails Conflict { rows: [], columns: [0], gap: 7, .. }
  expect sentence(puzzle) == "column 0 must add up to 3, but the cells there hold at least 10"

  // An earlier line comes first, though it isn't what made the limit negative.
  puzzle.set(0, 0, :at_most(4))
  expect sentence(puzzle) == "row 0 must add up to 5, but the cells there hold at most 4"

  puzzle.set(1, 0, :known(3))
  expect sentence(puzzle)
    == "row 0 must add up to 5, but the cells there hold at most 0 if column 0 must add up to 3"
}

test "the grand total is weighed against the rows that limit it" {
  (clue, gap, expected) = each(
    (
      Clue.rounded(15, 5),
      3,
      "at least 13, but the cells hold at most 10 if rows 0 and 1 must add up to at most 10",
    ),
    (
      Clue.at_most(7),
      2,
      "at most 7, but the cells hold at least 9 if rows 0 and 1 must add up to at least 9",
    ),
  )

  puzzle = Published.new([:known(4), :between(5, 6)], [:unknown, :unknown], clue).puzzle()
  conflict = conflict_of(puzzle) else panic("the rows add up to 9 or 10")
  expect conflict.grand_total is not none and conflict.gap == gap
  expect conflict.rows == [0, 1] and conflict.columns.is_empty()
  expect (conflict.too_large is :rows) == (gap == 2)
  expect "{conflict}" == "the grand total must be {expected}"
}

test "the grand total can conflict with rows and columns together, with columns, or with no line" {
  var puzzle = Published.new([:known(2), :unknown], [:at_most(3), :unknown], :known(9)).puzzle()
  puzzle.set(1, 1, :known(1))
  expect sentence(puzzle)
    == "the grand total must be 9, but the cells hold at most 6"
      + " if row 0 must add up to 2 and column 0 must add up to at most 3"

  puzzle = Published.new([:unknown], [:known(3)], :known(2)).puzzle()
  expect conflict_of(puzzle)?.too_large == :columns
  expect sentence(puzzle)
    == "the grand total must be 2, but the cells hold at least 3 if column 0 must add up to 3"
  expect sentence(Published.new([], [], :known(5)).puzzle())
    == "the grand total must be 5, but the cells hold at most 0"
}

test "a row and a column can need more than the grand total allows, if they share little" {
  var puzzle = Published.new([:known(5), :unknown], [:known(4), :unknown], :at_most(6)).puzzle()
  puzzle.set(0, 0, :at_most(1))
  expect conflict_of(puzzle)?.gap == 2
  expect sentence(puzzle)
    == "the grand total must be at most 6, but the cells hold at least 8"
      + " if row 0 must add up to 5 and column 0 must add up to 4"
}

const largest = Int.max_value()

test "a missing total is named if it would have to pass the largest Int" {
  var puzzle = Published.new([:known(largest), :known(1)], [:unknown]).puzzle()
  expect sentence(puzzle)
    == "rows 0 and 1 must add up to {i128(largest) + 1}, but the cells there hold at most {largest}"
      + " if column 0 must add up to at most {largest}"

  puzzle = Puzzle.of_size(1, 2)
  puzzle.set(0, 0, :known(largest))
  puzzle.set(0, 1, :at_least(3))
  expect margins.fill(puzzle) fails Conflict { rows: [0], columns: [], gap: 3, .. }
}

test "a missing total isn't named if its own cells keep it small" {
  var puzzle = Published.new(List.filled(3, Clue.known(largest)), [:unknown, :unknown]).puzzle()
  small = each(0, 1)
  for row in 0..3 { puzzle.set(row, small, :at_most(1)) }
  expect conflict_of(puzzle)?.columns == [Size(1 - small)]
  for row in 0..3 { puzzle.set(row, 1 - small, :at_most(largest - 2)) }
  expect margins.fill(puzzle) fails Conflict { rows: [0, 1, 2], columns: [], gap: 3, .. }
}

test "a total that's at least 0 isn't missing, so it's named even if its cells keep it small" {
  var puzzle = Published.new(List.filled(3, Clue.known(largest)), [:unknown, :unknown]).puzzle()
  for row in 0..3 { puzzle.set(row, 0, :at_most(1)) }
  expect margins.fill(puzzle) fails Conflict { rows: [0, 1, 2], columns: [1], .. }

  puzzle.set_total(:column(0), :at_least(0))
  expect margins.fill(puzzle) fails Conflict { rows: [0, 1, 2], columns: [0, 1], .. }
  expect conflict_of(puzzle)?.gap == i128(largest)
}

test "the grand total's clue isn't cut off at the largest Int" {
  var puzzle = Puzzle.new([largest, 3], [3, largest])
  puzzle.set_total(:grand, each(Clue.at_least(largest), Clue.rounded(largest, 7)))
  expect conflict_of(puzzle) is none
  puzzle.set_total(:grand, :at_most(largest))
  expect conflict_of(puzzle)?.gap == 3
}

test "the grand total's gap is the distance to the nearest one that's possible" (seed: u32) {
  var rng = random.new(seed)
  for _ in 0..5 {
    var published = small_published(edit rng, has_grand_total: false)
    sums = published.fillings().map(table => grand_sum(table))
    (some(smallest), some(greatest)) = (sums.min(), sums.max()) else continue

    published.grand = clue_for(edit rng, rng.below(greatest + 5), 2)
    over = smallest - end_of(published.grand, false)
    is_limited = Published { ..published, grand: :unknown }.unlimited_cells().is_empty()
    under = if is_limited { least(published.grand) - greatest } else { 0 }
    expect (checked_conflict(published).map(conflict => Int(conflict.gap)) else 0)
      == max(max(over, under), 0)
  }
}
