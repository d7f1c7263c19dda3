fn obvious_message(puzzle: Puzzle) -> Text { "{obvious_conflict(puzzle) else return "none"}" }

test "every line is named if the rows' sum differs from the columns' sum" {
  expect obvious_conflict(Puzzle.new([4, 5], [6])) is some(Conflict {
    rows: [0, 1],
    columns: [0],
    row_total: 9,
    column_total: 6,
    are_rows_exact: true,
    are_columns_exact: true,
    grand_total: none,
    too_large: :rows,
    gap: 3,
  })

  expect obvious_message(Puzzle.new([4], [1, 2, 3]))
    == "columns 0, 1 and 2 must add up to 6, but the cells there hold at most 4"
      + " if row 0 must add up to 4"
}

test "a row or a column that conflicts with its own cells is named alone" {
  (clue, rows, columns, message) = each(
    (Clue.known(7), [5, 9], [8, 6], "row 0 must add up to 5, but the cells there hold at least 7"),
    (
      Clue.known(7),
      [8, 6],
      [5, 9],
      "column 0 must add up to 5, but the cells there hold at least 7",
    ),
    (Clue.at_most(2), [5, 1], [2, 4], "row 0 must add up to 5, but the cells there hold at most 3"),
    (
      Clue.at_most(2),
      [2, 4],
      [5, 1],
      "column 0 must add up to 5, but the cells there hold at most 3",
    ),
  )

  var puzzle = Puzzle.new(rows, columns)
  puzzle.set(0, 0, clue)
  puzzle.set(0, 1, :at_most(1))
  puzzle.set(1, 0, :at_most(1))
  expect obvious_message(puzzle) == message
}

test "totals that just fit are no conflict" {
  var puzzle = Puzzle.new([5, 0], [2, 3])
  puzzle.set(0, 0, :known(2))
  puzzle.set(0, 1, :known(3))
  expect obvious_conflict(puzzle) is none
}

test "sums that don't fit in an Int are reported exactly" {
  most = Int.max_value()
  expect obvious_conflict(Puzzle.new([most, most, most], [most]))?.gap == 2 * i128(most)
}
