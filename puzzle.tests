test "a negative total is refused, and named" {
  expect Puzzle.new([1, -1], [0]) fails :negative_row_total(1)
  expect Puzzle.new([1], [2, 0, -1]) fails :negative_column_total(2)
}

test "each clue replaces the bounds of just its cell" {
  (clue, low, high) = each(
    (Clue.unknown, 0, largest),
    (Clue.known(4), 4, 4),
    (Clue.at_least(2), 2, largest),
    (Clue.at_most(7), 0, 7),
    (Clue.between(2, 7), 2, 7),
    (Clue.rounded(20, 10), 15, 24),
    (Clue.rounded(0, 10), 0, 4),
    (Clue.rounded(10, 5), 8, 12),
    (Clue.rounded(7, 1), 7, 7),
    (Clue.rounded(largest, 7), largest - 3, largest),
    (Clue.rounded(largest, largest), largest / 2 + 1, largest),
  )

  var puzzle = Puzzle.new([5, 5], [4, 6])
  puzzle.set(1, 0, :known(3))
  puzzle.set(1, 0, clue)
  open = Range { low: 0, high: largest }
  expect puzzle.bounds == [[open, open], [Range { low, high }, open]]
}

test "a clue that's refused changes nothing" {
  var puzzle = Puzzle.new([5, 5], [10])
  before = puzzle
  expect puzzle.set(2, 0, :known(1)) fails :no_such_cell(2, 0)
  expect puzzle.set(0, 1, :known(1)) fails :no_such_cell(0, 1)
  expect puzzle.set(-1, 0, :known(1)) fails :no_such_cell(-1, 0)
  expect puzzle.set(1, 0, :known(-1)) fails :negative_clue(1, 0)
  expect puzzle.set(1, 0, :at_most(-1)) fails :negative_clue(1, 0)
  expect puzzle.set(1, 0, :between(-1, 3)) fails :negative_clue(1, 0)
  expect puzzle.set(1, 0, :between(3, 2)) fails :reversed_bounds(1, 0)
  expect puzzle.set(1, 0, :rounded(12, 5)) fails :not_a_multiple(1, 0)
  expect puzzle.set(1, 0, :rounded(10, 0)) fails :step_below_one(1, 0)
  expect puzzle.set(1, 0, :rounded(10, -5)) fails :step_below_one(1, 0)
  expect puzzle.set(1, 0, :rounded(-5, 5)) fails :negative_clue(1, 0)
  expect puzzle == before
}

test "a clue with several faults is refused for its cell first, and then for its sign" {
  var puzzle = Puzzle.new([5], [5])
  expect puzzle.set(0, -1, :known(-1)) fails :no_such_cell(0, -1)
  expect puzzle.set(0, 0, :between(3, -1)) fails :negative_clue(0, 0)
  expect puzzle.set(1, 0, :rounded(12, 5)) fails :no_such_cell(1, 0)
  expect puzzle.set(0, 0, :rounded(-3, each(0, 5))) fails :negative_clue(0, 0)
}

test "a total's clue takes the place of its earlier one" {
  var puzzle = Puzzle.new([5, 5], [4, 6])
  puzzle.set_total(:row(1), :rounded(10, 5))
  puzzle.set_total(:column(0), :unknown)
  expect puzzle.row_clues == [:known(5), :rounded(10, 5)] and puzzle.row_totals == [5, 8]
  expect puzzle.column_clues == [:unknown, :known(6)] and puzzle.column_totals == [0, 6]
}

test "a total's clue that's refused names the total, and changes nothing" {
  var puzzle = Puzzle.new([5, 5], [10])
  before = puzzle
  total = each(Total.row(1), Total.column(0))
  (clue, fault) = each(
    (Clue.rounded(12, 5), Fault.not_a_multiple),
    (Clue.rounded(10, 0), Fault.step_below_one),
    (Clue.rounded(-5, 5), Fault.negative),
    (Clue.between(6, 4), Fault.reversed),
  )

  expect refusal(edit puzzle, total, clue) == :bad_total_clue(total, fault)
  expect puzzle.set_total(:row(2), each(clue, :unknown)) fails :no_such_total(:row(2))
  expect puzzle.set_total(:column(-1), clue) fails :no_such_total(:column(-1))
  expect puzzle == before
}

test "the grand total stays missing if its clue is refused" {
  (clue, expected) = each(
    (Clue.rounded(12, 5), "the figure for the grand total isn't a multiple of its step"),
    (Clue.between(6, 4), "the bounds for the grand total are reversed"),
    (Clue.known(-1), "the clue for the grand total is negative"),
  )

  var puzzle = Puzzle.of_size(2, 2)
  expect refusal(edit puzzle, :grand, clue) is some(error) and message(error) == expected
  expect puzzle.clue_for(:grand) == Clue.unknown
}

fn refusal(edit puzzle: Puzzle, total: Total, clue: Clue) -> InputError? {
  puzzle.set_total(total, clue) catch error { return error }
  none
}

expect "{Range { low: 2, high: 5 }}, {Range { low: 3, high: 3 }}" == "2 to 5, 3"

fn message(error: InputError) -> Text { "{error}" }

test message {
  :negative_row_total(1)    => "the total of row 1 is negative"
  :negative_column_total(2) => "the total of column 2 is negative"
  :no_such_cell(2, 0)       => "there's no cell at row 2, column 0"
  :negative_clue(1, 3)      => "the clue for row 1, column 3 is negative"
  :reversed_bounds(0, 4)    => "the bounds for row 0, column 4 are reversed"
  :step_below_one(1, 0)     => "the step for row 1, column 0 is below 1"
  :not_a_multiple(1, 0)     => "the figure for row 1, column 0 isn't a multiple of its step"
}

fn total_message(fault: Fault) -> Text { message(:bad_total_clue(:column(1), fault)) }

test total_message {
  :negative       => "the clue for the total of column 1 is negative"
  :reversed       => "the bounds for the total of column 1 are reversed"
  :step_below_one => "the step for the total of column 1 is below 1"
  :not_a_multiple => "the figure for the total of column 1 isn't a multiple of its step"
}

expect message(:no_such_total(:row(2))) == "the total of row 2 doesn't exist"
