import ./diagnosis { balanced_draft }
import ./pushes { push }
import ./puzzle { Puzzle }

test "a cell's estimate starts from its bounds, its row's total and its column's" {
  var puzzle = Puzzle.new([9, 6], [8, 7])
  puzzle.set(0, 0, :at_most(6))
  spans = Estimates.new(balanced_draft(puzzle)).spans
  expect spans[0][..2] == [Span { low: 2, high: 6 }, Span { low: 3, high: 7 }]
  expect spans[1][..2] == [Span { low: 2, high: 6 }, Span { low: 0, high: 4 }]
}

test "the search that finds one cell stuck fixes the others that are stuck with it" {
  // Rows 2 and 3 need all of columns 2 and 3, so rows 0 and 1 get none.
  var puzzle = Puzzle.new([1, 1, 1, 1], [1, 1, 1, 1])
  for row in 2..4 {
    for column in 0..2 { puzzle.set(row, column, :known(0)) }
  }

  var draft = balanced_draft(puzzle), estimates = Estimates.new(draft)
  expect estimates.spans[1][3] == Span { low: 0, high: 1 }
  draft.hold(0, 2)
  region = push(edit draft, 0, 2, 1) else panic("the cell can't leave its lower bound")
  estimates.narrow_border(region, 0, draft)
  for row in 0..4 {
    for column in 0..4 {
      expect estimates.spans[row][column].is_single() == (row / 2 != column / 2)
    }
  }
}
