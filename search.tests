import ./grid { Grid }
import ./puzzle { Puzzle }

// Rows 0 and 1 can only use the column of the same number, which are lines 3 and 4.
fn diagonal(row_totals: [Int], column_totals: [Int]) -> Draft {
  var puzzle = Puzzle.new(row_totals, column_totals)
  puzzle.set(0, 1, :known(0))
  puzzle.set(1, 0, :known(0))
  Draft.new(Grid.new(puzzle))
}

test "a chain may end at a line that's owed, other than the one that was asked for" {
  expect find_chain(diagonal([1, 1], [1, 1]), 0, 4) == :chain([0, 3])
}

test "a search that runs out returns the lines that it reached" {
  expect find_chain(diagonal([1, 0], [0, 1]), 0, 4)
    == :cut_off(Region { direction: :outward, has_line: [true, false, false, true, false, false] })
}
