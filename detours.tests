import ./grid { Grid, table_in }
import ./puzzle { Puzzle }

// Rows 1 to 3 have filled column 0, which is line 5, and row 0 can't use any other column.
fn crowded(corner_limit: u8) -> Draft {
  var puzzle = Puzzle.new([3, 1, 1, 1], [3, 3])
  puzzle.set(0, 0, :at_most(corner_limit))
  puzzle.set(0, 1, :known(0))
  var draft = Draft.new(Grid.new(puzzle))
  for row in 1..=3 { draft.shift([row, 5]) }
  draft
}

test "detours carry what a chain's narrow cell can't" {
  var draft = crowded(9)
  shift_with_detours(edit draft, [0, 5, 1, 6])
  expect table_in(draft.values) == [[3, 0], [0, 1], [0, 1], [0, 1]]
}

test "detours keep to the bounds of the cells that they share with the chain" {
  var draft = crowded(2)
  shift_with_detours(edit draft, [0, 5, 1, 6])
  expect table_in(draft.values) == [[2, 0], [0, 1], [0, 1], [1, 0]]
}

test "detours leave a held cell alone" {
  var draft = crowded(9)
  draft.hold(2, 1)
  shift_with_detours(edit draft, [0, 5, 1, 6])
  expect table_in(draft.values) == [[2, 0], [0, 1], [1, 0], [0, 1]]
}
