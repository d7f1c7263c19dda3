import ./balance { balanced_draft, push }
import ./puzzle { Puzzle }

test "the search that finds one cell stuck sets apart the others that are stuck with it" {
  // Row 0 needs a 1 in every cell. Rows 1 and 2 can swap theirs.
  var puzzle = Puzzle.new([2, 1, 1], [2, 2])
  for row in 0..3 {
    for column in 0..2 { puzzle.set(row, column, :at_most(1)) }
  }

  var draft = balanced_draft(puzzle), groups = Groups.new(Grid.new(puzzle))
  draft.hold(0, 0)
  region = push(edit draft, 0, 0, 0) else panic("the cell can't leave its upper bound")
  groups.split(0, 0, region, proof_only(draft))
  for row in 0..3 {
    for column_line in 4..6 { expect groups.are_apart(row, column_line) == (row == 0) }
  }
}
