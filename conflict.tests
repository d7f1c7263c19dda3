test "a conflict counts the bounds of the cells that its rows and columns don't share" {
  var puzzle = Puzzle.new([10, 4], [6, 8])
  puzzle.set(0, 1, :at_most(4))
  puzzle.set(1, 0, :at_least(1))
  first: List<Bool> = [true, false, true, false]
  second: List<Bool> = [false, true, false, true]
  expect conflict_in(puzzle, Comparison { larger: :rows, has_line: first })?.gap == 1
  expect conflict_in(puzzle, Comparison { larger: :columns, has_line: second })?.gap == 1
  expect conflict_in(puzzle, Comparison { larger: :columns, has_line: first }) is none
}
