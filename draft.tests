fn sample() -> Draft {
  var puzzle = Puzzle.new([9, 6], [8, 7])
  puzzle.set(0, 0, :between(2, 6))
  puzzle.set(1, 1, :known(3))
  Draft.new(puzzle)
}

test "a draft starts at the lower bounds, and only links free cells" {
  draft = sample()
  expect draft.values == [[2, 0], [0, 3]]
  expect draft.surplus == [7, 3, -6, -4]
  expect draft.links == [[2, 3], [2], [0, 1], [0]]
}

test "a shift stops at a bound, or at what a line has or is owed" {
  var draft = sample()
  draft.shift([0, 2])
  expect draft.values == [[6, 0], [0, 3]] and draft.surplus == [3, 3, -2, -4]
  draft.shift([1, 2])
  expect draft.values == [[6, 0], [2, 3]] and draft.surplus == [3, 1, 0, -4]
  draft.shift([1, 2, 0, 3])
  expect draft.values == [[5, 1], [3, 3]] and draft.surplus == [3, 0, 0, -3]
}
