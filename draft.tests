import ./puzzle { Puzzle }

fn sample() -> Draft {
  var puzzle = Puzzle.new([9, 6], [8, 7])
  puzzle.set(0, 0, :between(2, 6))
  puzzle.set(1, 1, :known(3))
  Draft.new(Grid.new(puzzle))
}

test "a draft starts at the lower bounds, and only links free cells" {
  draft = sample()
  expect draft.values == [[2, 0, -9], [0, 3, -6], [-8, -7, 0]]
  expect draft.surplus == [7, 3, 15, -6, -4, -15]
  expect draft.links == [[3, 4], [3], [5], [0, 1], [0], [2]]
}

test "a shift stops at a bound, or at what a line has or is owed" {
  var draft = sample()
  draft.shift([0, 3])
  expect draft.values[..2] == [[6, 0, -9], [0, 3, -6]] and draft.surplus == [3, 3, 15, -2, -4, -15]
  draft.shift([1, 3])
  expect draft.values[..2] == [[6, 0, -9], [2, 3, -6]] and draft.surplus == [3, 1, 15, 0, -4, -15]
  draft.shift([1, 3, 0, 4])
  expect draft.values[..2] == [[5, 1, -9], [3, 3, -6]] and draft.surplus == [3, 0, 15, 0, -3, -15]
}
