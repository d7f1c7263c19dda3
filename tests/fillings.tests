import margins { Conflict, Puzzle, Table }
import random
import ./kit/draws { small_exact, solvable }

test "fillings come in dictionary order, and then stay finished" {
  var fillings = margins.fillings(Puzzle.new([2, 2], [2, 2]))
  expect fillings.next() == [[0, 2], [2, 0]]
  expect fillings.next() == [[1, 1], [1, 1]]
  expect fillings.next() == [[2, 0], [0, 2]]
  expect fillings.next() is none
  expect fillings.next() is none
}

test "an iterator and its copy carry on with the puzzle as it was" {
  var puzzle = Puzzle.new([2, 2], [2, 2])
  var fillings = margins.fillings(puzzle)
  expect fillings.next() == [[0, 2], [2, 0]]
  twin = copy fillings
  puzzle.set(0, 0, :known(2))
  expect (take fillings).list() == [[[1, 1], [1, 1]], [[2, 0], [0, 2]]]
  expect (take twin).list() == [[[1, 1], [1, 1]], [[2, 0], [0, 2]]]
  expect margins.fillings(puzzle).list() == [[[2, 0], [0, 2]]]
}

test "there are as many semi-magic squares as the published counts say" {
  // These are from OEIS A000142, A000681 and A001500.
  (size, total, count) = each((5, 1, 120), (4, 2, 282), (4, 3, 2008))
  totals = List.filled(size, total)
  expect margins.fillings(Puzzle.new(totals, totals)).count() == count
}

test "a table with no cells has one filling" {
  expect margins.fillings(Puzzle.new([], [])).list() == [[]]
}

test "the first few of a vast number of fillings come at once" {
  most = Int.max_value()
  fillings = margins.fillings(Puzzle.new([most, most], [most, most]))
  expect fillings.get(2) == [[2, most - 2], [most - 2, 2]]
}

test "a table with no filling is reported, whatever is asked of it" {
  puzzle = Puzzle.new([1], [2])
  expect margins.fillings(puzzle) fails Conflict { gap: 1, .. }
  expect margins.fill_with(puzzle, 0, 0, -1) fails Conflict { gap: 1, .. }
}

test "every filling is listed, and none twice" (seed: u32) {
  var rng = random.new(seed)
  for _ in 0..10 {
    published = small_exact(edit rng)
    expected = published.fillings()
    if not expected.is_empty() {
      expect margins.fillings(published.puzzle()).list() == expected
    }
  }
}

test "the first fillings of a larger table are valid, and each is later than the last" (seed: u32) {
  var rng = random.new(seed)
  published = solvable(edit rng, 1 + rng.below(8), 1 + rng.below(8), each(1, 1 << 55))
  var fillings = margins.fillings(published.puzzle())
  var last: Table = []
  for _ in 0..20 {
    table = fillings.next() else break
    expect published.is_filled_by(table) and last < table
    last = table
  }

  expect not last.is_empty()
}

test "a cell can be given just the values in its range" (seed: u32) {
  var rng = random.new(seed)
  published = solvable(edit rng, 1 + rng.below(6), 1 + rng.below(6), each(3, 1 << 55))
  puzzle = published.puzzle()
  for row, ranges in margins.solve(puzzle).ranges {
    for column, range in ranges {
      expect margins.fill_with(puzzle, row, column, range.low - 1) is none
      expect margins.fill_with(puzzle, row, column, range.high + 1) is none
      for value in [range.low, (range.low + range.high) / 2, range.high] {
        expect margins.fill_with(puzzle, row, column, value) is some(table)
          and published.is_filled_by(table)
          and table[row][column] == value
      }
    }
  }
}
