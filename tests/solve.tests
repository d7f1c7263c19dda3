import margins { Clue, Conflict, ForcedCell, Puzzle, Range }
import random
import ./kit/draws { small_exact, solvable, true_table }
import ./kit/model { column_sums, is_given, row_sums }

test "a cell is forced by totals that its own row and column don't show" {
  // The two-by-two corners can each move freely, but the cell that joins them can't.
  var puzzle = Puzzle.new([9, 4, 5, 5], [5, 5, 7, 6])
  for row in 0..4 {
    for column in 0..4 {
      if row / 2 != column / 2 and (row, column) != (0, 2) { puzzle.set(row, column, :known(0)) }
    }
  }

  solution = margins.solve(puzzle)
  expect solution.forced == [ForcedCell { row: 0, column: 2, value: 3 }]
  expect "{solution.ranges[0]}" == "[1 to 5, 1 to 5, 3, 0]"
}

test "a long table is forced everywhere but in the two rows that can trade" {
  var puzzle = Puzzle.new(List.filled(40, 1), [39, 1])
  for row in 2..40 { puzzle.set(row, 1, :known(0)) }
  solution = margins.solve(puzzle)
  expect "{solution.ranges[..2]}" == "[[0 to 1, 0 to 1], [0 to 1, 0 to 1]]"
  expect solution.forced
    == List.filled_by(38, at => ForcedCell { row: at + 2, column: 0, value: 1 })
  expect margins.fillings(puzzle).count() == 2
}

test "a table with no filling has no ranges" {
  expect margins.solve(Puzzle.new([1], [2])) fails Conflict { gap: 1, .. }
}

test "a range can span every Int from 0 up" {
  most = Int.max_value()
  all = Range { low: 0, high: most }
  expect margins.solve(Puzzle.new([most, most], [most, most])).ranges == [[all, all], [all, all]]
}

test "a cell whose clue allows one Int counts as given, and any other can be forced" {
  most = Int.max_value()
  (clue, value, is_forced) = each(
    (Clue.between(3, 3), 3, false),
    (Clue.between(3, 4), 3, true),
    (Clue.at_most(0), 0, false),
    (Clue.rounded(7, 1), 7, false),
    (Clue.rounded(6, 2), 6, true),
    (Clue.at_least(most), most, false),
    (Clue.at_least(most - 1), most, true),
  )

  var puzzle = Puzzle.new([value], [value])
  puzzle.set(0, 0, clue)
  expect margins.solve(puzzle).forced.is_empty() == not is_forced
}

test "the README's example gives the answers that it shows" {
  var puzzle = Puzzle.new([10, 6], [7, 5, 4])
  puzzle.set(0, 0, :known(4))
  puzzle.set(1, 1, :at_most(2))
  solution = margins.solve(puzzle)
  expect solution.filling == [[4, 5, 1], [3, 0, 3]]
  expect "{solution.ranges}" == "[[4, 3 to 5, 1 to 3], [3, 0 to 2, 1 to 3]]"
  expect solution.forced == [ForcedCell { row: 1, column: 0, value: 3 }]
  expect margins.fillings(puzzle).count() == 3
}

test "the same puzzle always gives the same filling" (seed: u32) {
  var rng = random.new(seed)
  published = solvable(edit rng, rng.below(8), rng.below(8), 9)
  expect margins.solve(published.puzzle()).filling == margins.fill(published.puzzle())
}

test "ranges and forced cells agree with a list of every filling" (seed: u32) {
  var rng = random.new(seed)
  for _ in 0..10 {
    published = small_exact(edit rng)
    fillings = published.fillings()
    if fillings.is_empty() { continue }

    solution = margins.solve(published.puzzle())
    expect fillings.has(solution.filling)
    var forced = List<ForcedCell>()
    for row, clues in published.cells {
      for column, clue in clues {
        values = fillings.map(table => table[row][column]).sorted()
        range = Range { low: values[0], high: values[values.size - 1] }
        expect solution.ranges[row][column] == range
        if range.low == range.high and not is_given(clue) {
          forced.push(ForcedCell { row, column, value: range.low })
        }
      }
    }

    expect solution.forced == forced
  }
}

test "with no clues, the ranges are the Fréchet bounds" (seed: u32) {
  var rng = random.new(seed)
  table = true_table(edit rng, 1 + rng.below(8), 1 + rng.below(8), each(3, 1 << 55))
  (row_totals, column_totals) = (row_sums(table), column_sums(table, table[0].size))
  ranges = margins.solve(Puzzle.new(row_totals, column_totals)).ranges
  for row, row_total in row_totals {
    for column, column_total in column_totals {
      low = max(0, row_total + column_total - row_totals.sum())
      expect ranges[row][column] == Range { low, high: min(row_total, column_total) }
    }
  }
}

test "a larger table's ranges have just the values that a cell can be given" (seed: u32) {
  var rng = random.new(seed)
  (height, width) = each((7, 7), (40, 2), (3, 50))
  puzzle = solvable(edit rng, height, width, each(2, 1000)).puzzle()
  ranges = margins.solve(puzzle).ranges
  for _ in 0..3 {
    (row, column) = (rng.below(height), rng.below(width))
    range = ranges[row][column]
    for value in [range.low - 1, range.low, range.high, range.high + 1] {
      expect (margins.fill_with(puzzle, row, column, value) is not none) == range.has(value)
    }
  }
}
