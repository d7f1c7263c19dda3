import margins { Clue, Conflict, ForcedCell, Puzzle, Range }
import random
import ./kit/model { small_problem, solvable }

test "a cell is forced by totals that its own row and column don't show" {
  // The two-by-two corners can each move freely, but the cell that joins them can't.
  var puzzle = Puzzle.new([9, 4, 5, 5], [5, 5, 7, 6])
  for row in 0..4 {
    for column in 0..4 {
      if row / 2 != column / 2 and (row, column) != (0, 2) { puzzle.set(row, column, :known(0)) }
    }
  }

  solution = margins.solve(puzzle)
  expect solution.forced == [ForcedCell { row: 0, column: 2, value: 3 }]
  expect "{solution.ranges[0]}" == "[1 to 5, 1 to 5, 3, 0]"
}

test "a long table is forced everywhere but in the two rows that can trade" {
  var puzzle = Puzzle.new(List.filled(40, 1), [39, 1])
  for row in 2..40 { puzzle.set(row, 1, :known(0)) }
  solution = margins.solve(puzzle)
  expect "{solution.ranges[..2]}" == "[[0 to 1, 0 to 1], [0 to 1, 0 to 1]]"
  expect solution.forced
    == List.filled_by(38, at => ForcedCell { row: at + 2, column: 0, value: 1 })
  expect margins.fillings(puzzle).count() == 2
}

test "a table with no filling has no ranges" {
  expect margins.solve(Puzzle.new([1], [2])) fails Conflict { gap: 1, .. }
}

test "a range can span every Int from 0 up" {
  most = Int.max_value()
  all = Range { low: 0, high: most }
  expect margins.solve(Puzzle.new([most, most], [most, most])).ranges == [[all, all], [all, all]]
}

fn is_given(clue: Clue) -> Bool {
  match clue {
    :known(_) => true
    :at_most(most) => most == 0
    :between(least, most) => least == most
    :at_least(least) => least == Int.max_value()
    :rounded(figure, step) => step == 1 or (figure == 0 and step == 2)
    :unknown => false
  }
}

test "a cell whose clue allows one Int counts as given, and any other can be forced" {
  most = Int.max_value()
  (clue, value) = each(
    (Clue.between(3, 3), 3),
    (Clue.between(3, 4), 3),
    (Clue.at_most(0), 0),
    (Clue.rounded(7, 1), 7),
    (Clue.rounded(6, 2), 6),
    (Clue.at_least(most), most),
    (Clue.at_least(most - 1), most),
  )

  var puzzle = Puzzle.new([value], [value])
  puzzle.set(0, 0, clue)
  expect margins.solve(puzzle).forced.is_empty() == is_given(clue)
}

test "the README's example gives the answers that it shows" {
  var puzzle = Puzzle.new([10, 6], [7, 5, 4])
  puzzle.set(0, 0, :known(4))
  puzzle.set(1, 1, :at_most(2))
  solution = margins.solve(puzzle)
  expect solution.filling == [[4, 5, 1], [3, 0, 3]]
  expect "{solution.ranges}" == "[[4, 3 to 5, 1 to 3], [3, 0 to 2, 1 to 3]]"
  expect solution.forced == [ForcedCell { row: 1, column: 0, value: 3 }]
  expect margins.fillings(puzzle).count() == 3
}

test "the same puzzle always gives the same filling" (seed: u32) {
  var rng = random.new(seed)
  problem = solvable(edit rng, rng.below(8), rng.below(8), 9)
  expect margins.solve(problem.puzzle()).filling == margins.fill(problem.puzzle())
}

test "ranges and forced cells agree with a list of every filling" (seed: u32) {
  var rng = random.new(seed)
  for _ in 0..10 {
    problem = small_problem(edit rng)
    fillings = problem.all_fillings()
    if fillings.is_empty() { continue }

    solution = margins.solve(problem.puzzle())
    expect fillings.has(solution.filling)
    var forced = List<ForcedCell>()
    for row, clues in problem.clues {
      for column, clue in clues {
        values = fillings.map(table => table[row][column]).sorted()
        range = Range { low: values[0], high: values[values.size - 1] }
        expect solution.ranges[row][column] == range
        if range.low == range.high and not is_given(clue) {
          forced.push(ForcedCell { row, column, value: range.low })
        }
      }
    }

    expect solution.forced == forced
  }
}

test "with no clues, the ranges are the Fréchet bounds" (seed: u32) {
  var rng = random.new(seed)
  problem = solvable(edit rng, 1 + rng.below(8), 1 + rng.below(8), each(3, 1 << 55))
  ranges = margins.solve(Puzzle.new(problem.row_totals, problem.column_totals)).ranges
  for row, row_total in problem.row_totals {
    for column, column_total in problem.column_totals {
      low = max(0, row_total + column_total - problem.row_totals.sum())
      expect ranges[row][column] == Range { low, high: min(row_total, column_total) }
    }
  }
}

test "a larger table's ranges have just the values that a cell can be given" (seed: u32) {
  var rng = random.new(seed)
  (height, width) = each((7, 7), (40, 2), (3, 50))
  puzzle = solvable(edit rng, height, width, each(2, 1000)).puzzle()
  ranges = margins.solve(puzzle).ranges
  for _ in 0..3 {
    (row, column) = (rng.below(height), rng.below(width))
    range = ranges[row][column]
    for value in [range.low - 1, range.low, range.high, range.high + 1] {
      expect (margins.fill_with(puzzle, row, column, value) is not none) == range.has(value)
    }
  }
}
