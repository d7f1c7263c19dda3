import margins { Clue, Conflict, ForcedCell, Puzzle, Range }
import random
import ./model { small_problem, solvable }

test "a cell is forced by totals that its own row and column don't show" {
  // The two-by-two corners can each move freely, but the cell that joins them can't.
  var puzzle = Puzzle.new([9, 4, 5, 5], [5, 5, 7, 6])
  for row in 0..4 {
    for column in 0..4 {
      if row / 2 != column / 2 and (row, column) != (0, 2) { puzzle.set(row, column, :known(0)) }
    }
  }

  solution = margins.solve(puzzle)
  expect solution.forced == [ForcedCell { row: 0, column: 2, value: 3 }]
  expect "{solution.ranges[0]}" == "[1 to 5, 1 to 5, 3, 0]"
}

test "a table with no filling has no ranges" {
  expect margins.solve(Puzzle.new([1], [2])) fails Conflict { gap: 1, .. }
}

test "a range can span every Int from 0 up" {
  most = Int.max_value()
  all = Range { low: 0, high: most }
  expect margins.solve(Puzzle.new([most, most], [most, most])).ranges == [[all, all], [all, all]]
}

fn is_given(clue: Clue) -> Bool {
  match clue {
    :known(_) => true
    :at_most(most) => most == 0
    :between(least, most) => least == most
    :unknown | :at_least(_) => false
  }
}

test "ranges and forced cells agree with a list of every filling" (seed: u32) {
  var rng = random.new(seed)
  for _ in 0..10 {
    problem = small_problem(edit rng)
    fillings = problem.all_fillings()
    if fillings.is_empty() { continue }

    solution = margins.solve(problem.puzzle())
    expect fillings.has(solution.filling)
    var forced = List<ForcedCell>()
    for row, clues in problem.clues {
      for column, clue in clues {
        values = fillings.map(table => table[row][column]).sorted()
        range = Range { low: values[0], high: values[values.size - 1] }
        expect solution.ranges[row][column] == range
        if range.low == range.high and not is_given(clue) {
          forced.push(ForcedCell { row, column, value: range.low })
        }
      }
    }

    expect solution.forced == forced
  }
}

test "with no clues, the ranges are the Fréchet bounds" (seed: u32) {
  var rng = random.new(seed)
  problem = solvable(edit rng, 1 + rng.below(8), 1 + rng.below(8), each(3, 1 << 55))
  ranges = margins.solve(Puzzle.new(problem.row_totals, problem.column_totals)).ranges
  for row, row_total in problem.row_totals {
    for column, column_total in problem.column_totals {
      low = max(0, row_total + column_total - problem.row_totals.sum())
      expect ranges[row][column] == Range { low, high: min(row_total, column_total) }
    }
  }
}
