// Checks the answers for totals that are rounded, bounded or missing.

import margins { Clue, Conflict, ForcedCell, ForcedTotal, Puzzle, Solution, SumRange, Table, Total }
import random
import ./kit/draws { clue_for, publish, small_published, true_table }
import ./kit/model { Published, grand_sum, is_given, round, sum_of }

test "the fillings are those that keep every total within its clue, in dictionary order" (
  seed: u32,
) {
  var rng = random.new(seed)
  for _ in 0..5 {
    published = small_published(edit rng)
    expected = published.fillings()
    if expected.is_empty() {
      expect margins.fillings(published.puzzle()) fails Conflict { .. }
      continue
    }

    expect expected.has(margins.fill(published.puzzle()))
    fillings = margins.fillings(published.puzzle())
    if published.unlimited_cells().is_empty() {
      expect fillings.list() == expected
    } else {
      expect fillings.first() == expected[0]
    }
  }
}

test "a missing total never passes the largest Int" {
  most = Int.max_value()
  var puzzle = Puzzle.of_size(1, 2)
  puzzle.set(0, 0, :at_least(most - 1))
  expect margins.fillings(puzzle).list() == [[[most - 1, 0]], [[most - 1, 1]], [[most, 0]]]
}

fn smallest_sum(tables: [Table]) -> Int? { tables.map(table => grand_sum(table)).min() }

test "the one filling has the smallest grand total, also when a cell is chosen" (seed: u32) {
  var rng = random.new(seed)
  for _ in 0..5 {
    published = small_published(edit rng)
    (puzzle, fillings) = (published.puzzle(), published.fillings())
    if fillings.is_empty() { continue }

    expect grand_sum(margins.fill(puzzle)) == smallest_sum(fillings)
    expect margins.solve(puzzle).filling == margins.fill(puzzle)
    for row, values in fillings[rng.below(fillings.size)] {
      for column, value in values {
        table = margins.fill_with(puzzle, row, column, value) else panic("a filling has that value")
        expect published.is_filled_by(table) and table[row][column] == value
        expect grand_sum(table)
          == smallest_sum(fillings.filter(other => other[row][column] == value))
      }
    }
  }
}

fn fives(figure: Int) -> Clue { :rounded(figure, 5) }

fn forced_totals(solution: Solution) -> List<(Total, i128)> {
  solution.forced_totals.map(forced => (forced.total, i128(forced.value)))
}

test "totals that are rounded to fives narrow each other's ranges" {
  var puzzle = Published.new([fives(10), fives(20)], [fives(10), fives(15)], fives(25)).puzzle()
  puzzle.set(0, 1, fives(5))
  solution = margins.solve(puzzle)
  expect "{solution.ranges}" == "[[1 to 6, 3 to 7], [4 to 11, 7 to 14]]"
  expect "{solution.totals.rows}" == "[8 to 9, 18 to 19]"
  expect "{solution.totals.columns}" == "[9 to 12, 14 to 17]"
  expect "{solution.totals.grand}" == "26 to 27"
  expect solution.forced.is_empty() and solution.forced_totals.is_empty()
  expect grand_sum(solution.filling) == 26
  fillings = margins.fillings(puzzle).list()
  expect fillings.size == 50
  expect fillings[..3] == [[[1, 7], [8, 10]], [[1, 7], [9, 9]], [[1, 7], [9, 10]]]
}

test "rounded totals can force every cell and every total" {
  puzzle = Published.new(List.filled(4, fives(5)), [:unknown], fives(10)).puzzle()
  expect margins.fillings(puzzle).list() == [[[3], [3], [3], [3]]]
  solution = margins.solve(puzzle)
  expect solution.forced == List.filled_by(4, row => ForcedCell { row, column: 0, value: 3 })
  expect forced_totals(solution)
    == [(:row(0), 3), (:row(1), 3), (:row(2), 3), (:row(3), 3), (:column(0), 12), (:grand, 12)]
}

test "a missing total is forced by the exact ones" {
  var puzzle = Puzzle.new([10, 6], [7, 5, 0])
  puzzle.set_total(:column(2), :unknown)
  puzzle.set(0, 0, :known(4))
  puzzle.set(1, 1, :at_most(2))
  solution = margins.solve(puzzle)
  expect "{solution.ranges}" == "[[4, 3 to 5, 1 to 3], [3, 0 to 2, 1 to 3]]"
  expect solution.forced == [ForcedCell { row: 1, column: 0, value: 3 }]
  expect forced_totals(solution) == [(:column(2), 4), (:grand, 16)]
}

test "a table with no rows has every total forced to 0" {
  puzzle = Published.new([], [fives(0), :unknown]).puzzle()
  expect margins.fillings(puzzle).list() == [[]]
  expect forced_totals(margins.solve(puzzle)) == [(:column(0), 0), (:column(1), 0), (:grand, 0)]
}

test "the grand total can be forced beyond the largest Int" {
  most = Int.max_value()
  solution = margins.solve(Puzzle.new([most, most], [most, most]))
  expect forced_totals(solution) == [(:grand, 18446744073709551614)]
  expect solution.ranges.all(in_row => in_row.all(range => "{range}" == "0 to 9223372036854775807"))
}

fn range_of(solution: Solution, total: Total) -> SumRange {
  range = match total {
    :row(row) => solution.totals.rows[row]
    :column(column) => solution.totals.columns[column]
    :grand => return solution.totals.grand
  }

  SumRange { low: range.low, high: range.high, is_unlimited: range.is_unlimited }
}

fn has_cell(total: Total, row: Int, column: Int) -> Bool {
  total == :row(row) or total == :column(column) or total is :grand
}

test "ranges and forced totals agree with a list of every filling" (seed: u32) {
  var rng = random.new(seed)
  for _ in 0..5 {
    published = small_published(edit rng)
    (fillings, unlimited) = (published.fillings(), published.unlimited_cells())
    if fillings.is_empty() { continue }

    solution = margins.solve(published.puzzle())
    for row, ranges in solution.ranges {
      for column, range in ranges {
        values = fillings.map(table => table[row][column])
        expect range.low == values.min()
        expect range.is_unlimited == unlimited.has((row, column))
        if not range.is_unlimited { expect range.high == values.max() }
      }
    }

    var forced = List<ForcedTotal>()
    for (total, clue) in published.totals() {
      (range, sums) = (range_of(solution, total), fillings.map(table => sum_of(table, total)))
      expect Int(range.low) == sums.min()
      expect range.is_unlimited == unlimited.any(((row, column)) => has_cell(total, row, column))
      if not range.is_unlimited { expect Int(range.high) == sums.max() }

      if sums.min() == sums.max() and not is_given(clue) {
        forced.push(ForcedTotal { total, value: sums[0] })
      }
    }

    expect solution.forced_totals == forced
  }
}

test "a true table that's rounded or hidden has no conflict, and lies within its ranges" (
  seed: u32,
) {
  var rng = random.new(seed)
  (width, largest_cell) = (rng.below(8), each(20, 1 << 55))
  table = true_table(edit rng, rng.below(8), width, largest_cell)
  published = publish(table, width, value => {
    step = 1 + rng.below(largest_cell)
    if rng.below(3) == 0 { :unknown } else { :rounded(round(value, step), step) }
  })

  solution = margins.solve(published.puzzle())
  for (total, _) in published.totals() {
    expect range_of(solution, total).has(sum_of(table, total))
  }

  for row, values in table {
    for column, value in values { expect solution.ranges[row][column].has(value) }
  }
}

test "a total of a larger table can be given either end of its range" (seed: u32) {
  var rng = random.new(seed)
  width = rng.below(7)
  published = publish(
    true_table(edit rng, rng.below(7), width, 20),
    width,
    value => clue_for(edit rng, value, 9),
  )
  solution = margins.solve(published.puzzle())
  for (total, _) in published.totals() {
    range = range_of(solution, total)
    for end in [range.low, min(range.high, Int.max_value())] {
      var puzzle = published.puzzle()
      puzzle.set_total(total, :known(Int(end)))
      table = margins.fill(puzzle)
      expect published.is_filled_by(table) and sum_of(table, total) == end
    }
  }
}

test "a range with no upper limit says so, until the grand total gives it one" {
  var puzzle = Puzzle.of_size(2, 2)
  puzzle.set_total(:row(0), :known(5))
  puzzle.set_total(:column(0), :known(3))
  solution = margins.solve(puzzle)
  expect "{solution.ranges}" == "[[0 to 3, 2 to 5], [0 to 3, 0 or more]]"
  expect "{solution.totals.rows} {solution.totals.columns}" == "[5, 0 or more] [3, 2 or more]"
  expect "{solution.totals.grand}" == "5 or more"
  expect solution.ranges[1][1].high == Int.max_value() - 2
  expect solution.totals.grand.high == i128(Int.max_value()) + 3
  expect solution.filling == [[3, 2], [0, 0]]
  expect margins.fill_with(puzzle, 0, 0, 1) == [[1, 4], [2, 0]]
  var fillings = margins.fillings(puzzle)
  expect fillings.next() == [[0, 5], [3, 0]]
  expect fillings.next() == [[0, 5], [3, 1]]

  puzzle.set_total(:grand, :at_most(6))
  expect margins.fillings(puzzle).list() == [[[2, 3], [1, 0]], [[3, 2], [0, 0]], [[3, 2], [0, 1]]]
}

test "a grand total's lower end is met with no more than it needs, also when a cell is chosen" {
  puzzle = Published.new([:known(5), :unknown], [:known(3), :unknown], :at_least(7)).puzzle()
  expect margins.fill(puzzle) == [[3, 2], [0, 2]]
  totals = margins.solve(puzzle).totals
  expect "{totals.rows[1]}, {totals.columns[1]}" == "2 or more, 4 or more"
  expect margins.fill_with(puzzle, 0, 0, 0) == [[0, 5], [3, 0]]
  expect margins.fill_with(puzzle, 0, 0, 4) is none
}

test "a range that ends at the largest Int is only unlimited if no clue names that end" {
  most = Int.max_value()
  (clue, is_unlimited, text) = each(
    (Clue.at_least(3), true, "3 or more"),
    (Clue.between(3, most), false, "3 to 9223372036854775807"),
    (Clue.at_least(most), true, "9223372036854775807"),
  )

  var puzzle = Puzzle.of_size(1, 1)
  puzzle.set(0, 0, :known(1))
  puzzle.set(0, 0, clue)
  range = margins.solve(puzzle).ranges[0][0]
  expect range.is_unlimited == is_unlimited and "{range}" == text
}

test "the README's second example gives the answers that it shows" {
  var puzzle = Puzzle.of_size(2, 2)
  puzzle.set_total(:row(0), :rounded(10, 5))
  puzzle.set_total(:column(0), :known(3))
  solution = margins.solve(puzzle)
  expect "{solution.ranges}" == "[[0 to 3, 5 to 12], [0 to 3, 0 or more]]"
  expect "{solution.totals.grand}" == "8 or more"
}

test "a total whose clue allows one value counts as given" {
  most = Int.max_value()
  (clue, value) = each((Clue.rounded(7, 1), 7), (Clue.at_most(0), 0), (Clue.at_least(most), most))
  solution = margins.solve(Published.new([clue], [clue], clue).puzzle())
  expect solution.filling == [[value]]

  // Only the grand total's clue can allow more than the largest Int.
  expect forced_totals(solution) == if value == most { [(:grand, most)] } else { [] }
}
