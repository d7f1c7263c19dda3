import margins { Conflict, Puzzle }
import random
import ./kit/draws { small_exact, solvable }
import ./kit/model { Published, allows, least }

test "a table is filled even where the first guess has to be undone" {
  var puzzle = Puzzle.new([1, 1, 1], [1, 1, 1])
  for (row, column) in [(0, 2), (1, 0), (2, 1), (2, 2)] { puzzle.set(row, column, :known(0)) }
  expect margins.fill(puzzle) == [[0, 1, 0], [0, 0, 1], [1, 0, 0]]
}

test "a table with no cells is filled just when its totals are 0" {
  expect margins.fill(Puzzle.new([], [])) == []
  expect margins.fill(Puzzle.new([0, 0], [])) == [[], []]
  expect margins.fill(Puzzle.new([], [0])) == []
  expect margins.fill(Puzzle.new([], [1])) fails Conflict { too_large: :columns, gap: 1, .. }
}

test "totals can be as large as an Int" {
  most = Int.max_value()
  var puzzle = Puzzle.new([most, most], [most, most])
  puzzle.set(1, 1, :at_most(1))
  expect margins.fill(puzzle) == [[1, most - 1], [most - 1, 1]]
}

test "a conflict among a few lines names just those" {
  // Rows 1 and 2 can only use column 0, and each of them would fit there alone.
  var puzzle = Puzzle.new([9, 3, 3, 9, 9], [5, 9, 9, 10])
  for row in 1..=2 {
    for column in 1..=3 { puzzle.set(row, column, :known(0)) }
  }

  _ = margins.fill(puzzle) catch conflict {
    expect "{conflict}"
      == "rows 1 and 2 must add up to 6, but the cells there hold at most 5"
        + " if column 0 must add up to 5"

    return
  }

  expect false
}

// Says whether the named lines can all meet their exact totals, by trying every value in their
// cells.
fn can_reconcile(published: Published, conflict: Conflict) -> Bool {
  row_totals = published.rows.map(total => least(total))
  column_totals = published.columns.map(total => least(total))
  largest = max(row_totals.sum(), column_totals.sum())

  // The totals that are left to meet, for each way to fill the cells so far.
  var states = Set.of([(row_totals, column_totals)])
  for row, clues in published.cells {
    for column, clue in clues {
      in_row = conflict.rows.has(row)
      in_column = conflict.columns.has(column)
      if not in_row and not in_column { continue }
      var next = Set<(List<Int>, List<Int>)>()
      for state in states {
        for value in 0..=largest {
          var (rows, columns) = copy state
          if in_row { rows[row] -= value }
          if in_column { columns[column] -= value }
          if rows[row] < 0 or columns[column] < 0 { break }
          if allows(clue, value) { next.add((rows, columns)) }
        }
      }

      states = next
    }
  }

  states.any(((rows, columns)) => {
    conflict.rows.all(row => rows[row] == 0) and conflict.columns.all(at => columns[at] == 0)
  })
}

test "a small table gets a valid filling, or else lines that can't be reconciled" (seed: u32) {
  var rng = random.new(seed)
  for _ in 0..10 {
    published = small_exact(edit rng)
    puzzle = published.puzzle()
    table = margins.fill(puzzle) catch conflict {
      expect published.fillings().is_empty()
      expect not can_reconcile(published, conflict)
      expect conflict.row_total == conflict.rows.sum(row => least(published.rows[row]))
      expect conflict.column_total == conflict.columns.sum(at => least(published.columns[at]))
      expect conflict.rows.is_sorted() and conflict.columns.is_sorted()
      continue
    }

    expect published.is_filled_by(table)
  }
}

test "a larger puzzle that was made from a table is always filled" (seed: u32) {
  var rng = random.new(seed)
  published = solvable(edit rng, rng.below(20), rng.below(20), each(1, 1 << 55))
  expect published.is_filled_by(margins.fill(published.puzzle()))
}

test "the same conflict is named by its small side when rows and columns are swapped" {
  var puzzle = Puzzle.new([5, 9, 9, 10], [9, 3, 3, 9, 9])
  for column in 1..=2 {
    for row in 1..=3 { puzzle.set(row, column, :known(0)) }
  }

  expect margins.fill(puzzle) fails Conflict { rows: [0], columns: [1, 2], gap: 1, .. }
}
