// Checks all that a conflict says, for tables that are drawn in every way.

import margins { Clue, Conflict, Puzzle, Side }
import random
import ./kit/draws { cramped, cramped_exact, misprinted, small_exact, sparse }
import ./kit/model { Published, least, splits }
import ./kit/reports {
  Kind, blamed_clues, checked_conflict, conflict_of, end_of, sentence, simplest_kind,
}

test "a conflict is of the simplest kind, and its figures and sentence are exact" (seed: u32) {
  var rng = random.new(seed)
  for _ in 0..5 {
    _ = checked_conflict(cramped(edit rng))
    _ = checked_conflict(misprinted(edit rng, rng.below(5), rng.below(5)))
    _ = checked_conflict(sparse(edit rng))
  }
}

test "the drawn tables have every kind of conflict, with totals that aren't exact" {
  var rng = random.new(1), counts = Map<Kind, Int>()
  for _ in 0..2000 {
    published = cramped(edit rng)
    conflict = checked_conflict(published) else continue
    if not (conflict.are_rows_exact and conflict.are_columns_exact) {
      counts.increment(simplest_kind(published))
    }
  }

  expect counts.size == 3 and counts.values().all(count => count >= 10)
}

// Says whether a table has blank lines, and has this conflict when their totals are missing.
fn ignores_blank_lines(published: Published, conflict: Conflict) -> Bool {
  loosened = published.without_blank_totals()
  loosened != published and conflict_of(loosened.puzzle()) == conflict
}

// Returns the most that some columns can hold while some rows meet their exact totals, by trying
// every way to fill those rows.
fn most_held(published: Published, columns: [Size], rows: [Size]) -> Int {
  var most = 0
  for row, clues in published.cells {
    if rows.has(row) {
      held = splits(least(published.rows[row]), clues).map(way => columns.sum(at => way[at]))
      most += held.max() else panic("each line can be met by itself")
    } else {
      most += columns.sum(column => end_of(clues[column], false))
    }
  }

  most
}

// The table's totals have to be exact. A sentence's limit misses its first figure by the gap, so
// it's reached if the nearest that the cells can come misses that figure by as much.
fn expect_limit_is_reached(published: Published, conflict: Conflict) {
  // In `view`, the columns are the side that's too large.
  (view, rows, columns) = match conflict.too_large {
    :rows => (published.transposed(), conflict.columns, conflict.rows)
    :columns => (published, conflict.rows, conflict.columns)
  }

  if columns.is_empty() {
    least_held = rows.sum(row => view.cells[row].sum(clue => least(clue)))
    expect conflict.gap == least_held - rows.sum(row => least(view.rows[row]))
    return
  }

  // If the rows' sum isn't the columns' sum, or some totals are taken as missing, the cells' clues
  // may allow less than the limit.
  if simplest_kind(blamed_clues(published)) is :all_lines { return }
  if ignores_blank_lines(published, conflict) { return }

  needed = columns.sum(column => least(view.columns[column]))
  expect conflict.gap == needed - most_held(view, columns, rows)
}

test "with exact totals, a conflict is right too, and its limit can be reached" (seed: u32) {
  var rng = random.new(seed)
  for _ in 0..5 {
    for published in [small_exact(edit rng), cramped_exact(edit rng)] {
      conflict = checked_conflict(published) else continue
      expect_limit_is_reached(published, conflict)
    }
  }
}

test "the drawn tables have every kind of conflict on both sides, with exact totals" {
  var rng = random.new(1), counts = Map<(Kind, Side), Int>()
  for _ in 0..500 {
    published = cramped_exact(edit rng)
    conflict = checked_conflict(published) else continue
    expect_limit_is_reached(published, conflict)
    counts.increment((simplest_kind(blamed_clues(published)), conflict.too_large))
  }

  expect counts.size == 6 and counts.values().all(count => count >= 10)
}

test "every call reports the same conflict" (seed: u32) {
  var rng = random.new(seed)
  for _ in 0..5 {
    for published in [cramped_exact(edit rng), sparse(edit rng)] {
      expected = checked_conflict(published) else continue
      puzzle = published.puzzle()
      var reported = List<Conflict>()
      _ = margins.solve(puzzle) catch conflict { reported.push(conflict) }
      _ = margins.fill_with(puzzle, 0, 0, 0) catch conflict { reported.push(conflict) }
      _ = margins.fillings(puzzle) catch conflict { reported.push(conflict) }
      expect reported == [expected, expected, expected]
    }
  }
}

test "a sentence is right for a table with no cells" {
  expect sentence(Puzzle.new([0, 2], []))
    == "row 1 must add up to 2, but the cells there hold at most 0"
  expect sentence(Puzzle.new([1, 1], []))
    == "rows 0 and 1 must add up to 2, but the cells there hold at most 0"
  expect sentence(Puzzle.new([], [1]))
    == "column 0 must add up to 1, but the cells there hold at most 0"
}

test "a sentence states figures that don't fit in an Int" {
  most = Int.max_value()
  (twice, thrice) = (2 * i128(most), 3 * i128(most))
  expect sentence(Puzzle.new([most, most, most], [most, most]))
    == "rows 0, 1 and 2 must add up to {thrice}, but the cells there hold at most {twice}"
      + " if columns 0 and 1 must add up to {twice}"

  var puzzle = Puzzle.new([most, most], [most, most])
  for column in 0..2 { puzzle.set(1, column, :known(most)) }
  expect sentence(puzzle)
    == "row 1 must add up to {most}, but the cells there hold at least {twice}"
}
