// Checks what a conflict says when totals are rounded, bounded or missing.

import margins { Clue, Conflict, Puzzle }
import random
import ./model { clue_for, cramped_problem }
import ./published { Published, least, misprinted, most }

fn conflict_of(puzzle: Puzzle) -> Conflict? {
  _ = margins.fill(puzzle) catch conflict { return conflict }
  none
}

fn sentence(puzzle: Puzzle) -> Text { "{conflict_of(puzzle) else return "no conflict"}" }

test "a conflict takes the nearest ends of rounded totals, and leaves out a missing one" {
  (ten, five) = (Clue.rounded(10, 5), Clue.rounded(5, 5))
  puzzle = Published.new([ten, ten, :unknown], [five, five]).puzzle()
  expect margins.fill(puzzle) fails Conflict {
    rows: [0, 1],
    columns: [0, 1],
    row_total: 16,
    column_total: 14,
    too_large: :rows,
    gap: 2,
    ..,
  }

  expect sentence(puzzle)
    == "rows 0 and 1 must add up to at least 16, but the cells there hold at most 14"
      + " if columns 0 and 1 must add up to at most 14"
}

test "a bounded total conflicts with its own cells" {
  var puzzle = Published.new([:at_most(3)], [:unknown]).puzzle()
  puzzle.set(0, 0, :known(5))
  expect sentence(puzzle) == "row 0 must add up to at most 3, but the cells there hold at least 5"
}

const largest = Int.max_value()

test "a missing total is named if it would have to pass the largest Int" {
  var puzzle = Published.new([:known(largest), :known(1)], [:unknown]).puzzle()
  expect sentence(puzzle)
    == "rows 0 and 1 must add up to {i128(largest) + 1}, but the cells there hold at most {largest}"
      + " if column 0 must add up to at most {largest}"

  puzzle = Puzzle.of_size(1, 2)
  puzzle.set(0, 0, :known(largest))
  puzzle.set(0, 1, :at_least(3))
  expect margins.fill(puzzle) fails Conflict { rows: [0], columns: [], gap: 3, .. }
}

test "a missing total isn't named if its own cells keep it small" {
  var puzzle = Published.new(List.filled(3, Clue.known(largest)), [:unknown, :unknown]).puzzle()
  small = each(0, 1)
  for row in 0..3 { puzzle.set(row, small, :at_most(1)) }
  expect conflict_of(puzzle)?.columns == [Size(1 - small)]
  for row in 0..3 { puzzle.set(row, 1 - small, :at_most(largest - 2)) }
  expect margins.fill(puzzle) fails Conflict { rows: [0, 1, 2], columns: [], gap: 3, .. }
}

// No sum in the drawn tables comes near this, so it stands for an upper end that isn't given.
const plenty = 1_000_000

fn end_of(clue: Clue, is_lower: Bool) -> Int {
  if is_lower { least(clue) } else { most(clue) else plenty }
}

// Says whether some clues need more than some others can hold, or the reverse.
fn differ(first: [Clue], second: [Clue]) -> Bool {
  first.sum(clue => end_of(clue, true)) > second.sum(clue => end_of(clue, false))
    or second.sum(clue => end_of(clue, true)) > first.sum(clue => end_of(clue, false))
}

type Kind = all_lines | one_line | several_lines

// Returns the kind of conflict that's to be reported, for a table that has no filling.
fn simplest_kind(published: Published) -> Kind {
  if differ(published.rows, published.columns) { return :all_lines }
  for row, total in published.rows {
    if differ([total], published.cells[row]) { return :one_line }
  }

  for column, total in published.columns {
    if differ([total], published.cells.map(clues => clues[column])) { return :one_line }
  }

  :several_lines
}

// The rows or the columns that a conflict names.
type Party { noun: Text, lines: List<Size>, clues: List<Clue>, is_too_large: Bool }

fn Party.new(noun: Str, lines: [Size], totals: [Clue], is_too_large: Bool) -> Party {
  Party { noun, lines, clues: lines.map(line => totals[line]), is_too_large }
}

fn Party.sum(self) -> Int { @clues.sum(clue => end_of(clue, @is_too_large)) }

fn Party.sign(self) -> Int {
  if @is_too_large { 1 } else { -1 }
}

fn Party.demand(self) -> Text {
  var names = @lines.map(line => "{line}")
  last = names.pop() else panic("a sentence doesn't mention a side with no lines")
  subject = if names.is_empty() {
    "{@noun} {last}"
  } else {
    "{@noun}s {names.join(", ")} and {last}"
  }

  "{subject} must add up to {figure(@clues, @is_too_large)}"
}

fn figure(clues: [Clue], is_lower: Bool) -> Text {
  sum = clues.sum(clue => end_of(clue, is_lower))
  if clues.all(clue => most(clue) == least(clue)) { return "{sum}" }
  if is_lower { "at least {sum}" } else { "at most {sum}" }
}

// Works out a conflict's gap afresh, from the totals that it names.
fn gap_between(published: Published, rows: Party, columns: Party) -> Int {
  var gap = rows.sign() * rows.sum() + columns.sign() * columns.sum()
  for row, clues in published.cells {
    for column, clue in clues {
      var count = 0
      if rows.lines.has(row) { count += rows.sign() }
      if columns.lines.has(column) { count += columns.sign() }
      gap -= count * end_of(clue, count < 0)
    }
  }

  gap
}

fn expect_true_report(published: Published, conflict: Conflict) {
  rows = Party.new("row", conflict.rows, published.rows, conflict.too_large is :rows)
  columns = Party.new("column", conflict.columns, published.columns, conflict.too_large is :columns)
  expect conflict.row_total == rows.sum() and conflict.column_total == columns.sum()
  expect conflict.gap == gap_between(published, rows, columns)

  named = rows.clues + columns.clues
  expect not named.has(:unknown)
  match simplest_kind(published) {
    :all_lines =>
      expect named == (published.rows + published.columns).filter(clue => clue != :unknown)
    :one_line => expect named.size == 1
    :several_lines => expect named.size > 1
  }

  (larger, other) = if rows.is_too_large { (rows, columns) } else { (columns, rows) }
  if larger.lines.is_empty() {
    expect "{conflict}"
      == "{other.demand()}, but the cells there hold at least {other.sum() + conflict.gap}"
  } else {
    condition = if other.lines.is_empty() { "" } else { " if {other.demand()}" }
    held = larger.sum() - conflict.gap
    expect "{conflict}" == "{larger.demand()}, but the cells there hold at most {held}{condition}"
  }
}

// Returns a table with narrow bounds, some of whose totals have been loosened.
fn cramped(edit rng: random.Rng) -> Published {
  problem = cramped_problem(edit rng)
  rows = problem.row_totals.map(total => loosened(edit rng, total))
  columns = problem.column_totals.map(total => loosened(edit rng, total))
  Published { rows, columns, cells: problem.clues }
}

fn loosened(edit rng: random.Rng, total: Int) -> Clue {
  match rng.below(8) {
    0 => clue_for(edit rng, total, 1)
    1 => :between(total, total + 1)
    2 => :between(max(total - 1, 0), total)
    else => :known(total)
  }
}

// Returns a table's conflict, once it has checked that or the filling.
fn checked_conflict(published: Published) -> Conflict? {
  table = margins.fill(published.puzzle()) catch Conflict(conflict) {
    expect_true_report(published, conflict)
    return conflict
  }

  expect published.is_filled_by(table)
  none
}

test "a conflict is of the simplest kind, and its figures and sentence are exact" (seed: u32) {
  var rng = random.new(seed)
  for _ in 0..5 {
    _ = checked_conflict(cramped(edit rng))
    _ = checked_conflict(misprinted(edit rng, rng.below(5), rng.below(5)))
  }
}

test "the drawn tables have every kind of conflict, with totals that aren't exact" {
  var rng = random.new(1), counts = Map<Kind, Int>()
  for _ in 0..2000 {
    published = cramped(edit rng)
    conflict = checked_conflict(published) else continue
    if not (conflict.are_rows_exact and conflict.are_columns_exact) {
      counts.increment(simplest_kind(published))
    }
  }

  expect counts.size == 3 and counts.values().all(count => count >= 10)
}
