// A slow, plain account of which conflict is to be reported and what it's to say, and the check of
// a real report against it.

import margins { Clue, Conflict, Puzzle }
import ./model { Published, least, most }

pub fn conflict_of(puzzle: Puzzle) -> Conflict? {
  _ = margins.fill(puzzle) catch conflict { return conflict }
  none
}

pub fn sentence(puzzle: Puzzle) -> Text { "{conflict_of(puzzle) else return "no conflict"}" }

// No sum in the drawn tables comes near this, so it stands for an upper end that isn't given.
const plenty = 1_000_000

pub fn end_of(clue: Clue, is_lower: Bool) -> Int {
  if is_lower { least(clue) } else { most(clue) else plenty }
}

// Says whether some clues need more than some others can hold, or the reverse.
fn differ(first: [Clue], second: [Clue]) -> Bool {
  first.sum(clue => end_of(clue, true)) > second.sum(clue => end_of(clue, false))
    or second.sum(clue => end_of(clue, true)) > first.sum(clue => end_of(clue, false))
}

// The rows or the columns that a conflict names.
type Party { noun: Text, lines: List<Size>, clues: List<Clue>, is_too_large: Bool }

fn Party.new(noun: Str, lines: [Size], totals: [Clue], is_too_large: Bool) -> Party {
  Party { noun, lines, clues: lines.map(line => totals[line]), is_too_large }
}

// Takes every line, except those whose totals are missing, or allow 0 and are too large.
fn Party.of_all(noun: Str, totals: [Clue], is_too_large: Bool) -> Party {
  lines = List.filled_by(totals.size, line => Size(line)).filter(line => {
    if is_too_large { least(totals[line]) > 0 } else { totals[line] != :unknown }
  })

  Party.new(noun, lines, totals, is_too_large)
}

fn Party.sum(self) -> Int { @clues.sum(clue => end_of(clue, @is_too_large)) }

// Returns the lines that add 0 to the sum.
fn Party.empty_lines(self) -> List<Size> {
  var lines = List<Size>()
  for at, clue in @clues {
    if end_of(clue, @is_too_large) == 0 { lines.push(@lines[at]) }
  }

  lines
}

fn Party.without(self, line: Size) -> Party {
  at = @lines.find(line) else panic("only a line that's named is left out")
  var rest = copy self
  _ = rest.lines.remove(at)
  _ = rest.clues.remove(at)
  rest
}

fn Party.sign(self) -> Int {
  if @is_too_large { 1 } else { -1 }
}

fn Party.demand(self) -> Text {
  var names = @lines.map(line => "{line}")
  last = names.pop() else panic("a sentence doesn't mention a side with no lines")
  subject = if names.is_empty() {
    "{@noun} {last}"
  } else {
    "{@noun}s {names.join(", ")} and {last}"
  }

  "{subject} must add up to {figure(@clues, @is_too_large)}"
}

fn figure(clues: [Clue], is_lower: Bool) -> Text {
  sum = clues.sum(clue => end_of(clue, is_lower))
  if clues.all(clue => most(clue) == least(clue)) { return "{sum}" }
  if is_lower { "at least {sum}" } else { "at most {sum}" }
}

// Works out a conflict's gap afresh, from the totals that it names.
fn gap_between(published: Published, rows: Party, columns: Party) -> Int {
  // The grand total is the other side if the rows and the columns are on the same one.
  grand_sign = -(rows.sign() + columns.sign()) / 2
  var gap = rows.sign() * rows.sum() + columns.sign() * columns.sum()
  gap += grand_sign * end_of(published.grand, grand_sign > 0)
  for row, clues in published.cells {
    for column, clue in clues {
      var count = grand_sign
      if rows.lines.has(row) { count += rows.sign() }
      if columns.lines.has(column) { count += columns.sign() }
      gap -= count * end_of(clue, count < 0)
    }
  }

  gap
}

// Returns the rows and the columns to name if all of one sort need more than all of the other can
// hold, unless the sentence would then give a negative limit.
fn all_lines_conflict(published: Published) -> (List<Size>, List<Size>)? {
  if not differ(published.rows, published.columns) { return none }
  are_rows_large =
    published.rows.sum(clue => least(clue)) > published.columns.sum(clue => end_of(clue, false))
  var rows = Party.of_all("row", published.rows, are_rows_large)
  var columns = Party.of_all("column", published.columns, not are_rows_large)
  for row in rows.empty_lines() {
    if gap_between(published, rows.without(row), columns) > 0 { rows = rows.without(row) }
  }

  for column in columns.empty_lines() {
    fewer = columns.without(column)
    if gap_between(published, rows, fewer) > 0 { columns = fewer }
  }

  held = max(rows.sum(), columns.sum()) - gap_between(published, rows, columns)
  if held < 0 { none } else { (rows.lines, columns.lines) }
}

// Returns the first line that conflicts with its own cells, as lists of rows and of columns.
fn first_misfit(published: Published) -> (List<Size>, List<Size>)? {
  for row, total in published.rows {
    if differ([total], published.cells[row]) { return ([row], []) }
  }

  for column, total in published.columns {
    if differ([total], published.cells.map(clues => clues[column])) { return ([], [column]) }
  }

  none
}

pub type Kind = all_lines | one_line | several_lines

// Returns the kind of conflict that's to be reported, for a table that has no filling.
pub fn simplest_kind(published: Published) -> Kind {
  if all_lines_conflict(published) is not none { return :all_lines }
  if first_misfit(published) is not none { :one_line } else { :several_lines }
}

// Says whether the simplest conflict names a blank line, and so gives way to one that doesn't.
fn gives_way(published: Published) -> Bool {
  (rows, columns) = (all_lines_conflict(published) else first_misfit(published)) else return false
  published.has_blank_among(rows, columns)
    and conflict_of(published.without_blank_totals().puzzle()) is not none
}

// Returns the clues whose simplest conflict is to be reported.
pub fn blamed_clues(published: Published) -> Published {
  if gives_way(published) { published.without_blank_totals() } else { published }
}

fn grand_sentence(clue: Clue, rows: Party, columns: Party, gap: Int) -> Text {
  held = if rows.is_too_large {
    "at least {end_of(clue, false) + gap}"
  } else {
    "at most {least(clue) - gap}"
  }

  demands = [rows, columns].filter(party => not party.lines.is_empty()).map(party => party.demand())
  condition = if demands.is_empty() { "" } else { " if {demands.join(" and ")}" }
  "the grand total must be {figure([clue], not rows.is_too_large)}, but the cells hold {held}{condition}"
}

fn expect_true_report(published: Published, conflict: Conflict) {
  (are_rows_large, are_columns_large) = match conflict.grand_total {
    some(total) => (not total.is_too_large, not total.is_too_large)
    none => (conflict.too_large is :rows, conflict.too_large is :columns)
  }

  rows = Party.new("row", conflict.rows, published.rows, are_rows_large)
  columns = Party.new("column", conflict.columns, published.columns, are_columns_large)
  expect conflict.row_total == rows.sum() and conflict.column_total == columns.sum()
  expect conflict.gap == gap_between(published, rows, columns)
  for party in [rows, columns] { expect party.lines == Set.of(party.lines).keys().sorted() }

  named = rows.clues + columns.clues
  expect not named.has(:unknown)

  // Without an empty line that's named, there'd be no gap, or the grand total's would be too small.
  needed = if conflict.grand_total is none { 1 } else { Int(conflict.gap) }
  for row in rows.empty_lines() {
    expect gap_between(published, rows.without(row), columns) < needed
  }

  for column in columns.empty_lines() {
    expect gap_between(published, rows, columns.without(column)) < needed
  }

  otherwise = conflict_of(Published { ..published, grand: :unknown }.puzzle())
  if conflict.grand_total is not none {
    expect otherwise is none
    expect "{conflict}" == grand_sentence(published.grand, rows, columns, Int(conflict.gap))
    return
  }

  expect otherwise == conflict
  blamed = blamed_clues(published)
  expect conflict_of(blamed.puzzle()) == conflict
  match simplest_kind(blamed) {
    :all_lines => expect all_lines_conflict(blamed) == (conflict.rows, conflict.columns)
    :one_line => expect first_misfit(blamed) == (conflict.rows, conflict.columns)
    :several_lines => expect named.size > 1
  }

  (larger, other) = if rows.is_too_large { (rows, columns) } else { (columns, rows) }
  if larger.lines.is_empty() {
    expect "{conflict}"
      == "{other.demand()}, but the cells there hold at least {other.sum() + conflict.gap}"
  } else {
    condition = if other.lines.is_empty() { "" } else { " if {other.demand()}" }
    held = larger.sum() - conflict.gap
    expect held >= 0
    expect "{conflict}" == "{larger.demand()}, but the cells there hold at most {held}{condition}"
  }
}

// Returns a table's conflict, once it has checked that or the filling.
pub fn checked_conflict(published: Published) -> Conflict? {
  table = margins.fill(published.puzzle()) catch Conflict(conflict) {
    expect_true_report(published, conflict)
    return conflict
  }

  expect published.is_filled_by(table)
  none
}
