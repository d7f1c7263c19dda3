// Checks what a conflict says when totals are rounded, bounded or missing.

import margins { Clue, Conflict, Puzzle }
import random
import ./model { clue_for, cramped_problem }
import ./published { Published, grand_sum, least, misprinted, most, small_published }

pub fn conflict_of(puzzle: Puzzle) -> Conflict? {
  _ = margins.fill(puzzle) catch conflict { return conflict }
  none
}

pub fn sentence(puzzle: Puzzle) -> Text { "{conflict_of(puzzle) else return "no conflict"}" }

test "a conflict takes the nearest ends of rounded totals, and leaves out a missing one" {
  (ten, five) = (Clue.rounded(10, 5), Clue.rounded(5, 5))
  puzzle =
    Published.new([ten, ten, :unknown], [five, five], each(Clue.unknown, Clue.known(100))).puzzle()
  expect margins.fill(puzzle) fails Conflict {
    rows: [0, 1],
    columns: [0, 1],
    row_total: 16,
    column_total: 14,
    grand_total: none,
    too_large: :rows,
    gap: 2,
    ..,
  }

  expect sentence(puzzle)
    == "rows 0 and 1 must add up to at least 16, but the cells there hold at most 14"
      + " if columns 0 and 1 must add up to at most 14"
}

test "a bounded total conflicts with its own cells" {
  var puzzle = Published.new([:at_most(3)], [:unknown]).puzzle()
  puzzle.set(0, 0, :known(5))
  expect sentence(puzzle) == "row 0 must add up to at most 3, but the cells there hold at least 5"
}

test "a line that its own cells overfill is reported in place of a negative limit" {
  var puzzle = Published.new([:known(5), :unknown], [:known(3)]).puzzle()
  puzzle.set(1, 0, :known(10))
  expect margins.fill(puzzle) fails Conflict { rows: [], columns: [0], gap: 7, .. }
  expect sentence(puzzle) == "column 0 must add up to 3, but the cells there hold at least 10"

  // An earlier line comes first, though it isn't what made the limit negative.
  puzzle.set(0, 0, :at_most(4))
  expect sentence(puzzle) == "row 0 must add up to 5, but the cells there hold at most 4"

  puzzle.set(1, 0, :known(3))
  expect sentence(puzzle)
    == "row 0 must add up to 5, but the cells there hold at most 0 if column 0 must add up to 3"
}

test "the grand total is weighed against the rows that limit it" {
  (clue, gap, expected) = each(
    (
      Clue.rounded(15, 5),
      3,
      "at least 13, but the cells hold at most 10 if rows 0 and 1 must add up to at most 10",
    ),
    (
      Clue.at_most(7),
      2,
      "at most 7, but the cells hold at least 9 if rows 0 and 1 must add up to at least 9",
    ),
  )

  puzzle = Published.new([:known(4), :between(5, 6)], [:unknown, :unknown], clue).puzzle()
  conflict = conflict_of(puzzle) else panic("the rows add up to 9 or 10")
  expect conflict.grand_total is not none and conflict.gap == gap
  expect conflict.rows == [0, 1] and conflict.columns.is_empty()
  expect (conflict.too_large is :rows) == (gap == 2)
  expect "{conflict}" == "the grand total must be {expected}"
}

test "the grand total can conflict with rows and columns together, with columns, or with no line" {
  var puzzle = Published.new([:known(2), :unknown], [:at_most(3), :unknown], :known(9)).puzzle()
  puzzle.set(1, 1, :known(1))
  expect sentence(puzzle)
    == "the grand total must be 9, but the cells hold at most 6"
      + " if row 0 must add up to 2 and column 0 must add up to at most 3"

  puzzle = Published.new([:unknown], [:known(3)], :known(2)).puzzle()
  expect conflict_of(puzzle)?.too_large == :columns
  expect sentence(puzzle)
    == "the grand total must be 2, but the cells hold at least 3 if column 0 must add up to 3"
  expect sentence(Published.new([], [], :known(5)).puzzle())
    == "the grand total must be 5, but the cells hold at most 0"
}

test "a row and a column can need more than the grand total allows, if they share little" {
  var puzzle = Published.new([:known(5), :unknown], [:known(4), :unknown], :at_most(6)).puzzle()
  puzzle.set(0, 0, :at_most(1))
  expect conflict_of(puzzle)?.gap == 2
  expect sentence(puzzle)
    == "the grand total must be at most 6, but the cells hold at least 8"
      + " if row 0 must add up to 5 and column 0 must add up to 4"
}

const largest = Int.max_value()

test "a missing total is named if it would have to pass the largest Int" {
  var puzzle = Published.new([:known(largest), :known(1)], [:unknown]).puzzle()
  expect sentence(puzzle)
    == "rows 0 and 1 must add up to {i128(largest) + 1}, but the cells there hold at most {largest}"
      + " if column 0 must add up to at most {largest}"

  puzzle = Puzzle.of_size(1, 2)
  puzzle.set(0, 0, :known(largest))
  puzzle.set(0, 1, :at_least(3))
  expect margins.fill(puzzle) fails Conflict { rows: [0], columns: [], gap: 3, .. }
}

test "a missing total isn't named if its own cells keep it small" {
  var puzzle = Published.new(List.filled(3, Clue.known(largest)), [:unknown, :unknown]).puzzle()
  small = each(0, 1)
  for row in 0..3 { puzzle.set(row, small, :at_most(1)) }
  expect conflict_of(puzzle)?.columns == [Size(1 - small)]
  for row in 0..3 { puzzle.set(row, 1 - small, :at_most(largest - 2)) }
  expect margins.fill(puzzle) fails Conflict { rows: [0, 1, 2], columns: [], gap: 3, .. }
}

test "a total that's at least 0 isn't missing, so it's named even if its cells keep it small" {
  var puzzle = Published.new(List.filled(3, Clue.known(largest)), [:unknown, :unknown]).puzzle()
  for row in 0..3 { puzzle.set(row, 0, :at_most(1)) }
  expect margins.fill(puzzle) fails Conflict { rows: [0, 1, 2], columns: [1], .. }

  puzzle.set_total(:column(0), :at_least(0))
  expect margins.fill(puzzle) fails Conflict { rows: [0, 1, 2], columns: [0, 1], .. }
  expect conflict_of(puzzle)?.gap == i128(largest)
}

test "the grand total's clue isn't cut off at the largest Int" {
  var puzzle = Puzzle.new([largest, 3], [3, largest])
  puzzle.set_total(:grand, each(Clue.at_least(largest), Clue.rounded(largest, 7)))
  expect conflict_of(puzzle) is none
  puzzle.set_total(:grand, :at_most(largest))
  expect conflict_of(puzzle)?.gap == 3
}

// No sum in the drawn tables comes near this, so it stands for an upper end that isn't given.
const plenty = 1_000_000

fn end_of(clue: Clue, is_lower: Bool) -> Int {
  if is_lower { least(clue) } else { most(clue) else plenty }
}

// Says whether some clues need more than some others can hold, or the reverse.
fn differ(first: [Clue], second: [Clue]) -> Bool {
  first.sum(clue => end_of(clue, true)) > second.sum(clue => end_of(clue, false))
    or second.sum(clue => end_of(clue, true)) > first.sum(clue => end_of(clue, false))
}

// The rows or the columns that a conflict names.
type Party { noun: Text, lines: List<Size>, clues: List<Clue>, is_too_large: Bool }

fn Party.new(noun: Str, lines: [Size], totals: [Clue], is_too_large: Bool) -> Party {
  Party { noun, lines, clues: lines.map(line => totals[line]), is_too_large }
}

// Takes every line, except those whose totals are missing, or allow 0 and are too large.
fn Party.of_all(noun: Str, totals: [Clue], is_too_large: Bool) -> Party {
  lines = List.filled_by(totals.size, line => Size(line)).filter(line => {
    if is_too_large { least(totals[line]) > 0 } else { totals[line] != :unknown }
  })

  Party.new(noun, lines, totals, is_too_large)
}

fn Party.sum(self) -> Int { @clues.sum(clue => end_of(clue, @is_too_large)) }

// Returns the lines that add 0 to the sum.
fn Party.empty_lines(self) -> List<Size> {
  var lines = List<Size>()
  for at, clue in @clues {
    if end_of(clue, @is_too_large) == 0 { lines.push(@lines[at]) }
  }

  lines
}

fn Party.without(self, line: Size) -> Party {
  at = @lines.find(line) else panic("only a line that's named is left out")
  var rest = copy self
  _ = rest.lines.remove(at)
  _ = rest.clues.remove(at)
  rest
}

fn Party.sign(self) -> Int {
  if @is_too_large { 1 } else { -1 }
}

fn Party.demand(self) -> Text {
  var names = @lines.map(line => "{line}")
  last = names.pop() else panic("a sentence doesn't mention a side with no lines")
  subject = if names.is_empty() {
    "{@noun} {last}"
  } else {
    "{@noun}s {names.join(", ")} and {last}"
  }

  "{subject} must add up to {figure(@clues, @is_too_large)}"
}

fn figure(clues: [Clue], is_lower: Bool) -> Text {
  sum = clues.sum(clue => end_of(clue, is_lower))
  if clues.all(clue => most(clue) == least(clue)) { return "{sum}" }
  if is_lower { "at least {sum}" } else { "at most {sum}" }
}

// Works out a conflict's gap afresh, from the totals that it names.
fn gap_between(published: Published, rows: Party, columns: Party) -> Int {
  // The grand total is the other side if the rows and the columns are on the same one.
  grand_sign = -(rows.sign() + columns.sign()) / 2
  var gap = rows.sign() * rows.sum() + columns.sign() * columns.sum()
  gap += grand_sign * end_of(published.grand, grand_sign > 0)
  for row, clues in published.cells {
    for column, clue in clues {
      var count = grand_sign
      if rows.lines.has(row) { count += rows.sign() }
      if columns.lines.has(column) { count += columns.sign() }
      gap -= count * end_of(clue, count < 0)
    }
  }

  gap
}

// Returns the rows and the columns to name if all of one sort need more than all of the other can
// hold, unless the sentence would then give a negative limit.
pub fn all_lines_conflict(published: Published) -> (List<Size>, List<Size>)? {
  if not differ(published.rows, published.columns) { return none }
  are_rows_large =
    published.rows.sum(clue => least(clue)) > published.columns.sum(clue => end_of(clue, false))
  var rows = Party.of_all("row", published.rows, are_rows_large)
  var columns = Party.of_all("column", published.columns, not are_rows_large)
  for row in rows.empty_lines() {
    if gap_between(published, rows.without(row), columns) > 0 { rows = rows.without(row) }
  }

  for column in columns.empty_lines() {
    fewer = columns.without(column)
    if gap_between(published, rows, fewer) > 0 { columns = fewer }
  }

  held = max(rows.sum(), columns.sum()) - gap_between(published, rows, columns)
  if held < 0 { none } else { (rows.lines, columns.lines) }
}

// Returns the first line that conflicts with its own cells, as lists of rows and of columns.
fn first_misfit(published: Published) -> (List<Size>, List<Size>)? {
  for row, total in published.rows {
    if differ([total], published.cells[row]) { return ([row], []) }
  }

  for column, total in published.columns {
    if differ([total], published.cells.map(clues => clues[column])) { return ([], [column]) }
  }

  none
}

type Kind = all_lines | one_line | several_lines

// Returns the kind of conflict that's to be reported, for a table that has no filling.
fn simplest_kind(published: Published) -> Kind {
  if all_lines_conflict(published) is not none { return :all_lines }
  if first_misfit(published) is not none { :one_line } else { :several_lines }
}

// Says whether the simplest conflict names a blank line, and so gives way to one that doesn't.
pub fn gives_way(published: Published) -> Bool {
  (rows, columns) = (all_lines_conflict(published) else first_misfit(published)) else return false
  published.has_blank_among(rows, columns)
    and conflict_of(published.without_blank_totals().puzzle()) is not none
}

fn grand_sentence(clue: Clue, rows: Party, columns: Party, gap: Int) -> Text {
  held = if rows.is_too_large {
    "at least {end_of(clue, false) + gap}"
  } else {
    "at most {least(clue) - gap}"
  }

  demands = [rows, columns].filter(party => not party.lines.is_empty()).map(party => party.demand())
  condition = if demands.is_empty() { "" } else { " if {demands.join(" and ")}" }
  "the grand total must be {figure([clue], not rows.is_too_large)}, but the cells hold {held}{condition}"
}

fn expect_true_report(published: Published, conflict: Conflict) {
  (are_rows_large, are_columns_large) = match conflict.grand_total {
    some(total) => (not total.is_too_large, not total.is_too_large)
    none => (conflict.too_large is :rows, conflict.too_large is :columns)
  }

  rows = Party.new("row", conflict.rows, published.rows, are_rows_large)
  columns = Party.new("column", conflict.columns, published.columns, are_columns_large)
  expect conflict.row_total == rows.sum() and conflict.column_total == columns.sum()
  expect conflict.gap == gap_between(published, rows, columns)

  named = rows.clues + columns.clues
  expect not named.has(:unknown)

  // Without an empty line that's named, there'd be no gap, or the grand total's would be too small.
  needed = if conflict.grand_total is none { 1 } else { Int(conflict.gap) }
  for row in rows.empty_lines() {
    expect gap_between(published, rows.without(row), columns) < needed
  }

  for column in columns.empty_lines() {
    expect gap_between(published, rows, columns.without(column)) < needed
  }

  otherwise = conflict_of(Published { ..published, grand: :unknown }.puzzle())
  if conflict.grand_total is not none {
    expect otherwise is none
    expect "{conflict}" == grand_sentence(published.grand, rows, columns, Int(conflict.gap))
    return
  }

  expect otherwise == conflict
  blamed = if gives_way(published) { published.without_blank_totals() } else { published }
  expect conflict_of(blamed.puzzle()) == conflict
  match simplest_kind(blamed) {
    :all_lines => expect all_lines_conflict(blamed) == (conflict.rows, conflict.columns)
    :one_line => expect first_misfit(blamed) == (conflict.rows, conflict.columns)
    :several_lines => expect named.size > 1
  }

  (larger, other) = if rows.is_too_large { (rows, columns) } else { (columns, rows) }
  if larger.lines.is_empty() {
    expect "{conflict}"
      == "{other.demand()}, but the cells there hold at least {other.sum() + conflict.gap}"
  } else {
    condition = if other.lines.is_empty() { "" } else { " if {other.demand()}" }
    held = larger.sum() - conflict.gap
    expect held >= 0
    expect "{conflict}" == "{larger.demand()}, but the cells there hold at most {held}{condition}"
  }
}

// Returns a table with narrow bounds, some of whose totals have been loosened.
fn cramped(edit rng: random.Rng) -> Published {
  problem = cramped_problem(edit rng)
  rows = problem.row_totals.map(total => loosened(edit rng, total))
  columns = problem.column_totals.map(total => loosened(edit rng, total))
  Published { rows, columns, cells: problem.clues }
}

fn loosened(edit rng: random.Rng, total: Int) -> Clue {
  match rng.below(8) {
    0 => clue_for(edit rng, total, 1)
    1 => :between(total, total + 1)
    2 => :between(max(total - 1, 0), total)
    else => :known(total)
  }
}

// Returns a table's conflict, once it has checked that or the filling.
pub fn checked_conflict(published: Published) -> Conflict? {
  table = margins.fill(published.puzzle()) catch Conflict(conflict) {
    expect_true_report(published, conflict)
    return conflict
  }

  expect published.is_filled_by(table)
  none
}

test "a conflict is of the simplest kind, and its figures and sentence are exact" (seed: u32) {
  var rng = random.new(seed)
  for _ in 0..5 {
    _ = checked_conflict(cramped(edit rng))
    _ = checked_conflict(misprinted(edit rng, rng.below(5), rng.below(5)))
  }
}

test "the drawn tables have every kind of conflict, with totals that aren't exact" {
  var rng = random.new(1), counts = Map<Kind, Int>()
  for _ in 0..2000 {
    published = cramped(edit rng)
    conflict = checked_conflict(published) else continue
    if not (conflict.are_rows_exact and conflict.are_columns_exact) {
      counts.increment(simplest_kind(published))
    }
  }

  expect counts.size == 3 and counts.values().all(count => count >= 10)
}

test "the grand total's gap is the distance to the nearest one that's possible" (seed: u32) {
  var rng = random.new(seed)
  for _ in 0..5 {
    var published = small_published(edit rng, has_grand_total: false)
    sums = published.fillings().map(table => grand_sum(table))
    (some(smallest), some(greatest)) = (sums.min(), sums.max()) else continue

    published.grand = clue_for(edit rng, rng.below(greatest + 5), 2)
    over = smallest - end_of(published.grand, false)
    is_limited = Published { ..published, grand: :unknown }.unlimited_cells().is_empty()
    under = if is_limited { least(published.grand) - greatest } else { 0 }
    expect (checked_conflict(published).map(conflict => Int(conflict.gap)) else 0)
      == max(max(over, under), 0)
  }
}
