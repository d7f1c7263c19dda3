// Checks all that a conflict says against a brute-force search.

import margins { Clue, Conflict, Puzzle, Side }
import random
import ./kit/model { Problem, allows, cramped_problem, small_problem, splits }
import ./kit/published { Published }
import ./kit/reports { all_lines_conflict, gives_way }

type Kind = grand_totals | one_line | several_lines

fn as_published(problem: Problem) -> Published {
  Published {
    rows: problem.row_totals.map(total => Clue.known(total)),
    columns: problem.column_totals.map(total => Clue.known(total)),
    cells: problem.clues,
  }
}

// Says whether a problem has blank lines, and has this conflict when their totals are missing.
fn ignores_blank_lines(problem: Problem, conflict: Conflict) -> Bool {
  loosened = as_published(problem).without_blank_totals()
  _ = margins.fill(loosened.puzzle()) catch Conflict(other) {
    return other == conflict and loosened != as_published(problem)
  }

  false
}

// Returns the clues whose simplest conflict is to be reported.
fn blamed(problem: Problem) -> Published {
  published = as_published(problem)
  if gives_way(published) { published.without_blank_totals() } else { published }
}

// Returns the rows and the columns to name, if the grand totals' difference is to be reported.
fn differing_lines(problem: Problem) -> (List<Size>, List<Size>)? {
  all_lines_conflict(blamed(problem))
}

// Returns the kind of conflict that's to be reported, for a problem that has no filling.
fn simplest_kind(problem: Problem) -> Kind {
  if differing_lines(problem) is not none { return :grand_totals }
  clues = blamed(problem)
  for (view, totals) in [(problem, clues.rows), (problem.transposed(), clues.columns)] {
    for row, total in view.row_totals {
      if totals[row] != :unknown and splits(total, view.clues[row]).is_empty() { return :one_line }
    }
  }

  :several_lines
}

// No total in these problems comes near 100, so that stands for a cell with no upper bound.
fn values_of(clue: Clue) -> List<Int> {
  List.filled_by(101, value => Int(value)).filter(value => allows(clue, value))
}

fn least_held(problem: Problem, columns: [Size]) -> Int {
  problem.clues.sum(clues => columns.sum(column => values_of(clues[column])[0]))
}

// Returns the most that some columns can hold while some rows meet their totals, or none if those
// rows can't.
fn most_held(problem: Problem, columns: [Size], rows: [Size]) -> Int? {
  var most = 0
  for row, clues in problem.clues {
    if rows.has(row) {
      ways = splits(problem.row_totals[row], clues)
      most += try ways.map(way => columns.sum(column => way[column])).max()
    } else {
      for column in columns { most += try values_of(clues[column]).max() }
    }
  }

  most
}

// One side of a conflict. In `view`, its lines are the columns.
type Party { noun: Text, lines: List<Size>, view: Problem }

fn Party.total(self) -> Int { @lines.sum(line => @view.column_totals[line]) }

// Adds up one end of the clue of each cell that's in this side's lines, and not in the other's.
fn Party.sum_outside(self, other: Party, end: fn([Int]) -> Int) -> Int {
  var sum = 0
  for across, clues in @view.clues {
    if not other.lines.has(across) { sum += @lines.sum(line => end(values_of(clues[line]))) }
  }

  sum
}

fn Party.demand(self) -> Text {
  var names = @lines.map(line => "{line}")
  last = names.pop() else panic("a sentence doesn't mention a side with no lines")
  subject = if names.is_empty() {
    "{@noun} {last}"
  } else {
    "{@noun}s {names.join(", ")} and {last}"
  }

  "{subject} must add up to {@total()}"
}

fn expect_true_report(problem: Problem, conflict: Conflict) {
  rows = Party { noun: "row", lines: conflict.rows, view: problem.transposed() }
  columns = Party { noun: "column", lines: conflict.columns, view: problem }
  expect conflict.row_total == rows.total() and conflict.column_total == columns.total()
  for party in [rows, columns] { expect party.lines == Set.of(party.lines).keys().sorted() }

  kind = simplest_kind(problem)
  line_count = rows.lines.size + columns.lines.size
  match kind {
    :grand_totals => expect differing_lines(problem) == (rows.lines, columns.lines)
    :one_line => expect line_count == 1
    :several_lines => expect line_count > 1
  }

  (larger, other) = if conflict.too_large is :rows { (rows, columns) } else { (columns, rows) }
  if larger.lines.is_empty() {
    least = least_held(other.view, other.lines)
    expect conflict.gap == least - other.total()
    expect "{conflict}" == "{other.demand()}, but the cells there hold at least {least}"
    return
  }

  // If the grand totals differ or some totals are missing, the limit only goes by the cells that
  // the two sides don't share.
  most = if kind is :grand_totals or ignores_blank_lines(problem, conflict) {
    other.total()
      + larger.sum_outside(other, values => values[values.size - 1])
      - other.sum_outside(larger, values => values[0])
  } else {
    most_held(larger.view, larger.lines, other.lines) else panic("each line can be met by itself")
  }

  condition = if other.lines.is_empty() { "" } else { " if {other.demand()}" }
  expect conflict.gap == larger.total() - most
  expect "{conflict}" == "{larger.demand()}, but the cells there hold at most {most}{condition}"
}

fn conflict_of(problem: Problem) -> Conflict? {
  table = margins.fill(problem.puzzle()) catch Conflict(conflict) { return conflict }
  expect problem.is_filled_by(table)
  none
}

test "a conflict is of the simplest kind, and its figures and sentence are exact" (seed: u32) {
  var rng = random.new(seed)
  for _ in 0..5 {
    for problem in [small_problem(edit rng), cramped_problem(edit rng)] {
      if conflict_of(problem) is some(conflict) { expect_true_report(problem, conflict) }
    }
  }
}

test "the drawn problems have every kind of conflict, on both sides" {
  var rng = random.new(1), counts = Map<(Kind, Side), Int>()
  for _ in 0..500 {
    problem = cramped_problem(edit rng)
    conflict = conflict_of(problem) else continue
    expect_true_report(problem, conflict)
    counts.increment((simplest_kind(problem), conflict.too_large))
  }

  expect counts.size == 6 and counts.values().all(count => count >= 10)
}

test "every call reports the same conflict" (seed: u32) {
  var rng = random.new(seed)
  for _ in 0..5 {
    problem = cramped_problem(edit rng)
    expected = conflict_of(problem) else continue
    puzzle = problem.puzzle()
    var reported = List<Conflict>()
    _ = margins.solve(puzzle) catch conflict { reported.push(conflict) }
    _ = margins.fill_with(puzzle, 0, 0, 0) catch conflict { reported.push(conflict) }
    _ = margins.fillings(puzzle) catch conflict { reported.push(conflict) }
    expect reported == [expected, expected, expected]
  }
}

fn sentence(puzzle: Puzzle) -> Text {
  _ = margins.fill(puzzle) catch conflict { return "{conflict}" }
  "no conflict"
}

test "a sentence is right for a table with no cells" {
  expect sentence(Puzzle.new([0, 2], []))
    == "row 1 must add up to 2, but the cells there hold at most 0"
  expect sentence(Puzzle.new([1, 1], []))
    == "rows 0 and 1 must add up to 2, but the cells there hold at most 0"
  expect sentence(Puzzle.new([], [1]))
    == "column 0 must add up to 1, but the cells there hold at most 0"
}

test "a sentence states figures that don't fit in an Int" {
  most = Int.max_value()
  (twice, thrice) = (2 * i128(most), 3 * i128(most))
  expect sentence(Puzzle.new([most, most, most], [most, most]))
    == "rows 0, 1 and 2 must add up to {thrice}, but the cells there hold at most {twice}"
      + " if columns 0 and 1 must add up to {twice}"

  var puzzle = Puzzle.new([most, most], [most, most])
  for column in 0..2 { puzzle.set(1, column, :known(most)) }
  expect sentence(puzzle)
    == "row 1 must add up to {most}, but the cells there hold at least {twice}"
}
