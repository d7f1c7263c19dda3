// Explains why a puzzle has no filling.

import ./puzzle { Puzzle, Range }

pub type Side = rows | columns

// Some rows and columns whose totals can't all be met, whatever the other totals are. The totals
// on one side are larger, by `gap`, than those on the other side and the bounds leave room for.
pub data Conflict {
  rows: List<Size>,
  columns: List<Size>,
  row_sum: i128,  // The sum of those rows' totals, which may not fit in an Int.
  column_sum: i128,
  too_large: Side,
  gap: i128,
}

// Returns the conflict among the chosen rows and columns, if the totals on that side are too large.
//
// The cells that they share count toward both sums. So the sums can only differ by what's in the
// rows' other cells, less what's in the columns' other cells, and the bounds limit both.
pub fn conflict_among(puzzle: Puzzle, rows: [Bool], columns: [Bool], too_large: Side) -> Conflict? {
  var allowed: i128 = 0
  for row in 0..puzzle.height() {
    for column in 0..puzzle.width() {
      if rows[row] == columns[column] { continue }
      bounds = puzzle.bounds[row][column]
      if rows[row] == (too_large is :rows) { allowed += bounds.high } else { allowed -= bounds.low }
    }
  }

  row_sum = chosen_sum(puzzle.row_totals, rows)
  column_sum = chosen_sum(puzzle.column_totals, columns)
  difference = if too_large is :rows { row_sum - column_sum } else { column_sum - row_sum }
  if difference <= allowed { return none }

  gap = difference - allowed
  Conflict { rows: chosen(rows), columns: chosen(columns), row_sum, column_sum, too_large, gap }
}

// Looks for the conflicts that are easiest to read: in the grand totals, or in one row or column.
pub fn obvious_conflict(puzzle: Puzzle) -> Conflict? {
  height = puzzle.height()
  width = puzzle.width()
  for side in Side.all {
    found = conflict_among(puzzle, List.filled(height, true), List.filled(width, true), side)
    if found is not none { return found }
  }

  for row, total in puzzle.row_totals {
    if misfit(total, width, column => puzzle.bounds[row][column]) is some(way) {
      side: Side = if way is :too_large { :rows } else { :columns }
      return conflict_among(puzzle, only(row, height), List.filled(width, false), side)
    }
  }

  for column, total in puzzle.column_totals {
    if misfit(total, height, row => puzzle.bounds[row][column]) is some(way) {
      side: Side = if way is :too_large { :columns } else { :rows }
      return conflict_among(puzzle, List.filled(height, false), only(column, width), side)
    }
  }

  none
}

type Misfit = too_small | too_large

// Says how a total misses what a line of cells can add up to, if it does.
fn misfit(total: Int, size: Size, bounds_at: pure fn(Size) -> Range) -> Misfit? {
  var least: i128 = 0, most: i128 = 0
  for at in 0..size {
    bounds = bounds_at(at)
    least += bounds.low
    most += bounds.high
  }

  if total < least { :too_small } else if total > most { :too_large } else { none }
}

fn only(index: Size, size: Size) -> List<Bool> { List.filled_by(size, at => at == index) }

fn chosen(flags: [Bool]) -> List<Size> {
  var indexes = List<Size>()
  for at, is_chosen in flags {
    if is_chosen { indexes.push(at) }
  }

  indexes
}

fn chosen_sum(totals: [Int], flags: [Bool]) -> i128 {
  var sum: i128 = 0
  for at, total in totals {
    if flags[at] { sum += total }
  }

  sum
}

Conflict is Shown {
  fn text(self) -> Text {
    rows = Lines { noun: "row", indexes: @rows, sum: @row_sum }
    columns = Lines { noun: "column", indexes: @columns, sum: @column_sum }
    (larger, other) = if @too_large is :rows { (rows, columns) } else { (columns, rows) }
    if larger.indexes.is_empty() {
      return "{other.demand()}, but the cells there hold at least {other.sum + @gap}"
    }

    shortage = "{larger.demand()}, but the cells there hold at most {larger.sum - @gap}"
    if other.indexes.is_empty() { shortage } else { "{shortage} if {other.demand()}" }
  }
}

// One side of a conflict, as a message names it.
type Lines { noun: Str, indexes: [Size], sum: i128 }

// Returns a phrase such as "rows 0, 2 and 5 must add up to 30".
fn Lines.demand(self) -> Text {
  var names = if @indexes.size == 1 { "{@noun}" } else { "{@noun}s" }
  for at, index in @indexes {
    separator = if at == 0 { " " } else if at == @indexes.size - 1 { " and " } else { ", " }
    names.add("{separator}{index}")
  }

  "{names} must add up to {@sum}"
}
