// Explains why a puzzle has no filling.

import ./puzzle { Puzzle, Range }
import ./region { Region, Side }

// Some rows and columns whose totals can't all be met, whatever the other totals are. The totals
// on one side are larger, by `gap`, than those on the other side and the bounds leave room for.
pub data Conflict {
  rows: List<Size>,
  columns: List<Size>,
  row_sum: i128,  // The sum of those rows' totals, which may not fit in an Int.
  column_sum: i128,
  too_large: Side,
  gap: i128,
}

// Returns the conflict in a region, if the totals on its side are too large.
pub fn conflict_in(puzzle: Puzzle, region: Region) -> Conflict? {
  row_sum = region.row_total(puzzle)
  column_sum = region.column_total(puzzle)
  excess = if region.side is :rows { row_sum - column_sum } else { column_sum - row_sum }
  gap = excess - region.allowance(puzzle)
  if gap <= 0 { return none }

  rows = chosen(region.has_line[..puzzle.height()])
  columns = chosen(region.has_line[puzzle.height()..])
  Conflict { rows, columns, row_sum, column_sum, too_large: region.side, gap }
}

// Looks for the conflicts that are easiest to read: in the grand totals, or in one row or column.
pub fn obvious_conflict(puzzle: Puzzle) -> Conflict? {
  for side in Side.all {
    found = conflict_in(puzzle, Region { side, has_line: List.filled(puzzle.line_count(), true) })
    if found is not none { return found }
  }

  for row, total in puzzle.row_totals {
    if misfit(total, puzzle.bounds[row]) is some(way) {
      return conflict_in_line(puzzle, row, if way is :too_large { :rows } else { :columns })
    }
  }

  for column, total in puzzle.column_totals {
    if misfit(total, puzzle.bounds.map(row => row[column])) is some(way) {
      line = puzzle.height() + column
      return conflict_in_line(puzzle, line, if way is :too_large { :columns } else { :rows })
    }
  }

  none
}

fn conflict_in_line(puzzle: Puzzle, line: Size, side: Side) -> Conflict? {
  has_line = List.filled_by(puzzle.line_count(), other => other == line)
  conflict_in(puzzle, Region { side, has_line })
}

type Misfit = too_small | too_large

// Says how a total misses what a line of cells can add up to, if it does.
fn misfit(total: Int, cells: [Range]) -> Misfit? {
  var least: i128 = 0, most: i128 = 0
  for bounds in cells {
    least += bounds.low
    most += bounds.high
  }

  if total < least { :too_small } else if total > most { :too_large } else { none }
}

fn chosen(flags: [Bool]) -> List<Size> {
  var indexes = List<Size>()
  for at, is_chosen in flags {
    if is_chosen { indexes.push(at) }
  }

  indexes
}

Conflict is Shown {
  fn text(self) -> Text {
    rows = Lines { noun: "row", indexes: @rows, sum: @row_sum }
    columns = Lines { noun: "column", indexes: @columns, sum: @column_sum }
    (larger, other) = if @too_large is :rows { (rows, columns) } else { (columns, rows) }
    if larger.indexes.is_empty() {
      return "{other.demand()}, but the cells there hold at least {other.sum + @gap}"
    }

    shortage = "{larger.demand()}, but the cells there hold at most {larger.sum - @gap}"
    if other.indexes.is_empty() { shortage } else { "{shortage} if {other.demand()}" }
  }
}

// One side of a conflict, as a message names it.
type Lines { noun: Str, indexes: [Size], sum: i128 }

// Returns a phrase such as "rows 0, 2 and 5 must add up to 30".
fn Lines.demand(self) -> Text {
  var names = if @indexes.size == 1 { "{@noun}" } else { "{@noun}s" }
  for at, index in @indexes {
    separator = if at == 0 { " " } else if at == @indexes.size - 1 { " and " } else { ", " }
    names.add("{separator}{index}")
  }

  "{names} must add up to {@sum}"
}
