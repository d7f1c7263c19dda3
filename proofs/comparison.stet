// Why a comparison's gap limits every table, and how it follows from a region of the grid.

part of comparison

pub spec fn Comparison.row_part(self, table: Table, row: Int) -> Int {
  if @has(row) { row_sum(table, row) } else { 0 }
}

pub spec fn Comparison.column_part(self, puzzle: Puzzle, table: Table, column: Int) -> Int {
  if @has(puzzle.height() + column) { column_sum(table, column) } else { 0 }
}

// A cell's value if it's in one of the columns that are compared.
spec fn Comparison.in_columns(self, puzzle: Puzzle, table: Table, row: Int, column: Int) -> Int {
  if @has(puzzle.height() + column) { cell_of(table, row, column) } else { 0 }
}

spec fn Comparison.row_in_columns(self, puzzle: Puzzle, table: Table, row: Int) -> Int {
  range_list(0, puzzle.width()).sum(column => @in_columns(puzzle, table, row, column))
}

// If each term's excess is within its leeway, then so is the excess of their sums.
proof fn excesses_add_up(
  larger: Larger,
  count: Size,
  rows: fn(Int) -> Int,
  columns: fn(Int) -> Int,
  all: fn(Int) -> Int,
  leeway: fn(Int) -> Int,
) {
  require every at in 0..count { larger.excess(rows(at), columns(at), all(at)) <= leeway(at) }
  decreases count

  spec terms = range_list(0, count)
  claim larger.excess(terms.sum(rows), terms.sum(columns), terms.sum(all)) <= terms.sum(leeway)

  if count > 0 {
    excesses_add_up(larger, count - 1, rows, columns, all, leeway)
  }
}

proof fn row_excess_is_within_leeway(
  comparison: Comparison,
  puzzle: Puzzle,
  table: Table,
  row: Int,
) {
  require puzzle.allows(table) and 0 <= row < puzzle.height()
  claim comparison.larger.excess(
    comparison.row_part(table, row),
    comparison.row_in_columns(puzzle, table, row),
    row_sum(table, row),
  ) <= comparison.row_leeway(puzzle, row)

  prove comparison.row_part(table, row)
    == range_list(0, puzzle.width())
      .sum(column => if comparison.has(row) { cell_of(table, row, column) } else { 0 })

  excesses_add_up(
    comparison.larger,
    puzzle.width(),
    column => if comparison.has(row) { cell_of(table, row, column) } else { 0 },
    column => comparison.in_columns(puzzle, table, row, column),
    column => cell_of(table, row, column),
    column => comparison.leeway(puzzle, row, column),
  )
}

// In any table within the bounds, the larger side exceeds the other by no more than the leeway.
pub proof fn excess_is_within_leeway(comparison: Comparison, puzzle: Puzzle, table: Table) {
  require puzzle.allows(table)

  spec rows = range_list(0, puzzle.height())
  spec columns = range_list(0, puzzle.width())
  spec in_rows = rows.sum(row => comparison.row_part(table, row))
  spec in_columns = columns.sum(column => comparison.column_part(puzzle, table, column))
  claim comparison.larger.excess(in_rows, in_columns, grand_sum(table))
    <= comparison.total_leeway(puzzle)

  grand_sum_by_lines(table, puzzle.width())
  sum_by_rows_or_columns(
    rows,
    columns,
    (row, column) => comparison.in_columns(puzzle, table, row, column),
    row => comparison.row_in_columns(puzzle, table, row),
    column => comparison.column_part(puzzle, table, column),
  )

  prove every row in 0..puzzle.height() {
    comparison.larger.excess(
      comparison.row_part(table, row),
      comparison.row_in_columns(puzzle, table, row),
      row_sum(table, row),
    ) <= comparison.row_leeway(puzzle, row)
  } by {
    row_excess_is_within_leeway(comparison, puzzle, table, row)
  }

  excesses_add_up(
    comparison.larger,
    puzzle.height(),
    row => comparison.row_part(table, row),
    row => comparison.row_in_columns(puzzle, table, row),
    row => row_sum(table, row),
    row => comparison.row_leeway(puzzle, row),
  )
}

// Leaving empty lines out of the larger side takes nothing from it, and can only widen the gap.
proof fn empty_lines_add_nothing(before: Comparison, after: Comparison, puzzle: Puzzle) {
  require before.fits(puzzle) and after.fits(puzzle) and after.larger == before.larger
  require every line in 0..puzzle.line_count() {
    after.has_line[line]
      == (before.has_line[line]
        and not (before.is_empty(puzzle, line) and before.is_larger(puzzle, line)))
  }

  claim after.line_gap(puzzle) >= before.line_gap(puzzle)

  spec rows = range_list(0, puzzle.height())
  spec columns = range_list(0, puzzle.width())
  sum_same(rows, row => after.row_end(puzzle, row), row => before.row_end(puzzle, row))
  sum_same(
    columns,
    column => after.column_end(puzzle, column),
    column => before.column_end(puzzle, column),
  )
  prove every row in rows {
    after.row_leeway(puzzle, row) <= before.row_leeway(puzzle, row)
  }
}

// Says whether one comparison is another, less one line of its smaller side.
spec fn Comparison.is_without(self, before: Comparison, puzzle: Puzzle, line: Size) -> Bool {
  before.fits(puzzle)
    and @larger == before.larger
    and before.has(line)
    and not before.is_larger(puzzle, line)
    and @has_line == before.has_line.with_item_at(line, false)
}

proof fn leeway_gains_row(before: Comparison, after: Comparison, puzzle: Puzzle, line: Size) {
  require after.is_without(before, puzzle, line) and line < puzzle.height()
  claim after.total_leeway(puzzle) == before.total_leeway(puzzle) + before.room(puzzle, line)

  sums_add_up(
    puzzle.width(),
    column => after.leeway(puzzle, line, column),
    column => before.leeway(puzzle, line, column),
    column => before.room_at(puzzle, line, column),
  )

  sum_differs_at(
    range_list(0, puzzle.height()),
    line,
    row => after.row_leeway(puzzle, row),
    row => before.row_leeway(puzzle, row),
  )
}

proof fn leeway_gains_column(before: Comparison, after: Comparison, puzzle: Puzzle, line: Size) {
  require after.is_without(before, puzzle, line) and line >= puzzle.height()
  claim after.total_leeway(puzzle) == before.total_leeway(puzzle) + before.room(puzzle, line)

  prove every row in 0..puzzle.height() {
    after.row_leeway(puzzle, row)
      == before.row_leeway(puzzle, row) + before.room_at(puzzle, line, row)
  } by {
    sum_differs_at(
      range_list(0, puzzle.width()),
      line - puzzle.height(),
      column => after.leeway(puzzle, row, column),
      column => before.leeway(puzzle, row, column),
    )
  }
}

// Leaving an empty line out of the smaller side narrows the gap by just that line's room.
proof fn gap_loses_room(before: Comparison, after: Comparison, puzzle: Puzzle, line: Size) {
  require after.is_without(before, puzzle, line) and before.is_empty(puzzle, line)
  claim after.line_gap(puzzle) == before.line_gap(puzzle) - before.room(puzzle, line)

  sum_same(
    range_list(0, puzzle.height()),
    row => after.row_end(puzzle, row),
    row => before.row_end(puzzle, row),
  )
  sum_same(
    range_list(0, puzzle.width()),
    column => after.column_end(puzzle, column),
    column => before.column_end(puzzle, column),
  )
  if line < puzzle.height() {
    leeway_gains_row(before, after, puzzle, line)
  } else {
    leeway_gains_column(before, after, puzzle, line)
  }
}

// What one row's total and its cells add to the gap.
spec fn Comparison.row_gap(self, puzzle: Puzzle, row: Int) -> Int {
  @larger.excess(@row_end(puzzle, row), 0, 0) - @row_leeway(puzzle, row)
}

proof fn gap_by_rows(comparison: Comparison, puzzle: Puzzle) {
  claim comparison.line_gap(puzzle)
    == range_list(0, puzzle.height()).sum(row => comparison.row_gap(puzzle, row))
      + comparison.larger.excess(0, comparison.column_ends(puzzle), 0)
}

proof fn row_on_border(
  comparison: Comparison,
  puzzle: Puzzle,
  region: Region,
  grid: Grid,
  row: Int,
) {
  require comparison.is_border_of(region, puzzle, grid) and grid.has_line_clues_of(puzzle)
  require 0 <= row < puzzle.height()
  claim region.max_row_share(grid, row) == -comparison.row_gap(puzzle, row)

  sum_same(
    range_list(0, puzzle.width()),
    column => region.max_share(grid, row, column),
    column => comparison.leeway(puzzle, row, column),
  )
}

proof fn columns_on_border(comparison: Comparison, puzzle: Puzzle, region: Region, grid: Grid) {
  require comparison.is_border_of(region, puzzle, grid) and grid.has_line_clues_of(puzzle)

  spec height = puzzle.height()
  claim region.max_row_share(grid, height)
    == region.max_share(grid, height, puzzle.width())
      - comparison.larger.excess(0, comparison.column_ends(puzzle), 0)

  spec columns = range_list(0, puzzle.width())
  if comparison.larger.has_columns {
    sum_scaled(
      columns,
      -1,
      column => comparison.column_end(puzzle, column),
      column => region.max_share(grid, height, column),
    )
  } else {
    sum_same(
      columns,
      column => comparison.column_end(puzzle, column),
      column => region.max_share(grid, height, column),
    )
  }
}

// Apart from the corner, a region falls short by just the gap among the totals on its border.
proof fn border_has_gap(comparison: Comparison, puzzle: Puzzle, region: Region, grid: Grid) {
  require comparison.is_border_of(region, puzzle, grid) and grid.has_line_clues_of(puzzle)
  claim region.max_total_share(grid)
    == region.max_share(grid, puzzle.height(), puzzle.width()) - comparison.line_gap(puzzle)

  spec rows = range_list(0, puzzle.height())
  prove every row in rows {
    region.max_row_share(grid, row) == -comparison.row_gap(puzzle, row)
  } by {
    row_on_border(comparison, puzzle, region, grid, row)
  }

  sum_scaled(
    rows,
    -1,
    row => comparison.row_gap(puzzle, row),
    row => region.max_row_share(grid, row),
  )
  columns_on_border(comparison, puzzle, region, grid)
  gap_by_rows(comparison, puzzle)
}

// Says whether the lower bounds of a row's cells add up to no more than its total can be.
pub spec fn lows_fit(puzzle: Puzzle, row: Int) -> Bool {
  0 <= row < puzzle.height()
    and puzzle.bounds[row].sum(bounds => bounds.low) <= puzzle.row_clues[row].int_high()
}

// The same for a column.
pub spec fn column_lows_fit(puzzle: Puzzle, column: Int) -> Bool {
  0 <= column < puzzle.width()
    and puzzle.bounds.sum(cells => low_at(cells, column)) <= puzzle.column_clues[column].int_high()
}

pub spec fn all_lows_fit(puzzle: Puzzle) -> Bool {
  (every row in 0..puzzle.height() { lows_fit(puzzle, row) })
    and every column in 0..puzzle.width() { column_lows_fit(puzzle, column) }
}

pub spec fn low_at(cells: [Range], at: Int) -> Int {
  if 0 <= at < cells.size { cells[at].low } else { 0 }
}

proof fn lows_by_index(cells: [Range]) {
  claim range_list(0, cells.size).sum(at => -low_at(cells, at)) == -cells.sum(bounds => bounds.low)
}

// A row whose lower bounds don't fit is a conflict by itself.
pub proof fn overfull_row_has_gap(comparison: Comparison, puzzle: Puzzle, row: Size) {
  require row < puzzle.height() and not lows_fit(puzzle, row)
  require comparison.fits(puzzle) and comparison.larger is :columns
  require every line in 0..puzzle.line_count() { comparison.has_line[line] == (line == row) }
  claim comparison.exact_gap(puzzle) > 0

  spec columns = range_list(0, puzzle.width())
  lows_by_index(puzzle.bounds[row])
  sum_same(
    columns,
    column => comparison.leeway(puzzle, row, column),
    at => -low_at(puzzle.bounds[row], at),
  )

  sum_has_term(puzzle.height(), row, other => comparison.row_gap(puzzle, other))
  sum_bounds(columns, column => comparison.column_end(puzzle, column), 0, 0)
  gap_by_rows(comparison, puzzle)
}

spec fn low_in(bounds: [List<Range>], row: Int, column: Int) -> Int {
  if 0 <= row < bounds.size { low_at(bounds[row], column) } else { 0 }
}

proof fn column_lows_by_index(bounds: [List<Range>], column: Int) {
  claim range_list(0, bounds.size).sum(row => -low_in(bounds, row, column))
    == -bounds.sum(cells => low_at(cells, column))
}

// So is such a column.
pub proof fn overfull_column_has_gap(comparison: Comparison, puzzle: Puzzle, column: Size) {
  require column < puzzle.width() and not column_lows_fit(puzzle, column)
  require comparison.fits(puzzle) and comparison.larger is :rows
  require every line in 0..puzzle.line_count() {
    comparison.has_line[line] == (line == puzzle.height() + column)
  }

  claim comparison.exact_gap(puzzle) > 0

  spec rows = range_list(0, puzzle.height())
  column_lows_by_index(puzzle.bounds, column)
  prove every row in rows {
    comparison.row_leeway(puzzle, row) == -low_in(puzzle.bounds, row, column)
  } by {
    sum_differs_at(
      range_list(0, puzzle.width()),
      column,
      at => comparison.leeway(puzzle, row, at),
      _ => 0,
    )
  }

  sum_same(
    rows,
    row => comparison.row_leeway(puzzle, row),
    row => -low_in(puzzle.bounds, row, column),
  )
  sum_differs_at(
    range_list(0, puzzle.width()),
    column,
    at => comparison.column_end(puzzle, at),
    _ => 0,
  )
  sum_bounds(rows, row => comparison.row_end(puzzle, row), 0, 0)
}

proof fn row_gap_is_small(comparison: Comparison, puzzle: Puzzle, row: Int) {
  require lows_fit(puzzle, row) and comparison.larger.weighs_grand_total()
  claim comparison.row_gap(puzzle, row) <= if comparison.larger is :lines { largest } else { 0 }
}

// If each row has room for its own cells, no lines need a grand total below 0 or above the ceiling.
proof fn lines_leave_a_grand_total(comparison: Comparison, puzzle: Puzzle) {
  require comparison.larger.weighs_grand_total(),
    every row in 0..puzzle.height() { lows_fit(puzzle, row) }
  claim comparison.line_gap(puzzle) <= if comparison.larger is :lines { ceiling } else { 0 }

  gap_by_rows(comparison, puzzle)
  sum_bounds(
    range_list(0, puzzle.width()),
    column => comparison.column_end(puzzle, column),
    0,
    largest,
  )
  prove every row in 0..puzzle.height() {
    comparison.row_gap(puzzle, row) <= if comparison.larger is :lines { largest } else { 0 }
  } by {
    row_gap_is_small(comparison, puzzle, row)
  }

  if comparison.larger is :lines {
    sum_is_at_most(puzzle.height(), row => comparison.row_gap(puzzle, row), largest)
  }
}

// If a grid that takes any grand total can't be filled, then some rows conflict with some columns.
pub proof fn overfull_border_has_gap(
  comparison: Comparison,
  puzzle: Puzzle,
  region: Region,
  grid: Grid,
) {
  require comparison.is_border_of(region, puzzle, grid) and grid.has_line_clues_of(puzzle)
  require grid.bounds[puzzle.height()][puzzle.width()] == any_grand_total
  require region.is_overfull(grid), every row in 0..puzzle.height() { lows_fit(puzzle, row) }
  claim comparison.exact_gap(puzzle) > 0 and not comparison.larger.weighs_grand_total()

  border_has_gap(comparison, puzzle, region, grid)
  if comparison.larger.weighs_grand_total() { lines_leave_a_grand_total(comparison, puzzle) }
}

// If a region stops the grand total, the totals on its border bound it to just what it is.
pub proof fn tight_border_bounds_grand_total(
  comparison: Comparison,
  puzzle: Puzzle,
  region: Region,
  grid: Grid,
  cells: Cells,
) {
  spec height = puzzle.height()
  spec width = puzzle.width()

  require comparison.is_border_of(region, puzzle, grid) and grid.has_line_clues_of(puzzle)
  require grid.is_filling(cells) and region.is_tight_except(grid, cells, height, width)

  claim comparison.line_gap(puzzle) == region.share(grid, cells, height, width)

  border_has_gap(comparison, puzzle, region, grid)
  last_cell_has_all_room(region, grid, cells, height, width)
}
