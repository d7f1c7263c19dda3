// Why the other cells of a line narrow a cell's estimate.

part of estimates

spec fn Estimates.low_on(self, grid: Grid, line: Int, at: Int) -> Int {
  (row, column) = if line < grid.height() { (line, at) } else { (at, line - grid.height()) }
  if @spans.get(row) is some(in_row) and in_row.get(column) is some(span) { span.low } else { 0 }
}

spec fn Estimates.high_on(self, grid: Grid, line: Int, at: Int) -> Int {
  (row, column) = if line < grid.height() { (line, at) } else { (at, line - grid.height()) }
  if @spans.get(row) is some(in_row) and in_row.get(column) is some(span) { span.high } else { 0 }
}

spec fn value_on(cells: Cells, grid: Grid, line: Int, at: Int) -> Int {
  if line < grid.height() {
    cell_of(cells, line, at)
  } else {
    cell_of(cells, at, line - grid.height())
  }
}

proof fn others_make_up(estimates: Estimates, grid: Grid, cells: Cells, line: Size, at: Size) {
  require estimates.are_true_of(grid) and grid.is_filling(cells)
  require line < grid.line_count() and at < grid.length_of(line)

  spec length = grid.length_of(line)
  spec least = range_list(0, length).sum(other => estimates.low_on(grid, line, other))
  spec most = range_list(0, length).sum(other => estimates.high_on(grid, line, other))
  claim estimates.high_on(grid, line, at) - most <= value_on(cells, grid, line, at)
  claim value_on(cells, grid, line, at) <= estimates.low_on(grid, line, at) - least

  if line < grid.height() {
    row_sum_by_index(cells, line, length)
  } else {
    column_sum_by_index(cells, line - grid.height())
  }

  prove range_list(0, length).sum(other => value_on(cells, grid, line, other)) == 0
  prove every other in 0..length {
    estimates.low_on(grid, line, other)
      <= value_on(cells, grid, line, other)
      <= estimates.high_on(grid, line, other)
  }

  sum_has_term(
    length,
    at,
    other => value_on(cells, grid, line, other) - estimates.low_on(grid, line, other),
  )
  sum_has_term(
    length,
    at,
    other => estimates.high_on(grid, line, other) - value_on(cells, grid, line, other),
  )
}
