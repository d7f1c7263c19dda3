// The ways to add up a table, and why they agree.

part of puzzle

pub proof fn row_sum_by_index(table: Table, row: Int, width: Int) {
  require 0 <= row < table.size and table[row].size == width
  claim row_sum(table, row) == range_list(0, width).sum(column => cell_of(table, row, column))
}

pub proof fn column_sum_by_index(table: Table, column: Int) {
  claim column_sum(table, column)
    == range_list(0, table.size).sum(row => cell_of(table, row, column))
}

proof fn grand_sum_by_rows(table: Table) {
  claim grand_sum(table) == range_list(0, table.size).sum(row => row_sum(table, row))
}

pub proof fn grand_sum_by_lines(table: Table, width: Size) {
  require every values in table { values.size == width }
  claim grand_sum(table) == range_list(0, table.size).sum(row => row_sum(table, row))
  claim grand_sum(table) == range_list(0, width).sum(column => column_sum(table, column))

  spec rows = range_list(0, table.size)
  spec columns = range_list(0, width)

  sum_by_rows_or_columns(
    rows,
    columns,
    (row, column) => cell_of(table, row, column),
    row => row_sum(table, row),
    column => column_sum(table, column),
  )
}

pub proof fn grand_sum_is_below_ceiling(puzzle: Puzzle, table: Table) {
  require puzzle.allows(table) and puzzle.meets_lines(table)
  claim 0 <= grand_sum(table) < ceiling

  grand_sum_by_rows(table)

  sum_bounds(range_list(0, table.size), row => row_sum(table, row), 0, largest)
}
