// Why a puzzle and its grid have the same fillings, once a table is given its totals.

part of grid

// What a table puts in a cell of the grid.
pub spec fn entry(table: Table, width: Int, row: Int, column: Int) -> Int {
  if row < table.size {
    if column < width { cell_of(table, row, column) } else { -row_sum(table, row) }
  } else if column < width {
    -column_sum(table, column)
  } else {
    grand_sum(table)
  }
}

// The cells that a table and its totals make in the grid.
pub spec fn with_totals(table: Table, width: Size) -> Table {
  opaque

  claim result.size == table.size + 1 and every values in result { values.size == width + 1 }
  claim every row in 0..=table.size {
    every column in 0..=width { result[row][column] == entry(table, width, row, column) }
  }

  range_list(0, table.size + 1)
    .map(row => range_list(0, width + 1).map(column => entry(table, width, row, column)))
}

// Says whether a table is some cells without their last row and column.
pub spec fn is_table_in(table: Table, cells: Table, width: Size) -> Bool {
  cells.size == table.size + 1
    and (every values in cells { values.size == width + 1 })
    and (every values in table { values.size == width })
    and every row in 0..table.size {
      every column in 0..width { table[row][column] == cells[row][column] }
    }
}

pub spec fn without_totals(cells: Table, height: Size, width: Size) -> Table {
  opaque

  claim result.size == height and every values in result { values.size == width }
  claim every row in 0..height {
    every column in 0..width { result[row][column] == cell_of(cells, row, column) }
  }

  range_list(0, height).map(row => range_list(0, width).map(column => cell_of(cells, row, column)))
}

proof fn row_adds_last_cell(table: Table, cells: Table, width: Size, row: Int) {
  require is_table_in(table, cells, width) and 0 <= row < table.size
  claim row_sum(cells, row) == row_sum(table, row) + cells[row][width]
}

proof fn column_adds_last_cell(table: Table, cells: Table, width: Size, column: Int) {
  require is_table_in(table, cells, width) and 0 <= column < width
  claim column_sum(cells, column) == column_sum(table, column) + cells[table.size][column]
}

// Says whether the last cell of each of a table's lines is its total, negated.
spec fn has_line_totals(table: Table, cells: Table, width: Size) -> Bool {
  is_table_in(table, cells, width)
    and (every row in 0..table.size { cells[row][width] == -row_sum(table, row) })
    and every column in 0..width { cells[table.size][column] == -column_sum(table, column) }
}

// So the last row and the last column add up to 0 just when the corner is the grand total.
proof fn corner_balances_totals(table: Table, cells: Table, width: Size) {
  require has_line_totals(table, cells, width)
  claim row_sum(cells, table.size) == cells[table.size][width] - grand_sum(table)
  claim column_sum(cells, width) == cells[table.size][width] - grand_sum(table)

  grand_sum_by_lines(table, width)
  row_sum_by_index(cells, table.size, width + 1)
  column_sum_by_index(cells, width)
  sum_scaled(
    range_list(0, width),
    -1,
    column => column_sum(table, column),
    column => cell_of(cells, table.size, column),
  )
  sum_scaled(
    range_list(0, table.size),
    -1,
    row => row_sum(table, row),
    row => cell_of(cells, row, width),
  )
}

// Each of a puzzle's fillings is one of its grid's.
pub proof fn filling_fills_grid(grid: Grid, puzzle: Puzzle, table: Table) {
  require grid.has_clues_of(puzzle) and puzzle.is_filling(table)
  claim grid.is_filling(with_totals(table, puzzle.width()))
  claim are_cells(with_totals(table, puzzle.width()))

  spec height = puzzle.height()
  spec width = puzzle.width()
  spec cells = with_totals(table, width)
  corner_balances_totals(table, cells, width)
  prove every row in 0..height { row_sum(cells, row) == 0 } by {
    row_adds_last_cell(table, cells, width, row)
  }

  prove every column in 0..width { column_sum(cells, column) == 0 } by {
    column_adds_last_cell(table, cells, width, column)
  }

  grand_sum_is_below_ceiling(puzzle, table)

  prove grid.allows(cells)

  amounts_are_cells(cells)
}

// Says whether code could hold these, so that a claim about all Cells covers them.
pub spec fn are_cells(values: Table) -> Bool {
  any cells: Cells { cells == values }
}

proof fn amounts_are_cells(cells: Cells) { claim are_cells(cells) }

// Each of a grid's fillings is a table with its totals, which keeps to the clues that the grid has.
pub proof fn grid_filling_fills_puzzle(grid: Grid, puzzle: Puzzle, cells: Cells, table: Table) {
  require grid.has_line_clues_of(puzzle) and grid.is_filling(cells)
  require is_table_in(table, cells, puzzle.width())
  claim cells == with_totals(table, puzzle.width())
  claim puzzle.allows(table) and puzzle.meets_lines(table)
  claim if grid.has_clues_of(puzzle) { puzzle.is_filling(table) }

  spec width = puzzle.width()
  prove every row in 0..table.size {
    cells[row][width] == -row_sum(table, row) and puzzle.meets_row(table, row)
  } by {
    row_adds_last_cell(table, cells, width, row)
  }

  prove every column in 0..width {
    cells[table.size][column] == -column_sum(table, column) and puzzle.meets_column(table, column)
  } by {
    column_adds_last_cell(table, cells, width, column)
  }

  corner_balances_totals(table, cells, width)
}

// Says whether a span is the tightest one that holds what a puzzle's fillings put in a cell of its
// grid.
pub spec fn is_span_of(puzzle: Puzzle, row: Int, column: Int, span: Span) -> Bool {
  width = puzzle.width()
  (every table: Table {
    if puzzle.is_filling(table) { span.low <= entry(table, width, row, column) <= span.high }
  })
    and (any table: Table {
      puzzle.is_filling(table) and entry(table, width, row, column) == span.low
    })
    and (any table: Table {
      puzzle.is_filling(table) and entry(table, width, row, column) == span.high
    })
}

proof fn value_is_reached(grid: Grid, puzzle: Puzzle, cells: Cells, row: Int, column: Int) {
  require grid.has_clues_of(puzzle) and grid.is_filling(cells)
  require 0 <= row < grid.height() and 0 <= column < grid.width()
  claim any table: Table {
    puzzle.is_filling(table) and entry(table, puzzle.width(), row, column) == cells[row][column]
  }

  spec inner = without_totals(cells, puzzle.height(), puzzle.width())
  grid_filling_fills_puzzle(grid, puzzle, cells, inner)
}

pub proof fn range_carries_over(grid: Grid, puzzle: Puzzle, row: Int, column: Int, span: Span) {
  require grid.has_clues_of(puzzle) and grid.is_tightest_span(row, column, span)
  claim is_span_of(puzzle, row, column, span)

  spec width = puzzle.width()
  prove every table: Table {
    if puzzle.is_filling(table) { span.low <= entry(table, width, row, column) <= span.high }
  } by {
    filling_fills_grid(grid, puzzle, table)
    prove span.low <= with_totals(table, width)[row][column] <= span.high
  }

  prove every cells: Cells {
    if grid.is_filling(cells) {
      any table: Table {
        puzzle.is_filling(table) and entry(table, width, row, column) == cells[row][column]
      }
    }
  } by {
    value_is_reached(grid, puzzle, cells, row, column)
  }
}

// A total comes after all its cells, so two tables never differ there first.
pub proof fn order_carries_over(table: Table, other: Table, width: Size) {
  require table.size == other.size
  require every values in table { values.size == width },
    every values in other { values.size == width }
  require is_earlier(with_totals(table, width), with_totals(other, width))
  claim is_earlier(table, other)

  spec a = with_totals(table, width)
  spec b = with_totals(other, width)
  prove every row in 0..=table.size {
    every column in 0..=width {
      if cell_of(a, row, column) < cell_of(b, row, column)
          and agree_before(a, b, width + 1, row, column) {
        is_earlier(table, other)
      }
    }
  } by {
    first_difference_is_in_table(table, other, width, row, column)
  }
}

proof fn first_difference_is_in_table(
  table: Table,
  other: Table,
  width: Size,
  row: Int,
  column: Int,
) {
  spec a = with_totals(table, width)
  spec b = with_totals(other, width)

  require table.size == other.size and 0 <= row <= table.size and 0 <= column <= width
  require every values in table { values.size == width },
    every values in other { values.size == width }
  require cell_of(a, row, column) < cell_of(b, row, column)
    and agree_before(a, b, width + 1, row, column)

  claim is_earlier(table, other)

  prove every r in 0..table.size {
    every c in 0..width {
      if comes_before(r, c, row, column) { table[r][c] == other[r][c] }
    }
  }

  // If the place is a total's, then all its cells agree, and so it can't differ.
  if row == table.size {
    prove table == other
  } else if column == width {
    prove table[row] == other[row]
  }
}
