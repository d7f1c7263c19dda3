// Why a region's lines limit what its cells can be.

part of region

// What a cell adds to the excess.
pub spec fn Region.share(self, grid: Grid, table: Cells, row: Int, column: Int) -> Int {
  weight = @weight(grid, row, column)
  value = cell_of(table, row, column)
  if weight == 0 { 0 } else if weight > 0 { value } else { -value }
}

spec fn Region.row_share(self, grid: Grid, table: Cells, row: Int) -> Int {
  range_list(0, grid.width()).sum(column => @share(grid, table, row, column))
}

spec fn Region.total_share(self, grid: Grid, table: Cells) -> Int {
  range_list(0, grid.height()).sum(row => @row_share(grid, table, row))
}

pub spec fn Region.row_part(self, table: Cells, row: Int) -> Int {
  if @has(row) { row_sum(table, row) } else { 0 }
}

pub spec fn Region.column_part(self, grid: Grid, table: Cells, column: Int) -> Int {
  if @has(grid.height() + column) { column_sum(table, column) } else { 0 }
}

// The sum of the region's rows in a table, less the sum of its columns.
pub spec fn Region.difference(self, grid: Grid, table: Cells) -> Int {
  range_list(0, grid.height()).sum(row => @row_part(table, row))
    - range_list(0, grid.width()).sum(column => @column_part(grid, table, column))
}

// A cell's value if it's in one of the region's columns.
spec fn Region.in_columns(self, grid: Grid, table: Cells, row: Int, column: Int) -> Int {
  if @has(grid.height() + column) { cell_of(table, row, column) } else { 0 }
}

spec fn Region.row_in_columns(self, grid: Grid, table: Cells, row: Int) -> Int {
  range_list(0, grid.width()).sum(column => @in_columns(grid, table, row, column))
}

proof fn row_share_is_difference(region: Region, grid: Grid, table: Cells, row: Int) {
  require grid.allows(table) and 0 <= row < grid.height()

  spec difference = region.row_part(table, row) - region.row_in_columns(grid, table, row)
  claim region.row_share(grid, table, row)
    == if region.direction is :outward { difference } else { -difference }

  row_sum_by_index(table, row, grid.width())
}

// The cells that the region's rows and columns share cancel out.
proof fn shared_cells_cancel(region: Region, grid: Grid, table: Cells) {
  require grid.allows(table)

  spec difference = region.difference(grid, table)
  claim region.total_share(grid, table)
    == if region.direction is :outward { difference } else { -difference }

  spec rows = range_list(0, grid.height())
  spec columns = range_list(0, grid.width())

  sum_by_rows_or_columns(
    rows,
    columns,
    (row, column) => region.in_columns(grid, table, row, column),
    row => region.row_in_columns(grid, table, row),
    column => region.column_part(grid, table, column),
  )

  prove every row in rows {
    region.row_share(grid, table, row)
      == if region.direction is :outward {
        region.row_part(table, row) - region.row_in_columns(grid, table, row)
      } else {
        region.row_in_columns(grid, table, row) - region.row_part(table, row)
      }
  } by {
    row_share_is_difference(region, grid, table, row)
  }
}

// In a filling, the cells' shares add up to 0.
proof fn shares_cancel(region: Region, grid: Grid, table: Cells) {
  require grid.is_filling(table)
  claim region.total_share(grid, table) == 0

  shared_cells_cancel(region, grid, table)
}

// How much of the region's excess one of its lines has yet to make up, in a table.
pub spec fn Region.shortfall(self, grid: Grid, table: Cells, line: Int) -> Int {
  if not @has(line) {
    0
  } else if @direction is :outward {
    surplus_of(grid, table, line)
  } else {
    -surplus_of(grid, table, line)
  }
}

// If every cell adds all that it can, and the region's lines still fall short, they always will.
pub proof fn stuck_is_overfull(region: Region, grid: Grid, table: Cells, short_line: Int) {
  require region.fits(grid) and grid.allows(table)
  require every row in 0..grid.height() {
    every column in 0..grid.width() {
      region.share(grid, table, row, column) == region.max_share(grid, row, column)
    }
  }

  require every line in 0..grid.line_count() { region.shortfall(grid, table, line) >= 0 }
  require region.shortfall(grid, table, short_line) > 0
  claim region.is_overfull(grid)

  spec height = grid.height()
  prove every row in 0..height {
    region.row_share(grid, table, row) == region.max_row_share(grid, row)
  }

  shortfalls_make_up_excess(region, grid, table)
  sum_has_term(height, short_line, row => region.shortfall(grid, table, row))
  sum_has_term(
    grid.width(),
    short_line - height,
    column => region.shortfall(grid, table, height + column),
  )
}

proof fn shortfalls_make_up_excess(region: Region, grid: Grid, table: Cells) {
  require grid.allows(table)

  spec in_rows = range_list(0, grid.height()).sum(row => region.shortfall(grid, table, row))
  spec in_columns =
    range_list(0, grid.width()).sum(column => region.shortfall(grid, table, grid.height() + column))
  claim region.total_share(grid, table) + in_rows + in_columns == 0

  shared_cells_cancel(region, grid, table)
  spec rows = -range_list(0, grid.height()).sum(row => region.row_part(table, row))
  spec columns = range_list(0, grid.width()).sum(column => region.column_part(grid, table, column))
  prove if region.direction is :outward { in_rows == rows } else { in_rows == -rows }
  prove if region.direction is :outward { in_columns == columns } else { in_columns == -columns }
}

// Two fillings have the same total share. So if no other cell's share is larger in the second, the
// one that's left can't be smaller.
pub proof fn last_cell_makes_up(
  region: Region,
  grid: Grid,
  first: Cells,
  second: Cells,
  row: Int,
  column: Int,
) {
  require grid.is_filling(first) and grid.is_filling(second)
  require 0 <= row < grid.height() and 0 <= column < grid.width()
  require every r in 0..grid.height() {
    every c in 0..grid.width() {
      (r == row and c == column)
        or region.share(grid, second, r, c) <= region.share(grid, first, r, c)
    }
  }

  claim region.share(grid, second, row, column) >= region.share(grid, first, row, column)

  if region.share(grid, second, row, column) < region.share(grid, first, row, column) {
    prove every r in 0..grid.height() {
      region.row_share(grid, second, r) + (if r == row { 1 } else { 0 })
        <= region.row_share(grid, first, r)
    } by {
      sums_compare(
        grid.width(),
        c => region.share(grid, second, r, c),
        column,
        if r == row { 1 } else { 0 },
        c => region.share(grid, first, r, c),
        column,
        0,
      )
    }

    sums_compare(
      grid.height(),
      r => region.row_share(grid, second, r),
      row,
      1,
      r => region.row_share(grid, first, r),
      row,
      0,
    )
    shares_cancel(region, grid, first)
    shares_cancel(region, grid, second)
  }
}

// Says whether every cell of a table but one adds all that it can to the region's excess.
pub spec fn Region.is_tight_except(self, grid: Grid, table: Cells, row: Int, column: Int) -> Bool {
  @fits(grid) and every r in 0..grid.height() {
    every c in 0..grid.width() {
      (r == row and c == column) or @share(grid, table, r, c) == @max_share(grid, r, c)
    }
  }
}

// All the room that such a filling leaves the region is in that cell.
pub proof fn last_cell_has_all_room(
  region: Region,
  grid: Grid,
  table: Cells,
  row: Size,
  column: Size,
) {
  require grid.is_filling(table) and grid.has_cell(row, column)
  require region.is_tight_except(grid, table, row, column)

  spec room = region.max_share(grid, row, column) - region.share(grid, table, row, column)
  claim region.max_total_share(grid) == room

  prove every r in 0..grid.height() {
    region.max_row_share(grid, r)
      == region.row_share(grid, table, r) + if r == row { room } else { 0 }
  } by {
    sum_differs_at(
      range_list(0, grid.width()),
      column,
      c => region.max_share(grid, r, c),
      c => region.share(grid, table, r, c),
    )
  }

  sum_differs_at(
    range_list(0, grid.height()),
    row,
    r => region.max_row_share(grid, r),
    r => region.row_share(grid, table, r),
  )
  shares_cancel(region, grid, table)
}

// Whatever another cell on such a region's border gives up, the last one has to make up.
proof fn last_cell_makes_up_for(
  region: Region,
  grid: Grid,
  tight: Cells,
  other: Cells,
  last: (Int, Int),
  cell: (Int, Int),
) {
  require grid.is_filling(tight) and grid.is_filling(other)
  require region.is_tight_except(grid, tight, last.0, last.1) and cell != last
  require 0 <= last.0 < grid.height() and 0 <= last.1 < grid.width()
  require 0 <= cell.0 < grid.height() and 0 <= cell.1 < grid.width()

  spec given_up =
    region.share(grid, tight, cell.0, cell.1) - region.share(grid, other, cell.0, cell.1)
  spec made_up =
    region.share(grid, other, last.0, last.1) - region.share(grid, tight, last.0, last.1)
  claim 0 <= given_up <= made_up

  prove every r in 0..grid.height() {
    region.row_share(grid, other, r) + (if r == cell.0 { given_up } else { 0 })
      <= region.row_share(grid, tight, r) + if r == last.0 { made_up } else { 0 }
  } by {
    sums_compare(
      grid.width(),
      c => region.share(grid, other, r, c),
      if r == cell.0 { cell.1 } else { -1 },
      given_up,
      c => region.share(grid, tight, r, c),
      if r == last.0 { last.1 } else { -1 },
      made_up,
    )
  }

  sums_compare(
    grid.height(),
    r => region.row_share(grid, other, r),
    cell.0,
    given_up,
    r => region.row_share(grid, tight, r),
    last.0,
    made_up,
  )
  shares_cancel(region, grid, tight)
  shares_cancel(region, grid, other)
}

// So no cell on the border of a region that has stopped one has a wider range than that one.
pub proof fn stopped_cell_is_widest(
  region: Region,
  grid: Grid,
  tight: Cells,
  row: Int,
  column: Int,
  span: Span,
) {
  require grid.is_filling(tight) and region.is_tight_except(grid, tight, row, column)
  require grid.keeps_within(row, column, span)
  claim region.is_narrow(grid, span.high - span.low)

  prove every r in 0..grid.height() {
    every c in 0..grid.width() {
      every other: Cells {
        if grid.is_filling(other) and (r, c) != (row, column) {
          0
            <= region.share(grid, tight, r, c) - region.share(grid, other, r, c)
            <= span.high - span.low
        }
      }
    }
  } by {
    last_cell_makes_up_for(region, grid, tight, other, (row, column), (r, c))
  }
}
