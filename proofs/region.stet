// Why a region's totals limit what its cells can be.

part of region

// What a cell adds to the excess.
pub spec fn Region.share(self, puzzle: Puzzle, table: Table, row: Int, column: Int) -> Int {
  weight = @weight(puzzle, row, column)
  value = cell_of(table, row, column)
  if weight == 0 { 0 } else if weight > 0 { value } else { -value }
}

spec fn Region.row_share(self, puzzle: Puzzle, table: Table, row: Int) -> Int {
  range_list(0, puzzle.width()).sum(column => @share(puzzle, table, row, column))
}

spec fn Region.total_share(self, puzzle: Puzzle, table: Table) -> Int {
  range_list(0, puzzle.height()).sum(row => @row_share(puzzle, table, row))
}

pub spec fn Region.row_part(self, table: Table, row: Int) -> Int {
  if @has(row) { row_sum(table, row) } else { 0 }
}

pub spec fn Region.column_part(self, puzzle: Puzzle, table: Table, column: Int) -> Int {
  if @has(puzzle.height() + column) { column_sum(table, column) } else { 0 }
}

// The sum of the region's rows in a table, less the sum of its columns.
pub spec fn Region.difference(self, puzzle: Puzzle, table: Table) -> Int {
  range_list(0, puzzle.height()).sum(row => @row_part(table, row))
    - range_list(0, puzzle.width()).sum(column => @column_part(puzzle, table, column))
}

// A cell's value if it's in one of the region's columns.
spec fn Region.in_columns(self, puzzle: Puzzle, table: Table, row: Int, column: Int) -> Int {
  if @has(puzzle.height() + column) { cell_of(table, row, column) } else { 0 }
}

spec fn Region.row_in_columns(self, puzzle: Puzzle, table: Table, row: Int) -> Int {
  range_list(0, puzzle.width()).sum(column => @in_columns(puzzle, table, row, column))
}

proof fn row_sum_by_index(table: Table, row: Int, width: Int) {
  require 0 <= row < table.size and table[row].size == width
  claim row_sum(table, row) == range_list(0, width).sum(column => cell_of(table, row, column))
}

proof fn row_share_is_difference(region: Region, puzzle: Puzzle, table: Table, row: Int) {
  require puzzle.allows(table) and 0 <= row < puzzle.height()

  spec difference = region.row_part(table, row) - region.row_in_columns(puzzle, table, row)
  claim region.row_share(puzzle, table, row)
    == if region.side is :rows { difference } else { -difference }

  row_sum_by_index(table, row, puzzle.width())
}

// The cells that the region's rows and columns share cancel out.
proof fn shared_cells_cancel(region: Region, puzzle: Puzzle, table: Table) {
  require puzzle.allows(table)

  spec difference = region.difference(puzzle, table)
  claim region.total_share(puzzle, table)
    == if region.side is :rows { difference } else { -difference }

  spec rows = range_list(0, puzzle.height())
  spec columns = range_list(0, puzzle.width())

  sum_by_rows_or_columns(
    rows,
    columns,
    (row, column) => region.in_columns(puzzle, table, row, column),
    row => region.row_in_columns(puzzle, table, row),
    column => region.column_part(puzzle, table, column),
  )

  prove every row in rows {
    region.row_share(puzzle, table, row)
      == if region.side is :rows {
        region.row_part(table, row) - region.row_in_columns(puzzle, table, row)
      } else {
        region.row_in_columns(puzzle, table, row) - region.row_part(table, row)
      }
  } by {
    row_share_is_difference(region, puzzle, table, row)
  }
}

// In a table that meets the region's totals, the cells' shares add up to the totals' excess.
proof fn shares_make_excess(region: Region, puzzle: Puzzle, table: Table) {
  require region.is_met_by(puzzle, table)
  claim region.total_share(puzzle, table) == region.excess(puzzle.row_totals, puzzle.column_totals)

  shared_cells_cancel(region, puzzle, table)
  prove range_list(0, puzzle.width()).sum(column => region.column_part(puzzle, table, column))
    == region.sum_from(puzzle.height(), puzzle.column_totals)
}

// In any table within the bounds, the region's side exceeds the other by no more than its limit.
pub proof fn difference_is_limited(region: Region, puzzle: Puzzle, table: Table) {
  require puzzle.allows(table)

  spec difference = region.difference(puzzle, table)
  claim (if region.side is :rows { difference } else { -difference }) <= region.total_limit(puzzle)

  shared_cells_cancel(region, puzzle, table)
  prove every row in 0..puzzle.height() {
    region.row_share(puzzle, table, row) <= region.row_limit(puzzle, row)
  }
}

pub proof fn overfull_is_never_met(region: Region, puzzle: Puzzle, table: Table) {
  require region.is_overfull(puzzle)
  claim not region.is_met_by(puzzle, table)

  if region.is_met_by(puzzle, table) {
    shares_make_excess(region, puzzle, table)
    shared_cells_cancel(region, puzzle, table)
    difference_is_limited(region, puzzle, table)
  }
}

// How much of the region's excess one of its lines has yet to make up, in a table.
pub spec fn Region.shortfall(self, puzzle: Puzzle, table: Table, line: Int) -> Int {
  if not @has(line) {
    0
  } else if @side is :rows {
    surplus_of(puzzle, table, line)
  } else {
    -surplus_of(puzzle, table, line)
  }
}

proof fn sum_has_term(count: Int, at: Int, term: fn(Int) -> Int) {
  require every i in 0..count { term(i) >= 0 }
  claim range_list(0, count).sum(term) >= if 0 <= at < count { term(at) } else { 0 }
}

// If every cell adds all that it can, and the region's lines still fall short, they always will.
pub proof fn stuck_is_overfull(region: Region, puzzle: Puzzle, table: Table, short_line: Int) {
  require region.fits(puzzle) and puzzle.allows(table)
  require every row in 0..puzzle.height() {
    every column in 0..puzzle.width() {
      region.share(puzzle, table, row, column) == region.limit(puzzle, row, column)
    }
  }

  require every line in 0..puzzle.line_count() { region.shortfall(puzzle, table, line) >= 0 }
  require region.shortfall(puzzle, table, short_line) > 0
  claim region.is_overfull(puzzle)

  spec height = puzzle.height()
  prove every row in 0..height {
    region.row_share(puzzle, table, row) == region.row_limit(puzzle, row)
  }

  shortfalls_make_up_excess(region, puzzle, table)
  sum_has_term(height, short_line, row => region.shortfall(puzzle, table, row))
  sum_has_term(
    puzzle.width(),
    short_line - height,
    column => region.shortfall(puzzle, table, height + column),
  )
}

proof fn shortfalls_make_up_excess(region: Region, puzzle: Puzzle, table: Table) {
  require puzzle.allows(table)

  spec in_rows = range_list(0, puzzle.height()).sum(row => region.shortfall(puzzle, table, row))
  spec in_columns = range_list(0, puzzle.width())
    .sum(column => region.shortfall(puzzle, table, puzzle.height() + column))
  claim region.total_share(puzzle, table) + in_rows + in_columns
    == region.excess(puzzle.row_totals, puzzle.column_totals)

  shared_cells_cancel(region, puzzle, table)
  spec rows = region.sum_from(0, puzzle.row_totals)
    - range_list(0, puzzle.height()).sum(row => region.row_part(table, row))
  spec columns = range_list(0, puzzle.width())
      .sum(column => region.column_part(puzzle, table, column))
    - region.sum_from(puzzle.height(), puzzle.column_totals)
  prove if region.side is :rows { in_rows == rows } else { in_rows == -rows }
  prove if region.side is :rows { in_columns == columns } else { in_columns == -columns }
}

// Two fillings have the same total share. So if no other cell's share is larger in the second, the
// one that's left can't be smaller.
pub proof fn last_cell_makes_up(
  region: Region,
  puzzle: Puzzle,
  first: Table,
  second: Table,
  row: Int,
  column: Int,
) {
  require puzzle.is_filling(first) and puzzle.is_filling(second)
  require 0 <= row < puzzle.height() and 0 <= column < puzzle.width()
  require every r in 0..puzzle.height() {
    every c in 0..puzzle.width() {
      (r == row and c == column)
        or region.share(puzzle, second, r, c) <= region.share(puzzle, first, r, c)
    }
  }

  claim region.share(puzzle, second, row, column) >= region.share(puzzle, first, row, column)

  if region.share(puzzle, second, row, column) < region.share(puzzle, first, row, column) {
    prove every r in 0..puzzle.height() {
      region.row_share(puzzle, second, r) + (if r == row { 1 } else { 0 })
        <= region.row_share(puzzle, first, r)
    } by {
      sum_is_less(
        puzzle.width(),
        if r == row { column } else { -1 },
        c => region.share(puzzle, second, r, c),
        c => region.share(puzzle, first, r, c),
      )
    }

    sum_is_less(
      puzzle.height(),
      row,
      r => region.row_share(puzzle, second, r),
      r => region.row_share(puzzle, first, r),
    )
    shares_make_excess(region, puzzle, first)
    shares_make_excess(region, puzzle, second)
  }
}

// Says whether every cell of a table adds all that it can to the region's excess.
pub spec fn Region.is_tight(self, puzzle: Puzzle, table: Table) -> Bool {
  @fits(puzzle) and every row in 0..puzzle.height() {
    every column in 0..puzzle.width() {
      @share(puzzle, table, row, column) == @limit(puzzle, row, column)
    }
  }
}

// If one filling needs all that the cells on a region's border can add, then so does every other.
pub proof fn tight_border_is_fixed(
  region: Region,
  puzzle: Puzzle,
  filling: Table,
  row: Int,
  column: Int,
) {
  require puzzle.is_filling(filling) and region.is_tight(puzzle, filling)
  require 0 <= row < puzzle.height() and 0 <= column < puzzle.width()
  require region.has(row) != region.has(puzzle.height() + column)
  claim puzzle.is_fixed(row, column)

  prove every table: Table {
    if puzzle.is_filling(table) { table[row][column] == filling[row][column] }
  } by {
    if puzzle.is_filling(table) {
      last_cell_makes_up(region, puzzle, filling, table, row, column)
    }
  }
}

proof fn sum_is_less(count: Int, at: Int, small: fn(Int) -> Int, large: fn(Int) -> Int) {
  require every i in 0..count {
    small(i) + (if i == at { 1 } else { 0 }) <= large(i)
  }

  claim range_list(0, count).sum(small) + (if 0 <= at < count { 1 } else { 0 })
    <= range_list(0, count).sum(large)
}
