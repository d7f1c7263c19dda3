// The dictionary order of tables, which compares their cells in reading order. Only proofs use it.

import ./puzzle { Table, cell_of }

pub spec fn comes_before(row: Int, column: Int, other_row: Int, other_column: Int) -> Bool {
  row < other_row or (row == other_row and column < other_column)
}

// Compares the cells that come before the given one. It's positive if `table` is later than `base`,
// negative if it's earlier, and 0 if those cells are the same.
pub spec fn compare(table: Table, base: Table, width: Int, row: Int, column: Int) -> Int {
  decreases (max(row, 0), max(column, 0))

  if column <= 0 {
    return if row <= 0 { 0 } else { compare(table, base, width, row - 1, width) }
  }

  earlier = compare(table, base, width, row, column - 1)
  if earlier != 0 {
    earlier
  } else {
    cell_of(table, row, column - 1) - cell_of(base, row, column - 1)
  }
}

pub spec fn agree_before(a: Table, b: Table, width: Int, row: Int, column: Int) -> Bool {
  every r in 0..=row {
    every c in 0..width {
      if comes_before(r, c, row, column) { cell_of(a, r, c) == cell_of(b, r, c) }
    }
  }
}

pub proof fn ties_agree(table: Table, base: Table, width: Int, row: Int, column: Int) {
  require row >= 0 and 0 <= column <= width
  decreases (row, column)
  claim (compare(table, base, width, row, column) == 0)
    == agree_before(table, base, width, row, column)

  if column > 0 {
    ties_agree(table, base, width, row, column - 1)
  } else if row > 0 {
    ties_agree(table, base, width, row - 1, width)
  }
}

pub proof fn later_cells_are_ignored(
  table: Table,
  a: Table,
  b: Table,
  width: Int,
  row: Int,
  column: Int,
) {
  require row >= 0 and 0 <= column <= width and agree_before(a, b, width, row, column)
  decreases (row, column)
  claim compare(table, a, width, row, column) == compare(table, b, width, row, column)

  if column > 0 {
    later_cells_are_ignored(table, a, b, width, row, column - 1)
  } else if row > 0 {
    later_cells_are_ignored(table, a, b, width, row - 1, width)
  }
}
