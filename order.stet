// The order of indexes and of cells, and the dictionary order of tables, which compares their cells
// in reading order. Only proofs use them.

import ./puzzle { Table, cell_of }

pub spec fn is_increasing(indexes: [Size]) -> Bool {
  every later in 0..indexes.size {
    every earlier in 0..later { indexes[earlier] < indexes[later] }
  }
}

pub spec fn comes_before(row: Int, column: Int, other_row: Int, other_column: Int) -> Bool {
  row < other_row or (row == other_row and column < other_column)
}

// Compares the cells that come before the given one. It's positive if `table` is later than `base`,
// negative if it's earlier, and 0 if those cells are the same.
pub spec fn compare(table: Table, base: Table, width: Int, row: Int, column: Int) -> Int {
  decreases (max(row, 0), max(column, 0))

  if column <= 0 {
    return if row <= 0 { 0 } else { compare(table, base, width, row - 1, width) }
  }

  earlier = compare(table, base, width, row, column - 1)
  if earlier != 0 {
    earlier
  } else {
    cell_of(table, row, column - 1) - cell_of(base, row, column - 1)
  }
}

pub spec fn agree_before(a: Table, b: Table, width: Int, row: Int, column: Int) -> Bool {
  every r in 0..=row {
    every c in 0..width {
      if comes_before(r, c, row, column) { cell_of(a, r, c) == cell_of(b, r, c) }
    }
  }
}

// Says whether a table comes before another of the same shape, which is when it has the smaller
// value in the first cell where they differ.
pub spec fn is_earlier(table: Table, other: Table) -> Bool {
  any row in 0..table.size {
    any column in 0..table[row].size {
      cell_of(table, row, column) < cell_of(other, row, column)
        and agree_before(table, other, table[row].size, row, column)
    }
  }
}

pub proof fn ties_agree(table: Table, base: Table, width: Int, row: Int, column: Int) {
  require row >= 0 and 0 <= column <= width
  decreases (row, column)
  claim (compare(table, base, width, row, column) == 0)
    == agree_before(table, base, width, row, column)

  if column > 0 {
    ties_agree(table, base, width, row, column - 1)
  } else if row > 0 {
    ties_agree(table, base, width, row - 1, width)
  }
}

pub proof fn later_cells_are_ignored(
  table: Table,
  a: Table,
  b: Table,
  width: Int,
  row: Int,
  column: Int,
) {
  require row >= 0 and 0 <= column <= width and agree_before(a, b, width, row, column)
  decreases (row, column)
  claim compare(table, a, width, row, column) == compare(table, b, width, row, column)

  if column > 0 {
    later_cells_are_ignored(table, a, b, width, row, column - 1)
  } else if row > 0 {
    later_cells_are_ignored(table, a, b, width, row - 1, width)
  }
}

pub proof fn positive_means_later(table: Table, base: Table, width: Int, row: Int, column: Int) {
  require every values in base { values.size == width }
  require 0 <= column <= width and (0 <= row < base.size or (row == base.size and column == 0))
  require compare(table, base, width, row, column) > 0
  decreases (row, column)
  claim is_earlier(base, table)

  if column == 0 {
    positive_means_later(table, base, width, row - 1, width)
  } else if compare(table, base, width, row, column - 1) > 0 {
    positive_means_later(table, base, width, row, column - 1)
  } else {
    // The earlier cells tie, so this is the first one that differs.
    ties_agree(table, base, width, row, column - 1)
  }
}
