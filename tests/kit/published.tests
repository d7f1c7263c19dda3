// A slow, plain account of tables whose totals have clues, which calls none of the package's
// solving code. Its clues are all far below the largest Int.

import margins { Clue, Puzzle, Table, Total }
import random
import ./model { allows, clue_for, cramped_problem }

pub data Published {
  rows: List<Clue>,
  columns: List<Clue>,
  cells: List<List<Clue>>,
  grand: Clue = :unknown,
}

// Returns a table whose cells are all unknown.
pub fn Published.new(rows: [Clue], columns: [Clue], grand: Clue = :unknown) -> Published {
  Published {
    grand,
    rows,
    columns,
    cells: List.filled(rows.size, List.filled(columns.size, Clue.unknown)),
  }
}

// Returns every total and its clue, with the rows first and the grand total last.
pub fn Published.totals(self) -> List<(Total, Clue)> {
  List.filled_by(@rows.size, row => (Total.row(row), @rows[row]))
    + List.filled_by(@columns.size, column => (Total.column(column), @columns[column]))
    + [(Total.grand, @grand)]
}

pub fn Published.puzzle(self) -> Puzzle {
  var puzzle = Puzzle.of_size(@rows.size, @columns.size)
  for (total, clue) in @totals() { puzzle.set_total(total, clue) }
  for row, clues in @cells {
    for column, clue in clues { puzzle.set(row, column, clue) }
  }

  puzzle
}

// Returns the same table with its rows and columns swapped.
pub fn Published.transposed(self) -> Published {
  cells = List.filled_by(@columns.size, column => @cells.map(in_row => in_row[column]))
  Published { rows: @columns, columns: @rows, cells, grand: @grand }
}

pub fn grand_sum(table: Table) -> Int { table.sum(values => values.sum()) }

pub fn sum_of(table: Table, total: Total) -> Int {
  match total {
    :row(row) => table[row].sum()
    :column(column) => table.sum(values => values[column])
    :grand => grand_sum(table)
  }
}

pub fn Published.is_filled_by(self, table: Table) -> Bool {
  if table.size != @rows.size or table.any(values => values.size != @columns.size) { return false }
  for row, values in table {
    for column, value in values {
      if not allows(@cells[row][column], value) { return false }
    }
  }

  is_vast = table.sum(values => i128(values.sum())) > Int.max_value()
  @totals().all(((total, clue)) => {
    if total is :grand and is_vast {
      most(clue) is none
    } else {
      allows(clue, sum_of(table, total))
    }
  })
}

pub fn least(clue: Clue) -> Int {
  var value = 0
  while not allows(clue, value) { value += 1 }
  value
}

pub fn most(clue: Clue) -> Int? {
  if clue is :unknown | :at_least(_) { return none }
  var value = least(clue)
  while allows(clue, value + 1) { value += 1 }
  value
}

pub fn is_given(clue: Clue) -> Bool { most(clue) == least(clue) }

pub fn is_blank(total: Clue) -> Bool { most(total) == 0 }

pub fn Published.has_blank_among(self, rows: [Size], columns: [Size]) -> Bool {
  rows.any(row => is_blank(@rows[row])) or columns.any(column => is_blank(@columns[column]))
}

// Returns the same table with the grand total and every blank line's total missing.
pub fn Published.without_blank_totals(self) -> Published {
  Published {
    rows: @rows.map(total => if is_blank(total) { Clue.unknown } else { total }),
    columns: @columns.map(total => if is_blank(total) { Clue.unknown } else { total }),
    cells: @cells,
  }
}

fn Published.clues_over(self, row: Size, column: Size) -> List<Clue> {
  [@cells[row][column], @rows[row], @columns[column], @grand]
}

// Returns the row and the column of each cell that has no upper limit.
pub fn Published.unlimited_cells(self) -> List<(Int, Int)> {
  var cells = List<(Int, Int)>()
  for row in 0..@rows.size {
    for column in 0..@columns.size {
      if @clues_over(row, column).all(clue => most(clue) is none) { cells.push((row, column)) }
    }
  }

  cells
}

// Returns the values to try in a cell. If nothing limits it, they stop at one more than any clue
// could need.
fn Published.candidates(self, row: Size, column: Size) -> List<Int> {
  clues = @clues_over(row, column)
  needed = clues.map(clue => least(clue)).max() else panic("a cell has clues")
  last = clues.filter_map(clue => most(clue)).min() else (needed + 1)
  List.filled_by(last + 1, value => Int(value)).filter(value => allows(clues[0], value))
}

// Tries every mix of the cells' candidates, and returns the valid tables in dictionary order.
pub fn Published.fillings(self) -> List<Table> {
  var tables: List<Table> = [[]]
  for row, total in @rows {
    var ways: List<List<Int>> = [[]]
    for column in 0..@columns.size {
      values = @candidates(row, column)
      ways = ways.flat_map(way => values.map(value => way + [value]))
    }

    ways.retain(way => allows(total, way.sum()))
    tables = tables.flat_map(table => ways.map(way => table + [way]))
  }

  tables.filter(table => @is_filled_by(table))
}

pub fn true_table(edit rng: random.Rng, height: Size, width: Size, largest_cell: Int) -> Table {
  List.filled_by(height, _ => List.filled_by(width, _ => Int(rng.below(largest_cell + 1))))
}

// Gives each cell and each total of a table the clue that `blur` makes of it.
pub fn publish(table: Table, width: Size, blur: fn(Int) -> Clue) -> Published {
  Published {
    rows: table.map(values => blur(values.sum())),
    columns: List.filled_by(width, column => blur(sum_of(table, :column(column)))),
    cells: table.map(values => values.map(value => blur(value))),
    grand: blur(grand_sum(table)),
  }
}

// Publishes a table with clues of every sort. Some figures are misprinted, so it may have no
// filling.
pub fn misprinted(edit rng: random.Rng, height: Size, width: Size) -> Published {
  publish(true_table(edit rng, height, width, 2), width, value => {
    error = if rng.below(4) == 0 { rng.below(7) - 3 } else { 0 }
    clue_for(edit rng, max(value + error, 0), 2)
  })
}

// Returns such a table that's small enough to search.
pub fn small_published(edit rng: random.Rng, has_grand_total: Bool = true) -> Published {
  sizes = [0, 1, 1, 2, 2, 2, 2, 3, 3, 3, 3, 4]
  loop {
    var published = misprinted(edit rng, sizes[rng.below(sizes.size)], sizes[rng.below(sizes.size)])
    if not has_grand_total { published.grand = :unknown }
    var mixes: i128 = 1
    for row in 0..published.rows.size {
      for column in 0..published.columns.size {
        mixes *= max(published.candidates(row, column).size, 1)
      }
    }

    if mixes <= 2000 { return published }
  }
}

// Returns a table with narrow bounds, some of whose totals have been loosened.
pub fn cramped(edit rng: random.Rng) -> Published {
  problem = cramped_problem(edit rng)
  rows = problem.row_totals.map(total => loosened(edit rng, total))
  columns = problem.column_totals.map(total => loosened(edit rng, total))
  Published { rows, columns, cells: problem.clues }
}

fn loosened(edit rng: random.Rng, total: Int) -> Clue {
  match rng.below(8) {
    0 => clue_for(edit rng, total, 1)
    1 => :between(total, total + 1)
    2 => :between(max(total - 1, 0), total)
    else => :known(total)
  }
}

// Publishes a table in which about half of the lines hold nothing, and mistypes one of its totals.
pub fn sparse(edit rng: random.Rng) -> Published {
  (height, width) = (1 + rng.below(5), 1 + rng.below(5))
  var table = true_table(edit rng, height, width, 3)
  for edit values in table {
    if rng.below(2) == 0 { values = List.filled(width, 0) }
  }

  for column in 0..width {
    if rng.below(2) == 0 { continue }
    for edit values in table { values[column] = 0 }
  }

  var published = publish(table, width, value => {
    if rng.below(2) == 0 { :known(value) } else { clue_for(edit rng, value, 2) }
  })

  mistyped = Clue.known(rng.below(12))
  match rng.below(3) {
    0 => published.rows[rng.below(height)] = mistyped
    1 => published.columns[rng.below(width)] = mistyped
    else => published.grand = mistyped
  }

  published
}
