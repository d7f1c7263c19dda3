// Why a cell between tied lines reaches both ends of its estimate. It can be moved by one at a
// time, since there's always a chain to make up for that unless a region stops it.

part of ties

// A cell whose range is known ties its row to its column.
pub proof fn range_ties_lines(grid: Grid, row: Size, column: Size, span: Span) {
  require grid.is_tightest_span(row, column, span)
  claim are_tied(grid, row, grid.height() + column, span.high - span.low)
}

// One cell of a filling is to move by one, which leaves a line with 1 to pass on and another owed.
spec data Move { filling: Cells, row: Size, column: Size, is_up: Bool }

spec fn Move.goal(self) -> Int {
  cell_of(@filling, @row, @column) + if @is_up { 1 } else { -1 }
}

spec fn Move.giver(self, grid: Grid) -> Int {
  if @is_up { grid.height() + @column } else { @row }
}

spec fn Move.taker(self, grid: Grid) -> Int {
  if @is_up { @row } else { grid.height() + @column }
}

spec fn Move.is_stopped_by(self, region: Region, grid: Grid) -> Bool {
  region.direction is :outward
    and region.is_tight_except(grid, @filling, @row, @column)
    and region.has(@giver(grid))
    and not region.has(@taker(grid))
}

spec fn is_reached(grid: Grid, row: Int, column: Int, value: Int) -> Bool {
  any cells: Cells {
    grid.is_filling(cells) and cell_of(cells, row, column) == value
  }
}

// Says whether some cells have made a move, and passed the 1 on to a line from within a region.
spec fn Move.is_carried(self, cells: Cells, to: Int, region: Region, grid: Grid) -> Bool {
  grid.allows(cells)
    and (every line in 0..grid.line_count() {
      surplus_of(grid, cells, line)
        == (if line == to { 1 } else { 0 }) - if line == @taker(grid) { 1 } else { 0 }
    })
    and cell_of(cells, @row, @column) == @goal()
    and every r in 0..grid.height() {
      every c in 0..grid.width() {
        (r == @row and c == @column)
          or (region.has(r) and region.has(grid.height() + c))
          or cells[r][c] == cell_of(@filling, r, c)
      }
    }
}

spec fn with_step(cells: Cells, grid: Grid, row: Size, column: Size, step: Int) -> Cells {
  opaque

  require grid.allows(cells) and grid.has_cell(row, column)
  require grid.bounds[row][column].low <= cells[row][column] + step <= grid.bounds[row][column].high

  claim grid.allows(result) and every r in 0..grid.height() {
    every c in 0..grid.width() {
      result[r][c] == cells[r][c] + if r == row and c == column { step } else { 0 }
    }
  }

  claim every r: Int {
    row_sum(result, r) == row_sum(cells, r) + if r == row { step } else { 0 }
  }

  claim every c: Int {
    column_sum(result, c) == column_sum(cells, c) + if c == column { step } else { 0 }
  }

  cells.with_item_at(row, cells[row].with_item_at(column, cells[row][column] + step))
}

// A region that the 1 can be carried to grows by a line at a time, until it has the taker.
proof fn carry_further(move: Move, region: Region, carried: [Cells], grid: Grid) {
  require grid.is_filling(move.filling) and grid.has_cell(move.row, move.column)
  require every other: Region { not move.is_stopped_by(other, grid) }
  require region.direction is :outward and region.fits(grid) and region.has(move.giver(grid))
  require carried.size == grid.line_count() and every line, cells in carried {
    if region.has(line) { move.is_carried(cells, line, region, grid) }
  }

  decreases region.has_line.count(has => not has)
  claim is_reached(grid, move.row, move.column, move.goal())

  spec height = grid.height()
  if region.has(move.taker(grid)) {
    spec cells = carried[move.taker(grid)]
    prove grid.is_filling(cells)
  } else {
    // Some cell on the border has room, and the line beyond it joins the region.
    prove not move.is_stopped_by(region, grid)
    prove every r in 0..height {
      every c in 0..grid.width() {
        if (r, c) != (move.row, move.column)
            and region.share(grid, move.filling, r, c) != region.max_share(grid, r, c) {
          is_reached(grid, move.row, move.column, move.goal())
        }
      }
    } by {
      spec from = if region.has(r) { r } else { height + c }
      spec to = if region.has(r) { height + c } else { r }
      spec larger = Region { direction: :outward, has_line: region.has_line.with_item_at(to, true) }
      prove move.is_carried(carried[from], from, region, grid)
      spec cells = with_step(carried[from], grid, r, c, if region.has(r) { 1 } else { -1 })
      prove every line in 0..carried.size {
        if region.has(line) { move.is_carried(carried[line], line, larger, grid) }
      }

      carry_further(move, larger, carried.with_item_at(to, cells), grid)
    }
  }
}

proof fn unstopped_move_is_made(move: Move, grid: Grid) {
  require grid.line_count() <= Size.max_items()
  require grid.is_filling(move.filling) and grid.has_cell(move.row, move.column)
  require grid.bounds[move.row][move.column].low <= move.goal()
  require move.goal() <= grid.bounds[move.row][move.column].high
  require every region: Region { not move.is_stopped_by(region, grid) }
  claim is_reached(grid, move.row, move.column, move.goal())

  spec giver = move.giver(grid)
  spec has_line = range_list(0, grid.line_count()).map(line => line == giver)
  spec region = Region { direction: :outward, has_line }
  spec cells = with_step(move.filling, grid, move.row, move.column, if move.is_up { 1 } else { -1 })
  carry_further(move, region, has_line.map(_ => cells), grid)
}

// If a region stopped a tied cell, its range would be narrower than its estimate, and so would that
// region's border.
proof fn tied_cell_is_not_stopped(move: Move, region: Region, grid: Grid, span: Span) {
  require grid.is_filling(move.filling) and grid.keeps_within(move.row, move.column, span)
  require are_tied(grid, move.row, grid.height() + move.column, span.high - span.low)
  require span.low <= move.goal() <= span.high
  claim not move.is_stopped_by(region, grid)

  if move.is_stopped_by(region, grid) {
    spec value = move.filling[move.row][move.column]
    spec narrower = if move.is_up {
      Span { low: span.low, high: value }
    } else {
      Span { low: value, high: span.high }
    }

    prove every cells: Cells {
      if grid.is_filling(cells) {
        narrower.low <= cells[move.row][move.column] <= narrower.high
      }
    } by {
      last_cell_makes_up(region, grid, move.filling, cells, move.row, move.column)
    }

    stopped_cell_is_widest(region, grid, move.filling, move.row, move.column, narrower)

    // That border runs between the cell's lines, so they couldn't be tied.
    prove region.is_narrow(grid, span.high - span.low - 1)
  }
}

proof fn tied_cell_reaches(
  grid: Grid,
  filling: Cells,
  row: Size,
  column: Size,
  span: Span,
  goal: Int,
) {
  require grid.line_count() <= Size.max_items()
  require grid.is_filling(filling) and span.low <= goal <= span.high
  require grid.keeps_within(row, column, span) and span.is_within(grid.bounds[row][column])
  require are_tied(grid, row, grid.height() + column, span.high - span.low)
  decreases max(goal - filling[row][column], filling[row][column] - goal)
  claim is_reached(grid, row, column, goal)

  if filling[row][column] != goal {
    spec move = Move { filling, row, column, is_up: goal > filling[row][column] }
    prove every region: Region { not move.is_stopped_by(region, grid) } by {
      tied_cell_is_not_stopped(move, region, grid, span)
    }

    unstopped_move_is_made(move, grid)
    prove every next: Cells {
      if grid.is_filling(next) and cell_of(next, row, column) == move.goal() {
        is_reached(grid, row, column, goal)
      }
    } by {
      tied_cell_reaches(grid, next, row, column, span, goal)
    }
  }
}

pub proof fn tied_estimate_is_range(
  grid: Grid,
  filling: Cells,
  row: Size,
  column: Size,
  span: Span,
) {
  require grid.line_count() <= Size.max_items()
  require grid.is_filling(filling)
  require grid.keeps_within(row, column, span) and span.is_within(grid.bounds[row][column])
  require are_tied(grid, row, grid.height() + column, span.high - span.low)
  claim grid.is_tightest_span(row, column, span)

  tied_cell_reaches(grid, filling, row, column, span, span.low)
  tied_cell_reaches(grid, filling, row, column, span, span.high)
}
