// Lists a puzzle's fillings in dictionary order, comparing their cells in reading order.
//
// It works like an odometer. The last cell that can rise by one does so, and each cell after it is
// pushed as low as it goes. A push always leaves a valid filling, so there are no dead ends.

import ./draft { Draft }
import ./grid { Cells, filling_fills_grid, order_carries_over, with_totals }
import ./order {
  comes_before, compare, is_earlier, later_cells_are_ignored, positive_means_later, ties_agree,
}
import ./pushes { push }
import ./puzzle { Puzzle, Table }

type Stage = fresh | listing | finished

// While it's listing, the draft is the last filling that was returned, with every cell held.
pub type Fillings { draft: Draft, stage: Stage, puzzle: ProofOnly<Puzzle> }
  claim @draft.is_balanced() and @draft.grid.has_clues_of(@puzzle)
  claim if @stage is :fresh { @draft.holds_nothing() }
  claim if @stage is :listing { holds_before(@draft, @draft.grid.height(), 0) }

// Says whether a table is one of the fillings that `next` has yet to return.
pub spec fn Fillings.is_to_come(self, table: Table) -> Bool {
  @puzzle.is_filling(table) and @is_ahead(with_totals(table, @puzzle.width()))
}

// The same, for the grid's fillings.
spec fn Fillings.is_ahead(self, table: Table) -> Bool {
  @draft.grid.is_filling(table) and match @stage {
    :fresh => true
    :listing => order_of(table, @draft, @draft.grid.height(), 0) > 0
    :finished => false
  }
}

// Says whether the cells that are held are just those that come before the given one.
spec fn holds_before(draft: Draft, row: Int, column: Int) -> Bool {
  every r in 0..draft.grid.height() {
    every c in 0..draft.grid.width() { draft.is_held[r][c] == comes_before(r, c, row, column) }
  }
}

// Compares a table with the draft, by the cells that come before the given one.
spec fn order_of(table: Table, draft: Draft, row: Int, column: Int) -> Int {
  compare(table, draft.values, draft.grid.width(), row, column)
}

internal fn Fillings.new(take draft: Draft, puzzle: ProofOnly<Puzzle>) -> Fillings {
  proved require draft.is_balanced() and draft.holds_nothing() and draft.grid.has_clues_of(puzzle)
  claim every table: Table { result.is_to_come(table) == puzzle.is_filling(table) }

  prove every table: Table {
    if puzzle.is_filling(table) { draft.grid.is_filling(with_totals(table, puzzle.width())) }
  } by {
    filling_fills_grid(draft.grid, puzzle, table)
  }

  Fillings { draft, stage: :fresh, puzzle }
}

pub Fillings is Iterator {
  fn next(edit self) -> Table? {
    claim terminates

    // It takes one filling out of those that are to come, and only returns none if there are none.
    claim if result is some(table) { (old self).is_to_come(table) and not @is_to_come(table) }
    claim every table: Table {
      (old self).is_to_come(table) == (result == table or @is_to_come(table))
    }

    claim if result is none {
      every table: Table { not @is_to_come(table) }
    }

    // The one that it takes is the first of them in dictionary order.
    claim if result is some(table) {
      every later: Table {
        if @is_to_come(later) { is_earlier(table, later) }
      }
    }

    has_advanced = @advance()
    spec width = @puzzle.width()
    prove every table: Table {
      if @puzzle.is_filling(table) {
        has_stepped(old self, self, has_advanced, with_totals(table, width))
      }
    } by {
      filling_fills_grid(@draft.grid, @puzzle, table)
      prove every cells: Cells {
        if cells == with_totals(table, width) {
          has_stepped(old self, self, has_advanced, with_totals(table, width))
        }
      }
    }

    if not has_advanced { return none }

    filling = @draft.filling(@puzzle)

    prove every later: Table {
      if @is_to_come(later) { is_earlier(filling, later) }
    } by {
      order_carries_over(filling, later, width)
    }

    filling
  }
}

// Says whether a step has passed some cells only by stopping at them, and has otherwise stopped
// before them.
spec fn has_stepped(before: Fillings, after: Fillings, has_advanced: Bool, cells: Table) -> Bool {
  before.is_ahead(cells)
      == ((has_advanced and cells == after.draft.values) or after.is_ahead(cells))
    and if after.is_ahead(cells) { has_advanced and is_earlier(after.draft.values, cells) }
}

// Moves the draft on to the first of the grid's fillings that are ahead, or returns false if there
// are none.
fn Fillings.advance(edit self) -> Bool {
  claim identical(@puzzle, old @puzzle)
  claim if result {
    (old self).is_ahead(@draft.values) and not @is_ahead(@draft.values)
  }

  claim every cells: Cells { has_stepped(old self, self, result, cells) }

  if @stage is :finished { return false }
  start = if @stage is :fresh { Place { row: 0, column: 0 } } else { raise_last(edit @draft) }
  place = start else {
    @stage = :finished
    return false
  }

  lower_from(edit @draft, place)
  @stage = :listing
  spec grid = @draft.grid
  prove grid.is_filling(@draft.values)
  proof ties_agree(@draft.values, @draft.values, grid.width(), grid.height(), 0)
  prove every table: Cells {
    if grid.allows(table) and order_of(table, @draft, grid.height(), 0) == 0 {
      table == @draft.values
    }
  } by {
    ties_agree(table, @draft.values, grid.width(), grid.height(), 0)
  }

  prove every later: Cells {
    if @is_ahead(later) { is_earlier(@draft.values, later) }
  } by {
    positive_means_later(later, @draft.values, grid.width(), grid.height(), 0)
  }

  true
}

// Where a cell is, or where a row ends.
type Place { row: Size, column: Size }

// Releases cells from the end, until one of them can rise by one. Returns the place after that
// cell, or none if no cell can rise.
fn raise_last(edit draft: Draft) -> Place? {
  spec grid = (old draft).grid
  proved require draft.is_balanced() and holds_before(draft, draft.grid.height(), 0)
  claim draft.is_balanced() and identical(draft.grid, grid)
  claim if result is some(place) {
    place.row < grid.height()
      and place.column <= grid.width()
      and holds_before(draft, place.row, place.column)
  }

  claim every table: Cells {
    if grid.is_filling(table) {
      (order_of(table, old draft, grid.height(), 0) > 0)
        == (result is some(place) and order_of(table, draft, place.row, place.column) >= 0)
    }
  }

  for row in reverse 0..draft.grid.height() {
    for column in reverse 0..draft.grid.width() {
      invariant every table: Cells {
        if grid.is_filling(table) {
          (order_of(table, old draft, grid.height(), 0) > 0)
            == (order_of(table, draft, row, column) > 0)
        }
      }

      if raise_or_release(edit draft, row, column) { return Place { row, column: column + 1 } }
    }
  }

  none
}

// Raises the last cell that's held by one and returns true, or else releases it.
fn raise_or_release(edit draft: Draft, row: Size, column: Size) -> Bool {
  spec grid = (old draft).grid
  proved require draft.is_balanced()
    and draft.grid.has_cell(row, column)
    and holds_before(draft, row, column + 1)
  claim draft.is_balanced() and identical(draft.grid, grid)
  claim holds_before(draft, row, if result { column + 1 } else { column })
  claim every table: Cells {
    if grid.is_filling(table) {
      (order_of(table, old draft, row, column + 1) > 0)
        == if result {
          order_of(table, draft, row, column + 1) >= 0
        } else {
          order_of(table, draft, row, column) > 0
        }
    }
  }

  value = draft.values[row][column]
  if value < draft.grid.bounds[row][column].high { _ = push(edit draft, row, column, value + 1) }
  prove every table: Cells {
    order_of(table, draft, row, column) == order_of(table, old draft, row, column)
      and if grid.allows(table) and order_of(table, draft, row, column) == 0 {
        (old draft).agrees_except(table, row, column)
      }
  } by {
    later_cells_are_ignored(table, draft.values, (old draft).values, grid.width(), row, column)
    ties_agree(table, (old draft).values, grid.width(), row, column)
  }

  if draft.values[row][column] > value { return true }
  draft.release(row, column)
  false
}

// Holds each cell from a place onward, in reading order, at the least value that it can have.
fn lower_from(edit draft: Draft, start: Place) {
  spec grid = (old draft).grid
  proved require draft.is_balanced() and holds_before(draft, start.row, start.column)
  proved require start.column <= draft.grid.width()
  proved require start.row < draft.grid.height() or (start.row == 0 and start.column == 0)
  claim draft.is_balanced()
    and identical(draft.grid, grid)
    and holds_before(draft, grid.height(), 0)
  claim every table: Cells {
    if grid.is_filling(table) {
      (order_of(table, old draft, start.row, start.column) >= 0)
        == (order_of(table, draft, grid.height(), 0) >= 0)
    }
  }

  var first_column = start.column
  for row in start.row..draft.grid.height() {
    invariant first_column == if row == start.row { start.column } else { 0 }

    for column in first_column..draft.grid.width() {
      invariant every table: Cells {
        if grid.is_filling(table) {
          (order_of(table, old draft, start.row, start.column) >= 0)
            == (order_of(table, draft, row, column) >= 0)
        }
      }

      hold_lowest(edit draft, row, column)
    }

    first_column = 0
  }
}

// Holds the first cell that isn't held, and pushes it as low as it goes.
fn hold_lowest(edit draft: Draft, row: Size, column: Size) {
  spec grid = (old draft).grid
  proved require draft.is_balanced()
    and draft.grid.has_cell(row, column)
    and holds_before(draft, row, column)
  claim draft.is_balanced() and identical(draft.grid, grid) and holds_before(draft, row, column + 1)
  claim every table: Cells {
    if grid.is_filling(table) {
      (order_of(table, old draft, row, column) >= 0)
        == (order_of(table, draft, row, column + 1) >= 0)
    }
  }

  draft.hold(row, column)
  spec held = draft
  _ = push(edit draft, row, column, draft.grid.bounds[row][column].low)
  prove every table: Cells {
    order_of(table, draft, row, column) == order_of(table, held, row, column)
      and if grid.allows(table) and order_of(table, draft, row, column) == 0 {
        held.agrees_except(table, row, column)
      }
  } by {
    later_cells_are_ignored(table, draft.values, held.values, grid.width(), row, column)
    ties_agree(table, held.values, grid.width(), row, column)
  }
}
