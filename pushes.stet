// Moves one cell of a balanced draft, and has chains of other cells make up for it.

import ./draft { Draft }
import ./grid { Amount, Cells }
import ./patience { Patience }
import ./region { Region, last_cell_makes_up }
import ./search { find_chain }

// A cell that's been put at its goal, while chains make up for that. Of its row and its column, the
// giver is the one that's left with a surplus, and the taker is owed as much.
pub data Push { row: Size, column: Size, start: Amount, goal: Amount, giver: Size, taker: Size }

pub fn Push.begin(edit draft: Draft, row: Size, column: Size, goal: Amount) -> Push {
  proved require draft.is_balanced() and draft.grid.has_cell(row, column)
  proved require draft.grid.bounds[row][column].has(goal)
  claim identical(draft.grid, old draft.grid) and identical(draft.is_held, old draft.is_held)
  claim result.row == row and result.column == column and result.goal == goal
  claim result.start == (old draft).values[row][column]
  claim result.is_under_way(draft) and (old draft).agrees_except(draft.values, row, column)

  start = draft.values[row][column]
  draft.put(row, column, goal)
  column_line = draft.grid.column_line(column)
  (giver, taker) = if goal < start { (row, column_line) } else { (column_line, row) }
  Push { row, column, start, goal, giver, taker }
}

// Says whether the cell is at its goal, and all that's left is for the giver to pay the taker.
pub spec fn Push.is_under_way(self, draft: Draft) -> Bool {
  column_line = draft.grid.height() + @column
  draft.grid.has_cell(@row, @column)
    and draft.grid.bounds[@row][@column].has(@start)
    and draft.values[@row][@column] == @goal
    and @giver == (if @goal < @start { @row } else { column_line })
    and @taker == (if @goal < @start { column_line } else { @row })
    and 0 <= draft.surplus[@giver] <= max(@goal - @start, @start - @goal)
    and draft.surplus[@taker] == -draft.surplus[@giver]
    and every line in 0..draft.surplus.size {
      line == @giver or line == @taker or draft.surplus[line] == 0
    }
}

// Has the cell take back whatever the chains couldn't carry, which balances the draft again.
pub fn Push.take_back(self, edit draft: Draft) {
  proved require @is_under_way(draft)
  claim identical(draft.grid, old draft.grid) and identical(draft.is_held, old draft.is_held)
  claim draft.is_balanced()
  claim every r in 0..draft.grid.height() {
    every c in 0..draft.grid.width() {
      draft.values[r][c]
        == (old draft).values[r][c]
          + if r == @row and c == @column { (old draft).surplus[@row] } else { 0 }
    }
  }

  draft.put(@row, @column, @goal + draft.surplus[@row])
}

// Moves a held cell of a balanced draft as near to a goal within its bounds as the totals and the
// other held cells allow. The draft ends up balanced again. If the cell stops short, this returns
// the region that stopped it. A caller whose pushes are mostly hard can give it a
// `short_patience`, so that it turns to rounds sooner.
pub fn push(
  edit draft: Draft,
  row: Size,
  column: Size,
  goal: Amount,
  short_patience: Patience? = none,
) -> Region? {
  proved require draft.is_balanced() and draft.grid.has_cell(row, column)
  proved require draft.is_held[row][column] and draft.grid.bounds[row][column].has(goal)
  claim identical(draft.grid, old draft.grid) and identical(draft.is_held, old draft.is_held)
  spec start = (old draft).values[row][column]
  claim draft.is_balanced() and (old draft).agrees_except(draft.values, row, column)
  claim min(start, goal) <= draft.values[row][column] <= max(start, goal)

  // If it stops short, no filling that keeps the other held cells gets any further.
  claim draft.values[row][column] == goal or every table: Cells {
    if draft.grid.is_filling(table) and (old draft).agrees_except(table, row, column) {
      if goal > start {
        table[row][column] <= draft.values[row][column]
      } else {
        table[row][column] >= draft.values[row][column]
      }
    }
  }

  claim (result is none) == (draft.values[row][column] == goal)
  claim if result is some(region) and draft.holds_only(row, column) {
    region.is_tight_except(draft.grid, draft.values, row, column)
      and region.weight(draft.grid, row, column) == if goal > start { -1 } else { 1 }
  }

  pushed = Push.begin(edit draft, row, column, goal)
  Push { giver, taker, .. } = pushed
  var patience = short_patience else Patience.for_grid(draft.grid)
  while draft.surplus[giver] > 0 {
    decreases draft.surplus[giver]
    invariant pushed.is_under_way(draft) and (old draft).agrees_except(draft.values, row, column)

    match find_chain(draft, giver, taker) {
      :chain(chain) => {
        spec before = draft.surplus
        patience.shift(edit draft, chain)
        prove draft.surplus == before
          .with_item_at(giver, draft.surplus[giver])
          .with_item_at(taker, draft.surplus[taker])
      }
      :cut_off(region) => {
        pushed.take_back(edit draft)

        // Every other free cell on the region's border adds all that it can, so this one does too.
        spec grid = draft.grid
        prove grid.is_filling(draft.values)
        prove every r in 0..grid.height() {
          every c in 0..grid.width() {
            draft.is_held[r][c]
              or region.share(grid, draft.values, r, c) == region.max_share(grid, r, c)
          }
        }

        prove every table: Cells {
          if grid.is_filling(table) and (old draft).agrees_except(table, row, column) {
            region.share(grid, table, row, column) >= region.share(grid, draft.values, row, column)
          }
        } by {
          last_cell_makes_up(region, grid, draft.values, table, row, column)
        }

        return region
      }
    }
  }

  none
}
