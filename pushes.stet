// Moves one cell of a balanced draft, and has chains of other cells make up for it.

import ./draft { Draft }
import ./grid { Amount, Cells }
import ./patience { Patience }
import ./region { Region, last_cell_makes_up }
import ./search { find_chain }

// Moves a held cell of a balanced draft as near to a goal within its bounds as the totals and the
// other held cells allow. The draft ends up balanced again. If the cell stops short, this returns
// the region that stopped it. A caller whose pushes are mostly hard can give it a
// `short_patience`, so that it turns to rounds sooner.
pub fn push(
  edit draft: Draft,
  row: Size,
  column: Size,
  goal: Amount,
  short_patience: Patience? = none,
) -> Region? {
  proved require draft.is_balanced() and draft.grid.has_cell(row, column)
  proved require draft.is_held[row][column] and draft.grid.bounds[row][column].has(goal)
  claim identical(draft.grid, old draft.grid) and identical(draft.is_held, old draft.is_held)
  spec start = (old draft).values[row][column]
  claim draft.is_balanced() and (old draft).agrees_except(draft.values, row, column)
  claim min(start, goal) <= draft.values[row][column] <= max(start, goal)

  // If it stops short, no filling that keeps the other held cells gets any further.
  claim draft.values[row][column] == goal or every table: Cells {
    if draft.grid.is_filling(table) and (old draft).agrees_except(table, row, column) {
      if goal > start {
        table[row][column] <= draft.values[row][column]
      } else {
        table[row][column] >= draft.values[row][column]
      }
    }
  }

  claim (result is none) == (draft.values[row][column] == goal)
  claim if result is some(region) and draft.holds_only(row, column) {
    region.is_tight_except(draft.grid, draft.values, row, column)
      and region.weight(draft.grid, row, column) == if goal > start { -1 } else { 1 }
  }

  draft.put(row, column, goal)
  column_line = draft.grid.height() + column
  (giver, taker) = if draft.surplus[row] > 0 { (row, column_line) } else { (column_line, row) }
  var patience = short_patience else Patience.for_grid(draft.grid)
  while draft.surplus[giver] > 0 {
    decreases draft.surplus[giver]
    invariant draft.values[row][column] == goal
      and (old draft).agrees_except(draft.values, row, column)
    invariant 0 <= draft.surplus[giver] <= (goal - start).abs()
      and draft.surplus[taker] == -draft.surplus[giver]
    invariant every line in 0..draft.surplus.size {
      line == giver or line == taker or draft.surplus[line] == 0
    }

    match find_chain(draft, giver, taker) {
      :chain(chain) => {
        spec before = draft.surplus
        patience.shift(edit draft, chain)
        prove draft.surplus == before
          .with_item_at(giver, draft.surplus[giver])
          .with_item_at(taker, draft.surplus[taker])
      }
      :cut_off(region) => {
        // The cell takes back whatever the chains couldn't carry.
        draft.put(row, column, goal + draft.surplus[row])

        // Every other free cell on the region's border is at its limit, so this one is too.
        spec grid = draft.grid
        prove grid.is_filling(draft.values)
        prove every r in 0..grid.height() {
          every c in 0..grid.width() {
            draft.is_held[r][c]
              or region.share(grid, draft.values, r, c) == region.limit(grid, r, c)
          }
        }

        prove every table: Cells {
          if grid.is_filling(table) and (old draft).agrees_except(table, row, column) {
            region.share(grid, table, row, column) >= region.share(grid, draft.values, row, column)
          }
        } by {
          last_cell_makes_up(region, grid, draft.values, table, row, column)
        }

        return region
      }
    }
  }

  none
}
