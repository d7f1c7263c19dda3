// Makes a draft's lines add up to 0.

import ./detours { shift_with_detours }
import ./draft { Draft, do_cross, left_to_pass }
import ./grid { Amount, Cells, Grid, filling_fills_grid, with_totals }
import ./puzzle { Puzzle, Table, grand_sum }
import ./region { Region, last_cell_makes_up, stuck_is_overfull }
import ./rounds { shift_in_rounds }
import ./search { find_chain }

// Shifts amounts until every line adds up to 0. If that can't be done, this returns a region that
// shows why.
pub fn balance(edit draft: Draft) -> Region? {
  spec grid = (old draft).grid
  proved require draft.holds_nothing()
  claim identical(draft.grid, grid) and draft.holds_nothing()
  claim if result is some(region) { region.is_overfull(grid) } else { draft.is_balanced() }

  shift_directly(edit draft)
  var patience = patience_for(draft.grid)
  loop {
    decreases left_to_pass(draft.surplus)
    invariant identical(draft.grid, grid) and draft.holds_nothing()

    giver = draft.surplus.find_where(amount => amount > 0)
    taker = draft.surplus.find_where(amount => amount < 0)
    if giver is none and taker is none { return none }

    // The rows and the columns have the same cells, so if one line has a surplus then another is
    // owed.
    proof if giver is some(line) and taker is none {
      stuck_is_overfull(Region.whole(grid, :rows), grid, draft.values, line)
    }

    proof if taker is some(line) and giver is none {
      stuck_is_overfull(Region.whole(grid, :columns), grid, draft.values, line)
    }

    prove giver is not none and taker is not none
    (some(from), some(to)) = (giver, taker) else never
    match find_chain(draft, from, to) {
      :chain(chain) => {
        spec before = draft.surplus
        shift_with_detours(edit draft, chain)

        // Only the chain's ends have changed, so less surplus is left.
        spec first = chain[0]
        spec last = chain[chain.size - 1]
        prove draft.surplus == before
          .with_item_at(first, draft.surplus[first])
          .with_item_at(last, draft.surplus[last])
        prove left_to_pass(draft.surplus) < left_to_pass(before)
        if patience > 0 { patience -= 1 } else { shift_in_rounds(edit draft) }
      }
      :cut_off(region) => {
        proof stuck_is_overfull(
          region,
          grid,
          draft.values,
          if region.side is :rows { from } else { to },
        )
        return region
      }
    }
  }
}

// Returns how many chains to search for one at a time, before turning to rounds. A search can read
// every cell, but most read very few, and they stop at a conflict among a few lines at once.
fn patience_for(grid: Grid) -> Size { (1 << 27) / grid.height() / grid.width() }

// Moves a held cell of a balanced draft as near to a goal within its bounds as the totals and the
// other held cells allow. The draft ends up balanced again. If the cell stops short, this returns
// the region that stopped it. A caller whose pushes are mostly hard can limit the `searches` that
// come before any rounds.
pub fn push(
  edit draft: Draft,
  row: Size,
  column: Size,
  goal: Amount,
  searches: Size? = none,
) -> Region? {
  proved require draft.is_balanced() and draft.grid.has_cell(row, column)
  proved require draft.is_held[row][column] and draft.grid.bounds[row][column].has(goal)
  claim identical(draft.grid, old draft.grid) and identical(draft.is_held, old draft.is_held)
  spec start = (old draft).values[row][column]
  claim draft.is_balanced() and (old draft).agrees_except(draft.values, row, column)
  claim min(start, goal) <= draft.values[row][column] <= max(start, goal)

  // If it stops short, no filling that keeps the other held cells gets any further.
  claim draft.values[row][column] == goal or every table: Cells {
    if draft.grid.is_filling(table) and (old draft).agrees_except(table, row, column) {
      if goal > start {
        table[row][column] <= draft.values[row][column]
      } else {
        table[row][column] >= draft.values[row][column]
      }
    }
  }

  claim (result is none) == (draft.values[row][column] == goal)
  claim if result is some(region) and draft.holds_only(row, column) {
    region.is_tight_except(draft.grid, draft.values, row, column)
      and region.weight(draft.grid, row, column) == if goal > start { -1 } else { 1 }
  }

  draft.put(row, column, goal)
  column_line = draft.grid.height() + column
  (giver, taker) = if draft.surplus[row] > 0 { (row, column_line) } else { (column_line, row) }
  var patience = searches else patience_for(draft.grid)
  while draft.surplus[giver] > 0 {
    decreases draft.surplus[giver]
    invariant draft.values[row][column] == goal
      and (old draft).agrees_except(draft.values, row, column)
    invariant 0 <= draft.surplus[giver] <= (goal - start).abs()
      and draft.surplus[taker] == -draft.surplus[giver]
    invariant every line in 0..draft.surplus.size {
      line == giver or line == taker or draft.surplus[line] == 0
    }

    match find_chain(draft, giver, taker) {
      :chain(chain) => {
        shift_with_detours(edit draft, chain)
        spec before = draft.surplus
        if patience > 0 { patience -= 1 } else { shift_in_rounds(edit draft) }
        prove draft.surplus == before
          .with_item_at(giver, draft.surplus[giver])
          .with_item_at(taker, draft.surplus[taker])
      }
      :cut_off(region) => {
        // The cell takes back whatever the chains couldn't carry.
        draft.put(row, column, goal + draft.surplus[row])

        // Every other free cell on the region's border is at its limit, so this one is too.
        spec grid = draft.grid
        prove grid.is_filling(draft.values)
        prove every r in 0..grid.height() {
          every c in 0..grid.width() {
            draft.is_held[r][c]
              or region.share(grid, draft.values, r, c) == region.limit(grid, r, c)
          }
        }

        prove every table: Cells {
          if grid.is_filling(table) and (old draft).agrees_except(table, row, column) {
            region.share(grid, table, row, column) >= region.share(grid, draft.values, row, column)
          }
        } by {
          last_cell_makes_up(region, grid, draft.values, table, row, column)
        }

        return region
      }
    }
  }

  none
}

// Returns a filling with the smallest grand total, of those that keep a balanced draft's held
// cells.
pub fn smallest_filling(edit draft: Draft, puzzle: ProofOnly<Puzzle>) -> Table {
  spec width = puzzle.width()
  proved require draft.is_balanced() and draft.grid.has_clues_of(puzzle)
  proved require not draft.is_held[puzzle.height()][width]
  claim identical(draft.grid, old draft.grid) and draft.is_held == old draft.is_held
  claim draft.is_balanced() and puzzle.is_filling(result)
  claim (old draft).agrees_with(with_totals(result, width))
  claim every other: Table {
    if puzzle.is_filling(other) and (old draft).keeps_held_cells(with_totals(other, width)) {
      grand_sum(result) <= grand_sum(other)
    }
  }

  lower_grand_total(edit draft)
  table = draft.filling(puzzle)
  prove every other: Table {
    if puzzle.is_filling(other) and (old draft).keeps_held_cells(with_totals(other, width)) {
      grand_sum(table) <= grand_sum(other)
    }
  } by {
    filling_fills_grid(draft.grid, puzzle, other)
    prove every cells: Cells {
      if cells == with_totals(other, width) { grand_sum(table) <= grand_sum(other) }
    }
  }

  table
}

// Makes a balanced draft's grand total as small as the clues and the held cells allow.
fn lower_grand_total(edit draft: Draft) {
  spec corner = (old draft).grid.corner()
  proved require draft.is_balanced() and not draft.is_held[corner.0][corner.1]
  claim identical(draft.grid, old draft.grid) and draft.is_held == old draft.is_held
  claim draft.is_balanced() and (old draft).agrees_with(draft.values)
  claim every table: Cells {
    if draft.grid.is_filling(table) and (old draft).agrees_with(table) {
      draft.values[corner.0][corner.1] <= table[corner.0][corner.1]
    }
  }

  (row, column) = draft.grid.corner()
  draft.hold(row, column)
  _ = push(edit draft, row, column, draft.grid.bounds[row][column].low)
  draft.release(row, column)
}

// Tries each cell as a chain by itself, which does most of the work with no search. Each of the
// shorter lines is met in turn, and starts with the lines across it that have the most to make up.
// If those were left until last, their cells might not have room.
fn shift_directly(edit draft: Draft) {
  claim identical(draft.grid, old draft.grid) and identical(draft.is_held, old draft.is_held)

  (height, width) = (draft.grid.height(), draft.grid.width())
  (first, end) = if width <= height { (0, height) } else { (height, height + width) }
  for line in first..end {
    for other in neediest_across(draft, line) {
      if draft.surplus[line] == 0 { break }
      (row, column) = (min(line, other), max(line, other))
      if draft.surplus[row] > 0 and draft.surplus[column] < 0 { draft.shift([row, column]) }
    }
  }
}

// Returns the lines that cross one at a free cell and don't add up to 0, with the furthest first.
fn neediest_across(draft: Draft, line: Size) -> List<Size> {
  proved require line < draft.surplus.size
  claim every other in result { do_cross(draft.grid, line, other) }

  // This doesn't use `sorted_by`, since every proof would then rest on its `assumed claim`.
  var ranked = draft.links[line].map(other => {
    amount = draft.surplus[other]
    (if amount > 0 { -amount } else { amount }, other)
  })

  ranked.retain(((need, _)) => need != 0)
  ranked.sort()
  ranked.map(((_, other)) => other)
}
