// Makes a draft's lines add up to 0.

import ./draft { Draft, left_to_pass }
import ./grid { do_cross }
import ./patience { Patience }
import ./region { Region, stuck_is_overfull }
import ./search { find_chain }

// Shifts amounts until every line adds up to 0. If that can't be done, this returns a region that
// shows why.
pub fn balance(edit draft: Draft) -> Region? {
  spec grid = (old draft).grid
  proved require draft.holds_nothing()
  claim identical(draft.grid, grid) and draft.holds_nothing()
  claim if result is some(region) { region.is_overfull(grid) } else { draft.is_balanced() }

  shift_directly(edit draft)
  var patience = Patience.for_grid(draft.grid)
  loop {
    decreases left_to_pass(draft.surplus)
    invariant identical(draft.grid, grid) and draft.holds_nothing()

    giver = draft.surplus.find_where(amount => amount > 0)
    taker = draft.surplus.find_where(amount => amount < 0)
    if giver is none and taker is none { return none }

    // The rows and the columns have the same cells, so if one line has a surplus then another is
    // owed.
    proof if giver is some(line) and taker is none {
      stuck_is_overfull(Region.whole(grid, :outward), grid, draft.values, line)
    }

    proof if taker is some(line) and giver is none {
      stuck_is_overfull(Region.whole(grid, :inward), grid, draft.values, line)
    }

    prove giver is not none and taker is not none
    (some(from), some(to)) = (giver, taker) else never
    match find_chain(draft, from, to) {
      :chain(chain) => patience.shift(edit draft, chain)
      :cut_off(region) => {
        proof stuck_is_overfull(
          region,
          grid,
          draft.values,
          if region.direction is :outward { from } else { to },
        )
        return region
      }
    }
  }
}

// Tries each cell as a chain by itself, which does most of the work with no search. Each of the
// shorter lines is met in turn, and starts with the lines across it that have the most to make up.
// If those were left until last, their cells might not have room.
fn shift_directly(edit draft: Draft) {
  claim identical(draft.grid, old draft.grid) and identical(draft.is_held, old draft.is_held)

  (height, width) = (draft.grid.height(), draft.grid.width())
  (first, end) = if width <= height { (0, height) } else { (height, height + width) }
  for line in first..end {
    for other in neediest_across(draft, line) {
      if draft.surplus[line] == 0 { break }
      (row, column) = (min(line, other), max(line, other))
      if draft.surplus[row] > 0 and draft.surplus[column] < 0 { draft.shift([row, column]) }
    }
  }
}

// Returns the lines that cross one at a free cell and don't add up to 0, with the furthest first.
fn neediest_across(draft: Draft, line: Size) -> List<Size> {
  proved require line < draft.surplus.size
  claim every other in result { do_cross(draft.grid, line, other) }

  // This doesn't use `sorted_by`, since every proof would then rest on its `assumed claim`.
  var ranked = draft.links[line].map(other => {
    amount = draft.surplus[other]
    (if amount > 0 { -amount } else { amount }, other)
  })

  ranked.retain(((need, _)) => need != 0)
  ranked.sort()
  ranked.map(((_, other)) => other)
}
