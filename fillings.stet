// Lists a puzzle's fillings in dictionary order, comparing their cells in reading order.
//
// It works like an odometer. The last cell that can rise by one does so, and each cell after it is
// pushed as low as it goes. A push always leaves a valid filling, so there are no dead ends.

import ./balance { push }
import ./draft { Draft }
import ./puzzle { Puzzle, Table }

type Stage = fresh | listing | finished

// While it's listing, the draft is the last filling that was returned, with every cell held.
pub type Fillings { draft: Draft, stage: Stage }
  claim @draft.is_balanced()
  claim if @stage is :listing { @draft.holds_all() }

pub spec fn Fillings.puzzle(self) -> Puzzle { @draft.puzzle }

// The draft has to be balanced, with no cell held.
internal fn Fillings.new(take draft: Draft) -> Fillings {
  proved require draft.is_balanced()
  claim identical(result.puzzle(), draft.puzzle)

  Fillings { draft, stage: :fresh }
}

pub Fillings is Iterator {
  fn next(edit self) -> Table? {
    claim identical(@puzzle(), (old self).puzzle())
    claim if result is some(table) { @puzzle().is_filling(table) }

    match @stage {
      :fresh => @stage = :listing
      :listing => if not raise_last(edit @draft) { @stage = :finished }
      :finished => {}
    }

    if @stage is :finished { return none }
    lower_the_rest(edit @draft)
    @draft.values
  }
}

// Releases cells from the end, until one of them can rise by one. Returns false if none can.
fn raise_last(edit draft: Draft) -> Bool {
  proved require draft.is_balanced() and draft.holds_all()
  claim draft.is_balanced() and identical(draft.puzzle, old draft.puzzle)

  for row in reverse 0..draft.puzzle.height() {
    invariant draft.is_balanced() and identical(draft.puzzle, old draft.puzzle)
    invariant draft.holds_up_to(row, 0)

    for column in reverse 0..draft.puzzle.width() {
      invariant draft.is_balanced() and identical(draft.puzzle, old draft.puzzle)
      invariant draft.holds_up_to(row, column)

      value = draft.values[row][column]
      if value < draft.puzzle.bounds[row][column].high {
        push(edit draft, row, column, value + 1)
        if draft.values[row][column] > value { return true }
      }

      draft.release(row, column)
    }
  }

  false
}

// Holds each cell that isn't held yet, in reading order, at the least value that it can have.
fn lower_the_rest(edit draft: Draft) {
  proved require draft.is_balanced()
  claim draft.is_balanced() and identical(draft.puzzle, old draft.puzzle) and draft.holds_all()

  for row in 0..draft.puzzle.height() {
    invariant draft.is_balanced() and identical(draft.puzzle, old draft.puzzle)
    invariant draft.holds_up_to(row, 0)

    for column in 0..draft.puzzle.width() {
      invariant draft.is_balanced() and identical(draft.puzzle, old draft.puzzle)
      invariant draft.holds_up_to(row, column)

      if draft.is_held[row][column] { continue }
      draft.hold(row, column)
      push(edit draft, row, column, draft.puzzle.bounds[row][column].low)
    }
  }
}
