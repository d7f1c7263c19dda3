// Decides when to stop searching for chains one at a time, and turn to rounds.

import ./detours { shift_with_detours }
import ./draft { Draft, left_to_pass }
import ./grid { Grid }
import ./rounds { has_evened_out, shift_in_rounds }

// How many cells the searches may read before rounds take over, if each were to read the whole
// grid. It's a round number, of about as many as can be read in a fraction of a second. It allows
// some 13,000 searches in a 100 by 100 table, and 1,400 in a 300 by 300 one.
//
// Rounds find different chains than searches do. So changing this changes which filling and which
// conflict a large table gets, and not just the time, though every answer would still be right.
const search_budget = 1 << 27

// How many more chains may be searched for one at a time.
pub data Patience { searches: Size }

// Searches go first since most read very few cells, and they stop at a conflict among a few lines
// at once.
pub fn Patience.for_grid(grid: Grid) -> Patience {
  Patience { searches: search_budget / grid.height() / grid.width() }
}

// Shifts along a chain that a search has found. If that was one search too many, rounds then shift
// along all the chains that are left.
pub fn Patience.shift(edit self, edit draft: Draft, chain: [Size]) {
  proved require draft.is_chain(chain) and draft.is_open_along(chain)
  claim has_evened_out(old draft, draft) and draft.surplus[chain[0]] < (old draft).surplus[chain[0]]
  claim left_to_pass(draft.surplus) < left_to_pass((old draft).surplus)

  spec before = draft.surplus
  shift_with_detours(edit draft, chain)

  // Only the chain's ends have changed, so less surplus is left.
  spec first = chain[0]
  spec last = chain[chain.size - 1]
  prove draft.surplus
    == before.with_item_at(first, draft.surplus[first]).with_item_at(last, draft.surplus[last])
  if @searches > 0 { @searches -= 1 } else { shift_in_rounds(edit draft) }
}
