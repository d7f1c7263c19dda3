// Gets more out of a chain that one narrow cell would stop.
//
// A detour is the same chain with one of its inner lines replaced, so that it misses that cell. If
// many cells can each carry a little, trying the detours saves a search for every one of them.

import ./draft { Draft, is_transfer }

// Shifts as much as it can from the first line of a chain to the last, along it and its detours.
pub fn shift_with_detours(edit draft: Draft, chain: [Size]) {
  proved require draft.is_chain(chain) and draft.is_open_along(chain)
  claim has_shifted(old draft, draft, chain)
  claim draft.surplus[chain[0]] < (old draft).surplus[chain[0]]

  draft.shift(chain)
  blocked = first_blocked(draft, chain) else return

  // A detour can replace either of the two lines that cross at the cell.
  if blocked > 1 { shift_around(edit draft, chain, blocked - 1) }
  if blocked < chain.size - 1 { shift_around(edit draft, chain, blocked) }
}

// Says whether all that happened is that an amount went from a chain's first line to its last,
// through cells that aren't held.
pub spec fn has_shifted(before: Draft, after: Draft, chain: [Size]) -> Bool {
  identical(after.grid, before.grid)
    and identical(after.is_held, before.is_held)
    and before.agrees_with(after.values)
    and chain.size >= 2
    and is_transfer(before.surplus, after.surplus, chain[0], chain[chain.size - 1])
}

// Returns the position of the first line that can't be passed anything by the one before it.
fn first_blocked(draft: Draft, chain: [Size]) -> Size? {
  proved require draft.is_path(chain)
  claim if result is some(at) { 1 <= at < chain.size }

  for at in 1..chain.size {
    if not draft.has_room(chain[at - 1], chain[at]) { return at }
  }

  none
}

// Tries other lines in place of the one at a position, while the rest of the chain can carry more.
fn shift_around(edit draft: Draft, chain: [Size], at: Size) {
  proved require draft.is_path(chain) and 0 < at < chain.size - 1
  proved require draft.surplus[chain[0]] >= 0 and draft.surplus[chain[chain.size - 1]] <= 0
  claim has_shifted(old draft, draft, chain)

  (before, after) = (chain[at - 1], chain[at + 1])
  var detour = copy chain
  for link in 0..draft.links[before].size {
    invariant has_shifted(old draft, draft, chain) and identical(draft.links, (old draft).links)
    invariant every other in 0..chain.size { other == at or detour[other] == chain[other] }

    if draft.surplus[chain[0]] == 0 or draft.surplus[chain[chain.size - 1]] == 0 { return }
    line = draft.links[before][link]
    if not (draft.has_room(before, line) and draft.has_room(line, after)) or chain.has(line) {
      continue
    }

    detour[at] = line
    draft.shift(detour)

    // If neither of the new cells stopped it, then whatever did will stop every other detour too.
    if draft.has_room(before, line) and draft.has_room(line, after) { return }
  }
}
