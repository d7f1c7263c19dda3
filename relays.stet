// Finds chains in a long table without reading its long lines.
//
// The few long lines are called hubs. A chain goes from hub to hub, and each step is relayed by one
// of the many short lines. Each pair of hubs remembers how far it has looked for a relay, so a
// short line is only tried again once it has changed.

import ./draft { Draft, are_distinct }
import ./grid { Amount, Grid, do_cross }
import ./pushes { Push }

// A grid is long if it has at least this many lines for each hub. A search among the hubs may try
// every pair of them, so it only beats reading the long lines if hubs are few. This is a round
// number near where the two take the same time. Relays would make `solve` about 7 times slower at
// 300 by 300, and make it about 7 times faster at 4,500 by 20. No answer depends on it.
const lines_per_hub = 10

pub type Relays {
  first_hub: Size,
  hub_count: Size,

  // Every short line, followed by those that have changed since.
  candidates: List<Size>,

  // How many of the candidates have been found unable to pass anything from one hub to another.
  tried: List<List<Size>>,
}
  claim @tried.size == @hub_count and every counts in @tried { counts.size == @hub_count }

pub spec fn Relays.fit(self, grid: Grid) -> Bool {
  ((@first_hub == 0 and @hub_count == grid.height())
      or (@first_hub == grid.height() and @hub_count == grid.width()))
    and every line in @candidates { line < grid.line_count() and not @is_hub(line) }
}

pub fn Relays.new(grid: Grid) -> Relays {
  claim result.fit(grid)

  (height, width) = (grid.height(), grid.width())
  (first_hub, first_short) = if width <= height { (height, 0) } else { (0, height) }
  hub_count = min(height, width)
  Relays {
    first_hub,
    hub_count,
    candidates: List.filled_by(max(height, width), at => Size(first_short + at)),
    tried: List.filled(hub_count, List.filled(hub_count, Size(0))),
  }
}

fn Relays.is_hub(self, line: Int) -> Bool { @first_hub <= line < @first_hub + @hub_count }

// Moves a held cell of a balanced draft toward a goal, and leaves the draft balanced. It does
// nothing unless the grid is long.
pub fn Relays.move(edit self, edit draft: Draft, row: Size, column: Size, goal: Amount) {
  spec grid = (old draft).grid
  proved require @fit(draft.grid) and draft.is_balanced() and draft.grid.has_cell(row, column)
  proved require draft.is_held[row][column] and draft.grid.bounds[row][column].has(goal)
  claim identical(draft.grid, grid) and identical(draft.is_held, old draft.is_held)
  claim @fit(grid) and draft.is_balanced()

  if draft.grid.line_count() < lines_per_hub * @hub_count { return }

  pushed = Push.begin(edit draft, row, column, goal)
  Push { giver, taker, .. } = pushed
  while draft.surplus[giver] > 0 {
    decreases draft.surplus[giver]
    invariant @fit(grid) and pushed.is_under_way(draft)

    chain = @find_chain(draft, giver, taker) else break
    draft.shift(chain)
    @try_again(chain, draft.grid)
  }

  pushed.take_back(edit draft)
  @try_again([giver, taker], draft.grid)
}

fn Relays.try_again(edit self, lines: [Size], grid: Grid) {
  proved require @fit(grid), every line in lines { line < grid.line_count() }
  claim @fit(grid)

  // Starting afresh keeps the list from filling the memory.
  if @candidates.size > 4 * grid.line_count() { self = Relays.new(grid) }
  for line in lines {
    if not @is_hub(line) { @candidates.push(line) }
  }
}

// Searches breadth first among the hubs, for a chain between a cell's two lines.
fn Relays.find_chain(edit self, draft: Draft, giver: Size, taker: Size) -> List<Size>? {
  proved require @fit(draft.grid) and do_cross(draft.grid, giver, taker)
  proved require draft.surplus[giver] > 0 and draft.surplus[taker] < 0
  claim @fit(draft.grid)
  claim if result is some(chain) {
    draft.is_chain(chain)
      and draft.is_open_along(chain)
      and chain[0] == giver
      and chain[chain.size - 1] == taker
  }

  var paths = List<List<Size>>(), is_reached = List.filled(@hub_count, false)
  for at in 0..@hub_count {
    invariant is_reached.size == @hub_count
    invariant every path in paths { @leads_to_hub(path, draft, giver, taker) }

    hub = @first_hub + at
    if hub == giver {
      paths.push([giver])
    } else if hub != taker and not @is_hub(giver) and draft.has_room(giver, hub) {
      paths.push([giver, hub])
    } else {
      continue
    }

    is_reached[at] = true
  }

  for next in 0..@hub_count {
    invariant @fit(draft.grid) and is_reached.size == @hub_count
    invariant every path in paths { @leads_to_hub(path, draft, giver, taker) }

    path = copy try paths.get(next)
    for at in 0..@hub_count {
      invariant @fit(draft.grid) and is_reached.size == @hub_count
      invariant every other in paths { @leads_to_hub(other, draft, giver, taker) }
      invariant @leads_to_hub(path, draft, giver, taker)

      if is_reached[at] { continue }
      hub = @first_hub + at
      relay = @between(draft, path[path.size - 1], hub) else continue
      if path.has(relay) or path.has(hub) { continue }
      longer = path + [relay, hub]
      if hub == taker { return longer }
      if not @is_hub(taker) and draft.has_room(hub, taker) { return longer + [taker] }
      is_reached[at] = true
      paths.push(longer)
    }
  }

  none
}

// Says whether an amount can go along some lines from the giver to a hub, without meeting the
// taker.
spec fn Relays.leads_to_hub(self, path: [Size], draft: Draft, giver: Int, taker: Int) -> Bool {
  path.size >= 1
    and path[0] == giver
    and @is_hub(path[path.size - 1])
    and are_distinct(path)
    and draft.is_open_along(path)
    and every line in path { line < draft.surplus.size and line != taker }
}

// Returns a short line that adds up to 0, and can pass something from one hub to another.
fn Relays.between(edit self, draft: Draft, from: Size, to: Size) -> Size? {
  proved require @fit(draft.grid) and @is_hub(from) and @is_hub(to)
  claim @fit(draft.grid) and @first_hub == old @first_hub and @hub_count == old @hub_count
  claim if result is some(line) {
    draft.is_open(from, line) and draft.is_open(line, to) and draft.surplus[line] == 0
  }

  edit tried = @tried[from - @first_hub][to - @first_hub]
  while @candidates.get(tried) is some(line) {
    decreases @candidates.size - tried

    if draft.has_room(from, line) and draft.has_room(line, to) and draft.surplus[line] == 0 {
      return line
    }

    tried += 1
  }

  none
}
