// Finds a chain of cells along which an amount can be shifted.
//
// The search is breadth first, so its chains are short, and it works from both ends. That finds a
// chain after looking at few lines, and when there's none it soon runs out on the smaller side.

import ./draft { Draft, are_distinct }
import ./region { Direction, Region }

// A chain lists the lines that an amount passes through, in order.
pub type Outcome = chain(List<Size>) | cut_off(Region)

// Says whether a region has the giver, owes nothing and can't pass anything out, or else has the
// taker, has no surplus and can't take anything in.
pub spec fn is_cut_off(draft: Draft, region: Region, giver: Int, taker: Int) -> Bool {
  grid = draft.grid
  region.fits(grid)
    and region.has(if region.direction is :outward { giver } else { taker })
    and (every line, amount in draft.surplus {
      if region.has(line) {
        if region.direction is :outward { amount >= 0 } else { amount <= 0 }
      }
    })
    and every row in 0..grid.height() {
      every column in 0..grid.width() {
        draft.is_held[row][column]
          or region.share(grid, draft.values, row, column) == region.max_share(grid, row, column)
      }
    }
}

// Looks for a chain that starts at `giver`, which has a surplus, or ends at `taker`, which is owed.
pub fn find_chain(draft: Draft, giver: Size, taker: Size) -> Outcome {
  proved require giver < draft.surplus.size and draft.surplus[giver] > 0
  proved require taker < draft.surplus.size and draft.surplus[taker] < 0
  claim if result is :chain(chain) { draft.is_chain(chain) and draft.is_open_along(chain) }
  claim if result is :cut_off(region) { is_cut_off(draft, region, giver, taker) }

  var ahead = Tree.new(:outward, giver, draft.surplus.size)
  var behind = Tree.new(:inward, taker, draft.surplus.size)
  loop {
    decreases 2 * draft.surplus.size - ahead.scanned - behind.scanned

    // One half has followed only open links, out from the giver.
    invariant ahead.is_sound(draft) and ahead.direction is :outward and ahead.has_line[giver]

    // The other has done the same, back from the taker.
    invariant behind.is_sound(draft) and behind.direction is :inward and behind.has_line[taker]

    // Each has followed every open link from the lines that it has scanned.
    invariant ahead.misses_nothing(draft) and behind.misses_nothing(draft)

    // Neither has yet reached a line that completes a chain.
    invariant every line in 0..draft.surplus.size {
      not (ahead.has_line[line] and (behind.has_line[line] or draft.surplus[line] < 0))
        and not (behind.has_line[line] and draft.surplus[line] > 0)
    }

    if ahead.waiting() == 0 { return :cut_off(ahead.into_region(proof_only(draft))) }
    if behind.waiting() == 0 { return :cut_off(behind.into_region(proof_only(draft))) }
    found = if ahead.waiting() <= behind.waiting() {
      ahead.grow(draft, behind)
    } else {
      behind.grow(draft, ahead)
    }

    if found is some(line) { return :chain(chain_through(draft, line, ahead, behind)) }
  }
}

// Joins the two halves of a search, at the only line that they may share.
fn chain_through(draft: Draft, middle: Size, ahead: Tree, behind: Tree) -> List<Size> {
  proved require ahead.is_sound(draft) and ahead.direction is :outward
  proved require behind.is_sound(draft) and behind.direction is :inward
  proved require middle < draft.surplus.size
  proved require ahead.has_line[middle] or draft.surplus[middle] > 0
  proved require behind.has_line[middle] or draft.surplus[middle] < 0
  proved require every line in 0..draft.surplus.size {
    line == middle or not (ahead.has_line[line] and behind.has_line[line])
  }

  claim draft.is_chain(result) and draft.is_open_along(result)

  before = ahead.path_to_root(middle, proof_only(draft))
  after = behind.path_to_root(middle, proof_only(draft))
  chain = before.reversed() + after[1..]
  prove chain.size == before.size + after.size - 1
  prove every at in 0..before.size { chain[at] == before[before.size - 1 - at] }
  prove every at in before.size - 1..chain.size { chain[at] == after[at - before.size + 1] }
  prove draft.is_open_along(chain)
  chain
}

// A line that the search has reached, and the position of the visit that it was reached from.
type Visit { line: Size, parent: Size }

// One end's half of the search. The first visit is its root.
type Tree {
  direction: Direction,
  visits: List<Visit>,
  has_line: List<Bool>,
  scanned: Size,                     // How many of the visits have had their links followed.
  positions: ProofOnly<List<Size>>,  // Where each line that's been reached is among the visits.
}
  claim 1 <= @visits.size and @scanned <= @visits.size and @positions.size == @has_line.size
  claim @visits.size == @has_line.count(is_reached => is_reached)
  claim every at, visit in @visits {
    visit.line < @has_line.size
      and @has_line[visit.line]
      and @positions[visit.line] == at
      and (at == 0 or visit.parent < at)
  }
  claim every line in 0..@has_line.size {
    if @has_line[line] {
      @positions[line] < @visits.size and @visits[@positions[line]].line == line
    }
  }

// Says whether a search that has reached one line can go on to another.
spec fn can_step(draft: Draft, direction: Direction, line: Int, next: Int) -> Bool {
  if direction is :outward { draft.is_open(line, next) } else { draft.is_open(next, line) }
}

// Says whether the root can end a chain, and each other visit is one step from its parent.
spec fn Tree.is_sound(self, draft: Draft) -> Bool {
  @has_line.size == draft.surplus.size
    and can_be_root(draft, @direction, @visits[0].line)
    and every at in 1..@visits.size {
      can_step(draft, @direction, @visits[@visits[at].parent].line, @visits[at].line)
    }
}

// Says whether the tree has every line that's one step from a visit that's been scanned.
spec fn Tree.misses_nothing(self, draft: Draft) -> Bool {
  every at in 0..@scanned {
    every next in 0..@has_line.size {
      if can_step(draft, @direction, @visits[at].line, next) { @has_line[next] }
    }
  }
}

fn Tree.new(direction: Direction, root: Size, line_count: Size) -> Tree {
  proved require root < line_count

  var has_line = List.filled(line_count, false)
  has_line[root] = true
  spec positions = List.filled(line_count, Size(0))
  Tree {
    direction,
    visits: [Visit { line: root, parent: 0 }],
    has_line,
    scanned: 0,
    positions: proof_only(positions),
  }
}

fn Tree.add(edit self, line: Size, parent: Size) {
  proved require line < @has_line.size and not @has_line[line] and parent < @visits.size

  @positions = proof_only(@positions.with_item_at(line, @visits.size))
  @has_line[line] = true
  @visits.push(Visit { line, parent })
}

fn Tree.waiting(self) -> Size { @visits.size - @scanned }

fn Tree.into_region(take self, draft: ProofOnly<Draft>) -> Region {
  proved require @is_sound(draft) and @misses_nothing(draft) and @scanned == @visits.size
  claim result.has_line == old @has_line and result.direction == old @direction
  claim every row in 0..draft.grid.height() {
    every column in 0..draft.grid.width() {
      draft.is_held[row][column]
        or result.share(draft.grid, draft.values, row, column)
          == result.max_share(draft.grid, row, column)
    }
  }

  spec height = draft.grid.height()
  prove every row in 0..height {
    every column in 0..draft.grid.width() {
      (if @has_line[row] and not @has_line[height + column] {
        not can_step(draft, @direction, row, height + column)
      })
        and (if not @has_line[row] and @has_line[height + column] {
          not can_step(draft, @direction, height + column, row)
        })
    }
  }

  Region { direction: @direction, has_line: @has_line }
}

// Reaches one step further. It stops at a line that completes a chain, and returns that line.
fn Tree.grow(edit self, draft: Draft, other: Tree) -> Size? {
  proved require @is_sound(draft) and other.has_line.size == @has_line.size
  proved require @misses_nothing(draft)
  claim @is_sound(draft) and @misses_nothing(draft) and @has_grown(old self, draft, other, result)
  claim if result is none { @scanned >= old @visits.size }

  level_end = @visits.size
  while @scanned < level_end {
    decreases level_end - @scanned
    invariant @is_sound(draft)
      and @has_grown(old self, draft, other, none)
      and level_end <= @visits.size

    if @scan(draft, other) is some(line) { return line }
  }

  none
}

// Says whether a tree has kept its lines, and the only new one that completes a chain is `found`.
spec fn Tree.has_grown(self, before: Tree, draft: Draft, other: Tree, found: Size?) -> Bool {
  @direction == before.direction
    and @has_line.size == before.has_line.size == other.has_line.size == draft.surplus.size
    and @visits.size >= before.visits.size
    and (if found is some(line) {
      line < @has_line.size and @has_line[line] and other.completes_chain(draft, line)
    })
    and every line in 0..@has_line.size {
      if before.has_line[line] {
        @has_line[line]
      } else {
        not @has_line[line] or found == line or not other.completes_chain(draft, line)
      }
    }
}

// Follows the links of the next visit that's waiting.
fn Tree.scan(edit self, draft: Draft, other: Tree) -> Size? {
  proved require @is_sound(draft)
    and other.has_line.size == @has_line.size
    and @scanned < @visits.size
  proved require @misses_nothing(draft)
  claim @is_sound(draft) and @misses_nothing(draft) and @has_grown(old self, draft, other, result)
  claim if result is none { @scanned == old @scanned + 1 }

  line = @visits[@scanned].line
  for done, next in draft.links[line] {
    invariant every link in 0..done {
      if can_step(draft, @direction, line, draft.links[line][link]) {
        @has_line[draft.links[line][link]]
      }
    }

    invariant @is_sound(draft)
      and @misses_nothing(draft)
      and @has_grown(old self, draft, other, none)
    invariant @scanned == old @scanned and @visits[@scanned].line == line

    if @has_line[next] { continue }
    is_open = if @direction is :outward {
      draft.has_room(line, next)
    } else {
      draft.has_room(next, line)
    }

    if not is_open { continue }
    @add(next, @scanned)
    if other.completes_chain(draft, next) { return next }
  }

  prove every next in 0..@has_line.size {
    if can_step(draft, @direction, line, next) { @has_line[next] }
  } by {
    prove draft.links[line].has(next)
  }

  @scanned += 1
  none
}

// Says whether the other half of the search can stop at a line. That's so if this half has reached
// it, or if it could take the place of this half's root.
fn Tree.completes_chain(self, draft: Draft, line: Size) -> Bool {
  proved require line < @has_line.size and line < draft.surplus.size

  @has_line[line] or can_be_root(draft, @direction, line)
}

fn can_be_root(draft: Draft, direction: Direction, line: Size) -> Bool {
  proved require line < draft.surplus.size

  if direction is :outward { draft.surplus[line] > 0 } else { draft.surplus[line] < 0 }
}

// Returns the lines from `line` to the root, or just that line if this tree hasn't reached it.
fn Tree.path_to_root(self, line: Size, draft: ProofOnly<Draft>) -> List<Size> {
  proved require @is_sound(draft) and line < @has_line.size
  claim result.size >= 1 and result[0] == line and are_distinct(result)
  claim result[result.size - 1] == if @has_line[line] { @visits[0].line } else { line }
  claim every step in 1..result.size {
    result[step] < @has_line.size
      and @has_line[result[step]]
      and can_step(draft, @direction, result[step], result[step - 1])
  }

  var path: List<Size> = [line]
  var at = @visits.find_where(visit => visit.line == line) else return path
  while at > 0 {
    decreases at
    invariant at < @visits.size
      and path.size >= 1
      and path[0] == line
      and path[path.size - 1] == @visits[at].line
    invariant every passed in path {
      passed < @has_line.size and @has_line[passed] and @positions[passed] >= at
    }

    at = @visits[at].parent
    path.push(@visits[at].line)
  }

  path
}
