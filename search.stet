// Finds a chain of cells along which an amount can be shifted.
//
// The search is breadth first, so its chains are short, and it works from both ends. That finds a
// chain after looking at few lines, and when there's none it soon runs out on the smaller side.

import ./draft { Draft }

pub type Direction = forward | backward

// Some lines that are cut off from the rest. If it was found going forward, it has a surplus and
// can't pass anything out. If it was found going backward, it's owed and can't take anything in.
pub data Region { direction: Direction, has_line: List<Bool> }

// A chain lists the lines that an amount passes through, from one with a surplus to one that's
// owed.
pub type Outcome = chain(List<Size>) | cut_off(Region)

// Looks for a chain that starts at `giver`, which has a surplus, or ends at `taker`, which is owed.
pub fn find_chain(draft: Draft, giver: Size, taker: Size) -> Outcome {
  var ahead = Tree.new(:forward, giver, draft.surplus.size)
  var behind = Tree.new(:backward, taker, draft.surplus.size)
  loop {
    if ahead.waiting() == 0 { return :cut_off(ahead.into_region()) }
    if behind.waiting() == 0 { return :cut_off(behind.into_region()) }
    found = if ahead.waiting() <= behind.waiting() {
      ahead.grow(draft, behind)
    } else {
      behind.grow(draft, ahead)
    }

    if found is some(line) {
      return :chain(ahead.path_to_root(line).reversed() + [line] + behind.path_to_root(line))
    }
  }
}

// A line that the search has reached, and the position of the visit that it was reached from.
type Visit { line: Size, parent: Size }

// One end's half of the search. The first visit is its root.
type Tree {
  direction: Direction,
  visits: List<Visit>,
  has_line: List<Bool>,
  scanned: Size,  // How many of the visits have had their links followed.
}

fn Tree.new(direction: Direction, root: Size, line_count: Size) -> Tree {
  var has_line = List.filled(line_count, false)
  has_line[root] = true
  Tree { direction, visits: [Visit { line: root, parent: 0 }], has_line, scanned: 0 }
}

fn Tree.waiting(self) -> Size { @visits.size - @scanned }

fn Tree.into_region(take self) -> Region { Region { direction: @direction, has_line: @has_line } }

// Reaches one step further. It stops at a line that completes a chain, and returns that line.
fn Tree.grow(edit self, draft: Draft, other: Tree) -> Size? {
  is_forward = @direction is :forward
  for parent in @scanned..@visits.size {
    line = @visits[parent].line
    for next in draft.links[line] {
      if @has_line[next] { continue }
      room = if is_forward { draft.room(line, next) } else { draft.room(next, line) }
      if room == 0 { continue }

      @has_line[next] = true
      @visits.push(Visit { line: next, parent })
      can_end_here = if is_forward { draft.surplus[next] < 0 } else { draft.surplus[next] > 0 }
      if can_end_here or other.has_line[next] { return next }
    }

    @scanned += 1
  }

  none
}

// Returns the lines that come after `line` on the way to the root, if this tree has reached it.
fn Tree.path_to_root(self, line: Size) -> List<Size> {
  var path = List<Size>(), at = @visits.find_where(visit => visit.line == line) else return []
  while at > 0 {
    at = @visits[at].parent
    path.push(@visits[at].line)
  }

  path
}
