// Shifts amounts along very many chains, without a search for each one.
//
// A round first finds how far every line is from one that's owed. Its chains then only take steps
// that bring them nearer, and a link that leads nowhere isn't tried again. This is Dinic's method.

import ./draft { Draft, left_to_pass }

// Passes on surpluses until no chain is left.
pub fn shift_in_rounds(edit draft: Draft) {
  claim has_evened_out(old draft, draft)

  loop {
    decreases left_to_pass(draft.surplus)

    if not shift_for_a_round(edit draft) { return }
  }
}

// Says whether all that happened is that some lines gave to some that were owed, through cells that
// aren't held.
pub spec fn has_evened_out(before: Draft, after: Draft) -> Bool {
  identical(after.grid, before.grid)
    and identical(after.is_held, before.is_held)
    and before.agrees_with(after.values)
    and after.surplus.sum() == before.surplus.sum()
    and left_to_pass(after.surplus) <= left_to_pass(before.surplus)
    and every line, amount in before.surplus {
      min(amount, 0) <= after.surplus[line] <= max(amount, 0)
    }
}

// Returns false if there was no chain.
fn shift_for_a_round(edit draft: Draft) -> Bool {
  claim has_evened_out(old draft, draft)
  claim if result {
    left_to_pass(draft.surplus) < left_to_pass((old draft).surplus)
  }

  distances = distances_in(draft)
  var tried = List.filled(distances.size, Size(0)), has_shifted = false
  for giver in 0..distances.size {
    while draft.surplus[giver] > 0 {
      decreases left_to_pass(draft.surplus)
      invariant has_evened_out(old draft, draft) and tried.size == distances.size

      chain = next_chain(draft, distances, edit tried, giver) else break
      shift_along(edit draft, chain)
      has_shifted = true
    }
  }

  has_shifted
}

fn shift_along(edit draft: Draft, chain: [Size]) {
  proved require draft.is_chain(chain) and draft.is_open_along(chain)
  claim has_evened_out(old draft, draft)
  claim left_to_pass(draft.surplus) < left_to_pass((old draft).surplus)

  draft.shift(chain)
}

// Returns how many steps each line is from one that's owed, or the number of lines if it can't
// reach one.
fn distances_in(draft: Draft) -> List<Size> {
  claim result.size == draft.surplus.size

  too_far: Size = draft.surplus.size
  var distances = List.filled(too_far, too_far), reached = List<Size>()
  for line, amount in draft.surplus {
    if amount >= 0 { continue }
    distances[line] = 0
    reached.push(line)
  }

  for at in 0..too_far {
    line = reached.get(at) else break
    distance = min(distances[line] + 1, too_far)
    for other in draft.links[line] {
      if distances[other] == too_far and draft.has_room(other, line) {
        distances[other] = distance
        reached.push(other)
      }
    }
  }

  distances
}

// Returns a chain from `giver` whose distances fall at every step, if one is left. `tried` has how
// many of each line's links have led nowhere.
fn next_chain(draft: Draft, distances: [Size], edit tried: List<Size>, giver: Size) -> List<Size>? {
  proved require distances.size == tried.size == draft.surplus.size
  proved require giver < draft.surplus.size and draft.surplus[giver] > 0
  claim tried.size == old tried.size
  claim if result is some(chain) { draft.is_chain(chain) and draft.is_open_along(chain) }

  var chain: List<Size> = [giver], line = giver
  while draft.surplus[line] >= 0 {
    decreases (untried(draft, tried), distances[line])
    invariant every passed in chain[..chain.size - 1] { tried[passed] < draft.links[passed].size }
    invariant chain.size >= 1 and chain[0] == giver and chain[chain.size - 1] == line
    invariant draft.is_open_along(chain) and every at, passed in chain {
      passed < distances.size and distances[passed] == distances[giver] - at
    }

    if draft.links[line].get(tried[line]) is some(next) {
      if distances[next] == distances[line] - 1 and draft.has_room(line, next) {
        chain.push(next)
        line = next
        continue
      }
    } else {
      _ = chain.pop()
      line = try chain.last()
    }

    spec before = tried
    tried[line] += 1
    proof sum_differs_at(
      range_list(0, tried.size),
      line,
      other => untried_at(draft, tried, other),
      other => untried_at(draft, before, other),
    )
  }

  chain
}

spec fn untried(draft: Draft, tried: [Size]) -> Int {
  claim result >= 0

  range_list(0, tried.size).sum(line => untried_at(draft, tried, line))
}

spec fn untried_at(draft: Draft, tried: [Size], line: Int) -> Int {
  links = draft.links.get(line) else return 0
  max(links.size - (tried.get(line) else 0), 0)
}
