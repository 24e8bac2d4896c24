// Repairs the order of a page's saves from their parent links.

part proofs/order

import ./feed { Revision, Save }

// Says that `order` has each of the saves once, in chains. In a chain, each save is the parent of
// the next. A chain runs up to the lowest save that's left, or is a loop that starts with it.
pub spec fn is_repaired(order: [Revision], saves: Map<Revision, Save>) -> Bool {
  is_order_of(order, saves) and has_linked_chains(order, saves) and has_whole_chains(order, saves)
}

// Says that `order` lists each of the saves once, and nothing else.
spec fn is_order_of(order: [Revision], saves: Map<Revision, Save>) -> Bool {
  every revision: Revision { order.count_of(revision) == Int(saves.has(revision)) }
}

spec fn has_linked_chains(order: [Revision], saves: Map<Revision, Save>) -> Bool {
  every at in 0..order.size - 1 {
    is_parent(order[at], order[at + 1], saves)
      or is_lowest_left(at, order)
      or closes_loop(at, order, saves)
  }
}

// A save only comes before its parent in a loop. If the loop has the lowest save that's left, it
// starts with that one.
spec fn has_whole_chains(order: [Revision], saves: Map<Revision, Save>) -> Bool {
  every at in 0..order.size {
    every later in at..order.size {
      if is_parent(order[later], order[at], saves) {
        every between in at..later {
          is_parent(order[between], order[between + 1], saves)
            and (is_lowest_left(at, order) or not is_lowest_left(between + 1, order))
        }
      }
    }
  }
}

spec fn is_lowest_left(at: Int, order: [Revision]) -> Bool {
  0 <= at < order.size and every later in at + 1..order.size { order[at] < order[later] }
}

spec fn closes_loop(at: Int, order: [Revision], saves: Map<Revision, Save>) -> Bool {
  0 <= at < order.size and any start in 0..at {
    is_lowest_left(start, order) and is_parent(order[at], order[start], saves)
  }
}

spec fn is_parent(parent: Revision, child: Revision, saves: Map<Revision, Save>) -> Bool {
  saves.get(child) is some(save) and save.parent == parent
}

spec fn has_rising_links(saves: Map<Revision, Save>) -> Bool {
  every child, save in saves {
    if save.parent is some(parent) and saves.has(parent) { parent <= child }
  }
}

pub spec fn is_ascending(numbers: [Int]) -> Bool {
  every at in 0..numbers.size {
    every later in at + 1..numbers.size { numbers[at] < numbers[later] }
  }
}

// Returns the revisions, oldest first. They're in the order of their numbers, except that a save's
// ancestors are moved ahead of it.
pub fn repair(saves: Map<Revision, Save>) -> List<Revision> {
  claim is_repaired(result, saves)

  // A wiki numbers its revisions as they're saved. Unless a link says otherwise, no save is taken
  // for newer than a higher one, whatever is missing or forked.
  claim if has_rising_links(saves) { is_ascending(result) }

  var unplaced = Set.of(saves.keys()), order = List<Revision>()
  by_number = saves.keys().sorted()
  prove is_order_of(by_number, saves)
  for position, end in by_number {
    invariant every revision: Revision {
      order.count_of(revision) + Int(unplaced.has(revision)) == Int(saves.has(revision))
    }

    invariant every at in 0..position { not unplaced.has(by_number[at]) }
    invariant has_linked_chains(order, saves) and has_whole_chains(order, saves)
    invariant is_closed(order, unplaced, saves)

    spec was_unplaced = unplaced
    prove every revision in unplaced { end <= revision }
    var chain = take_chain(edit unplaced, end, saves)
    prove every revision in chain { was_unplaced.has(revision) }
    start_loop_at_lowest(edit chain, saves)
    proof chain_is_added(order, chain, end, was_unplaced, unplaced, saves)
    order.append(chain)
  }

  prove if has_rising_links(saves) { is_ascending(order) } by {
    sorted_is_repaired(by_number, saves)
    chains_agree(order, by_number, saves)
  }

  order
}

// Only one order is a repaired one, so the order in which the saves arrived makes no difference.
pub proof fn arrival_is_ignored(
  order: [Revision],
  saves: Map<Revision, Save>,
  other_order: [Revision],
  shuffled: Map<Revision, Save>,
) {
  require saves == shuffled, is_repaired(order, saves), is_repaired(other_order, shuffled)

  claim order == other_order

  same_saves(other_order, shuffled, saves)
  chains_agree(order, other_order, saves)
}

// A save only comes before its parent if the links lead from it, save by save, back to itself.
pub proof fn parents_come_first(
  order: [Revision],
  at: Int,
  later: Int,
  saves: Map<Revision, Save>,
) {
  require is_repaired(order, saves), 0 <= at <= later < order.size
  require is_parent(order[later], order[at], saves)

  claim every between in at..later { is_parent(order[between], order[between + 1], saves) }
}

// Removes `end` and its ancestors, as far back as they're unplaced, and returns them oldest first.
fn take_chain(
  edit unplaced: Set<Revision>,
  end: Revision,
  saves: Map<Revision, Save>,
) -> List<Revision> {
  proved require every revision in unplaced { saves.has(revision) }

  claim not unplaced.has(end)
  claim every revision: Revision {
    result.count_of(revision) + Int(unplaced.has(revision)) == Int((old unplaced).has(revision))
  }

  claim result.last() == if (old unplaced).has(end) { end } else { none }
  claim every at in 0..result.size - 1 { is_parent(result[at], result[at + 1], saves) }
  claim every child in result {
    every revision in unplaced { not is_parent(revision, child, saves) }
  }

  var chain = List<Revision>(), next: Revision? = end
  while next is some(revision) and unplaced.swap_remove(revision) {
    decreases unplaced.size
    invariant next == end or not unplaced.has(end)
    invariant if chain.size > 0 {
      chain[0] == end
        and (old unplaced).has(end)
        and saves.get(chain[chain.size - 1]) is some(save)
        and save.parent == next
    } else {
      next == end
    }

    chain.push(revision)
    next = saves[revision].parent
  }

  chain.reverse()
  chain
}

// One of a loop's links has to be false. The lowest save's is the one that's ignored, since it
// names a higher revision as its parent.
fn start_loop_at_lowest(edit chain: List<Revision>, saves: Map<Revision, Save>) {
  proved require every revision in chain { saves.has(revision) }
  proved require leads_to_lowest(chain, saves)

  claim every revision: Revision { chain.count_of(revision) == (old chain).count_of(revision) }
  claim is_chained(chain, saves) and needs_only_its_lowest(chain, saves)

  lowest = chain.last() else return
  if saves[chain[0]].parent == lowest {
    spec ring = chain
    _ = chain.pop()
    chain.insert(0, lowest)
    proof loop_is_chained(ring, chain, saves)
  } else {
    proof path_is_chained(chain, saves)
  }
}
