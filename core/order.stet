// Repairs the order of a page's saves from their parent links.

part proofs/order

import ./feed { Revision, Save }

// Says that `order` has each of the saves once, in chains. In a chain, each save is the parent of
// the next, and no save's parent is left for a later chain.
pub spec fn is_repaired(order: [Revision], saves: Map<Revision, Save>) -> Bool {
  is_order_of(order, saves) and has_linked_chains(order, saves) and has_whole_chains(order, saves)
}

// Says that `order` lists each of the saves once, and nothing else.
spec fn is_order_of(order: [Revision], saves: Map<Revision, Save>) -> Bool {
  every revision: Revision { order.count_of(revision) == Int(saves.has(revision)) }
}

spec fn has_linked_chains(order: [Revision], saves: Map<Revision, Save>) -> Bool {
  every at in 0..order.size - 1 {
    is_parent(order[at], order[at + 1], saves) or ends_chain(at, order, saves)
  }
}

spec fn has_whole_chains(order: [Revision], saves: Map<Revision, Save>) -> Bool {
  every at in 0..order.size {
    every later in at..order.size {
      if is_parent(order[later], order[at], saves) {
        every between in at..later { not ends_chain(between, order, saves) }
      }
    }
  }
}

// A chain runs up to the best end among the saves that are left.
spec fn ends_chain(at: Int, order: [Revision], saves: Map<Revision, Save>) -> Bool {
  0 <= at < order.size
    and every later in at + 1..order.size { is_better_end(order[at], order[later], saves) }
}

// A save with no child is a better end than one with a child, and otherwise the lower one is.
spec fn is_better_end(a: Revision, b: Revision, saves: Map<Revision, Save>) -> Bool {
  if has_child(a, saves) == has_child(b, saves) { a < b } else { has_child(b, saves) }
}

spec fn has_child(revision: Revision, saves: Map<Revision, Save>) -> Bool {
  any _, save in saves { save.parent == revision }
}

spec fn is_parent(parent: Revision, child: Revision, saves: Map<Revision, Save>) -> Bool {
  saves.get(child) is some(save) and save.parent == parent
}

spec fn has_rising_links(saves: Map<Revision, Save>) -> Bool {
  every child, save in saves {
    if save.parent is some(parent) and saves.has(parent) { parent <= child }
  }
}

spec fn is_ascending(order: [Revision]) -> Bool {
  every at in 0..order.size {
    every later in at + 1..order.size { order[at] < order[later] }
  }
}

// Returns the revisions, oldest first. Links decide wherever they can. Where they can't, across a
// missing revision or between two saves with one parent, the chain that ends in the lower revision
// comes first.
pub fn repair(saves: Map<Revision, Save>) -> List<Revision> {
  claim is_repaired(result, saves)

  // A wiki numbers its revisions as they're saved. Unless a link says otherwise, no save is taken
  // for newer than a higher one, whatever is missing or forked.
  claim if has_rising_links(saves) { is_ascending(result) }

  var unplaced = Set.of(saves.keys()), order = List<Revision>()
  ends = chain_ends_first(saves)
  for position, end in ends {
    invariant every revision: Revision {
      order.count_of(revision) + Int(unplaced.has(revision)) == Int(saves.has(revision))
    }

    invariant every at in 0..position { not unplaced.has(ends[at]) }
    invariant has_linked_chains(order, saves) and has_whole_chains(order, saves)
    invariant is_closed(order, unplaced, saves)

    spec was_unplaced = unplaced
    prove every revision in unplaced { revision == end or is_better_end(end, revision, saves) }
    chain = take_chain(edit unplaced, end, saves)
    proof chain_is_added(order, chain, was_unplaced, unplaced, saves)
    order.append(chain)
  }

  order
}

// Only one order is a repaired one, so the order in which the saves arrived makes no difference.
pub proof fn arrival_is_ignored(
  order: [Revision],
  saves: Map<Revision, Save>,
  other_order: [Revision],
  shuffled: Map<Revision, Save>,
) {
  require saves == shuffled, is_repaired(order, saves), is_repaired(other_order, shuffled)

  claim order == other_order

  same_saves(other_order, shuffled, saves)
  chains_agree(order, other_order, saves)
}

// A save only comes before its parent if the links lead from it, save by save, back to itself.
pub proof fn parents_come_first(
  order: [Revision],
  at: Int,
  later: Int,
  saves: Map<Revision, Save>,
) {
  require is_repaired(order, saves), 0 <= at <= later < order.size
  require is_parent(order[later], order[at], saves)

  claim every between in at..later { is_parent(order[between], order[between + 1], saves) }
}

// A wiki numbers its revisions as they're saved. However many of them are missing, such a history
// comes out in its true order.
pub proof fn a_straight_history_is_restored(
  history: [Revision],
  order: [Revision],
  saves: Map<Revision, Save>,
) {
  require is_repaired(order, saves), is_order_of(history, saves)
  require every at in 0..history.size {
    every later in at + 1..history.size { history[at] < history[later] }
  }

  require every at, parent in history {
    every child_at, child in history {
      if is_parent(parent, child, saves) { child_at == at + 1 }
    }
  }

  claim order == history

  straight_is_repaired(history, saves)
  chains_agree(order, history, saves)
}

// The other revisions follow the ends, since links that form a loop have no end to start from.
fn chain_ends_first(saves: Map<Revision, Save>) -> List<Revision> {
  claim every revision, _ in saves { result.has(revision) }
  claim every at in 0..result.size {
    every later in at..result.size {
      result[at] == result[later] or is_better_end(result[at], result[later], saves)
    }
  }

  parents = Set.of(saves.filter_map((_, save) => save.parent))
  prove every revision: Revision { parents.has(revision) == has_child(revision, saves) }
  saves.keys().sorted_by(revision => (parents.has(revision), revision))
}

// Removes `end` and its ancestors, as far back as they're unplaced, and returns them oldest first.
fn take_chain(
  edit unplaced: Set<Revision>,
  end: Revision,
  saves: Map<Revision, Save>,
) -> List<Revision> {
  proved require every revision in unplaced { saves.has(revision) }

  claim not unplaced.has(end)
  claim every revision: Revision {
    result.count_of(revision) + Int(unplaced.has(revision)) == Int((old unplaced).has(revision))
  }

  claim result.last() == if (old unplaced).has(end) { end } else { none }
  claim every at in 0..result.size - 1 { is_parent(result[at], result[at + 1], saves) }
  claim if result.size > 0 {
    every revision in unplaced { not is_parent(revision, result[0], saves) }
  }

  var chain = List<Revision>(), next: Revision? = end
  while next is some(revision) and unplaced.swap_remove(revision) {
    decreases unplaced.size
    invariant next == end or not unplaced.has(end)
    invariant if chain.size > 0 {
      chain[0] == end
        and (old unplaced).has(end)
        and saves.get(chain[chain.size - 1]) is some(save)
        and save.parent == next
    } else {
      next == end
    }

    chain.push(revision)
    next = saves[revision].parent
  }

  chain.reverse()
  chain
}
