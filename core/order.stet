// Repairs the order of a page's saves from their parent links.

import ./feed { Revision, Save }

// Says that `order` lists each of the saves once, and nothing else.
pub spec fn is_order_of(order: [Revision], saves: Map<Revision, Save>) -> Bool {
  every revision: Revision { order.count_of(revision) == Int(saves.has(revision)) }
}

// Returns the revisions, oldest first. Links decide wherever they can. Where they can't, across a
// missing revision or between two saves with one parent, the chain that ends in the lower revision
// comes first.
pub fn repair(saves: Map<Revision, Save>) -> List<Revision> {
  claim is_order_of(result, saves)

  var unplaced = Set.of(saves.keys()), order = List<Revision>()
  for end in chain_ends_first(saves) {
    invariant every revision: Revision {
      order.count_of(revision) + Int(unplaced.has(revision)) == Int(saves.has(revision))
    }

    order.append(take_chain(edit unplaced, end, saves))
  }

  order
}

// The other revisions follow the ends, since links that form a loop have no end to start from.
fn chain_ends_first(saves: Map<Revision, Save>) -> List<Revision> {
  claim every revision, _ in saves { result.has(revision) }

  parents = Set.of(saves.filter_map((_, save) => save.parent))
  saves.keys().sorted_by(revision => (parents.has(revision), revision))
}

// Removes `end` and its ancestors, as far back as they're unplaced, and returns them oldest first.
fn take_chain(
  edit unplaced: Set<Revision>,
  end: Revision,
  saves: Map<Revision, Save>,
) -> List<Revision> {
  proved require every revision in unplaced { saves.has(revision) }

  claim not unplaced.has(end)
  claim every revision: Revision {
    result.count_of(revision) + Int(unplaced.has(revision)) == Int((old unplaced).has(revision))
  }

  var chain = List<Revision>(), next: Revision? = end
  while next is some(revision) and unplaced.swap_remove(revision) {
    invariant next == end or not unplaced.has(end)

    chain.push(revision)
    next = saves[revision].parent
  }

  chain.reverse()
  chain
}
