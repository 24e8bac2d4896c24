// The lemmas that the claims about the order need.

part of order

// Says that no unplaced save is the parent of one in `order`, or would have ended a chain sooner.
spec fn is_closed(order: [Revision], unplaced: Set<Revision>, saves: Map<Revision, Save>) -> Bool {
  every at in 0..order.size {
    every revision in unplaced {
      not is_parent(revision, order[at], saves)
        and ((at + 1 < order.size and is_parent(order[at], order[at + 1], saves))
          or is_better_end(order[at], revision, saves))
    }
  }
}

proof fn chain_is_added(
  order: [Revision],
  chain: [Revision],
  before: Set<Revision>,
  after: Set<Revision>,
  saves: Map<Revision, Save>,
) {
  require has_linked_chains(order, saves),
    has_whole_chains(order, saves),
    is_closed(order, before, saves)
  require every revision: Revision {
    chain.count_of(revision) + Int(after.has(revision)) == Int(before.has(revision))
  }

  require every at in 0..chain.size - 1 { is_parent(chain[at], chain[at + 1], saves) }
  require if chain.size > 0 {
    every revision in after { not is_parent(revision, chain[0], saves) }
  }

  require if chain.size > 0 {
    every revision in before {
      revision == chain[chain.size - 1] or is_better_end(chain[chain.size - 1], revision, saves)
    }
  }

  claim has_linked_chains(order + chain, saves)
  claim has_whole_chains(order + chain, saves)
  claim is_closed(order + chain, after, saves)

  prove every revision in chain { before.has(revision) and not after.has(revision) }
  prove every revision in after { before.has(revision) }
  prove every at in 0..chain.size - 1 {
    is_better_end(chain[chain.size - 1], chain[at], saves)
  } by {
    if chain[at] == chain[chain.size - 1] { count_of_repeated(chain, at, chain.size - 1) }
  }

  prove every at in 0..chain.size - 1 { not ends_chain(order.size + at, order + chain, saves) } by {
    prove (order + chain)[order.size + at] == chain[at]
      and (order + chain)[order.size + chain.size - 1] == chain[chain.size - 1]
  }

  prove every at in 0..order.size {
    if ends_chain(at, order + chain, saves) { ends_chain(at, order, saves) }
  }
}
