// The lemmas that the claims about the order need.

part of order

// Says that no unplaced save is the parent of one in `order`, or would have ended a chain sooner.
spec fn is_closed(order: [Revision], unplaced: Set<Revision>, saves: Map<Revision, Save>) -> Bool {
  every at in 0..order.size {
    every revision in unplaced {
      not is_parent(revision, order[at], saves)
        and ((at + 1 < order.size and is_parent(order[at], order[at + 1], saves))
          or is_better_end(order[at], revision, saves))
    }
  }
}

// `before` and `after` are the saves that were unplaced before and after the chain was taken.
proof fn chain_is_added(
  order: [Revision],
  chain: [Revision],
  before: Set<Revision>,
  after: Set<Revision>,
  saves: Map<Revision, Save>,
) {
  require has_linked_chains(order, saves),
    has_whole_chains(order, saves),
    is_closed(order, before, saves)
  require every revision: Revision {
    chain.count_of(revision) + Int(after.has(revision)) == Int(before.has(revision))
  }

  require every at in 0..chain.size - 1 { is_parent(chain[at], chain[at + 1], saves) }
  require if chain.size > 0 {
    every revision in after { not is_parent(revision, chain[0], saves) }
  }

  require if chain.size > 0 {
    every revision in before {
      revision == chain[chain.size - 1] or is_better_end(chain[chain.size - 1], revision, saves)
    }
  }

  claim has_linked_chains(order + chain, saves)
  claim has_whole_chains(order + chain, saves)
  claim is_closed(order + chain, after, saves)

  prove every revision in chain { before.has(revision) and not after.has(revision) }

  prove every at in 0..chain.size - 1 { not ends_chain(order.size + at, order + chain, saves) }
}

proof fn same_saves(order: [Revision], a: Map<Revision, Save>, b: Map<Revision, Save>) {
  require a == b, is_repaired(order, a)

  claim is_repaired(order, b)

  prove every revision: Revision { a.get(revision) == b.get(revision) }
  prove every revision: Revision { has_child(revision, a) == has_child(revision, b) }
  prove every at in 0..order.size { ends_chain(at, order, a) == ends_chain(at, order, b) }
}

proof fn straight_is_repaired(history: [Revision], saves: Map<Revision, Save>) {
  require is_order_of(history, saves)
  require every at in 0..history.size {
    every later in at + 1..history.size { history[at] < history[later] }
  }

  require every at, parent in history {
    every child_at, child in history {
      if is_parent(parent, child, saves) { child_at == at + 1 }
    }
  }

  claim is_repaired(history, saves)
}

// What `is_repaired` says, in a form that still holds once the first saves are dropped.
spec fn is_chained(order: [Revision], saves: Map<Revision, Save>) -> Bool {
  has_linked_chains(order, saves)
    and has_whole_chains(order, saves)
    and every revision: Revision { order.count_of(revision) <= 1 }
}

proof fn chains_agree(a: [Revision], b: [Revision], saves: Map<Revision, Save>) {
  require is_chained(a, saves), is_chained(b, saves)
  require every revision: Revision { a.count_of(revision) == b.count_of(revision) }

  claim a == b
  decreases a.size

  if a.size > 0 { prove b.has(a[0]) }
  if b.size > 0 { prove a.has(b[0]) }
  if a.size > 0 {
    if first_end(0, a, saves) <= first_end(0, b, saves) {
      starts_agree(a, b, saves)
    } else {
      starts_agree(b, a, saves)
    }

    rest_is_chained(a, saves)
    rest_is_chained(b, saves)
    prove a == [a[0]] + a[1..] and b == [b[0]] + b[1..]
    chains_agree(a[1..], b[1..], saves)
  }
}

proof fn rest_is_chained(order: [Revision], saves: Map<Revision, Save>) {
  require is_chained(order, saves), order.size > 0

  claim is_chained(order[1..], saves)

  prove every at in 0..order.size - 1 {
    ends_chain(at, order[1..], saves) == ends_chain(at + 1, order, saves)
  }
}

// Where the chain that has the save at `from` ends.
spec fn first_end(from: Int, order: [Revision], saves: Map<Revision, Save>) -> Int {
  claim if 0 <= from < order.size {
    from <= result < order.size
      and ends_chain(result, order, saves)
      and every at in from..result { not ends_chain(at, order, saves) }
  }

  claim if 0 <= from < order.size {
    every at in from..order.size { not is_better_end(order[at], order[result], saves) }
  }

  decreases order.size - from

  if from >= order.size or ends_chain(from, order, saves) {
    from
  } else {
    first_end(from + 1, order, saves)
  }
}

// Both first chains end in the best end of all, and go back from it as far as they can.
proof fn starts_agree(a: [Revision], b: [Revision], saves: Map<Revision, Save>) {
  require is_chained(a, saves), is_chained(b, saves), a.size > 0, b.size > 0
  require every revision: Revision { a.count_of(revision) == b.count_of(revision) }
  require first_end(0, a, saves) <= first_end(0, b, saves)

  claim a[0] == b[0]

  a_end = first_end(0, a, saves)
  b_end = first_end(0, b, saves)
  prove a[a_end] == b[b_end]  // Neither is a better end than the other.
  extra = b_end - a_end
  ancestors_agree(a, b, a_end, extra, saves)
  if extra > 0 {
    // This save would be in the first chain of `a` too, and so in `b` twice.
    parent = b[extra - 1]
    prove is_parent(parent, a[0], saves) and a.has(parent)
    if a.find(parent) is some(at) { count_of_repeated(b, extra - 1, at + extra) }
  }
}

proof fn ancestors_agree(
  a: [Revision],
  b: [Revision],
  end: Int,
  extra: Int,
  saves: Map<Revision, Save>,
) {
  require 0 <= end < a.size, extra >= 0, end + extra < b.size, a[end] == b[end + extra]
  require every at in 0..end { is_parent(a[at], a[at + 1], saves) }
  require every at in 0..end + extra { is_parent(b[at], b[at + 1], saves) }

  claim every at in 0..=end { a[at] == b[at + extra] }
  decreases end

  if end > 0 { ancestors_agree(a, b, end - 1, extra, saves) }
}
