// The lemmas that the claims about the order need.

part of order

// Says that no unplaced save is the parent of one in `order`, or is lower than one that was taken
// for the lowest.
spec fn is_closed(order: [Revision], unplaced: Set<Revision>, saves: Map<Revision, Save>) -> Bool {
  every at in 0..order.size {
    every revision in unplaced {
      not is_parent(revision, order[at], saves)
        and (order[at] < revision or not needs_to_be_lowest(at, order, saves))
    }
  }
}

// Says that the save starts a loop as its lowest, or ends a chain that isn't one.
spec fn needs_to_be_lowest(at: Int, order: [Revision], saves: Map<Revision, Save>) -> Bool {
  is_lowest_left(at, order)
    and ((any later in at + 1..order.size { is_parent(order[later], order[at], saves) })
      or not (closes_loop(at, order, saves)
        or (at + 1 < order.size and is_parent(order[at], order[at + 1], saves))))
}

// Says that each save is the parent of the next, that none is repeated, and that the last is
// lowest.
spec fn leads_to_lowest(chain: [Revision], saves: Map<Revision, Save>) -> Bool {
  (every at in 0..chain.size - 1 { is_parent(chain[at], chain[at + 1], saves) })
    and (every revision: Revision { chain.count_of(revision) <= 1 })
    and every revision in chain { chain[chain.size - 1] <= revision }
}

proof fn none_is_repeated(order: [Revision]) {
  require every revision: Revision { order.count_of(revision) <= 1 }

  claim every at in 0..order.size {
    every later in at + 1..order.size { order[at] != order[later] }
  }
}

proof fn path_is_chained(chain: [Revision], saves: Map<Revision, Save>) {
  require leads_to_lowest(chain, saves), chain.size > 0
  require not is_parent(chain[chain.size - 1], chain[0], saves)

  claim is_chained(chain, saves) and needs_only_its_lowest(chain, saves)

  none_is_repeated(chain)
}

proof fn loop_is_chained(ring: [Revision], chain: [Revision], saves: Map<Revision, Save>) {
  require leads_to_lowest(ring, saves), ring.size > 0
  require is_parent(ring[ring.size - 1], ring[0], saves)
  require chain == [ring[ring.size - 1]] + ring[..ring.size - 1]

  claim every revision: Revision { chain.count_of(revision) == ring.count_of(revision) }
  claim is_chained(chain, saves) and needs_only_its_lowest(chain, saves)

  none_is_repeated(chain)
  prove is_lowest_left(0, chain)
}

spec fn needs_only_its_lowest(chain: [Revision], saves: Map<Revision, Save>) -> Bool {
  every at in 0..chain.size {
    if needs_to_be_lowest(at, chain, saves) {
      every revision in chain { chain[at] <= revision }
    }
  }
}

// `before` and `after` are the saves that were unplaced before and after the chain was taken.
proof fn chain_is_added(
  order: [Revision],
  chain: [Revision],
  lowest: Revision,
  before: Set<Revision>,
  after: Set<Revision>,
  saves: Map<Revision, Save>,
) {
  require has_linked_chains(order, saves),
    has_whole_chains(order, saves),
    is_closed(order, before, saves)
  require every revision: Revision {
    chain.count_of(revision) + Int(after.has(revision)) == Int(before.has(revision))
  }

  require is_chained(chain, saves), needs_only_its_lowest(chain, saves)
  require every child in chain {
    every revision in after { not is_parent(revision, child, saves) }
  }

  require chain.size == 0 or chain.has(lowest)
  require every revision in before { lowest <= revision }

  claim has_linked_chains(order + chain, saves)
  claim has_whole_chains(order + chain, saves)
  claim is_closed(order + chain, after, saves)

  both = order + chain
  prove every revision in chain { before.has(revision) and not after.has(revision) }
  prove every revision in after { before.has(revision) }
  prove every at in 0..order.size {
    every later in order.size..both.size { not is_parent(both[later], both[at], saves) }
  }

  prove every at in 0..order.size {
    if needs_to_be_lowest(at, order, saves) { is_lowest_left(at, both) }
  }

  prove every at in 0..order.size {
    if closes_loop(at, order, saves) { closes_loop(at, both, saves) }
  }

  prove every at in 0..chain.size {
    is_lowest_left(order.size + at, both) == is_lowest_left(at, chain)
  }
}

proof fn same_saves(order: [Revision], a: Map<Revision, Save>, b: Map<Revision, Save>) {
  require a == b, is_repaired(order, a)

  claim is_repaired(order, b)

  prove every revision: Revision { a.get(revision) == b.get(revision) }
}

proof fn sorted_is_repaired(history: [Revision], saves: Map<Revision, Save>) {
  require is_order_of(history, saves), history.is_sorted(), has_rising_links(saves)

  claim is_ascending(history) and is_repaired(history, saves)

  none_is_repeated(history)
  prove is_ascending(history)
}

// What `is_repaired` says, in a form that still holds once the first chain is dropped.
spec fn is_chained(order: [Revision], saves: Map<Revision, Save>) -> Bool {
  has_linked_chains(order, saves)
    and has_whole_chains(order, saves)
    and every revision: Revision { order.count_of(revision) <= 1 }
}

proof fn chains_agree(a: [Revision], b: [Revision], saves: Map<Revision, Save>) {
  require is_chained(a, saves), is_chained(b, saves)
  require every revision: Revision { a.count_of(revision) == b.count_of(revision) }

  claim a == b
  decreases a.size

  if a.size > 0 { prove b.has(a[0]) }
  if b.size > 0 { prove a.has(b[0]) }
  if a.size > 0 {
    if lowest_at(0, a) <= lowest_at(0, b) {
      starts_agree(a, b, saves)
    } else {
      starts_agree(b, a, saves)
    }

    if first_parent(a, saves) <= first_parent(b, saves) {
      loops_agree(a, b, saves)
    } else {
      loops_agree(b, a, saves)
    }

    cut = first_parent(a, saves) + 1
    rest_is_chained(a, cut, saves)
    rest_is_chained(b, cut, saves)
    prove a == a[..cut] + a[cut..] and b == b[..cut] + b[cut..]
    chains_agree(a[cut..], b[cut..], saves)
  }
}

// Where the first save's parent is if they're in a loop, and otherwise 0.
spec fn first_parent(order: [Revision], saves: Map<Revision, Save>) -> Int {
  first = order.first() else return 0
  order.find_where(each => is_parent(each, first, saves)) else 0
}

proof fn loops_agree(a: [Revision], b: [Revision], saves: Map<Revision, Save>) {
  require is_chained(a, saves), is_chained(b, saves), a.size > 0, b.size > 0, a[0] == b[0]
  require every revision: Revision { a.count_of(revision) == b.count_of(revision) }
  require first_parent(a, saves) <= first_parent(b, saves)

  claim first_parent(a, saves) == first_parent(b, saves)
  claim a[..first_parent(a, saves) + 1] == b[..first_parent(b, saves) + 1]

  a_end = first_parent(a, saves)
  b_end = first_parent(b, saves)
  ancestors_agree(a, b, a_end, b_end - a_end, saves)
}

proof fn rest_is_chained(order: [Revision], cut: Int, saves: Map<Revision, Save>) {
  require is_chained(order, saves), order.size > 0, cut == first_parent(order, saves) + 1

  claim is_chained(order[cut..], saves)

  rest = order[cut..]
  none_is_repeated(order)
  prove every at in 1..cut { is_parent(order[at - 1], order[at], saves) }
  prove every at in 0..cut {
    every later in cut..order.size { not is_parent(order[later], order[at], saves) }
  }

  prove every at in 0..rest.size { is_lowest_left(at, rest) == is_lowest_left(at + cut, order) }
}

// Where the lowest save is, among those from `from` on.
spec fn lowest_at(from: Int, order: [Revision]) -> Int {
  claim if 0 <= from < order.size {
    from <= result < order.size
      and is_lowest_left(result, order)
      and every at in from..result { not is_lowest_left(at, order) }
  }

  claim if 0 <= from < order.size {
    every at in from..order.size { order[result] <= order[at] }
  }

  decreases order.size - from

  if from >= order.size or is_lowest_left(from, order) { from } else { lowest_at(from + 1, order) }
}

// Both first chains go back from the lowest save as far as they can, unless it's in a loop.
proof fn starts_agree(a: [Revision], b: [Revision], saves: Map<Revision, Save>) {
  require is_chained(a, saves), is_chained(b, saves), a.size > 0, b.size > 0
  require every revision: Revision { a.count_of(revision) == b.count_of(revision) }
  require lowest_at(0, a) <= lowest_at(0, b)

  claim a[0] == b[0]

  a_end = lowest_at(0, a)
  b_end = lowest_at(0, b)
  prove a[a_end] == b[b_end]  // Neither is lower than the other.
  extra = b_end - a_end
  ancestors_agree(a, b, a_end, extra, saves)
  if extra > 0 {
    // This save isn't in `b` twice, so in `a` it closes a loop that has the lowest.
    parent = b[extra - 1]
    prove is_parent(parent, a[0], saves) and a.has(parent)
    if a.find(parent) is some(at) { loop_starts_at_lowest(a, b, at, b_end, saves) }
  }
}

// If `a` starts with a loop, `b` can't lead up to the first save of that loop, as its lowest.
proof fn loop_starts_at_lowest(
  a: [Revision],
  b: [Revision],
  a_last: Int,
  b_end: Int,
  saves: Map<Revision, Save>,
) {
  require is_chained(a, saves), is_chained(b, saves), 0 <= a_last < a.size, 0 < b_end < b.size
  require every revision: Revision { a.count_of(revision) == b.count_of(revision) }
  require is_parent(a[a_last], a[0], saves), b[b_end] == a[0], is_lowest_left(b_end, b)
  require every at in 0..b_end { is_parent(b[at], b[at + 1], saves) }

  claim is_lowest_left(0, b)

  none_is_repeated(a)
  none_is_repeated(b)
  extra = a_last - (b_end - 1)
  if extra <= 0 {
    ancestors_agree(a, b, a_last, -extra, saves)
  } else {
    ancestors_agree(b, a, b_end - 1, extra, saves)
    parent = a[extra - 1]
    prove is_parent(parent, b[0], saves) and b.has(parent)
  }
}

proof fn ancestors_agree(
  a: [Revision],
  b: [Revision],
  end: Int,
  extra: Int,
  saves: Map<Revision, Save>,
) {
  require 0 <= end < a.size, extra >= 0, end + extra < b.size, a[end] == b[end + extra]
  require every at in 0..end { is_parent(a[at], a[at + 1], saves) }
  require every at in 0..end + extra { is_parent(b[at], b[at + 1], saves) }

  claim every at in 0..=end { a[at] == b[at + extra] }
  decreases end

  if end > 0 { ancestors_agree(a, b, end - 1, extra, saves) }
}
