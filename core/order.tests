import random

// Each pair is a revision and its parent.
fn repaired(links: [(Revision, Int)]) -> List<Revision> {
  repair(Map.of(links, ((revision, parent)) => {
    (revision, Save { parent: Revision.of(parent), editor: "ann", size: 0, fingerprint: "a" })
  }))
}

expect repaired([]) == []

test "links decide the order, even against the numbers" {
  expect repaired([(3, 2), (1, 0), (2, 1)]) == [1, 2, 3]
  expect repaired([(5, 900), (900, 0), (2, 5)]) == [900, 5, 2]
}

test "across a missing revision, the numbers decide" {
  expect repaired([(9, 8), (2, 1), (8, 7), (3, 2), (5, 4)]) == [2, 3, 5, 8, 9]
}

test "a save that lost a race doesn't pass for the newest" {
  expect repaired([(1, 0), (2, 1), (3, 1), (4, 3)]) == [1, 2, 3, 4]
  expect repaired([(1, 0), (2, 1), (3, 1), (4, 2)]) == [1, 2, 3, 4]
}

test "links that form a loop lose nothing" {
  expect repaired([(4, 4)]) == [4]
  expect repaired([(1, 3), (2, 1), (3, 2)]) == [1, 2, 3]
}

test "only a gap can part a save from its parent" (numbers: List<Revision>, seed: u64) {
  // One history with any numbering, which loses some lines and shuffles the rest.
  history = Set.of(numbers).keys()
  var rng = random.new(seed), links = List<(Revision, Int)>()
  for at, revision in history {
    if rng.below(4) > 0 { links.push((revision, history.get(at - 1) else 0)) }
  }

  unshuffled = repaired(links)
  rng.shuffle(edit links)
  order = repaired(links)
  expect order == unshuffled
  for (revision, parent) in links {
    at = order.find_where(each => each == parent) else continue
    after = order[at + 1..]
    expect after.has(revision)

    // With lines missing, a lower save from across a gap looks like another branch of a fork.
    between = after[..after.find(revision) else 0]
    expect between.is_empty()
      or (links.size < history.size and between.any(each => each < revision))
  }
}

test "forks, gaps and loops leave a history in the order that it was saved" (seed: u64) {
  // The history is made of stretches of linked saves. The first of each names any earlier
  // revision, or makes a loop by naming one in its own stretch.
  var rng = random.new(seed), links = List<(Revision, Int)>(), last = 0
  for _ in 0..8 {
    first = last + 1 + rng.below(2)
    last = first + rng.below(4)
    links.push((first, rng.below(last + 1)))
    for revision in first + 1..=last { links.push((revision, revision - 1)) }
  }

  history = links.map(link => link.0)
  rng.shuffle(edit links)
  expect repaired(links) == history
}
