import ./tests/calls { minute, poll, push }

test "each page is digested once it's quiet" {
  var digester = Digester.new(quiet: 10m, memory: 1h)
  push(edit digester, "Tea 3 1 ann 20 b", at: 0)
  push(edit digester, "Milk 2 0 bo 5 a", at: 1)
  push(edit digester, "Tea 1 0 ann 10 a", at: 5)
  expect poll(edit digester, at: 10) == []
  expect poll(edit digester, at: 11) == ["Milk: bo [2]"]
  expect poll(edit digester, at: 14) == []
  expect poll(edit digester, at: 15) == ["Tea: ann [1, 3]"]
  expect poll(edit digester, at: 99) == []
}

test "a replay is in no second digest, and doesn't keep its page active" {
  var digester = Digester.new(quiet: 10m, memory: 1h)
  expect push(edit digester, "Tea 1 0 ann 10 a", at: 0) == :accepted
  expect push(edit digester, "Tea 1 0 ann 10 a", at: 9) == :replayed
  expect poll(edit digester, at: 10) == ["Tea: ann [1]"]
  expect push(edit digester, "Tea 1 0 ann 10 a", at: 11) == :replayed
  expect poll(edit digester, at: 30) == []
}

test "where two lines for a revision differ, the first stands" {
  var digester = Digester.new(quiet: 10m, memory: 1h)
  push(edit digester, "Tea 1 0 ann 10 a", at: 0)
  expect push(edit digester, "Tea 1 0 bo 10 a", at: 0) == :conflicting
  expect poll(edit digester, at: 10) == ["Tea: ann [1]"]
}

test "a line that differs in any one field conflicts, before or after its digest" {
  var digester = Digester.new(quiet: 10m, memory: 1h)
  push(edit digester, "Tea 3 2 ann 10 a", at: 0)
  if each(false, true) { expect poll(edit digester, at: 10) == ["Tea: ann [3]"] }
  other = each("3 1 ann 10 a", "3 0 ann 10 a", "3 2 Ann 10 a", "3 2 ann 11 a", "3 2 ann 10 A")
  expect push(edit digester, "Tea {other}", at: 10) == :conflicting
  expect push(edit digester, "Tea 3 2 ann 10 a", at: 10) == :replayed
}

test "a save that comes after its neighbors' digest gets its own" {
  var digester = Digester.new(quiet: 10m, memory: 1h)
  push(edit digester, "Tea 1 0 ann 10 a", at: 0)
  push(edit digester, "Tea 3 2 ann 10 a", at: 0)
  expect poll(edit digester, at: 10) == ["Tea: ann [1]; gap, ann [3]"]
  push(edit digester, "Tea 2 1 vic 0 b", at: 11)
  expect poll(edit digester, at: 21) == ["Tea: vic [2] undone by 3 to 1"]
}

test "one time far in the future holds up only its own page, which a flush digests" {
  var digester = Digester.new(quiet: 10m, memory: 1h)
  push(edit digester, "Tea 1 0 ann 10 a", at: 1_000_000_000)
  push(edit digester, "Milk 2 0 bo 5 a", at: 0)
  expect poll(edit digester, at: 10) == ["Milk: bo [2]"]
  expect digester.next_waiting(minute(10))?.page == "Tea"
  expect digester.next_waiting(minute(10)) is none
}

test "a late line with an old time doesn't make its page quiet early" {
  var digester = Digester.new(quiet: 10m, memory: 1h)
  push(edit digester, "Tea 2 1 vic 0 b", at: 60)
  push(edit digester, "Tea 1 0 ann 10 a", at: 1)
  expect poll(edit digester, at: 60) == []
  push(edit digester, "Tea 3 2 bo 10 a", at: 61)
  expect poll(edit digester, at: 70) == []
  expect poll(edit digester, at: 71) == ["Tea: ann [1]; vic [2] undone by 3 to 1; bo [3]"]
}

test "a bad line changes nothing" {
  var digester = Digester.new(quiet: 0s, memory: 1h)
  expect push(edit digester, "Tea 1 0 ann ten a", at: 0) fails :bad_size
  expect poll(edit digester, at: 0) == []
}

test "a save is remembered for a time after its digest, and then frees its page" {
  var digester = Digester.new(quiet: 10m, memory: 1h)
  push(edit digester, "Tea 1 0 ann 10 a", at: 0)
  expect poll(edit digester, at: 10) == ["Tea: ann [1]"]
  push(edit digester, "Milk 2 0 bo 5 a", at: 70)
  expect push(edit digester, "Tea 1 0 ann 10 a", at: 70) == :replayed
  push(edit digester, "Milk 3 2 bo 6 b", at: 71)
  expect digester.pages.keys() == ["Milk"] and digester.digested.is_empty()
}

test "a save that's waiting is never forgotten" {
  var digester = Digester.new(quiet: 10m, memory: 1h)
  push(edit digester, "Tea 1 0 ann 10 a", at: 0)
  expect poll(edit digester, at: 10) == ["Tea: ann [1]"]
  push(edit digester, "Tea 2 1 vic 0 b", at: 11)
  push(edit digester, "Tea 3 2 bo 10 a", at: 500)
  expect poll(edit digester, at: 510) == ["Tea: vic [2] undone by 3 to 1; bo [3]"]
}

test "a return that arrives within the memory is seen, though its digest comes later" {
  var digester = Digester.new(quiet: 10m, memory: 1h)
  push(edit digester, "Tea 1 0 ann 10 a", at: 0)
  expect poll(edit digester, at: 10) == ["Tea: ann [1]"]
  push(edit digester, "Tea 2 1 vic 0 b", at: 64)
  push(edit digester, "Tea 3 2 bo 10 a", at: 65)
  push(edit digester, "Milk 4 0 cy 5 a", at: 71)
  expect poll(edit digester, at: 75) == ["Tea: vic [2] undone by 3 to 1; bo [3]"]

  // It's only kept until then.
  push(edit digester, "Tea 5 3 cy 20 c", at: 76)
  expect digester.pages["Tea"].saves.keys() == [2, 3, 5]
}

test "the replay after a long outage is recognized until a new save comes" {
  var digester = Digester.new(quiet: 10m, memory: 1h)
  push(edit digester, "Tea 1 0 ann 10 a", at: 0)
  push(edit digester, "Milk 2 0 bo 5 a", at: 0)
  expect poll(edit digester, at: 10).size == 2
  expect poll(edit digester, at: 9000) == []
  expect push(edit digester, "Tea 1 0 ann 10 a", at: 9000) == :replayed
  expect push(edit digester, "Milk 2 0 bo 5 a", at: 9000) == :replayed
  push(edit digester, "Sugar 3 0 cy 5 a", at: 9000)
  expect push(edit digester, "Milk 2 0 bo 5 a", at: 9000) == :accepted  // The outage counts.
}

test "pages come out longest quiet first, and by title in a tie" {
  var digester = Digester.new(quiet: 10m, memory: 1h)
  push(edit digester, "Tea 1 0 ann 10 a", at: 0)
  push(edit digester, "Sugar 2 0 ann 10 a", at: 1)
  push(edit digester, "Milk 3 0 ann 10 a", at: 1)
  expect poll(edit digester, at: 20) == ["Tea: ann [1]", "Milk: ann [3]", "Sugar: ann [2]"]
}
