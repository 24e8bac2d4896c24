import ./core/samples { line, runs_of }

fn minute(count: Int) -> Moment { Moment.epoch() + count * 1m }

fn Digester.save(edit self, title: Str, fields: Str, at: Int) -> ignorable Arrival {
  @push(line(title, fields), minute(at))
}

// The title and the runs of each page that's quiet.
fn Digester.poll(edit self, at: Int) -> List<Text> {
  var digests = List<Text>()
  while @next_quiet(minute(at)) is some(digest) {
    digests.push("{digest.page}: {runs_of(digest).join("; ")}")
  }

  digests
}

test "each page is digested once it's quiet" {
  var digester = Digester.new(quiet: 10m, memory: 1h)
  digester.save("Tea", "3 1 ann 20 b", at: 0)
  digester.save("Milk", "2 0 bo 5 a", at: 1)
  digester.save("Tea", "1 0 ann 10 a", at: 5)
  expect digester.poll(at: 10) == []
  expect digester.poll(at: 11) == ["Milk: bo [2]"]
  expect digester.poll(at: 14) == []
  expect digester.poll(at: 15) == ["Tea: ann [1, 3]"]
  expect digester.poll(at: 99) == []
}

test "a replay is in no second digest, and doesn't keep its page active" {
  var digester = Digester.new(quiet: 10m, memory: 1h)
  expect digester.save("Tea", "1 0 ann 10 a", at: 0) == :accepted
  expect digester.save("Tea", "1 0 ann 10 a", at: 9) == :replayed
  expect digester.poll(at: 10) == ["Tea: ann [1]"]
  expect digester.save("Tea", "1 0 ann 10 a", at: 11) == :replayed
  expect digester.poll(at: 30) == []
}

test "where two lines for a revision differ, the first stands" {
  var digester = Digester.new(quiet: 10m, memory: 1h)
  digester.save("Tea", "1 0 ann 10 a", at: 0)
  expect digester.save("Tea", "1 0 bo 10 a", at: 0) == :conflicting
  expect digester.poll(at: 10) == ["Tea: ann [1]"]
}

test "a line that differs in any one field conflicts, before or after its digest" {
  var digester = Digester.new(quiet: 10m, memory: 1h)
  digester.save("Tea", "3 2 ann 10 a", at: 0)
  if each(false, true) { expect digester.poll(at: 10) == ["Tea: ann [3]"] }
  other = each("3 1 ann 10 a", "3 0 ann 10 a", "3 2 Ann 10 a", "3 2 ann 11 a", "3 2 ann 10 A")
  expect digester.save("Tea", other, at: 10) == :conflicting
  expect digester.save("Tea", "3 2 ann 10 a", at: 10) == :replayed
}

test "a save that comes after its neighbors' digest gets its own" {
  var digester = Digester.new(quiet: 10m, memory: 1h)
  digester.save("Tea", "1 0 ann 10 a", at: 0)
  digester.save("Tea", "3 2 ann 10 a", at: 0)
  expect digester.poll(at: 10) == ["Tea: ann [1]; gap, ann [3]"]
  digester.save("Tea", "2 1 vic 0 b", at: 11)
  expect digester.poll(at: 21) == ["Tea: vic [2] undone by 3 to 1"]
}

test "one time far in the future holds up only its own page, which a flush digests" {
  var digester = Digester.new(quiet: 10m, memory: 1h)
  digester.save("Tea", "1 0 ann 10 a", at: 1_000_000_000)
  digester.save("Milk", "2 0 bo 5 a", at: 0)
  expect digester.poll(at: 10) == ["Milk: bo [2]"]
  expect digester.next_waiting(minute(10))?.page == "Tea"
  expect digester.next_waiting(minute(10)) is none
}

test "a late line with an old time doesn't make its page quiet early" {
  var digester = Digester.new(quiet: 10m, memory: 1h)
  digester.save("Tea", "2 1 vic 0 b", at: 60)
  digester.save("Tea", "1 0 ann 10 a", at: 1)
  expect digester.poll(at: 60) == []
  digester.save("Tea", "3 2 bo 10 a", at: 61)
  expect digester.poll(at: 70) == []
  expect digester.poll(at: 71) == ["Tea: ann [1]; vic [2] undone by 3 to 1; bo [3]"]
}

test "a bad line changes nothing" {
  var digester = Digester.new(quiet: 0s, memory: 1h)
  expect digester.save("Tea", "1 0 ann ten a", at: 0) fails :bad_size
  expect digester.poll(at: 0) == []
}

test "a save is remembered for a time after its digest, and then frees its page" {
  var digester = Digester.new(quiet: 10m, memory: 1h)
  digester.save("Tea", "1 0 ann 10 a", at: 0)
  expect digester.poll(at: 10) == ["Tea: ann [1]"]
  digester.save("Milk", "2 0 bo 5 a", at: 70)
  expect digester.save("Tea", "1 0 ann 10 a", at: 70) == :replayed
  digester.save("Milk", "3 2 bo 6 b", at: 71)
  expect digester.pages.keys() == ["Milk"] and digester.digested.is_empty()
}

test "a save that's waiting is never forgotten" {
  var digester = Digester.new(quiet: 10m, memory: 1h)
  digester.save("Tea", "1 0 ann 10 a", at: 0)
  expect digester.poll(at: 10) == ["Tea: ann [1]"]
  digester.save("Tea", "2 1 vic 0 b", at: 11)
  digester.save("Tea", "3 2 bo 10 a", at: 500)
  expect digester.poll(at: 510) == ["Tea: vic [2] undone by 3 to 1; bo [3]"]
}

test "a return that arrives within the memory is seen, though its digest comes later" {
  var digester = Digester.new(quiet: 10m, memory: 1h)
  digester.save("Tea", "1 0 ann 10 a", at: 0)
  expect digester.poll(at: 10) == ["Tea: ann [1]"]
  digester.save("Tea", "2 1 vic 0 b", at: 64)
  digester.save("Tea", "3 2 bo 10 a", at: 65)
  digester.save("Milk", "4 0 cy 5 a", at: 71)
  expect digester.poll(at: 75) == ["Tea: vic [2] undone by 3 to 1; bo [3]"]

  // It's only kept until then.
  digester.save("Tea", "5 3 cy 20 c", at: 76)
  expect digester.pages["Tea"].saves.keys() == [2, 3, 5]
}

test "the replay after a long outage is recognized until a new save comes" {
  var digester = Digester.new(quiet: 10m, memory: 1h)
  digester.save("Tea", "1 0 ann 10 a", at: 0)
  digester.save("Milk", "2 0 bo 5 a", at: 0)
  expect digester.poll(at: 10).size == 2
  expect digester.poll(at: 9000) == []
  expect digester.save("Tea", "1 0 ann 10 a", at: 9000) == :replayed
  expect digester.save("Milk", "2 0 bo 5 a", at: 9000) == :replayed
  digester.save("Sugar", "3 0 cy 5 a", at: 9000)
  expect digester.save("Milk", "2 0 bo 5 a", at: 9000) == :accepted  // The outage counts.
}

test "pages come out longest quiet first, and by title in a tie" {
  var digester = Digester.new(quiet: 10m, memory: 1h)
  digester.save("Tea", "1 0 ann 10 a", at: 0)
  digester.save("Sugar", "2 0 ann 10 a", at: 1)
  digester.save("Milk", "3 0 ann 10 a", at: 1)
  expect digester.poll(at: 20) == ["Tea: ann [1]", "Milk: ann [3]", "Sugar: ann [2]"]
}
