// Examples of asking which revisions are wanted, and supplying them.

import /digester { Digester }

fn minute(count: Int) -> Moment { Moment.epoch() + count * 1m }

// Lines are written with spaces in place of their tabs.
fn tabbed(line: Str) -> Text { line.replace(" ", "\t") }

fn push_all(edit digester: Digester, lines: [Str], at: Int = 0) {
  for line in lines { expect digester.push(tabbed(line), minute(at)) == :accepted }
}

fn digester_with(lines: [Str]) -> Digester {
  var digester = Digester.new(quiet: 10m, memory: 24h)
  push_all(edit digester, lines)
  digester
}

fn wanted_by(digester: Digester) -> List<Text> {
  digester.wanted().map(each => "{each.page} {each.revision}")
}

test "each wanted revision is listed once, in the order of a flush and then lowest first" {
  var digester =
    digester_with(["Tea 7 5 Ann 1 a", "Tea 8 5 Bo 2 b", "Tea 4 3 Cy 3 c", "New 9 0 Cy 4 d"])
  push_all(edit digester, ["Pluto 12 11 Cy 5 e", "Moon 14 13 Cy 6 f"], at: 1)
  expect wanted_by(digester) == ["Tea 3", "Tea 5", "Moon 13", "Pluto 11"]
  push_all(edit digester, ["Tea 5 4 Cy 7 g"], at: 2)
  expect wanted_by(digester) == ["Moon 13", "Pluto 11", "Tea 3"]
  while digester.next_waiting(minute(2)) is not none {}
  expect wanted_by(digester) == []
}

test "a parent is only known on its own page, and may be the save itself" {
  digester = digester_with(["Tea 5 5 Ann 1 a", "Moon 6 5 Bo 2 b"])
  expect wanted_by(digester) == ["Moon 5"]
}

test "the parent of a digested save is no longer wanted" {
  var digester = digester_with(["Tea 5 4 Ann 1 a"])
  expect digester.next_quiet(minute(10)) is not none
  push_all(edit digester, ["Tea 6 5 Bo 2 b"], at: 11)
  expect wanted_by(digester) == []
}

test "a digest doesn't wait for what's wanted, and lists it as missing" {
  var digester = digester_with(["Tea 7 5 Ann 1 a", "Tea 8 5 Bo 2 b", "Tea 4 3 Cy 3 c"])
  expect digester.next_quiet(minute(10))?.missing == [3, 5]
  push_all(edit digester, ["Tea 9 8 Bo 4 d"], at: 11)
  expect digester.next_quiet(minute(21))?.missing == []
}
