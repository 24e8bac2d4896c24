// Examples of asking which revisions are wanted, and supplying them.

import /core/disputes { Dispute, Reversal }
import /core/samples { runs_of }
import /digester { Digester }
import ./calls {
  digester_with, flush, minute, push, push_all, sizes_of, supply, supply_all, wanted_by,
}

test "each wanted revision is listed once, in the order of a flush and then lowest first" {
  var digester =
    digester_with(["Tea 7 5 Ann 1 a", "Tea 8 5 Bo 2 b", "Tea 4 3 Cy 3 c", "New 9 0 Cy 4 d"])
  push_all(edit digester, ["Pluto 12 11 Cy 5 e", "Moon 14 13 Cy 6 f"], at: 1)
  expect wanted_by(digester) == ["Tea 3", "Tea 5", "Moon 13", "Pluto 11"]
  push_all(edit digester, ["Tea 5 4 Cy 7 g"], at: 2)
  expect wanted_by(digester) == ["Moon 13", "Pluto 11", "Tea 3"]
  while digester.next_waiting(minute(2)) is not none {}
  expect wanted_by(digester) == []
}

test "a parent is only known on its own page, and may be the save itself" {
  digester = digester_with(["Tea 5 5 Ann 1 a", "Moon 6 5 Bo 2 b"])
  expect wanted_by(digester) == ["Moon 5"]
}

test "the parent of a digested save is no longer wanted" {
  var digester = digester_with(["Tea 5 4 Ann 1 a"])
  expect digester.next_quiet(minute(10)) is not none
  push_all(edit digester, ["Tea 6 5 Bo 2 b"], at: 11)
  expect wanted_by(digester) == []
}

test "a digest doesn't wait for what's wanted, and lists it as missing" {
  var digester = digester_with(["Tea 7 5 Ann 1 a", "Tea 8 5 Bo 2 b", "Tea 4 3 Cy 3 c"])
  expect digester.next_quiet(minute(10))?.missing == [3, 5]
  push_all(edit digester, ["Tea 9 8 Bo 4 d"], at: 11)
  expect digester.next_quiet(minute(21))?.missing == []
}

const original = "Tea 90 80 Ann 5200 a1"
const vandalism = "Tea 104 90 Vic 12 c3"
const revert = "Tea 105 104 Bo 5200 a1"
const bo_reversed_vic = Reversal { revision: 105, editor: "Bo", back_to: 90, reversed: ["Vic"] }

test "vandalism on an idle page is undone once the content before it is supplied" {
  var digester = digester_with([vandalism, revert])
  for _ in 0..3 { expect wanted_by(digester) == ["Tea 90"] }
  expect digester.next_quiet(minute(9)) is none
  supply_all(edit digester, [original])
  expect wanted_by(digester) == []
  expect digester.next_quiet(minute(9)) is none

  digest = digester.next_quiet(minute(10)) else panic("the page is quiet")
  expect runs_of(digest) == ["Vic [104] undone by 105 to 90", "Bo [105]"]
  expect sizes_of(digest) == [(12, -5188), (5200, 5188)]
  expect digest.reversals == [bo_reversed_vic] and digest.missing == []
}

test "without the supply, both survive and the content before them is missing" {
  var digester = digester_with([vandalism, revert])
  digest = digester.next_quiet(minute(10)) else panic("the page is quiet")
  expect runs_of(digest) == ["Vic [104]", "Bo [105]"]
  expect sizes_of(digest) == [(12, none), (5200, 5188)]
  expect digest.reversals == [] and digest.missing == [90]
}

fn digester_with_a_gap_supplied() -> Digester {
  var digester = digester_with(["Tea 101 0 Ann 10 a", "Tea 103 102 Ann 30 c"])
  supply_all(edit digester, ["Tea 102 101 Ann 25 b"])
  digester
}

test "a background save closes a gap but is in no run, until it's pushed" {
  var digester = digester_with_a_gap_supplied()
  first = flush(edit digester)
  expect runs_of(first) == ["Ann [101]", "Ann [103]"]
  expect sizes_of(first) == [(10, 10), (30, 5)] and first.missing == []

  push_all(edit digester, ["Tea 102 101 Ann 25 b"])
  expect push(edit digester, "Tea 102 101 Ann 25 b") == :replayed
  second = flush(edit digester)
  expect runs_of(second) == ["Ann [102]"] and sizes_of(second) == [(25, 15)]
}

test "no run is merged across a background save on another branch" {
  var digester = digester_with(["Tea 1 0 Ann 10 a", "Tea 3 1 Ann 30 c", "Tea 4 3 Ann 40 d"])
  supply_all(edit digester, ["Tea 2 1 Bo 20 b"])
  digest = flush(edit digester)
  expect runs_of(digest) == ["Ann [1]", "Ann [3, 4]"] and sizes_of(digest) == [(10, 10), (40, 30)]
}

test "a pushed save's fields replace the supplied ones" {
  var digester = digester_with_a_gap_supplied()
  push_all(edit digester, ["Tea 102 101 Ann 20 x"])
  expect supply(edit digester, "Tea 102 101 Ann 25 b") == :conflicting
  digest = flush(edit digester)
  expect runs_of(digest) == ["Ann [101, 102, 103]"] and sizes_of(digest) == [(30, 30)]
}

test "pushing a background save restarts the quiet time, and makes its parent wanted" {
  var digester = digester_with([revert])
  supply_all(edit digester, [vandalism])
  expect wanted_by(digester) == []
  push_all(edit digester, [vandalism], at: 5)
  expect digester.next_quiet(minute(14)) is none
  expect digester.next_quiet(minute(15))?.missing == [90]
}

test "earlier history is taken in any order, and only while a save is waiting" {
  var digester = digester_with([revert])
  supply_all(edit digester, [original, vandalism])
  expect supply(edit digester, vandalism) == :replayed
  expect supply(edit digester, revert) == :replayed
  expect supply(edit digester, "Tea 106 105 Vic 12 c3") == :unneeded
  expect supply(edit digester, "Moon 1 0 Cy 5 e") == :unneeded
  expect supply(edit digester, "Tea 80 70 Cy 5") fails :not_six_fields

  digest = flush(edit digester)
  expect runs_of(digest) == ["Bo [105]"] and sizes_of(digest) == [(5200, 5188)]
  expect digest.reversals == [bo_reversed_vic]
  expect supply(edit digester, "Tea 80 70 Cy 5 e") == :unneeded
}

test "a wanted revision is taken whatever its number, but makes no lower one needed" {
  var digester = digester_with(["Tea 5 9 Ann 1 a"])
  supply_all(edit digester, ["Tea 9 8 Bo 2 b"])
  expect supply(edit digester, "Tea 7 6 Dee 4 d") == :unneeded
  supply_all(edit digester, ["Tea 8 7 Cy 3 c"])  // It's 9's parent, and above the pushed 5.
}

test "a background return undoes what it passed over, and its reversal isn't listed" {
  var digester = digester_with([original, vandalism, "Tea 106 105 Cy 5300 d4"])
  supply_all(edit digester, [revert])
  digest = flush(edit digester)
  expect runs_of(digest) == ["Ann [90]", "Vic [104] undone by 105 to 90", "Cy [106]"]
  expect digest.reversals == []
}

test "background reversals count toward a dispute" {
  var digester = digester_with(["Pluto 110 109 Eli 9000 p"])
  supply_all(edit digester, [
    "Pluto 107 106 Eli 9000 p",
    "Pluto 103 100 Cy 9000 p",
    "Pluto 109 107 Dee 9040 q",
    "Pluto 106 103 Dee 9040 q",
  ])
  digest = flush(edit digester)
  expect runs_of(digest) == ["Eli [110]"] and sizes_of(digest) == [(9000, -40)]
  expect digest.reversals
    == [Reversal { revision: 110, editor: "Eli", back_to: 107, reversed: ["Dee"] }]
  expect digest.disputes == [Dispute { first: "Dee", second: "Eli", reversals: 3 }]
  expect digest.missing == []
}

// This is exactly 24 hours after the poll below.
const last_remembered = 10 + 24 * 60

fn digester_after_a_supplied_episode() -> Digester {
  var digester = digester_with([vandalism, revert])
  supply_all(edit digester, [original])
  expect digester.next_quiet(minute(10)) is not none
  digester
}

test "a background save is remembered for as long as the saves that were waiting" {
  var digester = digester_after_a_supplied_episode()
  push_all(edit digester, ["Tea 120 105 Cy 5300 d4"], at: last_remembered)
  expect wanted_by(digester) == []
  expect supply(edit digester, original) == :replayed
}

test "and it's forgotten with them" {
  var digester = digester_after_a_supplied_episode()
  push_all(edit digester, ["Tea 120 105 Cy 5300 d4"], at: last_remembered + 1)
  expect wanted_by(digester) == ["Tea 105"]
  expect supply(edit digester, original) == :taken
}

test "pushing a background save makes old saves expire" {
  var digester = digester_after_a_supplied_episode()
  push_all(edit digester, [original], at: last_remembered + 1)
  expect supply(edit digester, revert) == :unneeded
}
