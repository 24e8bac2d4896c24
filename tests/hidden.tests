// Examples of saves whose content is hidden. A line that ends in a space has an empty fingerprint.

import /core/disputes { Reversal }
import /core/feed { BadLine }
import /core/samples { runs_of }
import ./calls {
  digester_with, flush, minute, push, push_all, sizes_of, supply, supply_all, wanted_by,
}

test "a return undoes a hidden save, and reverses its editor" {
  var digester =
    digester_with(["Tea 101 0 Ann 5200 a1", "Tea 104 101 Vic 12 ", "Tea 105 104 Bo 5200 a1"])
  expect wanted_by(digester) == []

  digest = flush(edit digester)
  expect runs_of(digest) == ["Ann [101]", "Vic [104] undone by 105 to 101", "Bo [105]"]
  expect sizes_of(digest) == [(5200, 5200), (12, -5188), (5200, 5188)]
  expect digest.reversals
    == [Reversal { revision: 105, editor: "Bo", back_to: 101, reversed: ["Vic"] }]
}

test "a hidden save closes a gap, and is merged into its editor's run" {
  var digester = digester_with(["Tea 1 0 Ann 10 a", "Tea 3 2 Ann 30 c", "Tea 2 1 Ann 20 \r\n"])
  digest = flush(edit digester)
  expect runs_of(digest) == ["Ann [1, 2, 3]"] and sizes_of(digest) == [(30, 30)]
  expect digest.missing == []
}

test "a hidden save is in one digest, and giving or hiding a fingerprint conflicts" {
  var digester = digester_with(["Tea 4 0 Vic 12 "])
  expect push(edit digester, "Tea 4 0 Vic 12 \n") == :replayed
  expect push(edit digester, "Tea 4 0 Vic 12 c3") == :conflicting
  digest = flush(edit digester)
  expect runs_of(digest) == ["Vic [4]"] and sizes_of(digest) == [(12, 12)]

  expect push(edit digester, "Tea 4 0 Vic 12 ") == :replayed
  expect digester.next_waiting(minute(0)) is none
  push_all(edit digester, ["Tea 5 4 Bo 9 b"])
  expect push(edit digester, "Tea 5 4 Bo 9 ") == :conflicting
}

test "a hidden save can be supplied, and its editor reversed" {
  var digester = digester_with(["Tea 105 104 Bo 5200 a1"])
  supply_all(edit digester, ["Tea 104 90 Vic 12 ", "Tea 90 80 Ann 5200 a1"])
  expect wanted_by(digester) == []

  digest = flush(edit digester)
  expect runs_of(digest) == ["Bo [105]"] and sizes_of(digest) == [(5200, 5188)]
  expect digest.reversals
    == [Reversal { revision: 105, editor: "Bo", back_to: 90, reversed: ["Vic"] }]
}

test "a hidden save still needs five tabs and its other fields" {
  var digester = digester_with([])
  (line, problem) = each(
    ("Tea 4 3 Vic 12", BadLine.not_six_fields),
    ("Tea 4 3  12 ", BadLine.no_editor),
    (" 4 3 Vic 12 ", BadLine.no_page),
    ("Tea 4 3 Vic  ", BadLine.bad_size),
  )
  expect push(edit digester, line) fails problem
  expect supply(edit digester, line) fails problem
  expect digester.next_waiting(minute(0)) is none
}

test "an edit between two hidden saves survives" {
  var digester = digester_with(["Tea 1 0 Vic 12 ", "Tea 2 1 Bo 20 a", "Tea 3 2 Vic 12 "])
  digest = flush(edit digester)
  expect runs_of(digest) == ["Vic [1]", "Bo [2]", "Vic [3]"] and digest.reversals == []
}

test "a return over two hidden saves in a row reverses both editors" {
  var digester =
    digester_with(["Tea 1 0 Ann 20 a", "Tea 2 1 Vic 12 ", "Tea 3 2 Wes 12 ", "Tea 4 3 Bo 20 a"])
  expect flush(edit digester).reversals
    == [Reversal { revision: 4, editor: "Bo", back_to: 1, reversed: ["Vic", "Wes"] }]
}

test "reverting hidden saves again and again is no dispute" {
  var digester = digester_with(["Tea 1 0 Ann 20 a"])
  for at in [2, 4, 6] {
    push_all(edit digester, ["Tea {at} {at - 1} Vic 12 ", "Tea {at + 1} {at} Bo 20 a"])
  }

  digest = flush(edit digester)
  expect digest.reversals.map(each => each.revision) == [3, 5, 7] and digest.disputes == []
}

test "a pushed line hides a fingerprint that was supplied" {
  var digester = digester_with(["Tea 2 1 Vic 12 b", "Tea 3 2 Bo 20 a"])
  supply_all(edit digester, ["Tea 1 0 Ann 20 a"])
  expect supply(edit digester, "Tea 1 0 Ann 20 ") == :conflicting
  push_all(edit digester, ["Tea 1 0 Ann 20 "])
  expect runs_of(flush(edit digester)) == ["Ann [1]", "Vic [2]", "Bo [3]"]
}

test "a pushed line gives a fingerprint that was hidden when it was supplied" {
  var digester = digester_with(["Tea 2 1 Vic 12 b", "Tea 3 2 Bo 20 a"])
  supply_all(edit digester, ["Tea 1 0 Ann 20 "])
  expect supply(edit digester, "Tea 1 0 Ann 20 a") == :conflicting
  push_all(edit digester, ["Tea 1 0 Ann 20 a"])
  expect runs_of(flush(edit digester)) == ["Ann [1]", "Vic [2] undone by 3 to 1", "Bo [3]"]
}
