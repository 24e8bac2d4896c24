import ./samples { runs_of, saves_of }

// Digests the saves, of which the first `earlier` were in other episodes.
fn digest_of(samples: [Str], earlier: Size = 0) -> Digest {
  saves = saves_of(samples)
  summarize("Tea", saves, Set.of(saves.keys()[earlier..]), background: Set(), missing: [])
}

test "consecutive saves by one editor are merged" {
  digest = digest_of(["4 3 ann 9 d", "2 1 ann 15 b", "3 2 bo 12 c", "1 0 ann 10 a"])
  expect runs_of(digest) == ["ann [1, 2]", "bo [3]", "ann [4]"]
  expect digest.runs.map(run => run.size) == [15, 12, 9]
  expect digest.runs.map(run => run.size_change) == [15, -3, -3]
}

test "saves aren't merged across a missing revision" {
  digest = digest_of(["2 1 ann 10 a", "4 3 ann 20 b", "5 4 ann 30 c"])
  expect runs_of(digest) == ["ann [2]", "gap, ann [4, 5]"]
  expect digest.runs.all(run => run.size_change is none)
}

test "saves aren't merged across one that was digested before" {
  digest = digest_of(["2 1 ann 20 b", "1 0 ann 10 a", "3 2 ann 30 c"], earlier: 1)
  expect runs_of(digest) == ["ann [1]", "ann [3]"]
}

test "a run is undone when an earlier fingerprint returns" {
  digest = digest_of(["1 0 ann 10 a", "2 1 vic 0 b", "3 2 vic 4 c", "4 3 bo 10 a"])
  expect runs_of(digest) == ["ann [1]", "vic [2, 3] undone by 4 to 1", "bo [4]"]
}

test "an earlier size that returns undoes nothing" {
  digest = digest_of(["1 0 ann 10 a", "2 1 vic 0 b", "3 2 bo 10 c"])
  expect runs_of(digest) == ["ann [1]", "vic [2]", "bo [3]"]
}

test "a run is split where only part of it was undone" {
  digest = digest_of(["1 0 ann 10 a", "2 1 ann 20 b", "3 2 ann 10 a", "4 3 ann 30 c"])
  expect runs_of(digest) == ["ann [1]", "ann [2] undone by 3 to 1", "ann [3, 4]"]
}

test "a return counts across a gap, and to an earlier episode" {
  digest = digest_of(["1 0 ann 10 a", "2 1 vic 0 b", "4 3 bo 10 a"], earlier: 1)
  expect runs_of(digest) == ["vic [2] undone by 4 to 1", "gap, bo [4]"]
}

test "a save that's its own parent doesn't undo a later one" {
  digest = digest_of(["4 4 ann 10 a", "7 6 bo 10 a", "8 7 cy 20 b"])
  expect runs_of(digest) == ["ann [4]", "gap, bo [7]", "cy [8]"]
  expect digest.reversals == []
}

test "a fork beside a gap doesn't undo the page's creation" {
  digest = digest_of(["1 0 ann 1 a", "2 1 bo 2 b", "4 3 cy 2 b", "5 4 dee 3 c", "6 2 eli 4 d"])
  expect runs_of(digest) == ["ann [1]", "bo [2]", "gap, cy [4]", "dee [5]", "eli [6]"]
  expect digest.reversals == []
}

test "a return doesn't reverse a later save on another branch" {
  digest = digest_of(["1 0 ann 1 a", "2 1 bo 2 b", "3 2 cy 1 a", "4 2 dee 3 c", "5 3 eli 4 d"])
  expect digest.reversals == [Reversal { revision: 3, editor: "cy", back_to: 1, reversed: ["bo"] }]
}

test "the largest sizes don't overflow" {
  most = Int.max_value()
  digest = digest_of(["1 0 ann {most} a", "2 1 bo 0 b", "3 2 bo {most} c", "4 3 bo 0 d"])
  expect digest.runs.map(run => run.size_change) == [most, -most]
}

test "a reversal names each editor that it reversed once" {
  digest = digest_of(["1 0 ann 1 a", "2 1 vic 1 b", "3 2 cy 1 c", "4 3 vic 1 d", "5 4 bo 1 a"])
  expect digest.reversals
    == [Reversal { revision: 5, editor: "bo", back_to: 1, reversed: ["vic", "cy"] }]
}

const edit_war: List<Text> = [
  "1 0 cy 1 a", "2 1 ann 1 b", "3 2 bo 1 a", "4 3 ann 1 b", "5 4 bo 1 a",
]

fn edit_war_then(more: [Str]) -> List<Str> { edit_war.map(save => save[..]) + more }

test "a dispute is followed from one episode to the next" {
  digest = digest_of(edit_war_then([]), earlier: each(0..=4))
  expect digest.disputes == [Dispute { first: "ann", second: "bo", reversals: 3 }]
}

test "a dispute that has stopped isn't reported again" {
  digest = digest_of(edit_war_then(["6 5 ann 1 c"]), earlier: 5)
  expect digest.reversals == [] and digest.disputes == []
}
