// Tests of gaps that lookups fill, in whole or in part.

import random
import /core/samples { runs_of }
import ./calls { digester_with, flush, push_all, supply, supply_all, wanted_by }

const around_a_gap: List<Text> = ["Tea 1 0 Ann 10 a", "Tea 2 1 Vic 99 b", "Tea 5 4 Dee 30 d"]

test "a gap is wanted a revision at a time, until it's filled" {
  var digester = digester_with(around_a_gap)
  expect wanted_by(digester) == ["Tea 4"]
  supply_all(edit digester, ["Tea 4 3 Cy 20 c"])
  expect wanted_by(digester) == ["Tea 3"]
  supply_all(edit digester, ["Tea 3 2 Bo 10 a"])
  expect wanted_by(digester) == []

  digest = flush(edit digester)
  expect runs_of(digest) == ["Ann [1]", "Vic [2] undone by 3 to 1", "Dee [5]"]
  expect digest.missing == []
}

test "a gap that's partly filled is missing from one digest, and older history isn't wanted" {
  var digester = digester_with(around_a_gap)
  supply_all(edit digester, ["Tea 4 3 Cy 20 c"])
  digest = flush(edit digester)
  expect runs_of(digest) == ["Ann [1]", "Vic [2]", "Dee [5]"] and digest.missing == [3]

  push_all(edit digester, ["Tea 6 5 Dee 40 e"])
  expect wanted_by(digester) == []
  push_all(edit digester, ["Pluto 104 90 Vic 12 c3"])
  supply_all(edit digester, ["Pluto 90 80 Ann 5200 a1"])
  expect wanted_by(digester) == []
}

test "a background save's parent becomes wanted when a lower save is pushed" {
  var digester = digester_with(["Tea 5 4 Dee 30 d"])
  supply_all(edit digester, ["Tea 4 3 Cy 20 c", "Tea 1 0 Ann 10 a"])
  expect wanted_by(digester) == []
  push_all(edit digester, ["Tea 1 0 Ann 10 a"])
  expect wanted_by(digester) == ["Tea 3"]
}

test "but not if the background save was taken before the page's last digest" {
  var digester = digester_with(["Tea 5 4 Dee 30 d"])
  supply_all(edit digester, ["Tea 4 3 Cy 20 c"])
  expect flush(edit digester).missing == []
  push_all(edit digester, ["Tea 1 0 Ann 10 a", "Tea 2 1 Vic 99 b"])
  expect flush(edit digester).missing == []
}

test "a digested save counts as the start of a gap until it's forgotten" {
  (at, wanted) = each((24 * 60, true), (24 * 60 + 1, false))
  var digester = digester_with(["Tea 1 0 Ann 10 a"])
  _ = flush(edit digester)
  push_all(edit digester, ["Tea 6 5 Eli 40 e"], at: 60)
  _ = flush(edit digester, at: 60)
  push_all(edit digester, ["Tea 5 4 Dee 30 d"], at)
  supply_all(edit digester, ["Tea 4 3 Cy 20 c"])
  expect wanted_by(digester).has("Tea 3") == wanted
}

test "a parent is listed once, until pushed lines have replaced each save that named it" {
  var digester = digester_with(["Tea 1 0 Ann 10 a", "Tea 5 4 Dee 30 d"])
  supply_all(edit digester, ["Tea 4 2 Cy 20 c", "Tea 3 2 Bo 10 b"])
  expect wanted_by(digester) == ["Tea 2"]
  push_all(edit digester, ["Tea 4 3 Cy 20 c"])
  expect wanted_by(digester) == ["Tea 2"]
  push_all(edit digester, ["Tea 3 1 Bo 10 b"])
  expect wanted_by(digester) == []
}

// A page's true history. Its revisions count from 1, and each is saved on the one before.
fn made_up_lines(edit rng: random.Rng) -> List<Text> {
  List.filled_by(12, at => "Tea {at + 1} {at} editor{at} 10 {rng.below(5)}")
}

test "what's left of any gap between pushed saves is missing, however lines arrive" (seed: u64) {
  var rng = random.new(seed)
  lines = made_up_lines(edit rng)
  var digester = digester_with([lines[11]]), pushed = Set.of([12]), known = Set.of([12])
  for _ in 0..rng.below(20) {
    revision = 1 + rng.below(12)
    if rng.below(3) > 0 {
      supply(edit digester, lines[revision - 1])
    } else if pushed.add(revision) {
      push_all(edit digester, [lines[revision - 1]])
    }

    known.add(revision)
  }

  // Only the newest revision of a lost stretch can be named.
  missing = flush(edit digester).missing
  for revision in 1..12 {
    is_end_of_stretch = not known.has(revision) and known.has(revision + 1)
    if pushed.any(each => each < revision) { expect missing.has(revision) == is_end_of_stretch }
  }
}

test "supplying all that's wanted gives the verdicts of a feed that lost nothing" (seed: u64) {
  var rng = random.new(seed)
  lines = made_up_lines(edit rng)
  var whole = digester_with(lines), lossy = digester_with([lines[0], lines[11]])
  push_all(edit lossy, lines[1..11].filter(_ => rng.below(3) == 0))
  while lossy.wanted().first() is some(wanted) {
    supply_all(edit lossy, [lines[wanted.revision - 1]])
  }

  true_runs = flush(edit whole).runs
  for run in flush(edit lossy).runs { expect true_runs.has(run) }
}
