// Tests of gaps that lookups fill, in whole or in part.

import /core/samples { runs_of }
import ./calls { digester_with, flush, push_all, supply_all, wanted_by }

const around_a_gap: List<Text> = ["Tea 1 0 Ann 10 a", "Tea 2 1 Vic 99 b", "Tea 5 4 Dee 30 d"]

test "a gap is wanted a revision at a time, until it's filled" {
  var digester = digester_with(around_a_gap)
  expect wanted_by(digester) == ["Tea 4"]
  supply_all(edit digester, ["Tea 4 3 Cy 20 c"])
  expect wanted_by(digester) == ["Tea 3"]
  supply_all(edit digester, ["Tea 3 2 Bo 10 a"])
  expect wanted_by(digester) == []

  digest = flush(edit digester)
  expect runs_of(digest) == ["Ann [1]", "Vic [2] undone by 3 to 1", "Dee [5]"]
  expect digest.missing == []
}

test "a gap that's partly filled is missing from one digest, and older history isn't wanted" {
  var digester = digester_with(around_a_gap)
  supply_all(edit digester, ["Tea 4 3 Cy 20 c"])
  digest = flush(edit digester)
  expect runs_of(digest) == ["Ann [1]", "Vic [2]", "Dee [5]"] and digest.missing == [3]

  push_all(edit digester, ["Tea 6 5 Dee 40 e"])
  expect wanted_by(digester) == []
  push_all(edit digester, ["Pluto 104 90 Vic 12 c3"])
  supply_all(edit digester, ["Pluto 90 80 Ann 5200 a1"])
  expect wanted_by(digester) == []
}
