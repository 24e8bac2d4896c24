// Lets the examples call a digester in a few words.

import /core/digest { Digest }
import /digester { Digester }

pub fn minute(count: Int) -> Moment { Moment.epoch() + count * 1m }

// Lines are written with spaces in place of their tabs.
pub fn tabbed(line: Str) -> Text { line.replace(" ", "\t") }

pub fn push_all(edit digester: Digester, lines: [Str], at: Int = 0) {
  for line in lines { expect digester.push(tabbed(line), minute(at)) == :accepted }
}

pub fn digester_with(lines: [Str]) -> Digester {
  var digester = Digester.new(quiet: 10m, memory: 24h)
  push_all(edit digester, lines)
  digester
}

pub fn supply_all(edit digester: Digester, lines: [Str]) {
  for line in lines { expect digester.supply(tabbed(line)) == :taken }
}

// Flushes a digester that has just one page waiting.
pub fn flush(edit digester: Digester, at: Int = 0) -> Digest {
  digest = digester.next_waiting(minute(at)) else panic("no page is waiting")
  expect digester.next_waiting(minute(at)) is none
  digest
}

pub fn sizes_of(digest: Digest) -> List<(Int, Int?)> {
  digest.runs.map(run => (Int(run.size), run.size_change))
}

pub fn wanted_by(digester: Digester) -> List<Text> {
  digester.wanted().map(each => "{each.page} {each.revision}")
}
