// Lets the examples call a digester in a few words.

import /core/digest { Digest }
import /core/page { Arrival }
import /core/samples { runs_of, tabbed }
import /digester { Digester }

pub fn minute(count: Int) -> Moment { Moment.epoch() + count * 1m }

pub fn push(edit digester: Digester, line: Str, at: Int = 0) -> ignorable Arrival {
  digester.push(tabbed(line), minute(at))
}

pub fn push_all(edit digester: Digester, lines: [Str], at: Int = 0) {
  for line in lines { expect push(edit digester, line, at) == :accepted }
}

pub fn digester_with(lines: [Str]) -> Digester {
  var digester = Digester.new(quiet: 10m, memory: 24h)
  push_all(edit digester, lines)
  digester
}

pub fn supply(edit digester: Digester, line: Str) -> ignorable Arrival {
  digester.supply(tabbed(line))
}

pub fn supply_all(edit digester: Digester, lines: [Str]) {
  for line in lines { expect supply(edit digester, line) == :taken }
}

// The title and the runs of each page that's quiet.
pub fn poll(edit digester: Digester, at: Int) -> List<Text> {
  var digests = List<Text>()
  while digester.next_quiet(minute(at)) is some(digest) {
    digests.push("{digest.page}: {runs_of(digest).join("; ")}")
  }

  digests
}

// Flushes a digester that has just one page waiting.
pub fn flush(edit digester: Digester, at: Int = 0) -> Digest {
  digest = digester.next_waiting(minute(at)) else panic("no page is waiting")
  expect digester.next_waiting(minute(at)) is none
  digest
}

pub fn sizes_of(digest: Digest) -> List<(Int, Int?)> {
  digest.runs.map(run => (Int(run.size), run.size_change))
}

pub fn wanted_by(digester: Digester) -> List<Text> {
  digester.wanted().map(each => "{each.page} {each.revision}")
}
