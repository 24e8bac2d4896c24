// Compares whole digests with those of a slow, plain model. The model knows each page's true order
// from its revision numbers, and calls none of the library's code.

import random
import /core/digest { Digest }
import /core/disputes { Dispute, Reversal }
import /core/runs { Run, Undo }
import /digester { Digester }

const quiet = 10m
const memory = 40m

// Revision n of a page has n - 1 as its parent.
data Edit { page: Text, revision: Int, editor: Text, size: Int, content: Int }
data Seen { save: Edit, arrived: Moment, digested: Moment? }

// The saves are of one page, in order, in all of these functions.
fn latest_match(saves: [Edit], at: Int) -> Int? {
  saves[..at].find_last_where(save => save.content == saves[at].content)
}

// The saves that went into the content that the page had after the one `at`.
fn lineage(saves: [Edit], at: Int) -> List<Int> {
  var positions = List<Int>(), next = at
  while next >= 0 {
    positions.push(next)
    next = latest_match(saves, next) else (next - 1)
  }

  positions
}

fn undo_of(saves: [Edit], at: Int) -> Undo? {
  survivors = lineage(saves, saves.size - 1)
  if survivors.has(at) { return none }
  after = survivors.filter(each => each > at).min() else panic("the newest save survives")
  before = survivors.filter(each => each < at).max() else panic("the oldest save survives")
  Undo { by: saves[after].revision, back_to: saves[before].revision }
}

fn runs_of(saves: [Edit], episode: [Int]) -> List<Run> {
  var runs = List<Run>()
  for at, save in saves {
    if not episode.has(save.revision) { continue }
    has_parent = at > 0 and saves[at - 1].revision == save.revision - 1
    size_before: Int? = if has_parent {
      saves[at - 1].size
    } else if save.revision == 1 {
      0
    } else {
      none
    }

    var run = Run {
      editor: save.editor,
      revisions: [save.revision],
      size: save.size,
      size_change: size_before.map(size => save.size - size),
      is_after_gap: at > 0 and not has_parent,
      undone: undo_of(saves, at),
    }

    is_merged = has_parent
      and episode.has(save.revision - 1)
      and saves[at - 1].editor == save.editor
      and undo_of(saves, at - 1) == run.undone
    if is_merged {
      start = runs.pop() else panic("the parent is in a run")
      run.revisions = start.revisions + run.revisions
      run.size_change = start.size_change.map(change => change + save.size - start.size)
      run.is_after_gap = start.is_after_gap
    }

    runs.push(run)
  }

  runs
}

fn reversals_of(saves: [Edit]) -> List<Reversal> {
  var reversals = List<Reversal>(), removed = List<Int>()
  for at, save in saves {
    to = latest_match(saves, at) else continue
    var reversed = List<Text>()
    for between in to + 1..at {
      if removed.has(between) or saves[between].content == saves[between - 1].content { continue }
      removed.push(between)
      reversed.push_unique(saves[between].editor)
    }

    if reversed.is_empty() { continue }
    reversals.push(Reversal {
      revision: save.revision,
      editor: save.editor,
      back_to: saves[to].revision,
      reversed,
    })
  }

  reversals
}

fn digest_of(saves: [Edit], episode: [Int]) -> Digest {
  reversals = reversals_of(saves)
  var disputes = List<Dispute>()
  for (first, second) in [("ann", "bo"), ("ann", "cy"), ("bo", "cy")] {
    forth = reversals.filter(each => each.editor == first and each.reversed.has(second))
    back = reversals.filter(each => each.editor == second and each.reversed.has(first))
    both = forth + back
    if forth.size > 0
        and back.size > 0
        and both.size >= 3
        and both.any(each => episode.has(each.revision)) {
      disputes.push(Dispute { first, second, reversals: both.size })
    }
  }

  Digest {
    page: saves[0].page,
    runs: runs_of(saves, episode),
    reversals: reversals.filter(each => episode.has(each.revision)),
    disputes,
  }
}

type Model { seen: List<Seen> = [] }

fn Model.push(edit self, save: Edit, now: Moment) -> Bool {
  if @seen.any(each => each.save == save) { return false }
  @seen.retain(each => now - (each.digested else now) <= memory)
  @seen.push(Seen { save, arrived: now, digested: none })
  true
}

// Digests the page if its waiting saves all arrived at least `idle` ago.
fn Model.digest(edit self, page: Str, idle: Duration, now: Moment) -> Digest? {
  known = @seen.filter(each => each.save.page == page).sorted_by(each => each.save.revision)
  waiting = known.filter(each => each.digested is none)
  if waiting.is_empty() or waiting.any(each => now - each.arrived < idle) { return none }
  for edit each in @seen {
    if each.save.page == page and each.digested is none { each.digested = now }
  }

  digest_of(known.map(each => each.save), waiting.map(each => each.save.revision))
}

fn drain(edit digester: Digester, is_flush: Bool, now: Moment) -> List<Digest> {
  var digests = List<Digest>()
  loop {
    next = if is_flush { digester.next_waiting(now) } else { digester.next_quiet(now) }
    var digest = next else return digests.sorted_by(each => each.page[..])
    digest.disputes.sort_by(dispute => (dispute.first[..], dispute.second[..]))
    digests.push(digest)
  }
}

test "a feed that's shuffled, replayed and has gaps is digested as the model does it" (seed: u64) {
  var rng = random.new(seed), feed = List<Edit>()
  pages = ["Milk", "Tea"]
  contents = 2 + rng.below(5)
  for revision in 1..=25 {
    for page in pages {
      editor = ["ann", "bo", "cy"][rng.below(3)]
      feed.push(Edit { page, revision, editor, size: rng.below(99), content: rng.below(contents) })
    }
  }

  var digester = Digester.new(quiet, memory), model = Model {}, now = Moment.epoch()
  for position in 0..feed.size + 5 {
    // Each line is drawn from the last few, so some come late, some twice and some never.
    for _ in 0..2 {
      save = feed.get(position - rng.below(6)) else continue
      line = "{save.page}\t{save.revision}\t{save.revision - 1}\t{save.editor}\t{save.size}\t{save.content}"
      expect digester.push(line, now) == if model.push(save, now) { :accepted } else { :replayed }
    }

    now += [0m, 0m, 0m, 1m, 1m, 1m, 9m, 10m, 30m][rng.below(9)]
    is_flush = position == feed.size + 4 or rng.below(30) == 0
    if is_flush or rng.below(3) > 0 {
      idle = if is_flush { 0m } else { quiet }
      expect drain(edit digester, is_flush, now)
        == pages.filter_map(page => model.digest(page, idle, now))
    }
  }
}
