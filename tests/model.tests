// A slow, plain model of the digester, which uses the library's types but none of its code.

import /core/digest { Digest }
import /core/disputes { Dispute, Reversal }
import /core/feed { Revision }
import /core/page { Arrival }
import /core/runs { Run, Undo }
import /digester { Wanted }
import ./feeds { Edit, pages }

pub const quiet = 10m
pub const memory = 40m

// `pushed` is none for a save that was only supplied. `digested` is its page's next digest.
data Seen { save: Edit, pushed: Moment?, digested: Moment? }

fn Seen.is_waiting(self) -> Bool { @pushed is not none and @digested is none }

fn Edit.key(self) -> (Text, Int) { (@page, @revision) }

fn Edit.repeats(self, other: Edit) -> Bool {
  @content is some(mine) and other.content is some(theirs) and mine == theirs
}

fn parent_of(save: Edit, saves: [Edit]) -> Edit? {
  saves.first_where(each => each.revision == save.parent)
}

// The save's revision, its parent's and so on, until one is missing or comes round again.
fn ancestry(save: Edit, saves: [Edit]) -> List<Int> {
  var revisions = List<Int>(), next: Edit? = save
  while next is some(each) and not revisions.has(each.revision) {
    revisions.push(each.revision)
    next = parent_of(each, saves)
  }

  revisions
}

// Each save goes with the lowest one that leads back to it, and further back is earlier. But if
// that one leads back to itself, it comes first.
pub fn in_order(saves: [Edit]) -> List<Edit> {
  var places = List<(Int, (Int, Int))>()
  for end in saves {
    revisions = ancestry(end, saves)
    for steps, revision in revisions { places.push((revision, (end.revision, -steps))) }
    if saves.any(each => each.revision == revisions.last() and each.parent == end.revision) {
      places.push((end.revision, (end.revision, -revisions.size)))
    }
  }

  best = Map.of_pairs(places.sorted_by(place => place.1).reversed())
  saves.sorted_by(save => best[save.revision])
}

// The saves are of one page, in order, in all of the functions from here to `digest_of`.
fn latest_match(saves: [Edit], at: Int) -> Int? {
  saves[..at].find_last_where(save => saves[at].repeats(save))
}

// The saves that went into the content that the page had after the one `at`.
fn lineage(saves: [Edit], at: Int) -> List<Int> {
  var positions = List<Int>(), next = at
  while next >= 0 {
    positions.push(next)
    next = latest_match(saves, next) else (next - 1)
  }

  positions
}

fn undo_of(saves: [Edit], at: Int) -> Undo? {
  survivors = lineage(saves, saves.size - 1)
  if survivors.has(at) { return none }
  after = survivors.filter(each => each > at).min() else panic("the newest save survives")
  before = survivors.filter(each => each < at).max() else panic("the oldest save survives")
  Undo { by: saves[after].revision, back_to: saves[before].revision }
}

fn runs_of(saves: [Edit], episode: [Int], background: [Int]) -> List<Run> {
  var runs = List<Run>(), is_past_background = false
  for at, save in saves {
    if background.has(save.revision) { is_past_background = true }
    if not episode.has(save.revision) { continue }
    size_before: Int? = if save.parent == 0 { 0 } else { parent_of(save, saves)?.size }
    var run = Run {
      editor: save.editor,
      revisions: [save.revision],
      size: save.size,
      size_change: size_before.map(size => save.size - size),
      is_after_gap: at > 0 and save.parent != 0 and parent_of(save, saves) is none,
      undone: undo_of(saves, at),
    }

    is_merged = runs.last() is some(last)
      and last.revisions.last() == save.parent
      and last.editor == save.editor
      and last.undone == run.undone
      and not is_past_background
    if is_merged {
      start = runs.pop() else panic("the parent is in a run")
      run.revisions = start.revisions + run.revisions
      run.size_change = start.size_change.map(change => change + save.size - start.size)
      run.is_after_gap = start.is_after_gap
    }

    runs.push(run)
    is_past_background = false
  }

  runs
}

fn reversals_of(saves: [Edit]) -> List<Reversal> {
  var reversals = List<Reversal>(), removed = List<Int>()
  for at, save in saves {
    to = latest_match(saves, at) else continue
    var reversed = List<Text>(), changes = List<Edit>()
    for between in to + 1..at {
      if removed.has(between) or saves[between].repeats(saves[between - 1]) { continue }
      removed.push(between)
      change = saves[between]
      if not changes.any(earlier => change.repeats(earlier)) { reversed.push_unique(change.editor) }
      changes.push(change)
    }

    if reversed.is_empty() { continue }
    reversals.push(Reversal {
      revision: save.revision,
      editor: save.editor,
      back_to: saves[to].revision,
      reversed,
    })
  }

  reversals
}

// Disputes are in the order of their first reversals in the episode.
fn disputes_of(reversals: [Reversal], episode: [Int]) -> List<Dispute> {
  var disputes = List<Dispute>()
  for reversal in reversals.filter(each => episode.has(each.revision)) {
    for other in reversal.reversed.filter(each => each != reversal.editor) {
      pair = [reversal.editor, other].sorted()
      forth = reversals.count(each => each.editor == pair[0] and each.reversed.has(pair[1]))
      back = reversals.count(each => each.editor == pair[1] and each.reversed.has(pair[0]))
      if forth > 0 and back > 0 and forth + back >= 3 {
        disputes.push_unique(Dispute { first: pair[0], second: pair[1], reversals: forth + back })
      }
    }
  }

  disputes
}

pub fn unknown_parents(saves: [Edit], children: [Int]) -> List<Revision> {
  var parents = List<Revision>()
  for save in saves.filter(each => children.has(each.revision)) {
    if save.parent != 0 and parent_of(save, saves) is none { parents.push_unique(save.parent) }
  }

  parents.sorted()
}

pub fn digest_of(saves: [Edit], episode: [Int], background: [Int], missing: [Revision]) -> Digest {
  reversals = reversals_of(saves)
  Digest {
    page: saves[0].page,
    runs: runs_of(saves, episode, background),
    reversals: reversals.filter(each => episode.has(each.revision)),
    disputes: disputes_of(reversals, episode),
    missing,
  }
}

pub type Model { seen: List<Seen> }  // In the order of their arrival.

pub fn Model.new() -> Model { Model { seen: [] } }

fn Model.answer_if_known(self, save: Edit) -> Arrival? {
  known = try @seen.first_where(each => each.save.key() == save.key())
  if known.save == save { :replayed } else { :conflicting }
}

pub fn Model.push(edit self, save: Edit, now: Moment) -> Arrival {
  @seen.retain(each => each.pushed is not none or each.save.key() != save.key())
  if @answer_if_known(save) is some(answer) { return answer }
  active = pages.filter(page => @active_at(page) is not none)
  @seen.retain(each => active.has(each.save.page) or now - (each.digested else now) <= memory)
  @seen.push(Seen { save, pushed: now, digested: none })
  :accepted
}

pub fn Model.supply(edit self, save: Edit) -> Arrival {
  if @answer_if_known(save) is some(answer) { return answer }
  waiting = @seen.filter(each => each.save.page == save.page and each.is_waiting())
  is_wanted = @wanted_on(save.page).has(save.revision)
  if not is_wanted and waiting.all(each => each.save.revision < save.revision) { return :unneeded }
  @seen.push(Seen { save, pushed: none, digested: none })
  :taken
}

fn Model.active_at(self, page: Str) -> Moment? {
  @seen
    .filter(each => each.save.page == page and each.is_waiting())
    .filter_map(each => each.pushed)
    .max()
}

fn Model.active(self) -> List<(Moment, Text)> {
  pages.filter_map(page => (try @active_at(page), page)).sorted()
}

pub fn Model.wanted_on(self, page: Str) -> List<Revision> {
  known = @seen.filter(each => each.save.page == page)
  pushed = known.filter(each => each.pushed is not none)
  children = known.filter(each => {
    is_newly_taken = each.pushed is none and each.digested is none
    each.is_waiting()
      or (is_newly_taken and pushed.any(lower => lower.save.revision < each.save.parent))
  })

  unknown_parents(known.map(each => each.save), children.map(each => each.save.revision))
}

pub fn Model.wanted(self) -> List<Wanted> {
  @active().flat_map(((_, page)) => @wanted_on(page).map(revision => Wanted { page, revision }))
}

pub fn Model.wanted_on_quiet_at(self, now: Moment) -> List<Wanted> {
  @wanted().filter(each => @active_at(each.page) is some(at) and now - at >= quiet)
}

fn Model.digest(edit self, page: Str, now: Moment) -> Digest {
  known = @seen.filter(each => each.save.page == page)
  waiting = known.filter(each => each.is_waiting())
  missing = @wanted_on(page)
  for edit each in @seen {
    if each.save.page == page and each.digested is none { each.digested = now }
  }

  background = known.filter(each => each.pushed is none).map(each => each.save.revision)
  digest_of(
    in_order(known.map(each => each.save)),
    waiting.map(each => each.save.revision),
    background,
    missing,
  )
}

pub fn Model.drain(edit self, is_flush: Bool, now: Moment) -> List<Digest> {
  var digests = List<Digest>()
  for (at, page) in @active() {
    if is_flush or now - at >= quiet { digests.push(@digest(page, now)) }
  }

  digests
}
