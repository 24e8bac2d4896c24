// Compares whole digests with those of a slow, plain model, which calls none of the library's code.

import random
import /core/digest { Digest }
import /core/disputes { Dispute, Reversal }
import /core/feed { Revision }
import /core/page { Arrival }
import /core/runs { Run, Undo }
import /digester { Digester, Wanted }

const quiet = 10m
const memory = 40m
const pages: List<Text> = ["Milk", "Tea"]

// `content` is none if it's hidden.
data Edit { page: Text, revision: Int, parent: Int, editor: Text, size: Int, content: Int? }

// `pushed` is none for a save that was only supplied. `digested` is its page's next digest.
data Seen { save: Edit, pushed: Moment?, digested: Moment? }

fn Seen.is_waiting(self) -> Bool { @pushed is not none and @digested is none }

fn Edit.key(self) -> (Text, Int) { (@page, @revision) }

fn Edit.line(self) -> Text {
  fingerprint = if @content is some(content) { "{content}" } else { "" }
  "{@page}\t{@revision}\t{@parent}\t{@editor}\t{@size}\t{fingerprint}"
}

fn Edit.repeats(self, other: Edit) -> Bool {
  @content is some(mine) and other.content is some(theirs) and mine == theirs
}

fn parent_of(save: Edit, saves: [Edit]) -> Edit? {
  saves.first_where(each => each.revision == save.parent)
}

// The save's revision, its parent's and so on, until one is missing or comes round again.
fn ancestry(save: Edit, saves: [Edit]) -> List<Int> {
  var revisions = List<Int>(), next: Edit? = save
  while next is some(each) and not revisions.has(each.revision) {
    revisions.push(each.revision)
    next = parent_of(each, saves)
  }

  revisions
}

// Each save goes with the lowest one that leads back to it, and further back is earlier. But if
// that one leads back to itself, it comes first.
fn in_order(saves: [Edit]) -> List<Edit> {
  var places = List<(Int, (Int, Int))>()
  for end in saves {
    revisions = ancestry(end, saves)
    for steps, revision in revisions { places.push((revision, (end.revision, -steps))) }
    if saves.any(each => each.revision == revisions.last() and each.parent == end.revision) {
      places.push((end.revision, (end.revision, -revisions.size)))
    }
  }

  best = Map.of_pairs(places.sorted_by(place => place.1).reversed())
  saves.sorted_by(save => best[save.revision])
}

// The saves are of one page, in order, in all of the functions from here to `digest_of`.
fn latest_match(saves: [Edit], at: Int) -> Int? {
  saves[..at].find_last_where(save => saves[at].repeats(save))
}

// The saves that went into the content that the page had after the one `at`.
fn lineage(saves: [Edit], at: Int) -> List<Int> {
  var positions = List<Int>(), next = at
  while next >= 0 {
    positions.push(next)
    next = latest_match(saves, next) else (next - 1)
  }

  positions
}

fn undo_of(saves: [Edit], at: Int) -> Undo? {
  survivors = lineage(saves, saves.size - 1)
  if survivors.has(at) { return none }
  after = survivors.filter(each => each > at).min() else panic("the newest save survives")
  before = survivors.filter(each => each < at).max() else panic("the oldest save survives")
  Undo { by: saves[after].revision, back_to: saves[before].revision }
}

fn runs_of(saves: [Edit], episode: [Int], background: [Int]) -> List<Run> {
  var runs = List<Run>(), is_past_background = false
  for at, save in saves {
    if background.has(save.revision) { is_past_background = true }
    if not episode.has(save.revision) { continue }
    size_before: Int? = if save.parent == 0 { 0 } else { parent_of(save, saves)?.size }
    var run = Run {
      editor: save.editor,
      revisions: [save.revision],
      size: save.size,
      size_change: size_before.map(size => save.size - size),
      is_after_gap: at > 0 and save.parent != 0 and parent_of(save, saves) is none,
      undone: undo_of(saves, at),
    }

    is_merged = runs.last() is some(last)
      and last.revisions.last() == save.parent
      and last.editor == save.editor
      and last.undone == run.undone
      and not is_past_background
    if is_merged {
      start = runs.pop() else panic("the parent is in a run")
      run.revisions = start.revisions + run.revisions
      run.size_change = start.size_change.map(change => change + save.size - start.size)
      run.is_after_gap = start.is_after_gap
    }

    runs.push(run)
    is_past_background = false
  }

  runs
}

fn reversals_of(saves: [Edit]) -> List<Reversal> {
  var reversals = List<Reversal>(), removed = List<Int>()
  for at, save in saves {
    to = latest_match(saves, at) else continue
    var reversed = List<Text>(), changes = List<Edit>()
    for between in to + 1..at {
      if removed.has(between) or saves[between].repeats(saves[between - 1]) { continue }
      removed.push(between)
      change = saves[between]
      if not changes.any(earlier => change.repeats(earlier)) { reversed.push_unique(change.editor) }
      changes.push(change)
    }

    if reversed.is_empty() { continue }
    reversals.push(Reversal {
      revision: save.revision,
      editor: save.editor,
      back_to: saves[to].revision,
      reversed,
    })
  }

  reversals
}

// Disputes are in the order of their first reversals in the episode.
fn disputes_of(reversals: [Reversal], episode: [Int]) -> List<Dispute> {
  var disputes = List<Dispute>()
  for reversal in reversals.filter(each => episode.has(each.revision)) {
    for other in reversal.reversed.filter(each => each != reversal.editor) {
      pair = [reversal.editor, other].sorted()
      forth = reversals.count(each => each.editor == pair[0] and each.reversed.has(pair[1]))
      back = reversals.count(each => each.editor == pair[1] and each.reversed.has(pair[0]))
      if forth > 0 and back > 0 and forth + back >= 3 {
        disputes.push_unique(Dispute { first: pair[0], second: pair[1], reversals: forth + back })
      }
    }
  }

  disputes
}

fn unknown_parents(saves: [Edit], children: [Int]) -> List<Revision> {
  var parents = List<Revision>()
  for save in saves.filter(each => children.has(each.revision)) {
    if save.parent != 0 and parent_of(save, saves) is none { parents.push_unique(save.parent) }
  }

  parents.sorted()
}

fn digest_of(saves: [Edit], episode: [Int], background: [Int], missing: [Revision]) -> Digest {
  reversals = reversals_of(saves)
  Digest {
    page: saves[0].page,
    runs: runs_of(saves, episode, background),
    reversals: reversals.filter(each => episode.has(each.revision)),
    disputes: disputes_of(reversals, episode),
    missing,
  }
}

type Model { seen: List<Seen> = [] }  // In the order of their arrival.

fn Model.answer_if_known(self, save: Edit) -> Arrival? {
  known = try @seen.first_where(each => each.save.key() == save.key())
  if known.save == save { :replayed } else { :conflicting }
}

fn Model.push(edit self, save: Edit, now: Moment) -> Arrival {
  @seen.retain(each => each.pushed is not none or each.save.key() != save.key())
  if @answer_if_known(save) is some(answer) { return answer }
  active = pages.filter(page => @active_at(page) is not none)
  @seen.retain(each => active.has(each.save.page) or now - (each.digested else now) <= memory)
  @seen.push(Seen { save, pushed: now, digested: none })
  :accepted
}

fn Model.supply(edit self, save: Edit) -> Arrival {
  if @answer_if_known(save) is some(answer) { return answer }
  waiting = @seen.filter(each => each.save.page == save.page and each.is_waiting())
  is_wanted = @wanted_on(save.page).has(save.revision)
  if not is_wanted and waiting.all(each => each.save.revision < save.revision) { return :unneeded }
  @seen.push(Seen { save, pushed: none, digested: none })
  :taken
}

fn Model.active_at(self, page: Str) -> Moment? {
  @seen
    .filter(each => each.save.page == page and each.is_waiting())
    .filter_map(each => each.pushed)
    .max()
}

fn Model.active(self) -> List<(Moment, Text)> {
  pages.filter_map(page => (try @active_at(page), page)).sorted()
}

fn Model.wanted_on(self, page: Str) -> List<Revision> {
  known = @seen.filter(each => each.save.page == page)
  pushed = known.filter(each => each.pushed is not none)
  children = known.filter(each => {
    is_newly_taken = each.pushed is none and each.digested is none
    each.is_waiting()
      or (is_newly_taken and pushed.any(lower => lower.save.revision < each.save.parent))
  })

  unknown_parents(known.map(each => each.save), children.map(each => each.save.revision))
}

fn Model.wanted(self) -> List<Wanted> {
  @active().flat_map(((_, page)) => @wanted_on(page).map(revision => Wanted { page, revision }))
}

fn Model.digest(edit self, page: Str, now: Moment) -> Digest {
  known = @seen.filter(each => each.save.page == page)
  waiting = known.filter(each => each.is_waiting())
  missing = @wanted_on(page)
  for edit each in @seen {
    if each.save.page == page and each.digested is none { each.digested = now }
  }

  background = known.filter(each => each.pushed is none).map(each => each.save.revision)
  digest_of(
    in_order(known.map(each => each.save)),
    waiting.map(each => each.save.revision),
    background,
    missing,
  )
}

fn Model.drain(edit self, is_flush: Bool, now: Moment) -> List<Digest> {
  var digests = List<Digest>()
  for (at, page) in @active() {
    if is_flush or now - at >= quiet { digests.push(@digest(page, now)) }
  }

  digests
}

fn drain(edit digester: Digester, is_flush: Bool, now: Moment) -> List<Digest> {
  var digests = List<Digest>()
  loop {
    next = if is_flush { digester.next_waiting(now) } else { digester.next_quiet(now) }
    digests.push(next else return digests)
  }
}

// A page's 25 saves, in the order that they were made.
fn made_up_history(
  edit rng: random.Rng,
  page: Str,
  links: Links,
  is_renumbered: Bool,
  has_hidden: Bool = false,
) -> List<Edit> {
  var numbers = List.filled_by(25, at => at + 1), history = List<Edit>()
  if is_renumbered { rng.shuffle(edit numbers) }
  contents = 2 + rng.below(5)
  for at, revision in numbers {
    steps_back = match links {
      :straight => 1
      :forked => [1, 1, 1, 2, 3, 5][rng.below(6)]
      :tangled => [1, 1, 1, 2, 3, 0, -1, -1, -2, 99][rng.below(10)]
    }

    history.push(Edit {
      page,
      revision,
      parent: numbers.get(at - steps_back) else 0,
      editor: ["ann", "bo", "cy"][rng.below(3)],
      size: rng.below(99),
      content: if has_hidden and rng.below(3) == 0 { none } else { rng.below(contents) },
    })
  }

  history
}

// Tangled links have loops, and saves that create the page again.
type Links = straight | forked | tangled

// Usually gives the save as it is, but now and then with one field changed.
fn garble(edit rng: random.Rng, save: Edit, links: Links, has_hidden: Bool) -> Edit {
  match rng.below(60) {
    0 => Edit { ..save, editor: "dee" }
    1 => Edit { ..save, size: save.size + 1 }
    2 => Edit { ..save, content: (save.content else 0) + 1 }
    3 if links is not :straight => Edit { ..save, parent: save.parent + 1 }
    4 if has_hidden => Edit { ..save, content: none }
    else => save
  }
}

fn compare_on_feed(
  seed: u64,
  links: Links,
  is_renumbered: Bool,
  is_supplied: Bool = false,
  has_hidden: Bool = false,
) {
  var rng = random.new(seed)
  milk = made_up_history(edit rng, pages[0], links, is_renumbered, has_hidden)
  tea = made_up_history(edit rng, pages[1], links, is_renumbered, has_hidden)
  feed = List.filled_by(milk.size, at => [milk[at], tea[at]]).flat_map(pair => pair)

  var digester = Digester.new(quiet, memory), model = Model {}, now = Moment.epoch()
  for position in 0..feed.size + 5 {
    // Each line is drawn from the last few, so some come late, some twice and some never.
    for _ in 0..2 {
      drawn = feed.get(position - rng.below(6)) else continue
      save = garble(edit rng, drawn, links, has_hidden)
      expect digester.push(save.line(), now) == model.push(save, now)
      expect digester.wanted() == model.wanted()
    }

    // A supplied line may be long forgotten, or ahead of the feed.
    while is_supplied and rng.below(3) > 0 {
      drawn = feed.get(position + 2 - rng.below([8, 30][rng.below(2)])) else continue
      save = garble(edit rng, drawn, links, has_hidden)
      expect digester.wants(save.page, save.revision)
        == model.wanted_on(save.page).has(save.revision)
      expect digester.supply(save.line()) == model.supply(save)
      expect digester.wanted() == model.wanted()
    }

    // Now and then, the caller's clock is set back.
    now += if rng.below(40) == 0 {
      -11m
    } else {
      [0m, 0m, 0m, 1m, 1m, 1m, 9m, 10m, 30m][rng.below(9)]
    }

    expect digester.wanted_on_quiet(now)
      == model.wanted().filter(each => model.active_at(each.page) is some(at) and now - at >= quiet)
    is_flush = position == feed.size + 4 or rng.below(30) == 0
    if is_flush or rng.below(3) > 0 {
      expect drain(edit digester, is_flush, now) == model.drain(is_flush, now)
    }
  }
}

test "a feed that's shuffled, replayed and has gaps is digested as the model does it" (seed: u64) {
  compare_on_feed(seed, :straight, is_renumbered: false)
}

test "so is one whose numbers run against its links" (seed: u64) {
  compare_on_feed(seed, :straight, is_renumbered: true)
}

test "so is one with forks" (seed: u64, is_renumbered: Bool) {
  compare_on_feed(seed, :forked, is_renumbered)
}

test "so is one with loops" (seed: u64, is_renumbered: Bool) {
  compare_on_feed(seed, :tangled, is_renumbered)
}

test "so is any of those, with lines supplied" (seed: u64, links: Links, is_renumbered: Bool) {
  compare_on_feed(seed, links, is_renumbered, is_supplied: true)
}

test "and with some content hidden" (seed: u64, links: Links, is_renumbered: Bool) {
  compare_on_feed(seed, links, is_renumbered, is_supplied: each(false, true), has_hidden: true)
}

test "the model finds the true order of a straight history" (seed: u64) {
  var rng = random.new(seed)
  with_gaps = made_up_history(edit rng, "Tea", :straight, false).filter(_ => rng.below(4) > 0)
  renumbered = made_up_history(edit rng, "Tea", :straight, true)
  expect in_order(with_gaps.reversed()) == with_gaps
  expect in_order(renumbered.reversed()) == renumbered
}

test "every way to link four saves is digested as the model does it, however they arrive" {
  var rng = random.new(1)
  for choice in 0..6.pow(4) {
    // A parent is one of the four, or 0, or the missing revision 5.
    var saves = List.filled_by(4, at => Edit {
      page: "Tea",
      revision: at + 1,
      parent: choice / 6.pow(at) % 6,
      editor: ["ann", "bo"][rng.below(2)],
      size: rng.below(99),
      content: rng.below(2),
    })

    episode = [1, 2, 3, 4]
    missing = unknown_parents(saves, episode)
    expected = digest_of(in_order(saves), episode, background: [], missing: missing)
    for _ in 0..3 {
      rng.shuffle(edit saves)
      var digester = Digester.new(quiet, memory)
      for save in saves { _ = digester.push(save.line(), Moment.epoch()) }
      expect digester.next_waiting(Moment.epoch()) == expected
    }
  }
}
