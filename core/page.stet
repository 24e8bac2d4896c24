// Keeps one page's saves, and which of them have been digested or were only supplied.

import ./digest { Digest }
import ./feed { Revision, Save }
import ./order
import ./orphans { Orphans }

// The claims follow each revision through these. A background save was only supplied, and takes
// the time of its page's next digest, so that it expires with that digest's saves.
pub type Status = unknown | waiting(Save) | digested(Save, Moment) | background(Save, Moment?)

// `conflicting` is a replay whose other fields differ from the first line's, which stands.
// Only a pushed line is `accepted`, and only a supplied one is `taken` or `unneeded`.
pub type Arrival = accepted | replayed | conflicting | taken | unneeded

pub type Page {
  pub readonly saves: Map<Revision, Save>,
  pub readonly background: Set<Revision>,
  digested_at: Map<Revision, Moment>,
  pub readonly active_at: Moment?,  // The latest time of any waiting save, if there is one.

  // These are kept so that asking and supplying don't go over all of the saves.
  unknown_parents: UnknownParents,
  highest_waiting: Revision?,
  lowest_pushed: Revision?,
}
  claim every revision in @background { @saves.has(revision) }
  claim every revision, _ in @digested_at { @saves.has(revision) }
  claim (@active_at is none) == every revision, _ in @saves { @digested_at.has(revision) }
  claim every revision: Revision {
    @unknown_parents.of_waiting.has(revision)
      == (not @saves.has(revision) and @has_waiting_child(revision))
  }
  claim every parent: Revision {
    every child: Revision {
      @unknown_parents.of_taken.has(parent, child)
        == (not @saves.has(parent) and @is_taken_child(child, parent))
    }
  }
  claim (@highest_waiting is none) == (@active_at is none)
  claim if @highest_waiting is some(highest) {
    @status(highest) is :waiting(_) and not @has_waiting_above(highest)
  }
  claim if @lowest_pushed is some(lowest) { @was_pushed(lowest) }
  claim every revision, _ in @saves {
    if @was_pushed(revision) { @lowest_pushed is some(lowest) and lowest <= revision }
  }

type UnknownParents {
  // Those of the waiting saves. A set is enough, since all of them are wanted, and a waiting save
  // is never replaced.
  of_waiting: Set<Revision>,

  // Those of the background saves that were taken since the last digest. They're sorted, since only
  // those above a pushed save are wanted. Each has its children, since a push may replace a child
  // with a save on another parent, and a parent only goes with its last child.
  of_taken: Orphans,
}

fn UnknownParents.new() -> UnknownParents {
  UnknownParents { of_waiting: Set(), of_taken: Orphans.new() }
}

pub fn Page.new() -> Page {
  Page {
    saves: Map(),
    background: Set(),
    digested_at: Map(),
    active_at: none,
    unknown_parents: UnknownParents.new(),
    highest_waiting: none,
    lowest_pushed: none,
  }
}

pub spec fn Page.status(self, revision: Revision) -> Status {
  save = @saves.get(revision) else return :unknown
  if @background.has(revision) { return :background(save, @digested_at.get(revision)) }
  if @digested_at.get(revision) is some(at) { :digested(save, at) } else { :waiting(save) }
}

// Says that the revision isn't known, and is the parent of a waiting save, or of a background save
// that was taken since the last digest. The second only counts above a pushed save, so lookups
// follow a gap to its end, but don't go on through all of the page's history.
pub spec fn Page.is_wanted(self, revision: Revision) -> Bool {
  is_rest_of_gap = (any child: Revision { @is_taken_child(child, revision) })
    and any lower, _ in @saves {
      lower < revision and @status(lower) is :waiting(_) | :digested(_, _)
    }

  @status(revision) is :unknown and (@has_waiting_child(revision) or is_rest_of_gap)
}

spec fn Page.has_waiting_child(self, revision: Revision) -> Bool {
  any child, save in @saves { @status(child) is :waiting(_) and save.parent == revision }
}

// Says that `child` is a background save on `parent`, and was taken since the last digest.
spec fn Page.is_taken_child(self, child: Revision, parent: Revision) -> Bool {
  @status(child) is :background(save, none) and save.parent == parent
}

spec fn Page.has_waiting_above(self, revision: Revision) -> Bool {
  any higher, _ in @saves { higher > revision and @status(higher) is :waiting(_) }
}

// Says that `revisions` has just the wanted ones, once each and lowest first.
pub spec fn Page.wants_just(self, revisions: [Revision]) -> Bool {
  order.is_ascending(revisions)
    and every revision: Revision { revisions.has(revision) == @is_wanted(revision) }
}

pub fn Page.wants(self, revision: Revision) -> Bool {
  claim result == @is_wanted(revision)

  is_above_pushed = @lowest_pushed is some(lowest) and lowest < revision
  @unknown_parents.of_waiting.has(revision)
    or (is_above_pushed and @unknown_parents.of_taken.has_parent(revision))
}

pub fn Page.list_wanted(self) -> List<Revision> {
  claim @wants_just(result)

  var wanted = copy @unknown_parents.of_waiting
  if @lowest_pushed is some(lowest) {
    wanted.extend(@unknown_parents.of_taken.parents_above(lowest))
  }

  wanted.into_list().sorted()
}

pub fn Page.was_pushed(self, revision: Revision) -> Bool {
  @saves.has(revision) and not @background.has(revision)
}

// What becomes of a pushed line, given the status that its revision had.
pub spec fn arrival_of(save: Save, was: Status) -> Arrival {
  match was {
    :unknown | :background(_, _) => :accepted
    :waiting(first) | :digested(first, _) => if save == first { :replayed } else { :conflicting }
  }
}

pub fn Page.add(edit self, revision: Revision, take save: Save, now: Moment) -> Arrival {
  claim result == arrival_of(save, (old self).status(revision))
  claim if result is :accepted {
    @status(revision) == :waiting(save) and @active_at == max(now, (old @active_at) else now)
  } else {
    identical(self, old self)
  }

  claim every other: Revision {
    other == revision or @status(other) == (old self).status(other)
  }

  if @background.has(revision) {
    if @saves[revision].parent is some(parent) {
      @unknown_parents.of_taken.remove(parent, revision)
    }

    @background.swap_remove(revision)
    @digested_at.swap_remove(revision)
  } else if @saves.get(revision) is some(first) {
    return if first == save { :replayed } else { :conflicting }
  }

  unknown_parent = store(edit @saves, edit @unknown_parents, revision, save)
  if unknown_parent is some(parent) { @unknown_parents.of_waiting.add(parent) }
  @active_at = max(now, @active_at else now)
  @highest_waiting = max(revision, @highest_waiting else revision)
  @lowest_pushed = min(revision, @lowest_pushed else revision)
  :accepted
}

// What becomes of a supplied line.
pub spec fn Page.arrival_of_supplied(self, revision: Revision, save: Save) -> Arrival {
  match @status(revision) {
    :unknown => if @is_wanted(revision) or @has_waiting_above(revision) {
      :taken
    } else {
      :unneeded
    }
    :waiting(first) | :digested(first, _) | :background(first, _) => if save == first {
      :replayed
    } else {
      :conflicting
    }
  }
}

pub fn Page.supply(edit self, revision: Revision, take save: Save) -> Arrival {
  claim result == (old self).arrival_of_supplied(revision, save)
  claim if result is :taken {
    @status(revision) == :background(save, none) and @active_at == old @active_at
  } else {
    identical(self, old self)
  }

  claim every other: Revision {
    other == revision or @status(other) == (old self).status(other)
  }

  if @saves.get(revision) is some(first) {
    return if first == save { :replayed } else { :conflicting }
  }

  is_earlier = @highest_waiting is some(highest) and revision < highest
  if not (is_earlier or @wants(revision)) { return :unneeded }
  unknown_parent = store(edit @saves, edit @unknown_parents, revision, save)
  if unknown_parent is some(parent) { @unknown_parents.of_taken.add(parent, revision) }
  @background.add(revision)
  :taken
}

// Stores a save, which is then nobody's unknown parent. Returns its own parent, if that's unknown.
fn store(
  edit saves: Map<Revision, Save>,
  edit unknown_parents: UnknownParents,
  revision: Revision,
  take save: Save,
) -> Revision? {
  parent = save.parent
  saves[revision] = save
  unknown_parents.of_waiting.swap_remove(revision)
  unknown_parents.of_taken.remove_children_of(revision)
  if saves.has(try parent) { none } else { parent }
}

pub spec fn Status.after_digest(self, now: Moment) -> Status {
  match self {
    :waiting(save) => :digested(save, now)
    :background(save, none) => :background(save, now)
    else => self
  }
}

// Digests the saves that are waiting.
pub fn Page.end_episode(edit self, title: Str, now: Moment) -> Digest {
  claim result.page == title and @active_at is none
  claim digest.is_faithful(result, order.repair(old @saves), old @saves, old @background)
  claim (old self).wants_just(result.missing)
  claim every revision: Revision {
    was = (old self).status(revision)
    result.count_of(revision) == Int(was is :waiting(_))
      and @status(revision) == was.after_digest(now)
  }

  missing = @list_wanted()
  var episode = Set.of(@saves.keys().filter(revision => not @digested_at.has(revision)))
  prove every revision: Revision {
    episode.has(revision) == (@saves.has(revision) and not @digested_at.has(revision))
  }

  for revision in episode {
    invariant every each: Revision {
      is_done = episode.has(each) and not _rest.has(each)
      @digested_at.get(each) == if is_done { now } else { (old @digested_at).get(each) }
    }

    @digested_at[revision] = now
  }

  // New background saves take the digest's time, but aren't in it.
  episode.retain(revision => not @background.has(revision))
  @active_at = none
  @unknown_parents = UnknownParents.new()
  @highest_waiting = none
  digest.summarize(title, @saves, episode, @background, missing)
}

// Says that the status is as it was, unless a save was forgotten more than `memory` after its
// digest.
pub spec fn is_kept_or_expired(was: Status, status: Status, now: Moment, memory: Duration) -> Bool {
  status == was or (status is :unknown and is_expired(was, now, memory))
}

pub spec fn is_expired(status: Status, now: Moment, memory: Duration) -> Bool {
  status is :digested(_, at) | :background(_, some(at)) and now - at > memory
}

// Forgets the saves that were digested more than `memory` ago.
pub fn Page.forget(edit self, now: Moment, memory: Duration) {
  proved require @active_at is none

  claim @active_at == old @active_at
  claim every revision: Revision {
    is_kept_or_expired((old self).status(revision), @status(revision), now, memory)
  }

  claim every revision: Revision { not is_expired(@status(revision), now, memory) }

  // With nothing waiting, nothing has been taken since the last digest.
  prove every parent: Revision {
    every child: Revision { not @unknown_parents.of_taken.has(parent, child) }
  }

  @saves.retain((revision, _) => not (@digested_at.get(revision) is some(at) and now - at > memory))
  @background.retain(revision => @saves.has(revision))
  @digested_at.retain((revision, _) => @saves.has(revision))
  @lowest_pushed = @saves.keys().filter(revision => not @background.has(revision)).min()
}
