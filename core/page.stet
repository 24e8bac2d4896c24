// Keeps one page's saves, and which of them have been digested.

import ./digest { Digest }
import ./feed { Revision, Save }
import ./order

// The claims follow each revision through these.
pub type Status = unknown | waiting(Save) | digested(Save, Moment)

// `conflicting` is a replay whose other fields differ from the first line's, which stands.
pub type Arrival = accepted | replayed | conflicting

pub type Page {
  pub readonly saves: Map<Revision, Save>,
  digested_at: Map<Revision, Moment>,
  pub readonly active_at: Moment?,  // The latest time of any waiting save, if there is one.
  wanted: Set<Revision>,            // This is kept so that asking doesn't go over all of the saves.
}
  claim every revision, _ in @digested_at { @saves.has(revision) }
  claim (@active_at is none) == every revision, _ in @saves { @digested_at.has(revision) }
  claim every revision: Revision { @wanted.has(revision) == @is_wanted(revision) }

pub fn Page.new() -> Page {
  Page { saves: Map(), digested_at: Map(), active_at: none, wanted: Set() }
}

pub spec fn Page.status(self, revision: Revision) -> Status {
  save = @saves.get(revision) else return :unknown
  if @digested_at.get(revision) is some(at) { :digested(save, at) } else { :waiting(save) }
}

// Says that the revision isn't known, and is the parent of a waiting save.
pub spec fn Page.is_wanted(self, revision: Revision) -> Bool {
  @status(revision) is :unknown
    and any child, save in @saves { @status(child) is :waiting(_) and save.parent == revision }
}

// Says that `revisions` has just the wanted ones, once each and lowest first.
pub spec fn Page.wants_just(self, revisions: [Revision]) -> Bool {
  order.is_ascending(revisions)
    and every revision: Revision { revisions.has(revision) == @is_wanted(revision) }
}

pub fn Page.list_wanted(self) -> List<Revision> {
  claim @wants_just(result)

  @wanted.keys().sorted()
}

// What becomes of a line, given the status that its revision had.
pub spec fn arrival_of(save: Save, was: Status) -> Arrival {
  match was {
    :unknown => :accepted
    :waiting(first) | :digested(first, _) => if save == first { :replayed } else { :conflicting }
  }
}

pub fn Page.add(edit self, revision: Revision, take save: Save, now: Moment) -> Arrival {
  claim result == arrival_of(save, (old self).status(revision))
  claim if result is :accepted {
    @status(revision) == :waiting(save) and @active_at == max(now, (old @active_at) else now)
  } else {
    identical(self, old self)
  }

  claim every other: Revision {
    other == revision or @status(other) == (old self).status(other)
  }

  if @saves.get(revision) is some(first) {
    return if first == save { :replayed } else { :conflicting }
  }

  if save.parent is some(parent) and not @saves.has(parent) { @wanted.add(parent) }
  @wanted.swap_remove(revision)  // This comes second, since a save may be its own parent.
  @saves[revision] = save
  @active_at = max(now, @active_at else now)
  :accepted
}

// Digests the saves that are waiting.
pub fn Page.end_episode(edit self, title: Str, now: Moment) -> Digest {
  claim result.page == title and @active_at is none
  claim digest.is_faithful(result, order.repair(old @saves), old @saves)
  claim (old self).wants_just(result.missing)
  claim every revision: Revision {
    if (old self).status(revision) is :waiting(save) {
      result.count_of(revision) == 1 and @status(revision) == :digested(save, now)
    } else {
      result.count_of(revision) == 0 and @status(revision) == (old self).status(revision)
    }
  }

  missing = @list_wanted()
  episode = Set.of(@saves.keys().filter(revision => not @digested_at.has(revision)))
  prove every revision: Revision { episode.has(revision) == (@status(revision) is :waiting(_)) }
  for revision in episode {
    invariant every each: Revision {
      is_done = episode.has(each) and not _rest.has(each)
      @digested_at.get(each) == if is_done { now } else { (old @digested_at).get(each) }
    }

    @digested_at[revision] = now
  }

  @active_at = none
  @wanted = Set()
  digest.summarize(title, @saves, episode, missing)
}

// Says that the status is as it was, unless a save was forgotten more than `memory` after its
// digest.
pub spec fn is_kept_or_expired(was: Status, status: Status, now: Moment, memory: Duration) -> Bool {
  status == was or (status is :unknown and was is :digested(_, at) and now - at > memory)
}

pub spec fn is_expired(status: Status, now: Moment, memory: Duration) -> Bool {
  status is :digested(_, at) and now - at > memory
}

// Forgets the saves that were digested more than `memory` ago.
pub fn Page.forget(edit self, now: Moment, memory: Duration) {
  proved require @active_at is none

  claim @active_at == old @active_at
  claim every revision: Revision {
    is_kept_or_expired((old self).status(revision), @status(revision), now, memory)
  }

  claim every revision: Revision { not is_expired(@status(revision), now, memory) }

  @saves.retain((revision, _) => not (@digested_at.get(revision) is some(at) and now - at > memory))
  @digested_at.retain((revision, _) => @saves.has(revision))
}
