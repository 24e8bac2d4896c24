// Condenses an encyclopedia's edit feed into a digest for each episode on a page.
//
// This file has the state and the exported calls. The terms that their claims use are in
// parts/specs.stet.

// A panic would cost the caller every save that's waiting.
must only panic explicitly

part parts/expiry, parts/listing, parts/specs

import sorted { SortedMap }
import ./core/digest { Digest, is_faithful }
import ./core/feed { BadLine, Line, Revision }
import ./core/order
import ./core/page { Arrival, Page, Status, arrival_of, is_expired, is_kept_or_expired }

pub type Period = Duration where it >= 0s

// A revision that its page's next digest would list as missing. See `Page.is_wanted`.
pub data Wanted { page: Text, revision: Revision }

pub type Digester {
  quiet: Period,
  memory: Period,
  pages: Map<Text, Page>,
  active: SortedMap<(Moment, Text), ()>,  // The pages with saves waiting, longest quiet first.
  digested: Heap<(Moment, Text)>,  // The time and the page of each digest that has yet to expire.
  overdue: Map<Text, List<Moment>>,  // The digests that expired while their page had saves waiting.
}
  claim every method { @quiet == old @quiet and @memory == old @memory }
  claim @active.is_valid()
  claim every title, page in @pages {
    if page.active_at is some(at) { @active.has((at, title)) }
  }
  claim every entry in @active.entries() { @active_at(entry.key.1) == entry.key.0 }
  claim is_heap(@digested.items(), is_earlier)
  claim every title: Text {
    every revision: Revision {
      if @status(title, revision) is :digested(_, at) | :background(_, some(at)) {
        @digested.items().has((at, title)) or @is_overdue(title, at)
      }
    }
  }
  claim every title, _ in @overdue { @active_at(title) is not none }
  claim every _, page in @pages { not page.saves.is_empty() }

// A page is quiet once no new save has arrived for `quiet`. A save is remembered for at least
// `memory` after its digest, so that a replay of it, or a return to its content, is recognized.
export fn Digester.new(quiet: Period, memory: Period) -> Digester {
  claim result.quiet == quiet and result.memory == memory and result.pages.is_empty()

  Digester {
    quiet,
    memory,
    pages: Map(),
    active: SortedMap.new(),
    digested: Heap(),
    overdue: Map(),
  }
}

// Takes one line of the feed. A line that's refused or replayed changes nothing.
export fn Digester.push(edit self, bytes: [u8], now: Moment) -> Arrival fails BadLine {
  claim if feed.parse(bytes) returns line {
    succeeds and is_pushed(line, result, old self, self, now)
  } else {
    fails and identical(self, old self)
  }

  // No line makes a page go quiet sooner.
  claim every title: Text {
    if (old self).active_at(title) is some(was) { @active_at(title) is some(at) and at >= was }
  }

  // A page loses nothing that its waiting saves may have gone back to, though a pushed save
  // replaces a background one.
  claim every title: Text {
    every revision: Revision {
      was = (old self).status(title, revision)
      status = @status(title, revision)
      is_replaced = was is :background(_, _) and status is :waiting(_)
      was is :unknown or (old self).active_at(title) is none or status == was or is_replaced
    }
  }

  claim if succeeds and result is :accepted {
    every title: Text {
      (old self).active_at(title) is not none or @is_within_memory(title, now)
    }
  }

  claim terminates

  line = feed.parse(bytes)

  // Only a new save makes old ones expire, so an outage alone forgets nothing. They expire before
  // it's added, or the only page in a feed would never forget any.
  is_replay = @pages.get(line.page) is some(page) and page.was_pushed(line.revision)
  if not is_replay { @forget(now) }
  @add(line, now)
}

fn Digester.add(edit self, take line: Line, now: Moment) -> Arrival {
  claim result == arrival_of(line.save, (old self).status(line.page, line.revision))
  claim every title: Text {
    every revision: Revision {
      is_new = result is :accepted and title == line.page and revision == line.revision
      @status(title, revision)
        == if is_new { :waiting(line.save) } else { (old self).status(title, revision) }
    }
  }

  claim every title: Text {
    is_new = result is :accepted and title == line.page
    was = (old self).active_at(title)
    @active_at(title) == if is_new { max(now, was else now) } else { was }
  }

  Line { page: title, revision, save } = take line
  edit page = @pages.get_or_insert(title, Page.new())
  was_active_at = page.active_at
  arrival = page.add(revision, save, now)
  if arrival is :accepted {
    if was_active_at is some(at) { _ = @active.remove((at, title)) }
    _ = @active.put((max(now, was_active_at else now), title), ())
  }

  arrival
}

// Lists each wanted revision once. Pages are in the order that a flush would digest them, and a
// page's revisions are lowest first.
export fn Digester.wanted(self) -> List<Wanted> {
  claim every each: Wanted { result.has(each) == @is_wanted(each.page, each.revision) }
  claim @is_in_order(result)
  claim terminates

  @wanted_in_scope(:all)
}

// Lists just the wanted revisions of the pages that are quiet, and doesn't go over the others.
export fn Digester.wanted_on_quiet_at(self, now: Moment) -> List<Wanted> {
  claim every each: Wanted {
    result.has(each) == (@is_quiet(each.page, now) and @is_wanted(each.page, each.revision))
  }

  claim @is_in_order(result)
  claim terminates

  @wanted_in_scope(:quiet_at(now))
}

// Says whether one revision is wanted, without listing the others.
export fn Digester.wants(self, title: Str, revision: Revision) -> Bool {
  claim result == @is_wanted(title, revision)

  @pages.get(title) is some(page) and page.wants(revision)
}

// Takes a line that the caller looked up, which digests compare with but put in no run. Only a
// line that's taken changes anything.
export fn Digester.supply(edit self, bytes: [u8]) -> Arrival fails BadLine {
  claim if feed.parse(bytes) returns line {
    succeeds and is_supplied(line, result, old self, self)
  } else {
    fails and identical(self, old self)
  }

  // Supplying adds no revision to a digest, takes none out, and overwrites nothing that's known.
  claim every title: Text {
    every revision: Revision {
      was = (old self).status(title, revision)
      status = @status(title, revision)
      if was is :unknown { status is :unknown | :background(_, _) } else { status == was }
    }
  }

  claim terminates

  Line { page: title, revision, save } = feed.parse(bytes)
  edit page = @pages.get(title) else return :unneeded
  page.supply(revision, save)
}

// Digests the page that has been quiet for longest, or returns none if no page is quiet.
export fn Digester.next_quiet(edit self, now: Moment) -> Digest? {
  claim match result {
    some(digest) =>
      (old self).is_quiet(digest.page, now) and is_digested(digest, old self, self, now)
    none => identical(self, old self) and every title: Text { not @is_quiet(title, now) }
  }

  claim if result is some(digest) {
    page = (old @pages)[digest.page]
    is_faithful(digest, order.repair(page.saves), page.saves, page.background)
      and page.wants_just(digest.missing)
  }

  claim if result is some(digest) { (old self).is_next(digest.page) }
  claim terminates

  (active_at, _) = (try @active.first()).key
  if now - active_at < @quiet { return none }
  @next_waiting(now)
}

// Digests a page without waiting for it to go quiet, or returns none if no save is waiting.
export fn Digester.next_waiting(edit self, now: Moment) -> Digest? {
  claim match result {
    some(digest) => is_digested(digest, old self, self, now)
    none => every title: Text {
      every revision: Revision {
        @status(title, revision) == (old self).status(title, revision)
          and @status(title, revision) is not :waiting(_)
      }
    }
  }

  claim if result is some(digest) {
    page = (old @pages)[digest.page]
    is_faithful(digest, order.repair(page.saves), page.saves, page.background)
      and page.wants_just(digest.missing)
  }

  claim if result is some(digest) { (old self).is_next(digest.page) }
  claim terminates

  (_, title) = (try @active.pop_first()).key
  @digested.push((now, title), is_earlier)
  if @overdue.swap_remove(title) is some(times) { put_back(edit @digested, title, times) }
  @pages[title].end_episode(title, now)
}

// Says why a line was refused.
export fn explain(problem: BadLine) -> Str { problem.message }
