// Condenses an encyclopedia's edit feed into a digest for each episode on a page.

import sorted { SortedMap }
import ./core/digest { Digest }
import ./core/feed { BadLine, Line, Revision }
import ./core/page { Arrival, Page, Status }

pub type Period = Duration where it >= 0s

pub type Digester {
  quiet: Period,
  pages: Map<Text, Page>,
  active: SortedMap<(Moment, Text), ()>,  // The pages with saves waiting, longest quiet first.
}
  claim @active.is_valid()
  claim every title, page in @pages {
    if page.active_at is some(at) { @active.has((at, title)) }
  }
  claim every entry in @active.entries() { @active_at(entry.key.1) == entry.key.0 }

spec fn Digester.status(self, title: Text, revision: Revision) -> Status {
  if @pages.get(title) is some(page) { page.status(revision) } else { :unknown }
}

spec fn Digester.active_at(self, title: Text) -> Moment? { (try @pages.get(title)).active_at }

spec fn Digester.is_quiet(self, title: Text, now: Moment) -> Bool {
  @active_at(title) is some(at) and now - at >= @quiet
}

// Says that the digest lists each waiting revision of its page once, and no other, and that just
// those went from waiting to digested.
spec fn is_digested(digest: Digest, before: Digester, after: Digester, now: Moment) -> Bool {
  every revision: Revision {
    digest.count_of(revision) == Int(before.status(digest.page, revision) is :waiting)
      and every title: Text {
        was = before.status(title, revision)
        after.status(title, revision)
          == if title == digest.page and was is :waiting { :digested(now) } else { was }
      }
  }
}

// A page is quiet once no new save has arrived for `quiet`.
export fn Digester.new(quiet: Period) -> Digester {
  claim result.quiet == quiet and result.pages.is_empty()

  Digester { quiet, pages: Map(), active: SortedMap.new() }
}

// Takes one line of the feed. A line that's refused or replayed changes nothing.
export fn Digester.push(edit self, line: [u8], now: Moment) -> Arrival fails BadLine {
  @add(feed.parse(line), now)
}

fn Digester.add(edit self, take line: Line, now: Moment) -> Arrival {
  claim (result is :accepted) == ((old self).status(line.page, line.revision) is :unknown)
  claim every title: Text {
    every revision: Revision {
      is_new = result is :accepted and title == line.page and revision == line.revision
      @status(title, revision) == if is_new { :waiting } else { (old self).status(title, revision) }
    }
  }

  claim every title: Text {
    is_new = result is :accepted and title == line.page
    @active_at(title) == if is_new { now } else { (old self).active_at(title) }
  }

  Line { page: title, revision, save } = take line
  edit page = @pages.get_or_insert(title, Page.new())
  was_active_at = page.active_at
  arrival = page.add(revision, save, now)
  if arrival is :accepted {
    if was_active_at is some(at) { _ = @active.remove((at, title)) }
    _ = @active.put((now, title), ())
  }

  arrival
}

// Digests the page that has been quiet for longest, or returns none if no page is quiet.
export fn Digester.next_quiet(edit self, now: Moment) -> Digest? {
  claim match result {
    some(digest) =>
      (old self).is_quiet(digest.page, now) and is_digested(digest, old self, self, now)
    none => identical(self, old self) and every title: Text { not @is_quiet(title, now) }
  }

  (active_at, _) = (try @active.first()).key
  if now - active_at < @quiet { return none }
  @next_waiting(now)
}

// Digests a page without waiting for it to go quiet, or returns none if no save is waiting.
export fn Digester.next_waiting(edit self, now: Moment) -> Digest? {
  claim match result {
    some(digest) => is_digested(digest, old self, self, now)
    none => every title: Text {
      every revision: Revision {
        @status(title, revision) == (old self).status(title, revision)
          and @status(title, revision) is not :waiting
      }
    }
  }

  (_, title) = (try @active.pop_first()).key
  @pages[title].end_episode(title, now)
}
