// Defines the terms in which the exported calls say what they do.

part of digester

spec fn Digester.status(self, title: Text, revision: Revision) -> Status {
  if @pages.get(title) is some(page) { page.status(revision) } else { :unknown }
}

spec fn Digester.active_at(self, title: Text) -> Moment? { (try @pages.get(title)).active_at }

spec fn Digester.is_wanted(self, title: Text, revision: Revision) -> Bool {
  @pages.get(title) is some(page) and page.is_wanted(revision)
}

spec fn Digester.is_in_order(self, wanted: [Wanted]) -> Bool {
  every at in 0..wanted.size {
    every later in at + 1..wanted.size { @is_listed_before(wanted[at], wanted[later]) }
  }
}

// Says that a flush would digest `a`'s page before `b`'s, or that `a` is lower on the same page.
spec fn Digester.is_listed_before(self, a: Wanted, b: Wanted) -> Bool {
  if a.page == b.page { return a.revision < b.revision }
  @active_at(a.page) is some(a_at)
    and @active_at(b.page) is some(b_at)
    and (a_at, a.page) < (b_at, b.page)
}

spec fn Digester.is_quiet(self, title: Text, now: Moment) -> Bool {
  @active_at(title) is some(at) and now - at >= @quiet
}

// Says that no page has been quiet for longer than this one, or for as long with an earlier title.
spec fn Digester.is_next(self, title: Text) -> Bool {
  @active_at(title) is some(at) and every other: Text {
    if @active_at(other) is some(other_at) { (at, title) <= (other_at, other) }
  }
}

spec fn Digester.is_within_memory(self, title: Text, now: Moment) -> Bool {
  every revision: Revision { not is_expired(@status(title, revision), now, @memory) }
}

// Says that the caller was told what became of the line, and that if it was accepted, its revision
// is now waiting and its page is active. Nothing else has changed, except by expiring.
spec fn is_pushed(
  line: Line,
  arrival: Arrival,
  before: Digester,
  after: Digester,
  now: Moment,
) -> Bool {
  arrival == arrival_of(line.save, before.status(line.page, line.revision)) and every title: Text {
    is_new = arrival is :accepted and title == line.page
    was_active_at = before.active_at(title)
    after.active_at(title)
        == (if is_new { max(now, was_active_at else now) } else { was_active_at })
      and every revision: Revision {
        was = before.status(title, revision)
        status = after.status(title, revision)
        if arrival is not :accepted {
          status == was
        } else if is_new and revision == line.revision {
          status == :waiting(line.save)
        } else {
          is_kept_or_expired(was, status, now, before.memory)
        }
      }
  }
}

// Says that the caller was told what became of the line, and that if it was taken, its revision is
// now background. Nothing else has changed, so no digest is moved and nothing has expired.
spec fn is_supplied(line: Line, arrival: Arrival, before: Digester, after: Digester) -> Bool {
  expected: Arrival = match before.pages.get(line.page) {
    some(page) => page.arrival_of_supplied(line.revision, line.save)
    none => :unneeded
  }

  arrival == expected and every title: Text {
    after.active_at(title) == before.active_at(title) and every revision: Revision {
      is_new = arrival is :taken and title == line.page and revision == line.revision
      after.status(title, revision)
        == if is_new { :background(line.save, none) } else { before.status(title, revision) }
    }
  }
}

// Says that the digest lists each waiting revision of its page once, and no other, and that just
// those went from waiting to digested. The page's new background saves take the digest's time.
spec fn is_digested(digest: Digest, before: Digester, after: Digester, now: Moment) -> Bool {
  every revision: Revision {
    digest.count_of(revision) == Int(before.status(digest.page, revision) is :waiting(_))
      and every title: Text {
        was = before.status(title, revision)
        after.active_at(title)
            == (if title == digest.page { none } else { before.active_at(title) })
          and after.status(title, revision)
            == if title == digest.page { was.after_digest(now) } else { was }
      }
  }
}
