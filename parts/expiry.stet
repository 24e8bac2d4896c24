// Forgets the saves whose digests are more than `memory` old.

part of digester

spec fn Digester.is_overdue(self, title: Text, at: Moment) -> Bool {
  @overdue.get(title) is some(times) and times.has(at)
}

fn Digester.forget(edit self, now: Moment) {
  claim has_only_expired(old self, self, now)
  claim every title: Text {
    @active_at(title) is not none or @is_within_memory(title, now)
  }

  while @digested.peek() is some((at, title)) and now - at > @memory {
    decreases @digested.size

    @expire_digest(title, at, now)
    @digested.pop(is_earlier)
  }
}

fn Digester.expire_digest(edit self, title: Text, at: Moment, now: Moment) {
  claim has_only_expired(old self, self, now) and identical(@digested, old @digested)
  claim @is_overdue(title, at) or @is_within_memory(title, now)

  // The page is gone if this digest expired along with an earlier one.
  edit page = @pages.get(title) else return
  if page.active_at is not none {
    @overdue.get_or_insert(title, []).push(at)
    return
  }

  page.forget(now, @memory)
  if page.saves.is_empty() { @pages.swap_remove(title) }
}

// Says that nothing has changed, except that saves expired on pages where none is waiting.
spec fn has_only_expired(before: Digester, after: Digester, now: Moment) -> Bool {
  every title: Text {
    after.active_at(title) == before.active_at(title) and every revision: Revision {
      was = before.status(title, revision)
      status = after.status(title, revision)
      is_kept_or_expired(was, status, now, before.memory)
        and (status == was or before.active_at(title) is none)
    }
  }
}

// Lets a page's overdue digests expire at the next new save.
fn put_back(edit digested: Heap<(Moment, Text)>, title: Text, times: [Moment]) {
  proved require is_heap(digested.items(), is_earlier)

  claim is_heap(digested.items(), is_earlier)
  claim every entry in (old digested).items() { digested.items().has(entry) }
  claim every at in times { digested.items().has((at, title)) }

  for at in times { digested.push((at, title), is_earlier) }
}

fn is_earlier(a: (Moment, Text), b: (Moment, Text)) -> Bool { a.0 < b.0 }
