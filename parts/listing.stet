// Lists the wanted revisions, page by page.

part of digester

// Which of the pages with saves waiting a list covers.
type Scope = all | quiet_at(Moment)

spec fn Digester.is_in_scope(self, title: Text, scope: Scope) -> Bool {
  match scope {
    :all => true
    :quiet_at(now) => @is_quiet(title, now)
  }
}

fn Digester.wanted_in_scope(self, scope: Scope) -> List<Wanted> {
  claim every each: Wanted {
    result.has(each) == (@is_in_scope(each.page, scope) and @is_wanted(each.page, each.revision))
  }

  claim @is_in_order(result)

  spec queue = @active.entries().map(entry => entry.key)
  prove every later in 0..queue.size {
    every at in 0..later { queue[at] < queue[later] }
  } by {
    @active.is_ascending_when_valid()
  }

  prove every key in queue { @active_at(key.1) == key.0 }
  prove every each: Wanted {
    if @is_wanted(each.page, each.revision) {
      any key in queue { key.1 == each.page }
    }
  }

  spec var done = 0
  var wanted = List<Wanted>()
  for entry in @active.iter() {
    invariant 0 <= done <= queue.size and identical(_rest.entries(), @active.entries()[done..])
    invariant every at in 0..done { @is_in_scope(queue[at].1, scope) }
    invariant every each: Wanted {
      is_done = any at in 0..done { queue[at].1 == each.page }
      wanted.has(each) == (is_done and @is_wanted(each.page, each.revision))
    }

    invariant @is_in_order(wanted)

    // The quiet pages come first, so the others are never gone over.
    (active_at, title) = entry.key
    prove entry.key == queue[done]
    if scope is :quiet_at(now) and now - active_at < @quiet { break }
    more = @wanted_on_page(title)
    prove every each in wanted {
      every next in more { @is_listed_before(each, next) }
    }

    wanted.append(more)
    spec done += 1
  }

  wanted
}

fn Digester.wanted_on_page(self, title: Text) -> List<Wanted> {
  proved require @pages.has(title)

  claim every each: Wanted {
    result.has(each) == (each.page == title and @is_wanted(title, each.revision))
  }

  claim @is_in_order(result)

  @pages[title].list_wanted().map(revision => Wanted { page: title, revision })
}
