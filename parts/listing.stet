// Lists the wanted revisions, page by page.

part of digester

fn Digester.wanted_among(self, queue: [(Moment, Text)]) -> List<Wanted> {
  proved require every key in queue { @active_at(key.1) == key.0 }
  proved require every later in 0..queue.size {
    every at in 0..later { queue[at] < queue[later] }
  }

  claim every each: Wanted {
    is_queued = any key in queue { key.1 == each.page }
    result.has(each) == (is_queued and @is_wanted(each.page, each.revision))
  }

  claim @is_in_order(result)

  var wanted = List<Wanted>()
  for at, (_, title) in queue {
    invariant every each: Wanted {
      is_done = any done in 0..at { queue[done].1 == each.page }
      wanted.has(each) == (is_done and @is_wanted(each.page, each.revision))
    }

    invariant @is_in_order(wanted)

    more = @wanted_on(title)
    prove every each in wanted {
      every next in more { @is_listed_before(each, next) }
    }

    wanted.append(more)
  }

  wanted
}

fn Digester.wanted_on(self, title: Text) -> List<Wanted> {
  proved require @pages.has(title)

  claim every each: Wanted {
    result.has(each) == (each.page == title and @is_wanted(title, each.revision))
  }

  claim @is_in_order(result)

  @pages[title].list_wanted().map(revision => Wanted { page: title, revision })
}
