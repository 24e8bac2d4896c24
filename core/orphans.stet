// Files saves whose parents are unknown under those parents, which are kept in order.

import sorted { SortedMap }
import ./feed { Revision }

pub type Orphans { children: SortedMap<Revision, Set<Revision>> }
  claim @children.is_valid()
  claim every parent: Revision {
    if @children.get(parent) is some(children) { not children.is_empty() }
  }

pub spec fn Orphans.has(self, parent: Revision, child: Revision) -> Bool {
  @children.get(parent) is some(children) and children.has(child)
}

pub fn Orphans.new() -> Orphans { Orphans { children: SortedMap.new() } }

pub fn Orphans.has_parent(self, parent: Revision) -> Bool {
  claim result == any child: Revision { @has(parent, child) }

  @children.has(parent)
}

pub fn Orphans.parents_above(self, revision: Revision) -> List<Revision> {
  claim every parent: Revision {
    result.has(parent) == (parent > revision and @has_parent(parent))
  }

  @children.iter().greater_than(revision).map((parent, _) => parent)
}

pub fn Orphans.add(edit self, parent: Revision, child: Revision) {
  claim every a: Revision {
    every b: Revision {
      @has(a, b) == ((old self).has(a, b) or (a == parent and b == child))
    }
  }

  @children.get_or_insert(parent, Set()).add(child)
}

pub fn Orphans.remove(edit self, parent: Revision, child: Revision) {
  claim every a: Revision {
    every b: Revision {
      @has(a, b) == ((old self).has(a, b) and not (a == parent and b == child))
    }
  }

  edit children = @children.get(parent) else return
  children.swap_remove(child)
  if children.is_empty() { _ = @children.remove(parent) }
}

pub fn Orphans.remove_children_of(edit self, parent: Revision) {
  claim every a: Revision {
    every b: Revision { @has(a, b) == ((old self).has(a, b) and a != parent) }
  }

  _ = @children.remove(parent)
}
