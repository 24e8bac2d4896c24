// Folds consecutive saves by one editor into runs.

import ./feed { ByteCount, Revision, Save }

// The save `by` brought back the content of the save `back_to`.
pub data Undo { by: Revision, back_to: Revision }

// Consecutive saves by one editor, which all survived or were all undone together.
pub data Run {
  editor: Text,
  revisions: List<Revision>,  // Oldest first.
  size: ByteCount,  // The page's size after the last of them.
  size_change: Int?,  // This is none if the parent of the first isn't known.
  is_after_gap: Bool,  // An earlier save of the page is known, but the parent of the first isn't.
  undone: Undo?,
}

// Says that the revisions are all one editor's, and that each is the parent of the next.
pub spec fn is_unbroken(revisions: [Revision], editor: Str, saves: Map<Revision, Save>) -> Bool {
  revisions.size > 0 and every at, revision in revisions {
    saves.get(revision) is some(save)
      and save.editor == editor
      and (at == 0 or save.parent == revisions[at - 1])
  }
}

// Says that the run's size, its change and its gap are as `Run` describes them.
pub spec fn is_measured(run: Run, saves: Map<Revision, Save>, oldest: Revision?) -> Bool {
  first = run.revisions.first() else return false
  is_sized = saves.get(run.revisions[run.revisions.size - 1])?.size == run.size
  is_sized and match size_before_save(first, saves) {
    some(before) =>
      run.size_change is some(change) and change == run.size - before and not run.is_after_gap
    none => run.size_change is none and run.is_after_gap == (first != oldest)
  }
}

spec fn size_before_save(revision: Revision, saves: Map<Revision, Save>) -> ByteCount? {
  parent = (try saves.get(revision)).parent else return 0
  saves.get(parent)?.size
}

// Says that a background save comes between the revision's parent and the revision.
spec fn is_cut_off(
  revision: Revision,
  history: [Revision],
  saves: Map<Revision, Save>,
  background: Set<Revision>,
) -> Bool {
  opaque

  any at, each in history {
    each == revision and is_cut_off_at(at, history, saves, background)
  }
}

spec fn is_cut_off_at(
  at: Int,
  history: [Revision],
  saves: Map<Revision, Save>,
  background: Set<Revision>,
) -> Bool {
  history.get(at) is some(revision)
    and saves.get(revision)?.parent is some(parent)
    and precedes_background(parent, at, history, background)
}

// Says that a background save comes after the revision, and before the position `end`.
spec fn precedes_background(
  revision: Revision,
  end: Int,
  history: [Revision],
  background: Set<Revision>,
) -> Bool {
  any at, each in history {
    at < end and background.has(each) and history[..at].has(revision)
  }
}

// Says that a save that's cut off from its parent only ever starts a run.
pub spec fn is_uncut(
  revisions: [Revision],
  history: [Revision],
  saves: Map<Revision, Save>,
  background: Set<Revision>,
) -> Bool {
  every at in 1..revisions.size { not is_cut_off(revisions[at], history, saves, background) }
}

// Says that no run could have been merged with the one before it.
pub spec fn are_fully_merged(
  runs: [Run],
  history: [Revision],
  saves: Map<Revision, Save>,
  background: Set<Revision>,
) -> Bool {
  every at in 1..runs.size {
    not could_merge(runs[at - 1], runs[at], history, saves, background)
  }
}

spec fn could_merge(
  run: Run,
  next: Run,
  history: [Revision],
  saves: Map<Revision, Save>,
  background: Set<Revision>,
) -> Bool {
  run.editor == next.editor
    and run.undone == next.undone
    and next.revisions.first() is some(first)
    and saves.get(first)?.parent == run.revisions.last()
    and not is_cut_off(first, history, saves, background)
}

// Folds some of a page's revisions, which are in order. `history` is all that are known.
pub fn fold(
  revisions: [Revision],
  history: [Revision],
  saves: Map<Revision, Save>,
  undone: Map<Revision, Undo>,
  background: Set<Revision>,
) -> List<Run> {
  proved require every revision in revisions { saves.has(revision) }
  proved require every revision in history { saves.has(revision) }
  claim result.flat_map(run => run.revisions) == revisions
  claim every run in result { is_unbroken(run.revisions, run.editor, saves) }
  claim every run in result {
    every revision in run.revisions { undone.get(revision) == run.undone }
  }

  claim every run in result { is_measured(run, saves, history.first()) }
  claim every run in result { is_uncut(run.revisions, history, saves, background) }
  claim are_fully_merged(result, history, saves, background)

  cut_off = find_cut_off(history, saves, background)
  var runs = List<Run>(), size_before: ByteCount? = none
  for at, revision in revisions {
    invariant runs.flat_map(run => run.revisions) == revisions[..at]
    invariant every run in runs { is_unbroken(run.revisions, run.editor, saves) }
    invariant every run in runs {
      every each in run.revisions { undone.get(each) == run.undone }
    }

    invariant every run in runs { is_measured(run, saves, history.first()) }
    invariant every run in runs { is_uncut(run.revisions, history, saves, background) }
    invariant are_fully_merged(runs, history, saves, background)
    invariant if runs.last() is some(run) {
      size_before == size_before_save(run.revisions[0], saves)
    }

    save = saves[revision]
    undo = undone.get(revision)
    if edit runs.last() is some(run)
        and run.is_continued_by(save, undo)
        and not cut_off.has(revision) {
      run.revisions.push(revision)
      run.size = save.size
      run.size_change = size_before.map(size => save.size - size)
    } else {
      size_before = if save.parent is some(parent) { saves.get(parent)?.size } else { 0 }
      runs.push(Run {
        editor: save.editor,
        revisions: [revision],
        size: save.size,
        size_change: size_before.map(size => save.size - size),
        is_after_gap: size_before is none and revision != history.first(),
        undone: undo,
      })
    }
  }

  runs
}

fn Run.is_continued_by(self, save: Save, undo: Undo?) -> Bool {
  save.parent == @revisions.last() and save.editor == @editor and undo == @undone
}

// The saves that have a background one between their parent and them, as happens at a fork.
fn find_cut_off(
  history: [Revision],
  saves: Map<Revision, Save>,
  background: Set<Revision>,
) -> Set<Revision> {
  proved require every revision in history { saves.has(revision) }
  claim every revision: Revision {
    result.has(revision) == is_cut_off(revision, history, saves, background)
  }

  if background.is_empty() { return Set() }

  var cut_off = Set<Revision>(), behind = Set<Revision>(), latest = 0
  for at, revision in history {
    // `behind` has the saves before the latest background one, which is at `latest`.
    invariant every each: Revision { behind.has(each) == history[..latest].has(each) }
    invariant latest == 0 or (latest < at and background.has(history[latest]))

    // No background save has come since.
    invariant every later in latest + 1..at { not background.has(history[later]) }
    invariant every each: Revision {
      cut_off.has(each) == any done in 0..at {
        history[done] == each and is_cut_off_at(done, history, saves, background)
      }
    }

    // A save that's before any background one so far is also before the latest.
    prove every each: Revision {
      behind.has(each) == precedes_background(each, at, history, background)
    }

    if saves[revision].parent is some(parent) and behind.has(parent) { cut_off.add(revision) }
    if background.has(revision) {
      behind.extend(history[latest..at])
      latest = at
    }
  }

  cut_off
}
