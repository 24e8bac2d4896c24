// Folds consecutive saves by one editor into runs.

import ./feed { ByteCount, Revision, Save }

// The save `by` brought back the content of the save `back_to`.
pub data Undo { by: Revision, back_to: Revision }

// Consecutive saves by one editor, which all survived or were all undone together.
pub data Run {
  editor: Text,
  revisions: List<Revision>,  // Oldest first.
  size: ByteCount,  // The page's size after the last of them.
  size_change: Int?,  // This is none if the parent of the first isn't known.
  is_after_gap: Bool,  // An earlier save of the page is known, but the parent of the first isn't.
  undone: Undo?,
}

// Says that the revisions are all one editor's, and that each is the parent of the next.
pub spec fn is_unbroken(revisions: [Revision], editor: Str, saves: Map<Revision, Save>) -> Bool {
  revisions.size > 0 and every at, revision in revisions {
    saves.get(revision) is some(save)
      and save.editor == editor
      and (at == 0 or save.parent == revisions[at - 1])
  }
}

// Says that the run's size, its change and its gap are as `Run` describes them.
pub spec fn is_measured(run: Run, saves: Map<Revision, Save>, oldest: Revision?) -> Bool {
  first = run.revisions.first() else return false
  is_sized = saves.get(run.revisions[run.revisions.size - 1])?.size == run.size
  is_sized and match size_before_save(first, saves) {
    some(before) =>
      run.size_change is some(change) and change == run.size - before and not run.is_after_gap
    none => run.size_change is none and run.is_after_gap == (first != oldest)
  }
}

spec fn size_before_save(revision: Revision, saves: Map<Revision, Save>) -> ByteCount? {
  parent = (try saves.get(revision)).parent else return 0
  saves.get(parent)?.size
}

// Says that a save that's cut off from its parent only ever starts a run.
pub spec fn is_uncut(revisions: [Revision], cut_off: Set<Revision>) -> Bool {
  every at in 1..revisions.size { not cut_off.has(revisions[at]) }
}

// Says that no run could have been merged with the one before it.
pub spec fn are_fully_merged(
  runs: [Run],
  saves: Map<Revision, Save>,
  cut_off: Set<Revision>,
) -> Bool {
  every at in 1..runs.size { not could_merge(runs[at - 1], runs[at], saves, cut_off) }
}

spec fn could_merge(
  run: Run,
  next: Run,
  saves: Map<Revision, Save>,
  cut_off: Set<Revision>,
) -> Bool {
  run.editor == next.editor
    and run.undone == next.undone
    and next.revisions.first() is some(first)
    and saves.get(first)?.parent == run.revisions.last()
    and not cut_off.has(first)
}

// Folds some of a page's revisions, which are in order. `oldest` is the first that's known of all.
// A save in `cut_off` isn't merged with its parent.
pub fn fold(
  revisions: [Revision],
  saves: Map<Revision, Save>,
  undone: Map<Revision, Undo>,
  cut_off: Set<Revision>,
  oldest: Revision?,
) -> List<Run> {
  proved require every revision in revisions { saves.has(revision) }
  claim result.flat_map(run => run.revisions) == revisions
  claim every run in result { is_unbroken(run.revisions, run.editor, saves) }
  claim every run in result {
    every revision in run.revisions { undone.get(revision) == run.undone }
  }

  claim every run in result { is_measured(run, saves, oldest) }
  claim every run in result { is_uncut(run.revisions, cut_off) }
  claim are_fully_merged(result, saves, cut_off)

  var runs = List<Run>(), size_before: ByteCount? = none
  for at, revision in revisions {
    invariant runs.flat_map(run => run.revisions) == revisions[..at]
    invariant every run in runs { is_unbroken(run.revisions, run.editor, saves) }
    invariant every run in runs {
      every each in run.revisions { undone.get(each) == run.undone }
    }

    invariant every run in runs { is_measured(run, saves, oldest) }
    invariant every run in runs { is_uncut(run.revisions, cut_off) }
    invariant are_fully_merged(runs, saves, cut_off)
    invariant if runs.last() is some(run) {
      size_before == size_before_save(run.revisions[0], saves)
    }

    save = saves[revision]
    undo = undone.get(revision)
    if edit runs.last() is some(run)
        and run.is_continued_by(save, undo)
        and not cut_off.has(revision) {
      run.revisions.push(revision)
      run.size = save.size
      run.size_change = size_before.map(size => save.size - size)
    } else {
      size_before = if save.parent is some(parent) { saves.get(parent)?.size } else { 0 }
      runs.push(Run {
        editor: save.editor,
        revisions: [revision],
        size: save.size,
        size_change: size_before.map(size => save.size - size),
        is_after_gap: size_before is none and revision != oldest,
        undone: undo,
      })
    }
  }

  runs
}

fn Run.is_continued_by(self, save: Save, undo: Undo?) -> Bool {
  save.parent == @revisions.last() and save.editor == @editor and undo == @undone
}
