// Makes the digest of one episode on a page.

part faithful, proofs/digest

import ./disputes { Dispute, Reversal }
import ./feed { Revision, Save }
import ./order
import ./returns { Removal }
import ./runs { Run, Undo }

pub data Digest {
  page: Text,
  runs: List<Run>,            // Oldest first. Each of the episode's revisions is in one of them.
  reversals: List<Reversal>,  // Those that the episode's saves made, oldest first.
  disputes: List<Dispute>,    // Those that the episode's reversals began or carried on.
  missing: List<Revision>,    // The revisions that were still wanted, lowest first.
}

// How many times the digest lists a revision.
pub spec fn Digest.count_of(self, revision: Revision) -> Int {
  @runs.flat_map(run => run.revisions).count_of(revision)
}

// Digests the revisions in `episode`. The page's other saves are only there to be compared with.
pub fn summarize(
  page: Str,
  saves: Map<Revision, Save>,
  episode: Set<Revision>,
  background: Set<Revision>,
  take missing: List<Revision>,
) -> Digest {
  claim result.page == page and result.missing == missing
  claim every revision: Revision {
    result.count_of(revision) == Int(saves.has(revision) and episode.has(revision))
  }

  claim is_faithful(result, order.repair(saves), saves, background)

  history = order.repair(saves)
  new_revisions = history.filter(revision => episode.has(revision))
  undone = find_undone(history, saves)
  reversals = find_reversals(history, saves)
  made = Digest {
    page,
    runs: runs.fold(new_revisions, history, saves, undone, background),
    reversals: reversals.filter(reversal => episode.has(reversal.revision)),
    disputes: disputes.find(reversals, episode),
    missing,
  }

  prove every revision in history { (made.count_of(revision) > 0) == episode.has(revision) }
  prove made.reversals.map(reversal => reversal.revision)
    == reversing_saves(history, saves).filter(revision => episode.has(revision))
  prove every revision in reversing_saves(history, saves) { history.has(revision) }
  prove has_true_reversals(made, history, saves)
  made
}

fn find_undone(history: [Revision], saves: Map<Revision, Save>) -> Map<Revision, Undo> {
  proved require every revision in history { saves.has(revision) }
  proved require every revision: Revision { history.count_of(revision) <= 1 }
  claim every at, revision in history { is_fate(result.get(revision), at, history, saves) }
  claim every revision, undo in result {
    is_undone(revision, undo, history, saves)
      and not returns.is_same_content(content_of(revision, saves), newest_content(history, saves))
  }

  fingerprints = history.map(revision => saves[revision].fingerprint.map(text => text[..]))
  prove fingerprints == fingerprints_of(history, saves)
  var undone = Map<Revision, Undo>()
  for at, undoing in returns.find_undoings(fingerprints) {
    // The saves before `at` are settled.
    invariant every done in 0..at { is_fate(undone.get(history[done]), done, history, saves) }
    invariant every later in at..history.size { not undone.has(history[later]) }

    prove every other in 0..history.size { other == at or history[other] != history[at] } by {
      if other < at and history[other] == history[at] { count_of_repeated(history, other, at) }
      if other > at and history[other] == history[at] { count_of_repeated(history, at, other) }
    }

    if undoing is some(back) {
      undone[history[at]] = Undo { by: history[back.at], back_to: history[back.to] }
    }
  }

  undone
}

fn find_reversals(history: [Revision], saves: Map<Revision, Save>) -> List<Reversal> {
  proved require every revision in history { saves.has(revision) }
  claim every reversal in result {
    every other in reversal.reversed { has_undone(reversal.editor, other, history, saves) }
  }

  // Finishing someone's partial revert doesn't count as reversing them.
  claim every reversal in result {
    every other in reversal.reversed { opposes(reversal.revision, other, history, saves) }
  }

  claim result.map(reversal => reversal.revision) == reversing_saves(history, saves)
  claim every reversal in result { is_real_reversal(reversal, history, saves) }
  claim every editor: Text {
    every other: Text {
      disputes.times_reversed(editor, other, result)
        == times_reversed(editor, other, history, saves)
    }
  }

  fingerprints = history.map(revision => saves[revision].fingerprint.map(text => text[..]))
  prove fingerprints == fingerprints_of(history, saves)
  reversals = returns.find_removals(fingerprints)
    .map(removal => describe(removal, fingerprints, history, saves))
  prove every editor: Text {
    every other: Text {
      disputes.times_reversed(editor, other, reversals)
        == times_reversed(editor, other, history, saves)
    }
  } by {
    counts_agree(editor, other, reversals, history.size, history, saves)
  }

  reversals
}

fn describe(
  removal: Removal,
  fingerprints: [Str?],
  history: [Revision],
  saves: Map<Revision, Save>,
) -> Reversal {
  proved require every revision in history { saves.has(revision) }
  proved require fingerprints == fingerprints_of(history, saves)
  proved require returns.is_real(removal, fingerprints) and returns.is_whole(removal, fingerprints)
  proved require returns.is_ascending(removal.removed)
  claim is_reversal_at(result, removal.back.at, history, saves)
  claim every other in result.reversed { has_undone(result.editor, other, history, saves) }
  claim every other in result.reversed { opposes(result.revision, other, history, saves) }

  editors = returns.find_reversed(removal, fingerprints).map(at => saves[history[at]].editor)
  prove every other: Text {
    editors.has(other) == reverses(removal.back.at, other, history, saves)
  }

  reversed = Set.of(editors).into_list()
  prove every other: Text { reversed.count_of(other) == Int(editors.has(other)) }
  Reversal {
    revision: history[removal.back.at],
    editor: saves[history[removal.back.at]].editor,
    back_to: history[removal.back.to],
    reversed,
  }
}
