// Makes the digest of one episode on a page.

part faithful, harms, proofs/digest

import ./disputes { Dispute, Reversal }
import ./feed { Revision, Save }
import ./order
import ./returns { Return, Reversing }
import ./runs { Run, Undo }

pub data Digest {
  page: Text,
  runs: List<Run>,            // Oldest first. Each of the episode's revisions is in one of them.
  reversals: List<Reversal>,  // Those that the episode's saves made, oldest first.
  disputes: List<Dispute>,    // Those that the episode's reversals began or carried on.
  missing: List<Revision>,    // The revisions that were still wanted, lowest first.
}

// How many times the digest lists a revision.
pub spec fn Digest.count_of(self, revision: Revision) -> Int {
  @runs.flat_map(run => run.revisions).count_of(revision)
}

// Digests the revisions in `episode`. The page's other saves are only there to be compared with.
pub fn summarize(
  page: Str,
  saves: Map<Revision, Save>,
  episode: Set<Revision>,
  background: Set<Revision>,
  take missing: List<Revision>,
) -> Digest {
  claim result.page == page and result.missing == missing
  claim every revision: Revision {
    result.count_of(revision) == Int(saves.has(revision) and episode.has(revision))
  }

  claim is_faithful(result, order.repair(saves), saves, background)

  history = order.repair(saves)
  new_revisions = history.filter(revision => episode.has(revision))
  fingerprints = list_fingerprints(history, saves)
  undone = describe_undoings(returns.find_undoings(fingerprints), history, saves)
  reversals = describe_reversings(returns.find_reversings(fingerprints), history, saves)
  made = Digest {
    page,
    runs: runs.fold(new_revisions, history, saves, undone, background),
    reversals: reversals.filter(reversal => episode.has(reversal.revision)),
    disputes: disputes.find(reversals, episode),
    missing,
  }

  proof episode_has_true_reversals(made, reversals, episode, history, saves)
  made
}

fn list_fingerprints(history: [Revision], saves: Map<Revision, Save>) -> List<Str?> {
  proved require every revision in history { saves.has(revision) }
  claim result == fingerprints_of(history, saves)

  history.map(revision => saves[revision].fingerprint.map(text => text[..]))
}

// `returns` names saves by their positions. The functions from here on give their revisions and
// editors.
fn describe_undoings(
  undoings: [Return?],
  history: [Revision],
  saves: Map<Revision, Save>,
) -> Map<Revision, Undo> {
  proved require every revision in history { saves.has(revision) }
  proved require every revision: Revision { history.count_of(revision) <= 1 }
  proved require returns.are_undoings(undoings, fingerprints_of(history, saves))
  proved require returns.spares_newest_content(undoings, fingerprints_of(history, saves))
  claim every at, revision in history { is_fate(result.get(revision), at, history, saves) }
  claim every revision, undo in result {
    is_undone(revision, undo, history, saves)
      and not returns.is_same_content(content_of(revision, saves), newest_content(history, saves))
  }

  var undone = Map<Revision, Undo>()
  for at, undoing in undoings {
    // The saves before `at` are settled.
    invariant every done in 0..at { is_fate(undone.get(history[done]), done, history, saves) }
    invariant every later in at..history.size { not undone.has(history[later]) }

    prove every other in 0..history.size { other == at or history[other] != history[at] } by {
      if other < at and history[other] == history[at] { count_of_repeated(history, other, at) }
      if other > at and history[other] == history[at] { count_of_repeated(history, at, other) }
    }

    if undoing is some(back) {
      undone[history[at]] = Undo { by: history[back.at], back_to: history[back.to] }
    }
  }

  undone
}

fn describe_reversings(
  reversings: [Reversing],
  history: [Revision],
  saves: Map<Revision, Save>,
) -> List<Reversal> {
  proved require every revision in history { saves.has(revision) }
  proved require returns.are_reversings(reversings, fingerprints_of(history, saves))
  claim every reversal in result {
    every other in reversal.reversed { has_gone_back_past(reversal.editor, other, history, saves) }
  }

  // Finishing someone's partial revert doesn't count as reversing them.
  claim every reversal in result {
    every other in reversal.reversed {
      does_more_than_finish(reversal.revision, other, history, saves)
    }
  }

  claim result.map(reversal => reversal.revision) == reversing_saves(history, saves)
  claim every reversal in result { is_real_reversal(reversal, history, saves) }
  claim every editor: Text {
    every other: Text {
      disputes.times_reversed(editor, other, result)
        == times_reversed(editor, other, history, saves)
    }
  }

  reversals = reversings.map(reversing => describe(reversing, history, saves))
  prove every editor: Text {
    every other: Text {
      disputes.times_reversed(editor, other, reversals)
        == times_reversed(editor, other, history, saves)
    }
  } by {
    counts_agree(editor, other, reversals, history.size, history, saves)
  }

  reversals
}

fn describe(reversing: Reversing, history: [Revision], saves: Map<Revision, Save>) -> Reversal {
  proved require every revision in history { saves.has(revision) }
  proved require reversing.follows_rule(fingerprints_of(history, saves))
  claim is_reversal_at(result, reversing.back.at, history, saves)
  claim every other in result.reversed { has_gone_back_past(result.editor, other, history, saves) }
  claim every other in result.reversed {
    does_more_than_finish(result.revision, other, history, saves)
  }

  editors = reversing.reversed.map(at => saves[history[at]].editor)
  prove every other: Text {
    editors.has(other) == reverses_editor(reversing.back.at, other, history, saves)
  }

  reversed = Set.of(editors).into_list()
  prove every other: Text { reversed.count_of(other) == Int(editors.has(other)) }
  Reversal {
    revision: history[reversing.back.at],
    editor: saves[history[reversing.back.at]].editor,
    back_to: history[reversing.back.to],
    reversed,
  }
}
