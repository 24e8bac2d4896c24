// Makes the digest of one episode on a page.

import ./disputes { Dispute, Reversal }
import ./feed { Revision, Save }
import ./order
import ./returns
import ./runs { Run, Undo }

pub data Digest {
  page: Text,
  runs: List<Run>,            // Oldest first. Each of the episode's revisions is in one of them.
  reversals: List<Reversal>,  // Those that the episode's saves made, oldest first.
  disputes: List<Dispute>,    // Those that the episode's reversals began or carried on.
}

// How many times the digest lists a revision.
pub spec fn Digest.count_of(self, revision: Revision) -> Int {
  @runs.flat_map(run => run.revisions).count_of(revision)
}

// Says that the saves bear out what the digest reports as merged, undone and disputed.
pub spec fn is_faithful(digest: Digest, history: [Revision], saves: Map<Revision, Save>) -> Bool {
  has_unbroken_runs = every run in digest.runs {
    runs.is_unbroken(run.revisions, run.editor, saves)
  }

  has_real_undos = every run in digest.runs {
    every revision in run.revisions {
      if run.undone is some(undo) {
        is_undone(revision, undo, history, saves)
          and content_of(revision, saves) != newest_content(history, saves)
      }
    }
  }

  has_mutual_disputes = every dispute in digest.disputes {
    dispute.first != dispute.second
      and has_undone(dispute.first, dispute.second, history, saves)
      and has_undone(dispute.second, dispute.first, history, saves)
  }

  order.is_repaired(history, saves) and has_unbroken_runs and has_real_undos and has_mutual_disputes
}

// Says that a fingerprint from before `revision` came back after it.
spec fn is_undone(
  revision: Revision,
  undo: Undo,
  history: [Revision],
  saves: Map<Revision, Save>,
) -> Bool {
  content_of(undo.back_to, saves) is not none
    and content_of(undo.back_to, saves) == content_of(undo.by, saves)
    and any at, each in history {
      each == revision and history[..at].has(undo.back_to) and history[at + 1..].has(undo.by)
    }
}

// Says that a save by `editor` brought back a fingerprint from before a save by `other`.
spec fn has_undone(
  editor: Text,
  other: Text,
  history: [Revision],
  saves: Map<Revision, Save>,
) -> Bool {
  any to in 0..history.size {
    any undone in to + 1..history.size {
      any at in undone + 1..history.size {
        content_of(history[to], saves) == content_of(history[at], saves)
          and saves.get(history[at])?.editor == editor
          and saves.get(history[undone])?.editor == other
      }
    }
  }
}

spec fn content_of(revision: Revision, saves: Map<Revision, Save>) -> Text? {
  saves.get(revision)?.fingerprint
}

spec fn newest_content(history: [Revision], saves: Map<Revision, Save>) -> Text? {
  content_of(try history.last(), saves)
}

// Digests the revisions in `episode`. The page's other saves are only there to be compared with.
pub fn summarize(page: Str, saves: Map<Revision, Save>, episode: Set<Revision>) -> Digest {
  claim result.page == page
  claim every revision: Revision {
    result.count_of(revision) == Int(saves.has(revision) and episode.has(revision))
  }

  claim is_faithful(result, order.repair(saves), saves)

  history = order.repair(saves)
  new_revisions = history.filter(revision => episode.has(revision))
  undone = find_undone(history, saves)
  reversals = find_reversals(history, saves)
  Digest {
    page,
    runs: runs.fold(new_revisions, saves, undone, history.first()),
    reversals: reversals.filter(reversal => episode.has(reversal.revision)),
    disputes: disputes.find(reversals, episode),
  }
}

fn find_undone(history: [Revision], saves: Map<Revision, Save>) -> Map<Revision, Undo> {
  proved require every revision in history { saves.has(revision) }
  claim every revision, undo in result {
    is_undone(revision, undo, history, saves)
      and content_of(revision, saves) != newest_content(history, saves)
  }

  fingerprints = history.map(revision => saves[revision].fingerprint[..])
  var undone = Map<Revision, Undo>()
  for at, undoing in returns.find_undoings(fingerprints) {
    if undoing is some(back) {
      undone[history[at]] = Undo { by: history[back.at], back_to: history[back.to] }
    }
  }

  undone
}

fn find_reversals(history: [Revision], saves: Map<Revision, Save>) -> List<Reversal> {
  proved require every revision in history { saves.has(revision) }
  claim every reversal in result {
    every other in reversal.reversed { has_undone(reversal.editor, other, history, saves) }
  }

  fingerprints = history.map(revision => saves[revision].fingerprint[..])
  returns.find_removals(fingerprints).map(removal => Reversal {
    revision: history[removal.back.at],
    editor: saves[history[removal.back.at]].editor,
    back_to: history[removal.back.to],
    reversed: Set.of(removal.removed.map(at => saves[history[at]].editor)).into_list(),
  })
}
