// Makes the digest of one episode on a page.

import ./feed { Revision, Save }
import ./order
import ./returns
import ./runs { Run, Undo }

pub data Digest {
  page: Text,
  runs: List<Run>,  // Oldest first. Each of the episode's revisions is in one of them.
}

// How many times the digest lists a revision.
pub spec fn Digest.count_of(self, revision: Revision) -> Int {
  @runs.flat_map(run => run.revisions).count_of(revision)
}

// Says that a fingerprint from before `revision` came back after it.
pub spec fn is_undone(
  revision: Revision,
  undo: Undo,
  history: [Revision],
  saves: Map<Revision, Save>,
) -> Bool {
  content_of(undo.back_to, saves) is not none
    and content_of(undo.back_to, saves) == content_of(undo.by, saves)
    and any at, each in history {
      each == revision and history[..at].has(undo.back_to) and history[at + 1..].has(undo.by)
    }
}

pub spec fn content_of(revision: Revision, saves: Map<Revision, Save>) -> Text? {
  saves.get(revision)?.fingerprint
}

pub spec fn newest_content(history: [Revision], saves: Map<Revision, Save>) -> Text? {
  content_of(try history.last(), saves)
}

// Digests the revisions in `episode`. The page's other saves are only there to be compared with.
pub fn summarize(page: Str, saves: Map<Revision, Save>, episode: Set<Revision>) -> Digest {
  claim result.page == page
  claim every revision: Revision {
    result.count_of(revision) == Int(saves.has(revision) and episode.has(revision))
  }

  claim every run in result.runs { runs.is_unbroken(run.revisions, run.editor, saves) }
  claim every run in result.runs {
    every revision in run.revisions {
      if run.undone is some(undo) {
        is_undone(revision, undo, order.repair(saves), saves)
          and content_of(revision, saves) != newest_content(order.repair(saves), saves)
      }
    }
  }

  history = order.repair(saves)
  new_revisions = history.filter(revision => episode.has(revision))
  undone = find_undone(history, saves)
  Digest { page, runs: runs.fold(new_revisions, saves, undone, history.first()) }
}

fn find_undone(history: [Revision], saves: Map<Revision, Save>) -> Map<Revision, Undo> {
  proved require every revision in history { saves.has(revision) }
  claim every revision, undo in result {
    is_undone(revision, undo, history, saves)
      and content_of(revision, saves) != newest_content(history, saves)
  }

  fingerprints = history.map(revision => saves[revision].fingerprint[..])
  var undone = Map<Revision, Undo>()
  for at, undoing in returns.find_undoings(fingerprints) {
    if undoing is some(back) {
      undone[history[at]] = Undo { by: history[back.at], back_to: history[back.to] }
    }
  }

  undone
}
