// Says what a digest has to report, given its page's saves and their order, which is the `history`.

part of digest

// Says that the digest reports all that was merged, undone, reversed and disputed, and nothing
// else.
pub spec fn is_faithful(
  digest: Digest,
  history: [Revision],
  saves: Map<Revision, Save>,
  background: Set<Revision>,
) -> Bool {
  order.is_repaired(history, saves)
    and has_true_runs(digest, history, saves)
    and has_true_splits(digest, history, saves, background)
    and has_true_undos(digest, history, saves)
    and has_true_reversals(digest, history, saves)
    and has_true_disputes(digest, history, saves)
}

spec fn has_true_runs(digest: Digest, history: [Revision], saves: Map<Revision, Save>) -> Bool {
  is_in_order = digest.runs.flat_map(run => run.revisions)
    == history.filter(revision => digest.count_of(revision) > 0)
  has_unbroken_runs = every run in digest.runs {
    runs.is_unbroken(run.revisions, run.editor, saves)
  }

  has_true_sizes = every run in digest.runs { runs.is_measured(run, saves, history.first()) }
  is_in_order and has_unbroken_runs and has_true_sizes
}

spec fn has_true_splits(
  digest: Digest,
  history: [Revision],
  saves: Map<Revision, Save>,
  background: Set<Revision>,
) -> Bool {
  runs.are_fully_merged(digest.runs, history, saves, background)
    and every run in digest.runs { runs.is_uncut(run.revisions, history, saves, background) }
}

spec fn has_true_undos(digest: Digest, history: [Revision], saves: Map<Revision, Save>) -> Bool {
  has_real_undos = every run in digest.runs {
    every revision in run.revisions {
      if run.undone is some(undo) {
        is_undone(revision, undo, history, saves)
          and not returns.is_same_content(
            content_of(revision, saves),
            newest_content(history, saves),
          )
      }
    }
  }

  has_every_undo = every run in digest.runs {
    every at, revision in history {
      if run.revisions.has(revision) { is_fate(run.undone, at, history, saves) }
    }
  }

  has_real_undos and has_every_undo
}

spec fn has_true_reversals(
  digest: Digest,
  history: [Revision],
  saves: Map<Revision, Save>,
) -> Bool {
  has_every_reversal = digest.reversals.map(reversal => reversal.revision)
    == reversing_saves(history, saves).filter(revision => digest.count_of(revision) > 0)
  has_real_reversals = every reversal in digest.reversals {
    is_real_reversal(reversal, history, saves)
  }

  has_every_reversal and has_real_reversals
}

spec fn has_true_disputes(digest: Digest, history: [Revision], saves: Map<Revision, Save>) -> Bool {
  has_mutual_disputes = every dispute in digest.disputes {
    dispute.first != dispute.second
      and has_gone_back_past(dispute.first, dispute.second, history, saves)
      and has_gone_back_past(dispute.second, dispute.first, history, saves)
  }

  has_every_dispute = every first: Text {
    every second: Text {
      is_new = disputes.has_reversed(first, second, digest.reversals)
        or disputes.has_reversed(second, first, digest.reversals)
      is_due = disputes.is_dispute(
        times_reversed(first, second, history, saves),
        times_reversed(second, first, history, saves),
      )
      disputes.times_listed(first, second, digest.disputes)
        == Int(first < second and is_new and is_due)
    }
  }

  has_true_counts = every dispute in digest.disputes {
    dispute.reversals >= 3
      and dispute.reversals
        == times_reversed(dispute.first, dispute.second, history, saves)
          + times_reversed(dispute.second, dispute.first, history, saves)
  }

  has_mutual_disputes and has_every_dispute and has_true_counts
}

// Says that `undone` is none if the save at `at` survives, and otherwise names what undid it.
spec fn is_fate(undone: Undo?, at: Int, history: [Revision], saves: Map<Revision, Save>) -> Bool {
  fingerprints = fingerprints_of(history, saves)
  undo = undone else return returns.survives(fingerprints, at)
  any to in 0..history.size {
    any by in 0..history.size {
      undo.back_to == history[to]
        and undo.by == history[by]
        and returns.is_undoing(fingerprints, to, at, by)
    }
  }
}

// Says that a fingerprint from before `revision` came back after it.
spec fn is_undone(
  revision: Revision,
  undo: Undo,
  history: [Revision],
  saves: Map<Revision, Save>,
) -> Bool {
  content_of(undo.back_to, saves) is not none
    and content_of(undo.back_to, saves) == content_of(undo.by, saves)
    and any at, each in history {
      each == revision and history[..at].has(undo.back_to) and history[at + 1..].has(undo.by)
    }
}

// The saves that changed the page back to earlier content, oldest first.
spec fn reversing_saves(history: [Revision], saves: Map<Revision, Save>) -> [Revision] {
  range_list(0, history.size)
    .filter(at => returns.is_reversal(fingerprints_of(history, saves), at))
    .map(at => history[at])
}

spec fn is_real_reversal(
  reversal: Reversal,
  history: [Revision],
  saves: Map<Revision, Save>,
) -> Bool {
  any at in 0..history.size { is_reversal_at(reversal, at, history, saves) }
}

// Says that the reversal is the save at `at`, that it went back to the latest save with the same
// fingerprint, and that it names each editor whom it reversed, once.
spec fn is_reversal_at(
  reversal: Reversal,
  at: Int,
  history: [Revision],
  saves: Map<Revision, Save>,
) -> Bool {
  history.get(at) == reversal.revision
    and editor_at(at, history, saves) == reversal.editor
    and (any to in 0..at {
      history.get(to) == reversal.back_to
        and returns.is_latest_match(fingerprints_of(history, saves), to, at)
    })
    and every other: Text {
      reversal.reversed.count_of(other) == Int(reverses_editor(at, other, history, saves))
    }
}

// How many saves by `editor` reversed `other`.
spec fn times_reversed(
  editor: Text,
  other: Text,
  history: [Revision],
  saves: Map<Revision, Save>,
) -> Int {
  range_list(0, history.size).count(
    at => editor_at(at, history, saves) == editor and reverses_editor(at, other, history, saves)
  )
}

// Says that the save at `at` reversed one by `other`, by the rule in reversals.stet.
spec fn reverses_editor(
  at: Int,
  other: Text,
  history: [Revision],
  saves: Map<Revision, Save>,
) -> Bool {
  any removed in 0..at {
    returns.reverses(fingerprints_of(history, saves), at, removed)
      and editor_at(removed, history, saves) == other
  }
}

spec fn editor_at(at: Int, history: [Revision], saves: Map<Revision, Save>) -> Text? {
  saves.get(try history.get(at))?.editor
}

spec fn content_of(revision: Revision, saves: Map<Revision, Save>) -> Text? {
  saves.get(revision)?.fingerprint
}

spec fn newest_content(history: [Revision], saves: Map<Revision, Save>) -> Text? {
  content_of(try history.last(), saves)
}

spec fn fingerprints_of(history: [Revision], saves: Map<Revision, Save>) -> [Str?] {
  history.map(revision => content_of(revision, saves))
}
