// Defines the terms for claiming that nobody is wrongly named in a reversal or a dispute.
//
// These aren't the rule, which is `reverses` in reversals.stet. They only follow from it, and are
// written without it, so that a mistake in the rule can't hide in them too.

part of digest

// Says that the save `revision` removed a change by `other`, besides any partial revert of theirs
// that it finished.
spec fn does_more_than_finish(
  revision: Revision,
  other: Text,
  history: [Revision],
  saves: Map<Revision, Save>,
) -> Bool {
  fingerprints = fingerprints_of(history, saves)
  any at in 0..history.size {
    history[at] == revision and any removed in 0..at {
      editor_at(removed, history, saves) == other
        and returns.removes(fingerprints, at, removed)
        and not returns.finishes_partial_revert(fingerprints, at, removed)
    }
  }
}

// Says that a save by `editor` brought back a fingerprint from before a save by `other`.
spec fn has_gone_back_past(
  editor: Text,
  other: Text,
  history: [Revision],
  saves: Map<Revision, Save>,
) -> Bool {
  any to in 0..history.size {
    any undone in to + 1..history.size {
      any at in undone + 1..history.size {
        returns.is_same_content(content_of(history[to], saves), content_of(history[at], saves))
          and saves.get(history[at])?.editor == editor
          and saves.get(history[undone])?.editor == other
      }
    }
  }
}
