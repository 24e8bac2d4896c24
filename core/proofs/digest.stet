// The lemmas that the claims about a digest need.

part of digest

// Keeping the page's reversals that were made in the episode leaves those that its digest needs.
proof fn episode_has_true_reversals(
  digest: Digest,
  reversals: [Reversal],
  episode: Set<Revision>,
  history: [Revision],
  saves: Map<Revision, Save>,
) {
  require reversals.map(reversal => reversal.revision) == reversing_saves(history, saves)
  require every reversal in reversals { is_real_reversal(reversal, history, saves) }
  require digest.reversals == reversals.filter(reversal => episode.has(reversal.revision))
  require every revision in history { (digest.count_of(revision) > 0) == episode.has(revision) }

  claim has_true_reversals(digest, history, saves)

  prove digest.reversals.map(reversal => reversal.revision)
    == reversing_saves(history, saves).filter(revision => episode.has(revision))
  prove every revision in reversing_saves(history, saves) { history.has(revision) }
}

// Counting the reversals that the first `size` saves made is the same as counting those saves.
proof fn counts_agree(
  editor: Text,
  other: Text,
  reversals: [Reversal],
  size: Int,
  history: [Revision],
  saves: Map<Revision, Save>,
) {
  require 0 <= size <= history.size
  require are_at(
    reversals,
    range_list(0, size).filter(at => returns.is_reversal(fingerprints_of(history, saves), at)),
    history,
    saves,
  )

  claim disputes.times_reversed(editor, other, reversals) == range_list(0, size).count(
    at => editor_at(at, history, saves) == editor and reverses_editor(at, other, history, saves)
  )
  decreases size

  if size > 0 {
    prove range_list(0, size) == range_list(0, size - 1) + [size - 1]
    if returns.is_reversal(fingerprints_of(history, saves), size - 1) {
      last = reversals.size - 1
      prove reversals[last].reversed.has(other) == reverses_editor(size - 1, other, history, saves)
      counts_agree(editor, other, reversals[..last], size - 1, history, saves)
    } else {
      counts_agree(editor, other, reversals, size - 1, history, saves)
    }
  }
}

spec fn are_at(
  reversals: [Reversal],
  positions: [Int],
  history: [Revision],
  saves: Map<Revision, Save>,
) -> Bool {
  reversals.size == positions.size
    and every i, reversal in reversals { is_reversal_at(reversal, positions[i], history, saves) }
}
