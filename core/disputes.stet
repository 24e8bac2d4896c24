// Decides which editors kept reversing each other.

import ./feed { Revision }

// One reversal each way is often just a mistake and its correction.
const reversals_in_a_dispute = 3

// A save that brought back the content of the save `back_to`.
pub data Reversal {
  revision: Revision,
  editor: Text,
  back_to: Revision,
  reversed: List<Text>,  // The editors whose changes it removed, who may include its own.
}

// Two editors, in byte order, and the number of times that either reversed the other.
pub data Dispute { first: Text, second: Text, reversals: Int }

pub spec fn has_reversed(editor: Text, other: Text, reversals: [Reversal]) -> Bool {
  any reversal in reversals { reversal.editor == editor and reversal.reversed.has(other) }
}

// Counts all of the page's reversals, and returns the disputes that have one in the episode.
pub fn find(reversals: [Reversal], episode: Set<Revision>) -> List<Dispute> {
  claim every dispute in result {
    dispute.first != dispute.second
      and has_reversed(dispute.first, dispute.second, reversals)
      and has_reversed(dispute.second, dispute.first, reversals)
  }

  var times = Map<(Text, Text), Size>(), pairs = Set<(Text, Text)>()
  for reversal in reversals {
    invariant every pair, _ in times { has_reversed(pair.0, pair.1, reversals) }

    for other in reversal.reversed {
      invariant every pair, _ in times { has_reversed(pair.0, pair.1, reversals) }

      editor = reversal.editor
      times.get_or_insert((editor, other), 0) += 1
      if episode.has(reversal.revision) {
        pairs.add(if editor < other { (editor, other) } else { (other, editor) })
      }
    }
  }

  pairs.keys().filter_map(((first, second)) => {
    count = (try times.get((first, second))) + (try times.get((second, first)))
    if first == second or count < reversals_in_a_dispute { return none }
    Dispute { first, second, reversals: count }
  })
}
