// Decides which editors kept reversing each other.

import ./feed { Revision }

// One reversal each way is often just a mistake and its correction.
const reversals_in_a_dispute = 3

// A save that brought back the content of the save `back_to`.
pub data Reversal {
  revision: Revision,
  editor: Text,
  back_to: Revision,

  // The editors whose changes it removed, who may include its own. A change doesn't count if it has
  // the same fingerprint as an earlier one of those.
  reversed: List<Text>,
}

// Two editors, in byte order, and the number of times that either reversed the other.
pub data Dispute { first: Text, second: Text, reversals: Int }

pub spec fn Reversal.names_each_once(self) -> Bool {
  every other: Text { @reversed.count_of(other) <= 1 }
}

pub spec fn has_reversed(editor: Text, other: Text, reversals: [Reversal]) -> Bool {
  any reversal in reversals { reversal.editor == editor and reversal.reversed.has(other) }
}

pub spec fn times_reversed(editor: Text, other: Text, reversals: [Reversal]) -> Int {
  reversals.count(reversal => reversal.editor == editor and reversal.reversed.has(other))
}

// Says that two editors who reversed each other this often are in a dispute. It has its own 3, so
// that a change to the constant is noticed.
pub spec fn is_dispute(forth: Int, back: Int) -> Bool {
  forth >= 1 and back >= 1 and forth + back >= 3
}

pub spec fn times_listed(first: Text, second: Text, disputes: [Dispute]) -> Int {
  disputes.count(dispute => dispute.first == first and dispute.second == second)
}

// Says that one of the two reversed the other in the episode.
spec fn has_clashed(
  first: Text,
  second: Text,
  reversals: [Reversal],
  episode: Set<Revision>,
) -> Bool {
  any reversal in reversals {
    episode.has(reversal.revision) and is_between(first, second, reversal.editor, reversal.reversed)
  }
}

spec fn is_between(first: Text, second: Text, editor: Text, reversed: [Text]) -> Bool {
  (editor == first and reversed.has(second)) or (editor == second and reversed.has(first))
}

// Counts all of the page's reversals, and returns the disputes that have one in the episode.
pub fn find(reversals: [Reversal], episode: Set<Revision>) -> List<Dispute> {
  proved require every reversal in reversals { reversal.names_each_once() }

  claim every dispute in result {
    dispute.first != dispute.second
      and has_reversed(dispute.first, dispute.second, reversals)
      and has_reversed(dispute.second, dispute.first, reversals)
  }

  claim every dispute in result {
    dispute.reversals >= 3
      and dispute.reversals
        == times_reversed(dispute.first, dispute.second, reversals)
          + times_reversed(dispute.second, dispute.first, reversals)
  }

  claim every first: Text {
    every second: Text {
      times_listed(first, second, result) == Int(
        first < second
          and has_clashed(first, second, reversals, episode)
          and is_dispute(
            times_reversed(first, second, reversals),
            times_reversed(second, first, reversals),
          )
      )
    }
  }

  pairs = clashing_pairs(reversals, episode).keys()
  times = tally(reversals)
  prove every first: Text {
    every second: Text {
      pairs.count_of((first, second))
        == Int(first <= second and has_clashed(first, second, reversals, episode))
    }
  }

  prove every first: Text {
    every second: Text {
      (times.get((first, second)) else 0) == times_reversed(first, second, reversals)
    }
  }

  select(pairs, times)
}

// The editors who met in one of the episode's reversals, with each pair in byte order.
fn clashing_pairs(reversals: [Reversal], episode: Set<Revision>) -> Set<(Text, Text)> {
  claim are_clashes(result, reversals, episode)

  var pairs = Set<(Text, Text)>()
  for at, reversal in reversals {
    invariant are_clashes(pairs, reversals[..at], episode)

    if not episode.has(reversal.revision) { continue }
    editor = reversal.editor
    spec before = pairs
    for done, other in reversal.reversed {
      invariant every pair: (Text, Text) {
        is_new = pair.0 <= pair.1 and is_between(pair.0, pair.1, editor, reversal.reversed[..done])
        pairs.has(pair) == (before.has(pair) or is_new)
      }

      pairs.add(if editor < other { (editor, other) } else { (other, editor) })
    }
  }

  pairs
}

spec fn are_clashes(
  pairs: Set<(Text, Text)>,
  reversals: [Reversal],
  episode: Set<Revision>,
) -> Bool {
  every pair: (Text, Text) {
    pairs.has(pair) == (pair.0 <= pair.1 and has_clashed(pair.0, pair.1, reversals, episode))
  }
}

// How often the first of two editors reversed the second, if they ever did.
fn tally(reversals: [Reversal]) -> Map<(Text, Text), Size> {
  proved require every reversal in reversals { reversal.names_each_once() }
  claim every _, count in result { count >= 1 }
  claim every pair: (Text, Text) {
    (result.get(pair) else 0) == times_reversed(pair.0, pair.1, reversals)
  }

  var times = Map<(Text, Text), Size>()
  for at, reversal in reversals {
    invariant every pair: (Text, Text) {
      (times.get(pair) else 0) == times_reversed(pair.0, pair.1, reversals[..at])
    }

    for done, other in reversal.reversed {
      invariant every pair: (Text, Text) {
        more = if pair.0 == reversal.editor {
          reversal.reversed[..done].count_of(pair.1)
        } else {
          0
        }

        (times.get(pair) else 0) == times_reversed(pair.0, pair.1, reversals[..at]) + more
      }

      times.get_or_insert((reversal.editor, other), 0) += 1
    }
  }

  times
}

// Keeps the pairs who are in a dispute.
fn select(pairs: [(Text, Text)], times: Map<(Text, Text), Size>) -> List<Dispute> {
  proved require every _, count in times { count >= 1 }

  claim every dispute in result {
    times.get((dispute.first, dispute.second)) is some(forth)
      and times.get((dispute.second, dispute.first)) is some(back)
      and dispute.reversals == forth + back
      and dispute.reversals >= 3
      and dispute.first != dispute.second
  }

  claim every first: Text {
    every second: Text {
      is_due = first != second
        and is_dispute(times.get((first, second)) else 0, times.get((second, first)) else 0)
      times_listed(first, second, result)
        == if is_due { pairs.count_of((first, second)) } else { 0 }
    }
  }

  var disputes = List<Dispute>()
  for at, (first, second) in pairs {
    invariant every a: Text {
      every b: Text {
        is_due = a != b and is_dispute(times.get((a, b)) else 0, times.get((b, a)) else 0)
        times_listed(a, b, disputes) == if is_due { pairs[..at].count_of((a, b)) } else { 0 }
      }
    }

    forth = times.get((first, second)) else continue
    back = times.get((second, first)) else continue
    if first != second and forth + back >= reversals_in_a_dispute {
      disputes.push(Dispute { first, second, reversals: forth + back })
    }
  }

  disputes
}
