// Decides which saves each return reversed.
//
// The rule is `reverses`, which is built on `removes`. `finishes_partial_revert` is no part of it,
// and only describes a harm that the rule is claimed to prevent.

part of returns

// A return that changed the page, and the saves that it reversed, oldest first.
pub data Reversing { back: Return, reversed: List<Size> }

// Says that the save at `by` brought back earlier content, and changed the page by doing so.
pub spec fn is_reversal(fingerprints: [Str?], by: Int) -> Bool {
  passes_over(fingerprints, by, by - 1)
}

// Says that the save at `by` removed the one at `at`, and no earlier one with the same content.
pub spec fn reverses(fingerprints: [Str?], by: Int, at: Int) -> Bool {
  removes(fingerprints, by, at) and every earlier in 0..at {
    not (removes(fingerprints, by, earlier)
      and is_same_content(fingerprints[earlier], fingerprints[at]))
  }
}

// Says that the save at `at` changed the page, and the one at `by` was the first to pass over it.
pub spec fn removes(fingerprints: [Str?], by: Int, at: Int) -> Bool {
  passes_over(fingerprints, by, at) and is_standing(fingerprints, at, by)
}

// Says that the save at `at` changed the page, and that none before `until` passed over it.
spec fn is_standing(fingerprints: [Str?], at: Int, until: Int) -> Bool {
  0 <= at < until <= fingerprints.size
    and (at == 0 or not is_same_content(fingerprints[at], fingerprints[at - 1]))
    and every by in at + 1..until { not passes_over(fingerprints, by, at) }
}

// Says that it went back to the latest save with its content, and lists just those that it
// `reverses`.
pub spec fn Reversing.follows_rule(self, fingerprints: [Str?]) -> Bool {
  is_latest_match(fingerprints, @back.to, @back.at)
    and (every at in @reversed { is_return_over(fingerprints, @back, at) })
    and every at in 0..fingerprints.size {
      @reversed.has(at) == reverses(fingerprints, @back.at, at)
    }
}

// Says that each reversal is listed once, oldest first, and follows the rule.
pub spec fn are_reversings(reversings: [Reversing], fingerprints: [Str?]) -> Bool {
  reversings.map(reversing => reversing.back.at)
      == range_list(0, fingerprints.size).filter(at => is_reversal(fingerprints, at))
    and every reversing in reversings { reversing.follows_rule(fingerprints) }
}

// Says that the save at `at` only went back part of the way, since the one at `by` removed both it
// and the change that it went back to.
pub spec fn finishes_partial_revert(fingerprints: [Str?], by: Int, at: Int) -> Bool {
  removes(fingerprints, by, at) and any to in 0..at {
    is_latest_match(fingerprints, to, at) and removes(fingerprints, by, to)
  }
}

// Lists each return that changed the page, whether or not it survived.
pub fn find_reversings(fingerprints: [Str?]) -> List<Reversing> {
  claim are_reversings(result, fingerprints)

  // Finishing a partial revert doesn't count as reversing it.
  claim every reversing in result {
    every at in reversing.reversed {
      not finishes_partial_revert(fingerprints, reversing.back.at, at)
    }
  }

  // Nobody is said to have brought back content that can't be seen.
  claim every reversing in result {
    fingerprints[reversing.back.to] is not none and fingerprints[reversing.back.at] is not none
  }

  // A hidden save's editor doesn't go unnamed: the first return that passes over it reverses it.
  claim every reversing in result {
    every at in reversing.back.to + 1..reversing.back.at {
      is_first = every by in at + 1..reversing.back.at { not passes_over(fingerprints, by, at) }
      if is_first and fingerprints[at] is none { reversing.reversed.has(at) }
    }
  }

  var standing = List<Size>(), reversings = List<Reversing>()
  for at, found in latest_matches(fingerprints) {
    invariant every each in standing { each < at }
    invariant order.is_ascending(standing)
    invariant every each in standing { is_standing(fingerprints, each, at) }
    invariant every each in 0..at {
      if is_standing(fingerprints, each, at) { standing.has(each) }
    }

    prove every each in 0..at {
      passes_over(fingerprints, at, each) == (found is some(to) and to < each)
    }

    prove is_reversal(fingerprints, at) == (found is some(to) and to < at - 1)
    if found is some(to) {
      if to == at - 1 { continue }
      kept = standing.find_last_where(each => each <= to).map(last => last + 1) else 0
      prove every i, each in standing { (i >= kept) == (each > to) }
      prove every each in 0..fingerprints.size {
        standing[kept..].has(each) == removes(fingerprints, at, each)
      }

      removed = standing.split_off(kept)
      reversings.push(Reversing.new(Return { to, at }, removed, fingerprints))
    }

    standing.push(at)
  }

  reversings
}

// Takes the changes that a return removed. One that repeats an earlier one of them is left out,
// since it was a partial revert, which this return finished.
fn Reversing.new(back: Return, removed: [Size], fingerprints: [Str?]) -> Reversing {
  proved require is_latest_match(fingerprints, back.to, back.at)
  proved require order.is_ascending(removed) and every at in removed { back.to < at < back.at }
  proved require every at in 0..fingerprints.size {
    removed.has(at) == removes(fingerprints, back.at, at)
  }

  claim result.back == back and result.follows_rule(fingerprints)

  matches = latest_matches(removed.map(at => fingerprints[at]))
  var reversed = List<Size>()
  for i, at in removed {
    invariant every each in reversed { reverses(fingerprints, back.at, each) }
    invariant every each in removed[..i] {
      if reverses(fingerprints, back.at, each) { reversed.has(each) }
    }

    prove (matches[i] is none) == reverses(fingerprints, back.at, at)
    if matches[i] is none { reversed.push(at) }
  }

  Reversing { back, reversed }
}
