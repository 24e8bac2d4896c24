// Spots returns to earlier content. Each function takes a page's fingerprints, oldest first, and
// names saves by their positions there. A save whose content is hidden has none.

part reversals

import ./order

// The save `at` has the same content as the earlier save `to`.
pub data Return { to: Size, at: Size }

// Hidden content isn't the same as any, even other hidden content.
pub spec fn is_same_content(a: Str?, b: Str?) -> Bool { a is not none and a == b }

// Says that a fingerprint from before the save at `undone` came back after it.
pub spec fn is_return_over(fingerprints: [Str?], back: Return, undone: Int) -> Bool {
  back.to < undone < back.at < fingerprints.size
    and is_same_content(fingerprints[back.to], fingerprints[back.at])
}

// Says that `to` is the latest save before `at` with the same content.
pub spec fn is_latest_match(fingerprints: [Str?], to: Int, at: Int) -> Bool {
  0 <= to < at < fingerprints.size
    and is_same_content(fingerprints[to], fingerprints[at])
    and every between in to + 1..at { fingerprints[between] != fingerprints[at] }
}

// Says that the save at `by` comes after the one at `at`, and went back to one before it.
spec fn passes_over(fingerprints: [Str?], by: Int, at: Int) -> Bool {
  at < by and any to in 0..at { is_latest_match(fingerprints, to, by) }
}

// A save survives unless a return that survives has passed over it.
pub spec fn survives(fingerprints: [Str?], at: Int) -> Bool {
  decreases fingerprints.size - at

  every by in at + 1..fingerprints.size {
    not (passes_over(fingerprints, by, at) and survives(fingerprints, by))
  }
}

// Says that the save at `at` was undone when the one at `by` went back to the one at `to`.
pub spec fn is_undoing(fingerprints: [Str?], to: Int, at: Int, by: Int) -> Bool {
  to < at < by and is_latest_match(fingerprints, to, by) and survives(fingerprints, by)
}

// Says that each save has none if it survives, and otherwise the return that undid it.
pub spec fn are_undoings(undoings: [Return?], fingerprints: [Str?]) -> Bool {
  undoings.size == fingerprints.size and every at, undoing in undoings {
    (undoing is none) == survives(fingerprints, at)
      and if undoing is some(back) {
        is_return_over(fingerprints, back, at)
          and undoings[back.at] is none
          and is_undoing(fingerprints, back.to, at, back.at)
      }
  }
}

// Says that what the page says now isn't called undone.
pub spec fn spares_newest_content(undoings: [Return?], fingerprints: [Str?]) -> Bool {
  undoings.size == fingerprints.size and every at, fingerprint in fingerprints {
    if is_same_content(fingerprint, fingerprints[fingerprints.size - 1]) { undoings[at] is none }
  }
}

// For each save, gives the return that left it undone, or none if it survived. A return that was
// itself undone doesn't count, so an edit that was removed and then put back has survived.
pub fn find_undoings(fingerprints: [Str?]) -> List<Return?> {
  claim are_undoings(result, fingerprints)

  // A return that survives undoes everything since its content was last there.
  claim every at in 0..result.size {
    every to in 0..at {
      if result[at] is none and is_latest_match(fingerprints, to, at) {
        every between in to + 1..at { result[between] is not none }
      }
    }
  }

  claim spares_newest_content(result, fingerprints)

  // Walk back from the newest save, and jump over whatever each survivor undid.
  matches = latest_matches(fingerprints)
  var undoings = List<Return?>.filled(fingerprints.size, none), left = fingerprints.size
  while left > 0 {
    invariant every at, fingerprint in fingerprints {
      if is_same_content(fingerprint, fingerprints[fingerprints.size - 1]) {
        undoings[at] is none and (at >= left or fingerprints[left - 1] == fingerprint)
      }
    }

    // The saves from `left` on are settled.
    invariant every at in left..fingerprints.size {
      (undoings[at] is none) == survives(fingerprints, at)
    }

    invariant every at, undoing in undoings {
      if undoing is some(back) { is_undoing(fingerprints, back.to, at, back.at) }
    }

    invariant every by in left..fingerprints.size {
      not (passes_over(fingerprints, by, left - 1) and survives(fingerprints, by))
    }

    survivor = left - 1
    left = survivor
    if matches[survivor] is some(to) {
      undoings[to + 1..survivor].fill(Return { to, at: survivor })
      left = to + 1
    }
  }

  undoings
}

// For each save, gives the latest earlier one with the same content.
fn latest_matches(fingerprints: [Str?]) -> List<Size?> {
  claim result.size == fingerprints.size
  claim every at, found in result {
    match found {
      some(to) => is_latest_match(fingerprints, to, at)
      none => every earlier in 0..at {
        not is_same_content(fingerprints[earlier], fingerprints[at])
      }
    }
  }

  var latest = Map<Text, Size>(), matches = List<Size?>()
  for at, fingerprint in fingerprints {
    invariant every earlier in 0..at {
      if fingerprints[earlier] is some(seen) { latest.get(seen) is some(last) and earlier <= last }
    }

    invariant every seen, last in latest { last < at and fingerprints[last] == seen }

    matches.push(if fingerprint is some(shown) { latest.put(shown, at) } else { none })
  }

  matches
}
