// Spots returns to earlier content. Each function takes a page's fingerprints, oldest first, and
// names saves by their positions there. A save whose content is hidden has none.

// The save `at` has the same content as the earlier save `to`.
pub data Return { to: Size, at: Size }

// Hidden content isn't the same as any, even other hidden content.
pub spec fn is_same_content(a: Str?, b: Str?) -> Bool { a is not none and a == b }

// Says that a fingerprint from before the save at `undone` came back after it.
pub spec fn is_return_over(fingerprints: [Str?], back: Return, undone: Int) -> Bool {
  back.to < undone < back.at < fingerprints.size
    and is_same_content(fingerprints[back.to], fingerprints[back.at])
}

// Says that `to` is the latest save before `at` with the same content.
pub spec fn is_latest_match(fingerprints: [Str?], to: Int, at: Int) -> Bool {
  0 <= to < at < fingerprints.size
    and is_same_content(fingerprints[to], fingerprints[at])
    and every between in to + 1..at { fingerprints[between] != fingerprints[at] }
}

// Says that the save at `by` comes after the one at `at`, and went back to one before it.
spec fn passes_over(fingerprints: [Str?], by: Int, at: Int) -> Bool {
  at < by and any to in 0..at { is_latest_match(fingerprints, to, by) }
}

// A save survives unless a return that survives has passed over it.
pub spec fn survives(fingerprints: [Str?], at: Int) -> Bool {
  decreases fingerprints.size - at

  every by in at + 1..fingerprints.size {
    not (passes_over(fingerprints, by, at) and survives(fingerprints, by))
  }
}

// Says that the save at `at` was undone when the one at `by` went back to the one at `to`.
pub spec fn is_undoing(fingerprints: [Str?], to: Int, at: Int, by: Int) -> Bool {
  to < at < by and is_latest_match(fingerprints, to, by) and survives(fingerprints, by)
}

// For each save, gives the return that left it undone, or none if it survived. A return that was
// itself undone doesn't count, so an edit that was removed and then put back has survived.
pub fn find_undoings(fingerprints: [Str?]) -> List<Return?> {
  claim result.size == fingerprints.size
  claim every at, undoing in result {
    if undoing is some(back) {
      is_return_over(fingerprints, back, at) and result[back.at] is none
    }
  }

  claim every at, undoing in result { (undoing is none) == survives(fingerprints, at) }
  claim every at, undoing in result {
    if undoing is some(back) { is_undoing(fingerprints, back.to, at, back.at) }
  }

  // A return that survives undoes everything since its content was last there.
  claim every at in 0..result.size {
    every to in 0..at {
      if result[at] is none and is_latest_match(fingerprints, to, at) {
        every between in to + 1..at { result[between] is not none }
      }
    }
  }

  // What the page says now is never called undone.
  claim every at, fingerprint in fingerprints {
    if is_same_content(fingerprint, fingerprints[fingerprints.size - 1]) { result[at] is none }
  }

  // Walk back from the newest save, and jump over whatever each survivor undid.
  matches = latest_matches(fingerprints)
  var undoings = List<Return?>.filled(fingerprints.size, none), left = fingerprints.size
  while left > 0 {
    invariant every at, fingerprint in fingerprints {
      if is_same_content(fingerprint, fingerprints[fingerprints.size - 1]) {
        undoings[at] is none and (at >= left or fingerprints[left - 1] == fingerprint)
      }
    }

    // The saves from `left` on are settled.
    invariant every at in left..fingerprints.size {
      (undoings[at] is none) == survives(fingerprints, at)
    }

    invariant every at, undoing in undoings {
      if undoing is some(back) { is_undoing(fingerprints, back.to, at, back.at) }
    }

    invariant every by in left..fingerprints.size {
      not (passes_over(fingerprints, by, left - 1) and survives(fingerprints, by))
    }

    survivor = left - 1
    left = survivor
    if matches[survivor] is some(to) {
      undoings[to + 1..survivor].fill(Return { to, at: survivor })
      left = to + 1
    }
  }

  undoings
}

// A return, and the saves whose changes it took off the page when it was made.
pub data Removal { back: Return, removed: List<Size> }

// Says that the save at `by` brought back earlier content, and changed the page by doing so.
pub spec fn is_reversal(fingerprints: [Str?], by: Int) -> Bool {
  passes_over(fingerprints, by, by - 1)
}

// Says that the save at `at` changed the page, and the one at `by` was the first to pass over it.
pub spec fn removes(fingerprints: [Str?], by: Int, at: Int) -> Bool {
  passes_over(fingerprints, by, at) and is_standing(fingerprints, at, by)
}

// Says that the save at `at` only went back part of the way, since the one at `by` removed both it
// and the change that it went back to.
pub spec fn finishes(fingerprints: [Str?], by: Int, at: Int) -> Bool {
  removes(fingerprints, by, at) and any to in 0..at {
    is_latest_match(fingerprints, to, at) and removes(fingerprints, by, to)
  }
}

spec fn is_standing(fingerprints: [Str?], at: Int, until: Int) -> Bool {
  0 <= at < until <= fingerprints.size
    and (at == 0 or not is_same_content(fingerprints[at], fingerprints[at - 1]))
    and every by in at + 1..until { not passes_over(fingerprints, by, at) }
}

// Lists each return that changed the page, whether or not it survived. A save is only removed once,
// by the first return that passes over it, and one that changed nothing is never removed.
pub fn find_removals(fingerprints: [Str?]) -> List<Removal> {
  claim every removal in result { is_real(removal, fingerprints) }
  claim result.map(removal => removal.back.at)
    == range_list(0, fingerprints.size).filter(at => is_reversal(fingerprints, at))
  claim every removal in result { is_whole(removal, fingerprints) }
  claim every removal in result { is_ascending(removal.removed) }

  // Nobody is said to have brought back content that can't be seen.
  claim every removal in result {
    fingerprints[removal.back.to] is not none and fingerprints[removal.back.at] is not none
  }

  // A hidden save's editor doesn't go unnamed: the first return that passes over it removes it.
  claim every removal in result {
    every at in removal.back.to + 1..removal.back.at {
      is_first = every by in at + 1..removal.back.at { not passes_over(fingerprints, by, at) }
      if is_first and fingerprints[at] is none { removal.removed.has(at) }
    }
  }

  var standing = List<Size>(), removals = List<Removal>()
  for at, found in latest_matches(fingerprints) {
    invariant every each in standing { each < at }
    invariant is_ascending(standing)
    invariant every each in standing { is_standing(fingerprints, each, at) }
    invariant every each in 0..at {
      if is_standing(fingerprints, each, at) { standing.has(each) }
    }

    prove every each in 0..at {
      passes_over(fingerprints, at, each) == (found is some(to) and to < each)
    }

    prove is_reversal(fingerprints, at) == (found is some(to) and to < at - 1)
    if found is some(to) {
      if to == at - 1 { continue }
      kept = standing.find_last_where(each => each <= to).map(last => last + 1) else 0
      prove every i, each in standing { (i >= kept) == (each > to) }
      prove every each in 0..fingerprints.size {
        standing[kept..].has(each) == removes(fingerprints, at, each)
      }

      removals.push(Removal { back: Return { to, at }, removed: standing.split_off(kept) })
    }

    standing.push(at)
  }

  removals
}

pub spec fn is_real(removal: Removal, fingerprints: [Str?]) -> Bool {
  is_latest_match(fingerprints, removal.back.to, removal.back.at)
    and every at in removal.removed { is_return_over(fingerprints, removal.back, at) }
}

pub spec fn is_whole(removal: Removal, fingerprints: [Str?]) -> Bool {
  every at in 0..fingerprints.size {
    removal.removed.has(at) == removes(fingerprints, removal.back.at, at)
  }
}

pub spec fn is_ascending(positions: [Size]) -> Bool {
  every i in 0..positions.size {
    every j in i + 1..positions.size { positions[i] < positions[j] }
  }
}

// Says that the save at `by` removed the one at `at`, and no earlier one with the same content.
pub spec fn reverses(fingerprints: [Str?], by: Int, at: Int) -> Bool {
  removes(fingerprints, by, at) and every earlier in 0..at {
    not (removes(fingerprints, by, earlier)
      and is_same_content(fingerprints[earlier], fingerprints[at]))
  }
}

// Lists the removed saves whose editors count as reversed. One that repeats an earlier one of them
// is left out, since it was a partial revert, which this return finished.
pub fn find_reversed(removal: Removal, fingerprints: [Str?]) -> List<Size> {
  proved require is_real(removal, fingerprints) and is_whole(removal, fingerprints)
  proved require is_ascending(removal.removed)

  claim every at in result { is_return_over(fingerprints, removal.back, at) }
  claim every at in result { not finishes(fingerprints, removal.back.at, at) }
  claim every at in 0..fingerprints.size {
    result.has(at) == reverses(fingerprints, removal.back.at, at)
  }

  matches = latest_matches(removal.removed.map(at => fingerprints[at]))
  var reversed = List<Size>()
  for i, at in removal.removed {
    invariant every each in reversed { reverses(fingerprints, removal.back.at, each) }
    invariant every each in removal.removed[..i] {
      if reverses(fingerprints, removal.back.at, each) { reversed.has(each) }
    }

    prove (matches[i] is none) == reverses(fingerprints, removal.back.at, at)
    if matches[i] is none { reversed.push(at) }
  }

  reversed
}

// For each save, gives the latest earlier one with the same content.
fn latest_matches(fingerprints: [Str?]) -> List<Size?> {
  claim result.size == fingerprints.size
  claim every at, found in result {
    match found {
      some(to) => is_latest_match(fingerprints, to, at)
      none => every earlier in 0..at {
        not is_same_content(fingerprints[earlier], fingerprints[at])
      }
    }
  }

  var latest = Map<Text, Size>(), matches = List<Size?>()
  for at, fingerprint in fingerprints {
    invariant every earlier in 0..at {
      if fingerprints[earlier] is some(seen) { latest.get(seen) is some(last) and earlier <= last }
    }

    invariant every seen, last in latest { last < at and fingerprints[last] == seen }

    matches.push(if fingerprint is some(shown) { latest.put(shown, at) } else { none })
  }

  matches
}
