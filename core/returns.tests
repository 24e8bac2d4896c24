// Each letter is a fingerprint, and `?` is hidden content. The result has a dot for a save that
// survived, and otherwise the position of the save that undid it.
fn fates(history: Str) -> Text {
  find_undoings(letters(history))
    .map(undoing => {
      if undoing is some(back) { "{back.at}" } else { "." }
    })
    .join("")
}

fn letters(history: Str) -> List<Str?> {
  List.filled_by(history.size, at => if history[at] == '?' { none } else { history[at..at + 1] })
}

test fates {
  ""      => ""
  "abc"   => "..."
  "aba"   => ".2."
  "abcda" => ".444."
  "abacb" => "..44."
  "abaca" => ".2.4."
  "abcba" => ".444."
}

test "an edit that's put back has survived, and its removal is undone" {
  expect fates("abab") == "..3."
  expect fates("ababa") == ".2.4."
}

test "a save that changes nothing undoes nothing" {
  expect fates("aab") == "..."
  expect fates("abaa") == ".2.."
}

// Each return's position, with the positions of the saves that it reversed.
fn reversings(history: Str) -> List<(Size, List<Size>)> {
  find_reversings(letters(history)).map(each => (each.back.at, each.reversed))
}

test reversings {
  "aab"   => []
  "abca"  => [(3, [1, 2])]
  "ababa" => [(2, [1]), (3, [2]), (4, [3])]
  "abba"  => [(3, [1])]
}

test "a partial revert is removed without being reversed, then or later" {
  expect reversings("abcba") == [(3, [2]), (4, [1])]
  expect reversings("abcbac") == [(3, [2]), (4, [1]), (5, [4])]
}

test "hidden content is never a return, and nothing returns to it" {
  history = each("?", "??", "???", "?a?", "a?b?", "?ab?c?")
  expect fates(history) == ".".repeat(history.size) and reversings(history) == []
}

test "a return undoes and reverses each hidden save that it passes over" {
  expect fates("a?a") == ".2." and reversings("a?a") == [(2, [1])]
  expect fates("a??a") == ".33." and reversings("a??a") == [(3, [1, 2])]
}

test "a hidden save is put back by a later fingerprint that returns, and not by a hidden one" {
  expect fates("a?bab") == "...4."
  expect fates("a?a?") == ".2.."
}
