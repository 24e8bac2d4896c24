// Tests of editors who finish each other's partial reverts.

import random
import /core/digest { Digest }
import /core/disputes { Dispute }
import ./calls { digester_with, flush, push_all }

// Each save is an editor and a fingerprint. They count from 1, and each is on the one before.
fn digest_of(saves: [Str]) -> Digest {
  var digester = digester_with([])
  for at, save in saves {
    push_all(edit digester, ["Tea {at + 1} {at} {save.replace(" ", " 10 ")}"])
  }

  flush(edit digester)
}

fn reversals_of(digest: Digest) -> List<Text> {
  digest.reversals.map(each => {
    "{each.editor} reversed {each.reversed.join(" ")} in {each.revision}, back to {each.back_to}"
  })
}

test "two people who clean up together are in no dispute" {
  digest = digest_of([
    "Ann a", "Vic b", "Wes c", "Bo b", "Cy a", "Vic d", "Wes e", "Cy d", "Bo a", "Vic f", "Wes g",
    "Bo f", "Cy a",
  ])
  survivors = digest.runs.filter(run => run.undone is none).flat_map(run => run.revisions)
  expect survivors == [1, 5, 9, 13]
  expect digest.disputes == []
  expect reversals_of(digest) == [
    "Bo reversed Wes in 4, back to 2",
    "Cy reversed Vic in 5, back to 1",
    "Cy reversed Wes in 8, back to 6",
    "Bo reversed Vic in 9, back to 5",
    "Bo reversed Wes in 12, back to 10",
    "Cy reversed Vic in 13, back to 9",
  ]
}

test "two people who keep putting back their own content are in one" {
  digest = digest_of(["Ann a", "Bo b", "Cy c", "Bo b", "Cy a", "Bo b", "Cy c"])
  expect digest.disputes == [Dispute { first: "Bo", second: "Cy", reversals: 4 }]
  expect reversals_of(digest) == [
    "Bo reversed Cy in 4, back to 2",
    "Cy reversed Bo in 5, back to 1",
    "Bo reversed Cy in 6, back to 4",
    "Cy reversed Bo in 7, back to 3",
  ]
}

test "someone whose partial revert is finished is still reversed for a later change" {
  digest = digest_of(["Ann a", "Vic b", "Wes c", "Bo b", "Dee d", "Bo e", "Cy a"])
  expect reversals_of(digest).last() == "Cy reversed Vic Dee Bo in 7, back to 1"
}

test "a partial revert isn't recognized if its content is hidden" {
  digest = digest_of(["Ann a", "Vic ", "Wes c", "Bo ", "Cy a"])
  expect reversals_of(digest) == ["Cy reversed Vic Wes Bo in 5, back to 1"]
}

test "nor is one that goes back to a change that an earlier reversal removed" {
  digest = digest_of(["Ann a", "Vic b", "Wes c", "Bo a", "Wes c", "Cy b", "Bo a"])
  expect reversals_of(digest).last() == "Bo reversed Cy in 7, back to 4"
}

test "however helpers share a cleanup, each reverses just the vandals they remove" (seed: u64) {
  // Each vandal's fingerprint is their name. `layers` has those whose edits are on the page.
  var rng = random.new(seed), saves: List<Text> = ["Ann Ann"], layers: List<Text> = ["Ann"]
  var reversed = List<List<Text>>()
  for at in 0..30 {
    var editor: Text = "vandal{at}"
    if rng.below(2) == 0 {
      layers.push(editor)
    } else {
      // A helper takes off any number of layers, which may be none.
      editor = ["Bo", "Cy", "Dee"][rng.below(3)]
      removed = layers.split_off(1 + rng.below(layers.size))
      if not removed.is_empty() { reversed.push(removed) }
    }

    saves.push("{editor} {layers[layers.size - 1]}")
  }

  digest = digest_of(saves)
  expect digest.reversals.map(reversal => reversal.reversed) == reversed
  expect digest.disputes == []
}
