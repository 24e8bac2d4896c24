// Compares the library's answers and whole digests with the model's.

import random
import /core/digest { Digest }
import /digester { Digester }
import ./feeds { Edit, FeedKind, Links, garble, made_up_feed, made_up_history }
import ./model { Model, digest_of, in_order, memory, quiet, unknown_parents }

fn drain(edit digester: Digester, is_flush: Bool, now: Moment) -> List<Digest> {
  var digests = List<Digest>()
  loop {
    next = if is_flush { digester.next_waiting(now) } else { digester.next_quiet(now) }
    digests.push(next else return digests)
  }
}

fn compare_on_feed(seed: u64, kind: FeedKind) {
  var rng = random.new(seed)
  feed = made_up_feed(edit rng, kind)

  var digester = Digester.new(quiet, memory), model = Model.new(), now = Moment.epoch()
  for position in 0..feed.size + 5 {
    // Each line is drawn from the last few, so some come late, some twice and some never.
    for _ in 0..2 {
      drawn = feed.get(position - rng.below(6)) else continue
      save = garble(edit rng, drawn, kind)
      expect digester.push(save.line(), now) == model.push(save, now)
      expect digester.wanted() == model.wanted()
    }

    // A supplied line may be long forgotten, or ahead of the feed.
    while kind.is_supplied and rng.below(3) > 0 {
      drawn = feed.get(position + 2 - rng.below([8, 30][rng.below(2)])) else continue
      save = garble(edit rng, drawn, kind)
      expect digester.wants(save.page, save.revision)
        == model.wanted_on(save.page).has(save.revision)
      expect digester.supply(save.line()) == model.supply(save)
      expect digester.wanted() == model.wanted()
    }

    // Now and then, the caller's clock is set back.
    now += if rng.below(40) == 0 {
      -11m
    } else {
      [0m, 0m, 0m, 1m, 1m, 1m, 9m, 10m, 30m][rng.below(9)]
    }

    expect digester.wanted_on_quiet_at(now) == model.wanted_on_quiet_at(now)
    is_flush = position == feed.size + 4 or rng.below(30) == 0
    if is_flush or rng.below(3) > 0 {
      expect drain(edit digester, is_flush, now) == model.drain(is_flush, now)
    }
  }
}

test "a feed that's shuffled, replayed and has gaps is digested as the model does it" (seed: u64) {
  compare_on_feed(seed, FeedKind { links: :straight })
}

test "so is one whose numbers run against its links" (seed: u64) {
  compare_on_feed(seed, FeedKind { links: :straight, is_renumbered: true })
}

test "so is one with forks" (seed: u64, is_renumbered: Bool) {
  compare_on_feed(seed, FeedKind { links: :forked, is_renumbered })
}

test "so is one with loops" (seed: u64, is_renumbered: Bool) {
  compare_on_feed(seed, FeedKind { links: :tangled, is_renumbered })
}

test "so is any of those, with lines supplied" (seed: u64, links: Links, is_renumbered: Bool) {
  compare_on_feed(seed, FeedKind { links, is_renumbered, is_supplied: true })
}

test "and with some content hidden" (seed: u64, links: Links, is_renumbered: Bool) {
  compare_on_feed(seed, FeedKind {
    links,
    is_renumbered,
    is_supplied: each(false, true),
    has_hidden: true,
  })
}

test "the model finds the true order of a straight history" (seed: u64) {
  var rng = random.new(seed)
  with_gaps =
    made_up_history(edit rng, "Tea", FeedKind { links: :straight }).filter(_ => rng.below(4) > 0)
  renumbered = made_up_history(edit rng, "Tea", FeedKind { links: :straight, is_renumbered: true })
  expect in_order(with_gaps.reversed()) == with_gaps
  expect in_order(renumbered.reversed()) == renumbered
}

test "every way to link four saves is digested as the model does it, however they arrive" {
  var rng = random.new(1)
  for choice in 0..6.pow(4) {
    // A parent is one of the four, or 0, or the missing revision 5.
    var saves = List.filled_by(4, at => Edit {
      page: "Tea",
      revision: at + 1,
      parent: choice / 6.pow(at) % 6,
      editor: ["ann", "bo"][rng.below(2)],
      size: rng.below(99),
      content: rng.below(2),
    })

    episode = [1, 2, 3, 4]
    missing = unknown_parents(saves, episode)
    expected = digest_of(in_order(saves), episode, background: [], missing: missing)
    for _ in 0..3 {
      rng.shuffle(edit saves)
      var digester = Digester.new(quiet, memory)
      for save in saves { _ = digester.push(save.line(), Moment.epoch()) }
      expect digester.next_waiting(Moment.epoch()) == expected
    }
  }
}
