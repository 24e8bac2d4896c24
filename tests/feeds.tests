// Makes up the feeds on which the library is compared with its model.

import random

pub const pages: List<Text> = ["Milk", "Tea"]

// `content` is none if it's hidden.
pub data Edit { page: Text, revision: Int, parent: Int, editor: Text, size: Int, content: Int? }

pub fn Edit.line(self) -> Text {
  fingerprint = if @content is some(content) { "{content}" } else { "" }
  "{@page}\t{@revision}\t{@parent}\t{@editor}\t{@size}\t{fingerprint}"
}

// Tangled links have loops, and saves that create the page again.
pub type Links = straight | forked | tangled

pub data FeedKind {
  links: Links,
  is_renumbered: Bool = false,  // The numbers run against the links.
  is_supplied: Bool = false,    // Lines are supplied as well as pushed.
  has_hidden: Bool = false,
}

// The saves of both pages, which take turns.
pub fn made_up_feed(edit rng: random.Rng, kind: FeedKind) -> List<Edit> {
  milk = made_up_history(edit rng, pages[0], kind)
  tea = made_up_history(edit rng, pages[1], kind)
  List.filled_by(milk.size, at => [milk[at], tea[at]]).flat_map(pair => pair)
}

// A page's 25 saves, in the order that they were made.
pub fn made_up_history(edit rng: random.Rng, page: Str, kind: FeedKind) -> List<Edit> {
  var numbers = List.filled_by(25, at => at + 1), history = List<Edit>()
  if kind.is_renumbered { rng.shuffle(edit numbers) }
  contents = 2 + rng.below(5)
  for at, revision in numbers {
    steps_back = match kind.links {
      :straight => 1
      :forked => [1, 1, 1, 2, 3, 5][rng.below(6)]
      :tangled => [1, 1, 1, 2, 3, 0, -1, -1, -2, 99][rng.below(10)]
    }

    history.push(Edit {
      page,
      revision,
      parent: numbers.get(at - steps_back) else 0,
      editor: ["ann", "bo", "cy"][rng.below(3)],
      size: rng.below(99),
      content: if kind.has_hidden and rng.below(3) == 0 { none } else { rng.below(contents) },
    })
  }

  history
}

// Usually gives the save as it is, but now and then with one field changed.
pub fn garble(edit rng: random.Rng, save: Edit, kind: FeedKind) -> Edit {
  match rng.below(60) {
    0 => Edit { ..save, editor: "dee" }
    1 => Edit { ..save, size: save.size + 1 }
    2 => Edit { ..save, content: (save.content else 0) + 1 }
    3 if kind.links is not :straight => Edit { ..save, parent: save.parent + 1 }
    4 if kind.has_hidden => Edit { ..save, content: none }
    else => save
  }
}
