// In each pair, the first editor reverses the second.
fn disputes_among(pairs: [(Str, Str)]) -> List<Dispute> {
  reversals =
    pairs.map(((editor, other)) => Reversal { revision: 2, editor, back_to: 1, reversed: [other] })
  find(reversals, Set.of([2]))
}

test "a dispute takes three reversals between two editors" {
  expect disputes_among([("bo", "ann"), ("ann", "bo")]) == []
  expect disputes_among([("bo", "ann"), ("ann", "bo"), ("cy", "ann")]) == []
  expect disputes_among([("bo", "ann"), ("bo", "ann"), ("ann", "bo")])
    == [Dispute { first: "ann", second: "bo", reversals: 3 }]
}

test "reversing a vandal again and again isn't a dispute" {
  expect disputes_among([("bo", "vic"), ("bo", "vic"), ("bo", "vic")]) == []
}

test "nobody is in a dispute with themselves" {
  expect disputes_among([("bo", "bo"), ("bo", "bo"), ("bo", "bo")]) == []
}
