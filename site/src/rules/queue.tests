import ./helpers { between }

// Pieces 0 and 1 have cell bodies. Piece 2 has two synapses with a cell, and piece 3 has one.
// Piece 4 has three, but they're all with piece 2.
const synapses = [
  Synapse { from: 2, to: 1 },
  Synapse { from: 1, to: 2 },
  Synapse { from: 3, to: 0 },
  Synapse { from: 4, to: 2 },
  Synapse { from: 4, to: 2 },
  Synapse { from: 2, to: 4 },
]

const candidates = [
  between(31, 41), between(10, 40), between(30, 11), between(0, 20), between(12, 21),
]

fn queue_of(review: Review) -> List<(Size, Size, Int)> {
  rank(review, candidates, synapses).map(it => (it.join.a.id, it.join.b.id, it.gain))
}

test "the largest gain is first, and ties keep their order" {
  expect queue_of(Review(5, 2)) == [(0, 20, 2), (12, 21, 2), (30, 11, 1), (31, 41, 0), (10, 40, 0)]
}

test "a join drops its rival and promotes its partners, until it's undone" {
  var review = Review(5, 2)
  review.decide(between(0, 20), :join)
  expect queue_of(review) == [(10, 40, 3), (30, 11, 1), (31, 41, 0)]
  review.undo(between(0, 20))
  expect queue_of(review) == queue_of(Review(5, 2))
}

test "loose pieces that are joined to each other count as one" {
  var review = Review(5, 2)
  review.decide(between(22, 42), :join)
  expect queue_of(review).first() == (10, 40, 5)
}

test "no candidates or no synapses are fine" {
  expect rank(Review(5, 2), [], synapses).is_empty()
  expect rank(Review(5, 2), candidates, []).map(it => it.join) == candidates
}

test "rivals are the other questions that share an end" {
  questions = [between(20, 0), between(30, 20), between(21, 0), between(22, 1)].map(
    join => Question { join, gain: 0 }
  )
  expect rivals_of(between(20, 0), questions) == [between(30, 20), between(21, 0)]
}
