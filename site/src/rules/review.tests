import ./helpers { between }

test "a question takes one verdict" {
  var review = Review(4, 2)
  expect review.decide(between(0, 20), :reject)
  expect not review.decide(between(0, 20), :join)
  expect review.cells.joins.is_empty()
}

test "only a join rules out its rivals" (answer: Answer) {
  var review = Review(4, 2)
  review.decide(between(0, 20), answer)
  expect review.is_open(between(10, 21)) == (answer != :join)
}

test "a question that two verdicts rule out returns when both are undone" {
  var review = Review(5, 2)
  review.decide(between(20, 0), :join)
  review.decide(between(30, 40), :join)
  review.undo(between(20, 0))
  expect not review.is_open(between(20, 30))
  review.undo(between(30, 40))
  expect review.is_open(between(20, 30))
}

test "undoing an early verdict leaves the others in order" {
  var review = Review(5, 2)
  joins = [between(0, 20), between(21, 30), between(10, 40)]
  for join in joins { review.decide(join, :join) }
  review.undo(joins[0])
  expect review.verdicts.keys() == [joins[1], joins[2]]
}
