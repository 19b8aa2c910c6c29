import ./rules/helpers { between }

test "verdicts keep the titles of their questions" {
  var review = Review(4, 2)
  review.decide(between(30, 20), :join)
  review.decide(between(31, 0), :reject)
  review.decide(between(32, 10), :join)
  expect past_verdicts(review).map(it => it.title)
    == ["ORN2 + piece 2", "ORN1 + piece 2", "piece 2 + piece 3"]
}

test "a title that a change would leave without a loose piece names its pieces in full" {
  var review = Review(6, 2)
  for join in [
    between(0, 20), between(40, 50), between(10, 20), between(1, 21), between(41, 51),
    between(20, 30),
  ] {
    review.decide(join, :reject)
  }

  for join in [between(0, 20), between(40, 50)] { review.change(join, :join) }
  expect past_verdicts(review).reversed().map(it => it.title) == [
    "ORN1 + piece 2", "piece 4 + piece 5", "ORN2 + ORN1 (piece 2)", "ORN1 + ORN1 (piece 2)",
    "piece 4 + piece 5", "ORN1 + piece 3",
  ]
}

test "each ruled out candidate has its reason" {
  var review = Review(4, 2)
  review.decide(between(20, 11), :reject)
  review.decide(between(20, 0), :join)
  candidates = [
    between(20, 0), between(20, 11), between(20, 30), between(21, 1), between(21, 10),
    between(21, 30),
  ]
  expect find_ruled_out(review, candidates).map(it => (it.join, it.obstacle)) == [
    (between(20, 30), :end_taken), (between(21, 1), :closes_loop), (between(21, 10), :two_bodies),
  ]
}

test "a question with a verdict isn't ruled out, though its end has since been joined" {
  for answer in [Answer.reject, :unsure] {
    var review = Review(4, 2)
    review.decide(between(20, 10), answer)
    review.decide(between(20, 0), :join)
    expect find_ruled_out(review, [between(20, 10), between(20, 0)]).is_empty()
    review.undo(between(20, 10))
    expect find_ruled_out(review, [between(20, 10), between(20, 0)])
      == [RuledOut { join: between(20, 10), obstacle: :end_taken }]
  }
}
