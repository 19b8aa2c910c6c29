import ./helpers { between }

test "a question takes one verdict" {
  var review = Review(4, 2)
  expect review.decide(between(0, 20), :reject)
  expect not review.decide(between(0, 20), :join)
  expect review.cells.joins.is_empty()
}

test "only a join rules out its rivals" (answer: Answer) {
  var review = Review(4, 2)
  review.decide(between(0, 20), answer)
  expect review.is_open(between(10, 21)) == (answer != :join)
}

test "a question that two verdicts rule out returns when both are undone" {
  var review = Review(5, 2)
  review.decide(between(20, 0), :join)
  review.decide(between(30, 40), :join)
  review.undo(between(20, 0))
  expect not review.is_open(between(20, 30))
  review.undo(between(30, 40))
  expect review.is_open(between(20, 30))
}

test "undoing an early verdict leaves the others in order" {
  var review = Review(5, 2)
  joins = [between(0, 20), between(21, 30), between(10, 40)]
  for join in joins { review.decide(join, :join) }
  review.undo(joins[0])
  expect review.verdicts.keys() == [joins[1], joins[2]]
}

test "a changed verdict keeps its place, and the cells follow it" {
  var review = Review(5, 2)
  joins = [between(0, 20), between(21, 30), between(10, 40)]
  for join in joins { review.decide(join, :join) }
  expect review.change(joins[0], :unsure)
  expect review.verdicts.keys() == joins and review.verdicts.values() == [:unsure, :join, :join]
  expect review.cells.roots == [0, 1, 2, 2, 1]
  expect review.change(joins[0], :join)
  expect review.cells.joins == joins and review.cells.roots == [0, 1, 0, 0, 1]
}

test "a question with no verdict can't be changed" (answer: Answer) {
  var review = Review(4, 2)
  expect not review.change(between(0, 20), answer) and review.verdicts.is_empty()
}

test "a verdict can't become a join that a newer join has made impossible" {
  for (rejected, obstacle) in [
    (between(20, 30), Obstacle.end_taken),
    (between(1, 21), Obstacle.closes_loop),
    (between(10, 21), Obstacle.two_bodies),
  ] {
    var review = Review(4, 2)
    review.decide(rejected, :reject)
    review.decide(between(0, 20), :join)
    expect review.obstacle_to(rejected, :join) == obstacle
    expect not review.change(rejected, :join) and review.verdicts.values() == [:reject, :join]
    expect review.change(rejected, :unsure) and review.verdicts.values() == [:unsure, :join]
  }
}

test "a newer verdict stays when a change rules its question out, and is replayed too" {
  for answer in [Answer.reject, :unsure] {
    var review = Review(4, 2)
    review.decide(between(0, 20), :reject)
    review.decide(between(10, 20), answer)
    expect review.change(between(0, 20), :join) and review.verdicts.values() == [:join, answer]

    saved = review.verdicts.map((key, value) => Verdict { key, value })
    expect Review.replay(4, 2, saved).verdicts.entry_list() == saved
  }
}
