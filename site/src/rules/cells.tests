import ./helpers { between }

// There are six pieces, of which 0 and 1 have cell bodies.
fn after(joins: [Join]) -> Cells {
  var cells = Cells(6, 2)
  for join in joins {
    if cells.obstacle(join) is some(obstacle) { panic("a test's join is refused: {obstacle.name}") }
    cells.join(join)
  }

  cells
}

test "a piece takes on the cell body that it's joined to" {
  cells = after([between(30, 40), between(41, 10)])
  expect cells.roots == [0, 1, 2, 1, 1, 5]
  expect cells.has_body(3) and not cells.has_body(2)
}

test "an end can be joined only once" {
  cells = after([between(20, 30)])
  expect cells.obstacle(between(40, 20)) == :end_taken
  expect cells.obstacle(between(30, 40)) == :end_taken
  expect cells.obstacle(between(31, 40)) is none
}

test "a join can't close a loop, however long" {
  cells = after([between(20, 30), between(31, 40), between(41, 50)])
  expect cells.obstacle(between(51, 21)) == :closes_loop
  expect cells.obstacle(between(22, 23)) == :closes_loop
}

test "two cell bodies can't be linked through other pieces" {
  cells = after([between(0, 20), between(10, 30)])
  expect cells.obstacle(between(21, 31)) == :two_bodies
}

test "taking back an early join keeps the later ones" {
  var cells = after([between(0, 20), between(21, 30), between(10, 40)])
  cells.unjoin(between(0, 20))
  expect cells.roots == [0, 1, 2, 2, 1, 5]
  expect cells.obstacle(between(20, 41)) is none
}
