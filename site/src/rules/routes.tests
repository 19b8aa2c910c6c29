import ./helpers { between }

// Piece 0 has a cell body, and the others are loose. Piece 5 has been joined to piece 4.
const loose: List<Size?> = [none, 1, 2, 3, 4, 4]

// Each entry is a number of synapses, the piece that they're from, and the piece that they're to.
fn best_route(joins: [Join], counts: [(Size, Size, Size)]) -> Route {
  synapses = counts.flat_map(((count, from, to)) => List.filled(count, Synapse { from, to }))
  look_ahead(loose, joins, synapses)[0].route
}

const chain = [between(0, 10), between(11, 20), between(21, 30), between(31, 40)]

test "a route goes on while that raises its rate, for three questions at most" {
  expect best_route(chain, [(5, 1, 0), (4, 2, 0)]) == Route { total: 5 }
  expect best_route(chain, [(5, 1, 0), (6, 0, 2)]) == Route { later: [chain[1]], total: 11 }
  expect best_route(chain, [(1, 3, 0), (99, 4, 0)]) == Route { later: chain[1..3], total: 1 }
}

test "a total has the synapses between the route's own cells, and none with other loose ones" {
  expect best_route(chain, [
    (1, 1, 2), (2, 3, 2), (4, 3, 1), (8, 1, 3), (16, 3, 3), (32, 2, 4),
  ]).total == 31
}

test "rates are compared exactly, and of equals the shortest is best" {
  expect best_route(chain, [(3, 1, 0), (4, 2, 0), (3, 3, 0)]).length() == 2
  expect best_route(chain, [(3, 1, 0), (4, 2, 0), (4, 3, 0)]).length() == 3
  expect best_route(chain, [(2, 1, 0), (2, 2, 0), (2, 3, 0)]).length() == 1
  expect best_route(chain[..3] + [between(12, 41)], [(6, 3, 0), (4, 4, 0)]).later
    == [between(12, 41)]
}

test "of equal routes, the earlier second question wins, and then the earlier third" {
  joins = [
    between(0, 10), between(32, 41), between(11, 20), between(12, 30), between(22, 52),
    between(21, 40),
  ]
  expect best_route(joins, [(9, 4, 0)]).later == [between(11, 20), between(22, 52)]
}

test "no end is used twice, so a route takes the next best way" {
  joins = [between(0, 10), between(10, 40), between(11, 20), between(20, 41), between(21, 30)]
  expect best_route(joins, [(99, 4, 0), (3, 3, 0)]).later == [between(11, 20), between(21, 30)]
}

test "no loose cell is used twice, even by another of its pieces" {
  expect best_route([between(0, 40), between(41, 10), between(11, 50)], [(1, 4, 0), (9, 5, 1)])
    == Route { later: [between(41, 10)], total: 10 }
}

test "a route doesn't go back through a cell that has a body" {
  expect best_route([between(0, 10), between(11, 1), between(2, 20)], [(9, 2, 0)]) == Route {}
}

test "a question between two loose cells starts no route" {
  expect best_route([between(11, 20), between(0, 10)], [(5, 1, 0), (5, 1, 2)]) == Route {}
}
