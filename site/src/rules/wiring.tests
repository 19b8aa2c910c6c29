import ./helpers { between }

// Pieces 0 and 1 have cell bodies, and 2 and 3 start out loose.
const synapses = [
  Synapse { from: 0, to: 1 },
  Synapse { from: 2, to: 1 },
  Synapse { from: 2, to: 1 },
  Synapse { from: 2, to: 3 },
  Synapse { from: 1, to: 2 },
]

test "synapses of loose pieces are in the last row and column" {
  expect tally(Cells(4, 2), synapses) == [[0, 1, 0], [0, 0, 1], [0, 2, 1]]
}

test "a join moves a piece's synapses to its cell, and undoing it moves them back" {
  var cells = Cells(4, 2)
  cells.join(between(0, 20))
  expect tally(cells, synapses) == [[0, 3, 1], [1, 0, 0], [0, 0, 0]]
  cells.unjoin(between(0, 20))
  expect tally(cells, synapses) == tally(Cells(4, 2), synapses)
}

test "a cell can connect to itself" {
  var cells = Cells(4, 2)
  cells.join(between(10, 20))
  expect tally(cells, synapses) == [[0, 1, 0], [0, 3, 1], [0, 0, 0]]
}

expect count_wired(Cells(4, 2), synapses) == 1
