// The table of which cells connect to which. This file keeps the rule that no synapse is ever
// created or lost.
import ./cells { Cells, Join, are_linked, reaches_body }

// A synapse belongs to the two pieces that touch there, whichever cells they turn out to be in.
pub data Synapse { from: Size, to: Size }

// The table has a row and a column for each cell body, and a last one for all the loose pieces.
pub fn line_of(cells: Cells, piece: Size) -> Size {
  require piece < cells.roots.size
  claim result <= cells.body_count
  claim every body in 0..cells.body_count {
    (result == body) == are_linked(cells.joins, piece, body)
  }

  min(cells.roots[piece], cells.body_count)
}

// Counts the synapses from each row's cell to each column's.
pub fn tally(cells: Cells, synapses: [Synapse]) -> List<List<Int>> {
  require synapses.all(synapse => synapse.from < cells.roots.size and synapse.to < cells.roots.size)
  claim result.size == cells.body_count + 1 and every row in result { row.size == result.size }

  // Whatever has been joined or undone, the table holds every synapse once.
  claim result.sum(row => row.sum()) == synapses.size
  claim every from, row in result {
    every to, count in row {
      count == synapses.count(it => line_of(cells, it.from) == from and line_of(cells, it.to) == to)
    }
  }

  size = cells.body_count + 1
  var table = List.filled(size, List.filled(size, 0))
  for synapse in synapses {
    table[line_of(cells, synapse.from)][line_of(cells, synapse.to)] += 1
  }

  table
}

// A synapse is wired once the pieces on both its sides are in cells with a body.
pub spec fn is_wired(joins: [Join], body_count: Int, synapse: Synapse) -> Bool {
  reaches_body(joins, body_count, synapse.from) and reaches_body(joins, body_count, synapse.to)
}

pub fn count_wired(cells: Cells, synapses: [Synapse]) -> Int {
  require synapses.all(synapse => synapse.from < cells.roots.size and synapse.to < cells.roots.size)
  claim result == synapses.count(synapse => is_wired(cells.joins, cells.body_count, synapse))

  synapses.count(synapse => cells.has_body(synapse.from) and cells.has_body(synapse.to))
}

// This is only here for the lemma below.
fn joined(take cells: Cells, join: Join) -> Cells? {
  if cells.obstacle(join) is not none { return none }
  cells.join(join)
  cells
}

// A join never takes a synapse from a connection between two cells. It only draws on loose pieces.
pub proof fn joining_weakens_nothing(
  before: Cells,
  join: Join,
  synapses: [Synapse],
  from: Size,
  to: Size,
) {
  require synapses.all(it => it.from < before.roots.size and it.to < before.roots.size)
  require join.a.piece < before.roots.size and join.b.piece < before.roots.size
  require from < before.body_count and to < before.body_count
  claim if joined(before, join) returns some(after)
      and tally(before, synapses) returns was
      and tally(after, synapses) returns now {
    now[from][to] >= was[from][to]
  }
}
