// The wiring table as a list, and what a join would do to it.

pub data CellPair { from: Size, to: Size }

// The synapses from one cell to another: how many there are, and how many a join would add.
pub data Connection { from: Size, to: Size, count: Int, added: Int }

spec fn is_read_from(it: Connection, now: [List<Int>], after: [List<Int>]) -> Bool {
  now.get(it.from)?.get(it.to) == it.count and after.get(it.from)?.get(it.to) == it.count + it.added
}

// Lists each pair of cells that's connected in the table `now` or in the table `after` a join. A
// join weakens no connection, so those are the pairs that are connected after it.
pub fn list_connections(now: [List<Int>], after: [List<Int>]) -> List<Connection> {
  require after.size == now.size and after.all(row => row.size == now.size)
  claim every it in result {
    max(it.from, it.to) < now.size - 1 and is_read_from(it, now, after) and it.count + it.added > 0
  }

  claim every from in 0..now.size - 1 {
    every to in 0..now.size - 1 {
      if after[from][to] > 0 { result.any(it => it.from == from and it.to == to) }
    }
  }

  claim result.all_distinct(it => (it.from, it.to))

  cell_count = now.size - 1
  var found = List<Connection>()
  for from in 0..cell_count {
    invariant found.all(it => it.from < from) and found.all_distinct(it => (it.from, it.to))

    for to in 0..cell_count {
      count = now[from][to]
      if after[from][to] > 0 {
        found.push(Connection { from, to, count, added: after[from][to] - count })
      }
    }
  }

  found
}

// The connections that the join would change, with the largest change first.
pub fn changes(all: [Connection]) -> List<Connection> {
  claim is_permutation(result, all.filter(it => it.added > 0))
  claim every later in 1..result.size { result[later - 1].added >= result[later].added }

  all.filter(it => it.added > 0).sorted_by(it => -it.added)
}

test "loose pieces aren't connections, and only those that grow are changes" {
  all = list_connections([[0, 4, 9], [0, 2, 9], [9, 9, 9]], [[0, 5, 1], [3, 2, 9], [9, 9, 13]])
  grown = Connection { from: 0, to: 1, count: 4, added: 1 }
  new = Connection { from: 1, to: 0, count: 0, added: 3 }
  expect all == [grown, new, Connection { from: 1, to: 1, count: 2, added: 0 }]
  expect changes(all) == [new, grown]
}
