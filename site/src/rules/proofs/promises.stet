// The search for routes only sees loose cells. These lemmas show that what it promises holds of the
// joins themselves.
part of promises

spec fn gets_body(cells: Cells, reached: [Size], piece: Int) -> Bool {
  0 <= piece < cells.roots.size
    and (cells.roots[piece] < cells.body_count or reached.has(cells.roots[piece]))
}

// Whether `joins` give a body to the cells in `reached`, and leave the other loose cells as they
// are.
spec fn gives_bodies(cells: Cells, joins: [Join], reached: [Size]) -> Bool {
  every p in 0..cells.roots.size {
    reaches_body(joins, cells.body_count, p) == gets_body(cells, reached, p)
      and every q in 0..cells.roots.size {
        (gets_body(cells, reached, p) and gets_body(cells, reached, q))
          or are_linked(joins, p, q) == (cells.roots[p] == cells.roots[q])
      }
  }
}

proof fn gives_one_more_body(
  cells: Cells,
  joins: [Join],
  reached: [Size],
  join: Join,
  near: Size,
  far: Size,
) {
  require gives_bodies(cells, joins, reached)
  require near < cells.roots.size and far < cells.roots.size
  require (join.a.piece, join.b.piece) == (near, far) or (join.a.piece, join.b.piece) == (far, near)
  require gets_body(cells, reached, near) and not gets_body(cells, reached, far)
  claim gives_bodies(cells, joins + [join], reached + [cells.roots[far]])
}

pub spec fn are_on_offer(cells: Cells, joins: [Join]) -> Bool {
  every join in joins {
    join.a.piece < cells.roots.size
      and join.b.piece < cells.roots.size
      and is_possible(cells.joins, cells.body_count, join)
  }
}

proof fn follow(cells: Cells, route: [Join], reached: [Size]) {
  require are_on_offer(cells, route)
  require reached_by(loose_cells(cells), route) == some(reached)
  claim can_be_joined(cells, route)
  claim gives_bodies(cells, cells.joins + route, reached)

  last = route.last() else {
    prove cells.joins + route == cells.joins
    return
  }

  spec earlier = route[..route.size - 1]
  before = reached_by(loose_cells(cells), earlier) else return
  follow(cells, earlier, before)
  spec is_a_near = cell_at(loose_cells(cells), last.a.piece) == before.last()
  spec near = if is_a_near { last.a.piece } else { last.b.piece }
  spec far = if is_a_near { last.b.piece } else { last.a.piece }

  // The last join leaves a cell that has a body by now, for one that's still loose.
  prove gets_body(cells, before, near) and not gets_body(cells, before, far)
  gives_one_more_body(cells, cells.joins + earlier, before, last, near, far)
}

// A route of open questions can be joined in order, and that wires just what its loose cells hold.
pub proof fn route_keeps_promise(
  cells: Cells,
  synapses: [Synapse],
  route: [Join],
  reached: [Size],
) {
  require synapses.all(it => it.from < cells.roots.size and it.to < cells.roots.size)
  require are_on_offer(cells, route)
  require reached_by(loose_cells(cells), route) == some(reached)
  claim can_be_joined(cells, route)
  claim true_total(cells, synapses, route) == total_for(loose_cells(cells), synapses, reached)

  follow(cells, route, reached)
  prove every synapse in synapses {
    is_newly_wired(cells, route, synapse) == is_wired_by(loose_cells(cells), reached, synapse)
  }
}

// A join between two loose cells wires nothing.
pub proof fn wires_nothing(cells: Cells, synapses: [Synapse], join: Join) {
  require synapses.all(it => it.from < cells.roots.size and it.to < cells.roots.size)
  require join.a.piece < cells.roots.size and join.b.piece < cells.roots.size
  require min(cells.roots[join.a.piece], cells.roots[join.b.piece]) >= cells.body_count
  claim true_total(cells, synapses, [join]) == 0

  prove every piece in 0..cells.roots.size {
    reaches_body(cells.joins + [join], cells.body_count, piece)
      == reaches_body(cells.joins, cells.body_count, piece)
  }
}
