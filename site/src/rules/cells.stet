// Which pieces have been joined into which cells. This file keeps the rule that a joined cell is a
// tree with at most one cell body.
//
// Pieces are numbered from 0, and the first `body_count` of them are those that hold a cell body.

part proofs/cells

pub data End { id: Size, piece: Size }
pub data Join { a: End, b: End }

// Why two ends can't be joined.
pub type Obstacle = end_taken | closes_loop | two_bodies

// Whether a chain of these joins leads from one piece to the other. Such a chain either does
// without the last join, or crosses it in one direction or the other.
pub spec fn are_linked(joins: [Join], from: Int, to: Int) -> Bool {
  claim if from == to { result }

  last = joins.last() else return from == to
  earlier = joins[..joins.size - 1]
  are_linked(earlier, from, to)
    or (are_linked(earlier, from, last.a.piece) and are_linked(earlier, last.b.piece, to))
    or (are_linked(earlier, from, last.b.piece) and are_linked(earlier, last.a.piece, to))
}

pub spec fn reaches_body(joins: [Join], body_count: Int, piece: Int) -> Bool {
  any body in 0..body_count { are_linked(joins, piece, body) }
}

pub spec fn share_an_end(x: Join, y: Join) -> Bool {
  x.a.id == y.a.id or x.a.id == y.b.id or x.b.id == y.a.id or x.b.id == y.b.id
}

pub fn Join.shares_an_end(self, other: Join) -> Bool {
  claim result == share_an_end(self, other)

  @a.id == other.a.id or @a.id == other.b.id or @b.id == other.a.id or @b.id == other.b.id
}

// The rules for a join, in terms of the joins that have been made.
pub spec fn is_possible(joins: [Join], body_count: Int, join: Join) -> Bool {
  (every made in joins { not share_an_end(made, join) })
    and not are_linked(joins, join.a.piece, join.b.piece)
    and not (reaches_body(joins, body_count, join.a.piece)
      and reaches_body(joins, body_count, join.b.piece))
}

// A cell is known by its root, which is the lowest number among its pieces. So a cell has a body
// just when its root is below `body_count`.
pub type Cells {
  pub readonly body_count: Size,
  pub readonly roots: List<Size>,
  pub readonly joins: List<Join>,
  taken_ends: Set<Size>,
}
  // Two pieces are in one cell just when a chain of joins links them.
  claim every p in 0..@roots.size {
    every q in 0..@roots.size { (@roots[p] == @roots[q]) == are_linked(@joins, p, q) }
  }
  // Each root is the lowest piece of its cell, so a cell's name doesn't depend on how it was made.
  claim every piece, root in @roots { root <= piece and @roots[root] == root }
  // No join closes a loop, so each cell is a tree.
  claim every i, join in @joins { not are_linked(@joins[..i], join.a.piece, join.b.piece) }
  // Each cell body is the root of its own cell, so no cell has two.
  claim @body_count <= @roots.size and every body in 0..@body_count { @roots[body] == body }
  // No loose end is in two joins.
  claim every later, join in @joins {
    every earlier in 0..later { not share_an_end(@joins[earlier], join) }
  }
  claim every id: Size {
    @taken_ends.has(id) == @joins.any(join => join.a.id == id or join.b.id == id)
  }
  claim every join in @joins { join.a.piece < @roots.size and join.b.piece < @roots.size }

pub fn Cells.new(piece_count: Size, body_count: Size) -> Cells {
  require body_count <= piece_count
  claim result.roots.size == piece_count and result.body_count == body_count
  claim result.joins.is_empty()

  Cells {
    body_count,
    roots: List.filled_by(piece_count, piece => piece),
    joins: [],
    taken_ends: Set(),
  }
}

pub fn Cells.has_body(self, piece: Size) -> Bool {
  require piece < @roots.size
  claim result == reaches_body(@joins, @body_count, piece)

  @roots[piece] < @body_count
}

// For each piece, the root of its cell, or none if that cell has a body.
pub spec fn loose_cells(cells: Cells) -> [Size?] {
  cells.roots.map(root => if root >= cells.body_count { some(root) } else { none })
}

pub fn Cells.loose_roots(self) -> List<Size?> {
  claim result == loose_cells(self)

  @roots.map(root => if root < @body_count { none } else { some(root) })
}

pub fn Cells.obstacle(self, join: Join) -> Obstacle? {
  require join.a.piece < @roots.size and join.b.piece < @roots.size
  claim (result is none) == is_possible(@joins, @body_count, join)
  claim match result {
    some(:end_taken) => any made in @joins { share_an_end(made, join) }
    some(:closes_loop) => are_linked(@joins, join.a.piece, join.b.piece)
    some(:two_bodies) => not are_linked(@joins, join.a.piece, join.b.piece)
      and reaches_body(@joins, @body_count, join.a.piece)
      and reaches_body(@joins, @body_count, join.b.piece)
    none => true
  }

  if @taken_ends.has(join.a.id) or @taken_ends.has(join.b.id) { return :end_taken }
  if @roots[join.a.piece] == @roots[join.b.piece] { return :closes_loop }
  if @has_body(join.a.piece) and @has_body(join.b.piece) { return :two_bodies }
  none
}

pub fn Cells.join(edit self, join: Join) {
  require join.a.piece < @roots.size and join.b.piece < @roots.size
  proved require is_possible(@joins, @body_count, join)
  claim @joins == old @joins + [join]
  claim every piece, root in old @roots {
    (a, b) = ((old @roots)[join.a.piece], (old @roots)[join.b.piece])
    @roots[piece] == if root == max(a, b) { min(a, b) } else { root }
  }

  claim @roots.size == old @roots.size and @body_count == old @body_count

  kept = min(@roots[join.a.piece], @roots[join.b.piece])
  absorbed = max(@roots[join.a.piece], @roots[join.b.piece])
  for edit root in @roots {
    if root == absorbed { root = kept }
  }

  @taken_ends.add(join.a.id)
  @taken_ends.add(join.b.id)
  @joins.push(join)
}

// Takes back one join, however long ago it was made, by making all the others again.
pub fn Cells.unjoin(edit self, unwanted: Join) {
  claim @joins == (old @joins).filter(join => join != unwanted)
  claim @roots.size == old @roots.size and @body_count == old @body_count

  var rebuilt = Cells(@roots.size, @body_count)
  for done, join in @joins {
    invariant rebuilt.joins == @joins[..done].filter(other => other != unwanted)

    // Fewer joins link fewer pieces, so each join that was possible then is possible now.
    invariant every p in 0..@roots.size {
      every q in 0..@roots.size {
        if rebuilt.roots[p] == rebuilt.roots[q] {
          are_linked(@joins[..done], p, q) and @roots[p] == @roots[q]
        }
      }
    }

    prove are_linked(@joins, join.a.piece, join.b.piece) by { links_its_pieces(@joins, done) }
    if join != unwanted { rebuilt.join(join) }
  }

  self = rebuilt
}

// The worst that proofreading can do is to merge two neurons. No chain of joins ever does that.
pub proof fn neurons_never_merge(cells: Cells, one: Size, other: Size) {
  require one < other < cells.body_count
  claim not are_linked(cells.joins, one, other)
}

// The same joins make the same cells, in whatever order they were made.
pub proof fn order_of_joins_is_ignored(one: Cells, other: Cells) {
  require one.roots.size == other.roots.size
  require one.joins.all(join => other.joins.has(join))
    and other.joins.all(join => one.joins.has(join))
  claim one.roots == other.roots

  prove every piece in 0..one.roots.size { one.roots[piece] == other.roots[piece] } by {
    links_within(one.joins, other.joins, piece, one.roots[piece])
    links_within(other.joins, one.joins, piece, other.roots[piece])
  }
}
