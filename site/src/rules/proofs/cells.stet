// Lemmas on chains of joins. Taking a join back makes no other impossible, and the order in which
// joins are made doesn't decide whether they're possible.
part of cells

proof fn links_its_pieces(joins: [Join], at: Int) {
  require 0 <= at < joins.size
  claim are_linked(joins, joins[at].a.piece, joins[at].b.piece)

  if at < joins.size - 1 { links_its_pieces(joins[..joins.size - 1], at) }
}

proof fn links_both_ways(joins: [Join], from: Int, to: Int) {
  claim are_linked(joins, from, to) == are_linked(joins, to, from)

  last = joins.last() else return
  spec earlier = joins[..joins.size - 1]
  links_both_ways(earlier, from, to)
  links_both_ways(earlier, from, last.a.piece)
  links_both_ways(earlier, from, last.b.piece)
  links_both_ways(earlier, to, last.a.piece)
  links_both_ways(earlier, to, last.b.piece)
}

proof fn links_chain(joins: [Join], from: Int, via: Int, to: Int) {
  claim if are_linked(joins, from, via) and are_linked(joins, via, to) {
    are_linked(joins, from, to)
  }

  last = joins.last() else return
  spec earlier = joins[..joins.size - 1]
  links_chain(earlier, from, via, to)
  links_chain(earlier, from, via, last.a.piece)
  links_chain(earlier, from, via, last.b.piece)
  links_chain(earlier, last.a.piece, via, to)
  links_chain(earlier, last.b.piece, via, to)
}

// Whatever some of these joins link, in any order, all of them link too.
proof fn links_within(some_joins: [Join], joins: [Join], from: Int, to: Int) {
  require some_joins.all(join => joins.has(join))
  claim if are_linked(some_joins, from, to) { are_linked(joins, from, to) }

  last = some_joins.last() else return
  spec earlier = some_joins[..some_joins.size - 1]
  spec a = last.a.piece
  spec b = last.b.piece
  if joins.find(last) is some(at) { links_its_pieces(joins, at) }
  links_both_ways(joins, a, b)
  links_within(earlier, joins, from, to)
  links_within(earlier, joins, from, a)
  links_within(earlier, joins, from, b)
  links_within(earlier, joins, a, to)
  links_within(earlier, joins, b, to)
  links_chain(joins, from, a, b)
  links_chain(joins, from, b, a)
}

// So a join that's possible after all of them is possible after some of them.
pub proof fn possible_within(some_joins: [Join], joins: [Join], body_count: Int, join: Join) {
  require some_joins.all(it => joins.has(it)) and is_possible(joins, body_count, join)
  claim is_possible(some_joins, body_count, join)

  links_within(some_joins, joins, join.a.piece, join.b.piece)

  // Nor does either piece reach a body that it doesn't reach with all of them.
  prove every body in 0..body_count {
    (if are_linked(some_joins, join.a.piece, body) { are_linked(joins, join.a.piece, body) })
      and (if are_linked(some_joins, join.b.piece, body) { are_linked(joins, join.b.piece, body) })
  } by {
    // A chain to a body is a chain like any other.
    links_within(some_joins, joins, join.a.piece, body)
    links_within(some_joins, joins, join.b.piece, body)
  }
}

proof fn reaches_body_after(joins: [Join], body_count: Int, last: Join, piece: Int) {
  claim reaches_body(joins + [last], body_count, piece)
    == (reaches_body(joins, body_count, piece)
      or (are_linked(joins, piece, last.a.piece) and reaches_body(joins, body_count, last.b.piece))
      or (are_linked(joins, piece, last.b.piece) and reaches_body(joins, body_count, last.a.piece)))
}

// Two joins that can be made one after the other can be made the other way round.
pub proof fn joins_swap(joins: [Join], body_count: Int, first: Join, second: Join) {
  require is_possible(joins, body_count, first) and is_possible(joins + [first], body_count, second)
  claim is_possible(joins + [second], body_count, first)

  reaches_body_after(joins, body_count, first, second.a.piece)
  reaches_body_after(joins, body_count, first, second.b.piece)
  reaches_body_after(joins, body_count, second, first.a.piece)
  reaches_body_after(joins, body_count, second, first.b.piece)

  // If `second` completed a loop or a chain between bodies through `first`, so would `first`
  // through `second`.
  links_both_ways(joins, first.a.piece, second.a.piece)
  links_both_ways(joins, first.a.piece, second.b.piece)
  links_both_ways(joins, first.b.piece, second.a.piece)
  links_chain(joins, first.a.piece, second.a.piece, first.b.piece)
}
