// From what the search claims of loose cells to what the queue claims of the researcher's joins.
part of queue

spec fn are_the_open(review: Review, candidates: [Join], open: [Join]) -> Bool {
  are_open(review, candidates, open)
    and open.all(
      it => it.a.piece < review.cells.roots.size and it.b.piece < review.cells.roots.size
    )
    and every join in candidates {
      if awaits_verdict(review, join) { open.has(join) }
    }
}

proof fn true_route_keeps_promise(
  review: Review,
  candidates: [Join],
  open: [Join],
  synapses: [Synapse],
  question: Question,
) {
  spec cells = review.cells

  require synapses.all(it => it.from < cells.roots.size and it.to < cells.roots.size)
  require are_the_open(review, candidates, open) and open.has(question.join)
  require has_true_route(loose_cells(cells), open, synapses, question)

  claim promises_truly(review, candidates, synapses, question)

  spec joins = [question.join] + question.route.later
  start = beyond(loose_cells(cells), none, question.join) else {
    wires_nothing(cells, synapses, question.join)
    prove joins == [question.join] and cells.joins + joins[..0] == cells.joins
    return
  }

  reached = reached_by(loose_cells(cells), joins) else return
  route_keeps_promise(cells, synapses, joins, reached)
  route_keeps_promise(cells, synapses, [question.join], [start])
}

proof fn best_route_has_best_rate(
  review: Review,
  candidates: [Join],
  open: [Join],
  synapses: [Synapse],
  question: Question,
) {
  spec cells = review.cells

  require synapses.all(it => it.from < cells.roots.size and it.to < cells.roots.size)
  require are_the_open(review, candidates, open) and agree_on_ends(candidates)
  require question.route.later.size <= 2
  require if agree_on_ends(open) { has_best_route(loose_cells(cells), open, synapses, question) }

  claim shows_best_rate(review, candidates, synapses, question)

  prove every later: List<Join> {
    if is_route(review, candidates, [question.join] + later) {
      true_total(cells, synapses, [question.join] + later) * (1 + question.route.later.size)
        <= question.route.total * (1 + later.size)
    }
  } by {
    spec joins = [question.join] + later
    prove is_no_better(loose_cells(cells), open, synapses, question, later)
    prove joins.all(join => open.has(join))
    if reached_by(loose_cells(cells), joins) is some(reached) {
      route_keeps_promise(cells, synapses, joins, reached)
    }
  }
}
