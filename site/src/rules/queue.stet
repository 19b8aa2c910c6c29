// The order of the questions. The one whose best route has the highest rate is asked about first.
import ./cells { Join, loose_cells, order_of_joins_is_ignored, share_an_end }
import ./promises { can_be_joined, route_keeps_promise, true_total, wires_nothing }
import ./review { Answer, Review, awaits_verdict, changed_and_back }
import ./routes {
  Question, agree_on_ends, beyond, closes_loop, has_best_route, has_true_route, is_no_better,
  look_ahead, reached_by,
}
import ./wiring { Synapse }

part proofs/queue

spec fn are_open(review: Review, candidates: [Join], joins: [Join]) -> Bool {
  every join in joins { candidates.has(join) and awaits_verdict(review, join) }
}

spec fn is_route(review: Review, candidates: [Join], joins: [Join]) -> Bool {
  1 <= joins.size <= 3
    and are_open(review, candidates, joins)
    and reached_by(loose_cells(review.cells), joins) is not none
}

// A question's route is made of open questions, which can be joined one after another, and doing so
// wires just the total that's shown. Its gain is what its own join would wire.
spec fn promises_truly(
  review: Review,
  candidates: [Join],
  synapses: [Synapse],
  question: Question,
) -> Bool {
  joins = [question.join] + question.route.later
  (joins.size == 1 or is_route(review, candidates, joins))
    and can_be_joined(review.cells, joins)
    and question.route.total == true_total(review.cells, synapses, joins)
    and question.gain == true_total(review.cells, synapses, [question.join])
}

// No route that starts with this question has a higher rate than the one that's shown.
spec fn shows_best_rate(
  review: Review,
  candidates: [Join],
  synapses: [Synapse],
  question: Question,
) -> Bool {
  every later: List<Join> {
    joins = [question.join] + later
    if is_route(review, candidates, joins) {
      true_total(review.cells, synapses, joins) * (1 + question.route.later.size)
        <= question.route.total * joins.size
    }
  }
}

spec fn may_stand_above(upper: Question, lower: Question) -> Bool {
  lead = upper.route.total * (1 + lower.route.later.size)
    - lower.route.total * (1 + upper.route.later.size)
  lead > 0 or (lead == 0 and upper.gain >= lower.gain)
}

// Of equal rates the larger gain is first, and the rest stay in the order of `candidates`.
pub fn rank(review: Review, candidates: [Join], synapses: [Synapse]) -> List<Question> {
  require synapses.all(it => it.from < review.cells.roots.size and it.to < review.cells.roots.size)

  // The queue has the open candidates, and nothing else.
  claim is_permutation(
    result.map(it => it.join),
    candidates.filter(join => awaits_verdict(review, join)),
  )

  claim every question in result { promises_truly(review, candidates, synapses, question) }
  claim every question in result {
    if agree_on_ends(candidates) { shows_best_rate(review, candidates, synapses, question) }
  }

  claim every lower, question in result {
    every upper in 0..lower { may_stand_above(result[upper], question) }
  }

  // It reads nothing of the review but which cells are loose and which questions are open.
  claim result == in_order(
    loose_cells(review.cells),
    candidates.filter(join => awaits_verdict(review, join)),
    synapses,
  )

  open = candidates.filter(join => review.is_open(join))
  prove open == candidates.filter(join => awaits_verdict(review, join))
  prove are_the_open(review, candidates, open)
  questions = in_order(review.cells.loose_roots(), open, synapses)
  prove every question in questions { open.has(question.join) }
  prove every question in questions { promises_truly(review, candidates, synapses, question) } by {
    true_route_keeps_promise(review, candidates, open, synapses, question)
  }

  prove every question in questions {
    if agree_on_ends(candidates) { shows_best_rate(review, candidates, synapses, question) }
  } by {
    best_route_has_best_rate(review, candidates, open, synapses, question)
  }

  questions
}

fn in_order(loose: [Size?], open: [Join], synapses: [Synapse]) -> List<Question> {
  proved require open.all(join => not closes_loop(loose, join))
  claim is_permutation(result.map(it => it.join), open)
  claim every question in result { has_true_route(loose, open, synapses, question) }
  claim every question in result {
    if agree_on_ends(open) { has_best_route(loose, open, synapses, question) }
  }

  claim every lower, question in result {
    every upper in 0..lower { may_stand_above(result[upper], question) }
  }

  var questions = look_ahead(loose, open, synapses)
  prove every question in questions { question.route.later.size <= 2 }
  questions.sort_by(question => (-question.route.rate(), -question.gain))
  questions
}

// The order and the routes depend only on the verdicts that stand. It doesn't matter in what order
// they were given, or what else was given and undone.
pub proof fn history_is_ignored(
  one: Review,
  other: Review,
  candidates: [Join],
  synapses: [Synapse],
) {
  spec piece_count = one.cells.roots.size

  require candidates.all(it => it.a.piece < piece_count and it.b.piece < piece_count)
  require synapses.all(it => it.from < piece_count and it.to < piece_count)
  require other.cells.roots.size == piece_count and other.cells.body_count == one.cells.body_count
  require one.verdicts == other.verdicts

  claim if rank(one, candidates, synapses) returns ours
      and rank(other, candidates, synapses) returns theirs {
    ours == theirs
  }

  prove every join: Join { one.cells.joins.has(join) == other.cells.joins.has(join) }
  order_of_joins_is_ignored(one.cells, other.cells)
  prove loose_cells(one.cells) == loose_cells(other.cells)
  prove every join in candidates { awaits_verdict(one, join) == awaits_verdict(other, join) }
  prove candidates.filter(join => awaits_verdict(one, join))
    == candidates.filter(join => awaits_verdict(other, join))
}

// Changing a verdict and changing it straight back leaves the verdicts, the cells that the wiring
// is counted from, and the queue as they were.
pub proof fn changing_back_restores(
  before: Review,
  join: Join,
  answer: Answer,
  candidates: [Join],
  synapses: [Synapse],
) {
  spec piece_count = before.cells.roots.size

  require candidates.all(it => it.a.piece < piece_count and it.b.piece < piece_count)
  require synapses.all(it => it.from < piece_count and it.to < piece_count)
  require before.verdicts.has(join)

  claim if changed_and_back(before, join, answer) returns after {
    after.verdicts.entry_list() == before.verdicts.entry_list()
      and after.cells.roots == before.cells.roots
      and (if rank(before, candidates, synapses) returns was
          and rank(after, candidates, synapses) returns now {
            now == was
          })
  }

  if changed_and_back(before, join, answer) returns after {
    order_of_joins_is_ignored(before.cells, after.cells)
    history_is_ignored(before, after, candidates, synapses)
  }
}

// The other questions that want one of this join's ends. Joining it rules them all out.
pub fn rivals_of(join: Join, questions: [Question]) -> List<Join> {
  claim every other: Join {
    result.has(other)
      == (other != join and share_an_end(join, other) and questions.any(it => it.join == other))
  }

  ends = [join.a.id, join.b.id]
  questions.map(it => it.join).filter(it => it != join and (ends.has(it.a.id) or ends.has(it.b.id)))
}
