// The order of the questions. The one whose best route has the highest rate is asked about first.
import ./cells { Cells, Join, share_an_end }
import ./review { Review, awaits_verdict }
import ./routes { Question, look_ahead }
import ./wiring { Synapse, is_wired }

spec fn is_newly_wired(cells: Cells, joins: [Join], synapse: Synapse) -> Bool {
  is_wired(cells.joins + joins, cells.body_count, synapse)
    and not is_wired(cells.joins, cells.body_count, synapse)
}

spec fn true_total(cells: Cells, synapses: [Synapse], joins: [Join]) -> Int {
  synapses.count(synapse => is_newly_wired(cells, joins, synapse))
}

// Of equal rates the larger gain is first, and the rest stay in the order of `candidates`.
pub fn rank(review: Review, candidates: [Join], synapses: [Synapse]) -> List<Question> {
  require synapses.all(it => it.from < review.cells.roots.size and it.to < review.cells.roots.size)

  // The queue has the open candidates, and nothing else.
  claim result.size == candidates.count(join => review.is_open(join))
  claim is_permutation(
    result.map(it => it.join),
    candidates.filter(join => awaits_verdict(review, join)),
  )
  claim every join in candidates {
    if review.is_open(join) { result.any(it => it.join == join) }
  }

  claim every question in result {
    candidates.has(question.join) and review.is_open(question.join)
  }

  // Each gain is right, and the highest rate is first.
  claim every question in result {
    question.gain == true_total(review.cells, synapses, [question.join])
  }

  claim every later in 1..result.size {
    result[later - 1].route.rate() >= result[later].route.rate()
  }

  open = candidates.filter(join => review.is_open(join))
  var questions = look_ahead(review.cells.loose_roots(), open, synapses)
  questions.sort_by(question => (-question.route.rate(), -question.gain))
  questions
}

// The other questions that want one of this join's ends. Joining it rules them all out.
pub fn rivals_of(join: Join, questions: [Question]) -> List<Join> {
  claim every other: Join {
    result.has(other)
      == (other != join and share_an_end(join, other) and questions.any(it => it.join == other))
  }

  ends = [join.a.id, join.b.id]
  questions.map(it => it.join).filter(it => it != join and (ends.has(it.a.id) or ends.has(it.b.id)))
}
