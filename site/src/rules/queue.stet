// The order of the questions. The join that would wire the most synapses is asked about first.
import ./cells { Cells, Join, are_linked, is_possible, reaches_body, share_an_end }
import ./review { Review, awaits_verdict }
import ./wiring { Synapse, is_wired }

pub data Question { join: Join, gain: Int }

spec fn is_newly_wired(cells: Cells, join: Join, synapse: Synapse) -> Bool {
  is_wired(cells.joins + [join], cells.body_count, synapse)
    and not is_wired(cells.joins, cells.body_count, synapse)
}

spec fn true_gain(cells: Cells, synapses: [Synapse], join: Join) -> Int {
  synapses.count(synapse => is_newly_wired(cells, join, synapse))
}

// The root of the one loose cell that keeps this synapse from being wired, if there's just one.
fn waits_for(cells: Cells, synapse: Synapse) -> Size? {
  (from, to) = (cells.roots[synapse.from], cells.roots[synapse.to])
  if from >= cells.body_count and (to < cells.body_count or to == from) { return from }
  if to >= cells.body_count and from < cells.body_count { return to }
  none
}

// For each root, counts the synapses that wait only for that cell to be given a body.
fn count_waiting(cells: Cells, synapses: [Synapse]) -> List<Int> {
  claim result.size == cells.roots.size
  claim every root, count in result { count == synapses.count(it => waits_for(cells, it) == root) }

  var waiting = List.filled(cells.roots.size, 0)
  for synapse in synapses {
    if waits_for(cells, synapse) is some(root) { waiting[root] += 1 }
  }

  waiting
}

// A join gives a body to the loose cell at one end if the other end has one, and to nothing else.
proof fn reaches_body_after(cells: Cells, join: Join, piece: Size) {
  require piece < cells.roots.size
  require join.a.piece < cells.roots.size and join.b.piece < cells.roots.size

  spec root = cells.roots[piece]
  spec low = min(cells.roots[join.a.piece], cells.roots[join.b.piece])
  spec high = max(cells.roots[join.a.piece], cells.roots[join.b.piece])
  claim reaches_body(cells.joins, cells.body_count, piece) == (root < cells.body_count)
  claim reaches_body(cells.joins + [join], cells.body_count, piece)
    == (root < cells.body_count or (low < cells.body_count and root == high))

  prove if low < cells.body_count and root == high { are_linked(cells.joins + [join], piece, low) }
}

fn gain_of(cells: Cells, synapses: [Synapse], waiting: [Int], join: Join) -> Int {
  proved require is_possible(cells.joins, cells.body_count, join)
  proved require synapses.all(it => it.from < cells.roots.size and it.to < cells.roots.size)
  proved require every root, count in waiting {
    count == synapses.count(it => waits_for(cells, it) == root)
  }

  claim result == true_gain(cells, synapses, join)

  (a, b) = (cells.roots[join.a.piece], cells.roots[join.b.piece])
  prove every synapse in synapses {
    is_newly_wired(cells, join, synapse)
      == (min(a, b) < cells.body_count and waits_for(cells, synapse) == max(a, b))
  } by {
    reaches_body_after(cells, join, synapse.from)
    reaches_body_after(cells, join, synapse.to)
  }

  // Two loose cells are still loose once they're joined.
  if min(a, b) < cells.body_count { waiting[max(a, b)] } else { 0 }
}

// Questions of equal gain stay in the order of `candidates`.
pub fn rank(review: Review, candidates: [Join], synapses: [Synapse]) -> List<Question> {
  require synapses.all(it => it.from < review.cells.roots.size and it.to < review.cells.roots.size)

  // The queue has the open candidates, and nothing else.
  claim result.size == candidates.count(join => review.is_open(join))
  claim is_permutation(
    result.map(it => it.join),
    candidates.filter(join => awaits_verdict(review, join)),
  )
  claim every join in candidates {
    if review.is_open(join) { result.any(it => it.join == join) }
  }

  claim every question in result {
    candidates.has(question.join) and review.is_open(question.join)
  }

  // Each gain is right, and the largest is first.
  claim every question in result {
    question.gain == true_gain(review.cells, synapses, question.join)
  }

  claim every later in 1..result.size { result[later - 1].gain >= result[later].gain }

  waiting = count_waiting(review.cells, synapses)
  var questions = List<Question>()
  for done, join in candidates {
    // The prover can find this by itself, but only by a long search.
    invariant questions.size == candidates[..done].count(it => review.is_open(it))

    if review.is_open(join) {
      questions.push(Question { join, gain: gain_of(review.cells, synapses, waiting, join) })
    }
  }

  questions.sort_by(question => -question.gain)
  questions
}

// The other questions that want one of this join's ends. Joining it rules them all out.
pub fn rivals_of(join: Join, questions: [Question]) -> List<Join> {
  claim every other: Join {
    result.has(other)
      == (other != join and share_an_end(join, other) and questions.any(it => it.join == other))
  }

  ends = [join.a.id, join.b.id]
  questions.map(it => it.join).filter(it => it != join and (ends.has(it.a.id) or ends.has(it.b.id)))
}
