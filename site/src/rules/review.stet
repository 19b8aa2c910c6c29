// A researcher's verdicts, and the cells that follow from them.
import ./cells { Cells, Join, is_possible }

pub type Answer = join | reject | unsure

pub type Review {
  pub readonly cells: Cells,
  // These are in the order that they were given.
  pub readonly verdicts: Map<Join, Answer>,
}
  // The cells have just those joins that the researcher has accepted and not undone.
  claim every join: Join { @cells.joins.has(join) == (@verdicts.get(join) == :join) }

pub fn Review.new(piece_count: Size, body_count: Size) -> Review {
  require body_count <= piece_count
  claim result.verdicts.is_empty() and result.cells.joins.is_empty()

  Review { cells: Cells(piece_count, body_count), verdicts: Map() }
}

// Whether this join is still a question: it has no verdict, and no verdict has ruled it out.
pub spec fn awaits_verdict(review: Review, join: Join) -> Bool {
  not review.verdicts.has(join) and is_possible(review.cells.joins, review.cells.body_count, join)
}

pub fn Review.is_open(self, join: Join) -> Bool {
  claim result == awaits_verdict(self, join)

  not @verdicts.has(join) and @cells.obstacle(join) is none
}

// Returns false, and does nothing, unless the question is open.
pub fn Review.decide(edit self, join: Join, answer: Answer) -> ignorable Bool {
  claim result == (old self).is_open(join)
  claim if result { @verdicts.get(join) == answer } else { identical(self, old self) }
  claim every other: Join {
    other == join or @verdicts.get(other) == (old @verdicts).get(other)
  }

  claim @cells.roots.size == old @cells.roots.size and @cells.body_count == old @cells.body_count

  if not @is_open(join) { return false }
  if answer == :join { @cells.join(join) }
  @verdicts[join] = answer
  true
}

// Takes back one verdict, which needn't be the latest, and keeps all the others.
pub fn Review.undo(edit self, join: Join) {
  claim not @verdicts.has(join)
  claim every other: Join {
    other == join or @verdicts.get(other) == (old @verdicts).get(other)
  }

  claim @cells.joins == (old @cells.joins).filter(other => other != join)
  claim @cells.roots.size == old @cells.roots.size and @cells.body_count == old @cells.body_count

  @cells.unjoin(join)
  @verdicts.retain((other, _) => other != join)
}

// This is only here for the lemma below.
fn decided_and_undone(take review: Review, join: Join, answer: Answer) -> Review? {
  if not review.decide(join, answer) { return none }
  review.undo(join)
  review
}

// Undoing a verdict brings back every question that it closed, itself included, and no others.
pub proof fn undo_reopens_questions(before: Review, join: Join, answer: Answer, question: Join) {
  require question.a.piece < before.cells.roots.size and question.b.piece < before.cells.roots.size
  claim if decided_and_undone(before, join, answer) returns some(after) {
    after.is_open(question) == before.is_open(question)
  }
}
