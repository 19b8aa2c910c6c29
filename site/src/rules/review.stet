// A researcher's verdicts, and the cells that follow from them.
import ./cells { Cells, Join, Obstacle, is_possible, joins_swap, possible_within }

part proofs/review

pub type Answer = join | reject | unsure
pub type Verdict = MapEntry<Join, Answer>

// The joins among these verdicts, in their order.
pub spec fn joins_in(verdicts: [Verdict]) -> [Join] {
  verdicts.filter(it => it.value == :join).map(it => it.key)
}

// Whether the joins among these verdicts could be made afresh in this order. Any other verdict can
// stand anywhere, since an older one may have been changed to a join that rules its question out.
pub spec fn can_be_replayed(verdicts: [Verdict], body_count: Int) -> Bool {
  last = verdicts.last() else return true
  earlier = verdicts[..verdicts.size - 1]
  can_be_replayed(earlier, body_count)
    and (last.value != :join or is_possible(joins_in(earlier), body_count, last.key))
}

pub type Review {
  pub readonly cells: Cells,
  // These are in the order that they were given.
  pub readonly verdicts: Map<Join, Answer>,
}
  // The cells have just those joins that the researcher has accepted and not undone.
  claim every join: Join { @cells.joins.has(join) == (@verdicts.get(join) == :join) }
  claim @cells.joins == joins_in(@verdicts.entry_list())
  // Whatever has been undone or changed, the verdicts can be given again. A reload does that.
  claim can_be_replayed(@verdicts.entry_list(), @cells.body_count)

pub fn Review.new(piece_count: Size, body_count: Size) -> Review {
  require body_count <= piece_count
  claim result.verdicts.is_empty() and result.cells.joins.is_empty()
  claim result.cells.roots.size == piece_count and result.cells.body_count == body_count

  Review { cells: Cells(piece_count, body_count), verdicts: Map() }
}

// Whether this join is still a question: it has no verdict, and no verdict has ruled it out.
pub spec fn awaits_verdict(review: Review, join: Join) -> Bool {
  not review.verdicts.has(join) and is_possible(review.cells.joins, review.cells.body_count, join)
}

pub fn Review.is_open(self, join: Join) -> Bool {
  claim result == awaits_verdict(self, join)

  not @verdicts.has(join) and @cells.obstacle(join) is none
}

// Returns false, and does nothing, unless the question is open.
pub fn Review.decide(edit self, join: Join, answer: Answer) -> ignorable Bool {
  claim result == (old self).is_open(join)
  claim if result { @verdicts.get(join) == answer } else { identical(self, old self) }
  claim if result {
    @verdicts.entry_list() == (old @verdicts).entry_list() + [Verdict { key: join, value: answer }]
  }

  claim every other: Join {
    other == join or @verdicts.get(other) == (old @verdicts).get(other)
  }

  claim @cells.roots.size == old @cells.roots.size and @cells.body_count == old @cells.body_count

  if not @is_open(join) { return false }
  @record(join, answer)
  true
}

// Unlike `decide`, this takes a Reject or a Not sure on a question that's ruled out.
fn Review.record(edit self, join: Join, answer: Answer) {
  if @verdicts.has(join) or @obstacle_to(join, answer) is not none { return }
  if answer == :join { @cells.join(join) }
  @verdicts[join] = answer
}

// Why this question can't have this answer, beside the other verdicts. Only a new join can clash.
pub fn Review.obstacle_to(self, join: Join, answer: Answer) -> Obstacle? {
  claim result
    == if answer == :join and not @cells.joins.has(join) { @cells.obstacle(join) } else { none }

  if answer == :join and @verdicts.get(join) != :join { @cells.obstacle(join) } else { none }
}

// Gives these verdicts in order, and leaves out repeats and any join that's impossible by its turn.
pub fn Review.replay(piece_count: Size, body_count: Size, verdicts: [Verdict]) -> Review {
  claim result.cells.roots.size == piece_count and result.cells.body_count == body_count
  claim every kept in result.verdicts.entry_list() { verdicts.has(kept) }
  claim if verdicts.all_distinct(it => it.key) and can_be_replayed(verdicts, body_count) {
    result.verdicts.entry_list() == verdicts
  }

  var review = Review(piece_count, body_count)
  for done, verdict in verdicts {
    invariant every kept in review.verdicts.entry_list() { verdicts.has(kept) }
    invariant if verdicts.all_distinct(it => it.key)
        and can_be_replayed(verdicts[..done], body_count) {
      review.verdicts.entry_list() == verdicts[..done]
    }

    review.record(verdict.key, verdict.value)
  }

  review
}

// Takes back one verdict, which needn't be the latest, and keeps all the others.
pub fn Review.undo(edit self, join: Join) {
  claim not @verdicts.has(join)
  claim @verdicts.entry_list() == (old @verdicts).entry_list().filter(it => it.key != join)
  claim every other: Join {
    other == join or @verdicts.get(other) == (old @verdicts).get(other)
  }

  claim @cells.joins == (old @cells.joins).filter(other => other != join)
  claim @cells.roots.size == old @cells.roots.size and @cells.body_count == old @cells.body_count

  proof replays_without(@verdicts.entry_list(), @cells.body_count, join)
  @cells.unjoin(join)
  @verdicts.retain((other, _) => other != join)
}

spec fn with_answer(verdicts: [Verdict], join: Join, answer: Answer) -> [Verdict] {
  verdicts.map(it => if it.key == join { Verdict { key: join, value: answer } } else { it })
}

// Gives a verdict another answer, in the same place. Returns false, and does nothing, if there's no
// such verdict, or if the other joins make this one impossible.
pub fn Review.change(edit self, join: Join, answer: Answer) -> ignorable Bool {
  claim result
    == ((old @verdicts).has(join)
      and (answer != :join
        or (old @verdicts).get(join) == :join
        or is_possible(old @cells.joins, old @cells.body_count, join)))
  claim if result {
    @verdicts.entry_list() == with_answer((old @verdicts).entry_list(), join, answer)
  } else {
    identical(self, old self)
  }

  // No other verdict is changed, moved or removed.
  claim @verdicts.keys() == (old @verdicts).keys()
  claim every other: Join {
    other == join or @verdicts.get(other) == (old @verdicts).get(other)
  }

  claim @cells.roots.size == old @cells.roots.size and @cells.body_count == old @cells.body_count

  if not @verdicts.has(join) or @obstacle_to(join, answer) is not none { return false }
  proof replays_changed(@verdicts.entry_list(), @cells.body_count, join, answer)
  changed =
    @verdicts.map((key, value) => Verdict { key, value: if key == join { answer } else { value } })
  self = Review.replay(@cells.roots.size, @cells.body_count, changed)
  true
}

// Undoing a verdict brings back every question that it closed, itself included, and no others.
pub proof fn undo_reopens_questions(before: Review, join: Join, answer: Answer, question: Join) {
  require question.a.piece < before.cells.roots.size and question.b.piece < before.cells.roots.size
  claim if decided_and_undone(before, join, answer) returns some(after) {
    after.is_open(question) == before.is_open(question)
  }
}

// Undoing a verdict, however old, never costs the researcher a question that was open.
pub proof fn undo_closes_nothing(before: Review, join: Join, question: Join) {
  require awaits_verdict(before, question)
  claim if undone(before, join) returns after { awaits_verdict(after, question) }

  spec joins = before.cells.joins
  possible_within(joins.filter(it => it != join), joins, before.cells.body_count, question)
}
