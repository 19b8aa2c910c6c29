// Why the verdicts can still be given again in order, after one of them is undone or changed.
part of review

// The verdicts can be given again without any one of them.
proof fn replays_without(verdicts: [Verdict], body_count: Int, unwanted: Join) {
  require can_be_replayed(verdicts, body_count)

  spec kept = verdicts.filter(it => it.key != unwanted)
  claim can_be_replayed(kept, body_count)
  claim joins_in(kept) == joins_in(verdicts).filter(join => join != unwanted)

  if verdicts.last() is some(last) {
    spec earlier = verdicts[..verdicts.size - 1]
    replays_without(earlier, body_count, unwanted)
    if last.value == :join {
      spec joins = joins_in(earlier)
      possible_within(joins.filter(it => it != unwanted), joins, body_count, last.key)
    }
  }
}

// A join that's possible after all the others can be made in its old place, and spoils none of
// them.
proof fn replays_changed(verdicts: [Verdict], body_count: Int, join: Join, answer: Answer) {
  require verdicts.all_distinct(it => it.key) and can_be_replayed(verdicts, body_count)
  require answer != :join
    or joins_in(verdicts).has(join)
    or is_possible(joins_in(verdicts), body_count, join)

  spec changed = with_answer(verdicts, join, answer)
  claim can_be_replayed(changed, body_count)
  claim every made in joins_in(changed) {
    if made == join { answer == :join } else { joins_in(verdicts).has(made) }
  }

  last = verdicts.last() else return
  spec earlier = verdicts[..verdicts.size - 1]
  spec joins = joins_in(earlier)
  prove changed[..changed.size - 1] == with_answer(earlier, join, answer)
  prove joins_in(verdicts) == if last.value == :join { joins + [last.key] } else { joins }
  if last.key == join {
    prove with_answer(earlier, join, answer) == earlier
    return
  }

  spec is_new = answer == :join and not joins.has(join)
  if is_new { possible_within(joins, joins_in(verdicts), body_count, join) }
  replays_changed(earlier, body_count, join, answer)
  if last.value != :join { return }
  if is_new { joins_swap(joins, body_count, last.key, join) }
  possible_within(
    joins_in(with_answer(earlier, join, answer)),
    if is_new { joins + [join] } else { joins },
    body_count,
    last.key,
  )
}

// Any one of the joins could have been made last.
proof fn can_be_made_last(verdicts: [Verdict], body_count: Int, join: Join) {
  require can_be_replayed(verdicts, body_count) and joins_in(verdicts).has(join)
  claim is_possible(joins_in(verdicts).filter(it => it != join), body_count, join)

  last = verdicts.last() else return
  spec earlier = verdicts[..verdicts.size - 1]
  spec joins = joins_in(earlier)
  spec others = joins.filter(it => it != join)
  prove joins_in(verdicts) == if last.value == :join { joins + [last.key] } else { joins }
  if last.value == :join and last.key == join {
    possible_within(others, joins, body_count, join)
    return
  }

  can_be_made_last(earlier, body_count, join)
  if last.value == :join {
    // The last join was possible after this one, so the two can change places.
    possible_within(others + [join], joins, body_count, last.key)
    joins_swap(others, body_count, join, last.key)
  }
}

// A claim can't edit a review, so the rules on undoing and on changing back are stated in terms of
// the three functions below. The page never calls them.

fn undone(take review: Review, join: Join) -> Review {
  review.undo(join)
  review
}

fn decided_and_undone(take review: Review, join: Join, answer: Answer) -> Review? {
  claim if result is some(after) { after.cells.joins == (old review).cells.joins }

  if not review.decide(join, answer) { return none }
  review.undo(join)
  review
}

// A verdict can always be given its first answer back.
pub fn changed_and_back(take review: Review, join: Join, answer: Answer) -> Review {
  require review.verdicts.has(join)
  claim result.verdicts.entry_list() == (old review).verdicts.entry_list()
  claim result.cells.joins == (old review).cells.joins
  claim result.cells.roots.size == (old review).cells.roots.size
    and result.cells.body_count == (old review).cells.body_count

  spec before = review
  first_answer = copy review.verdicts[join]
  review.change(join, answer)
  if first_answer == :join and review.verdicts[join] != :join {
    proof can_be_made_last(before.verdicts.entry_list(), before.cells.body_count, join)
    proof possible_within(
      review.cells.joins,
      before.cells.joins.filter(it => it != join),
      before.cells.body_count,
      join,
    )
  }

  review.change(join, first_answer)
  review
}
