// Why the verdicts can still be given again in order, after one of them is changed.
part of review

// A join that's possible after all the others can be made in its old place, and spoils none of
// them.
proof fn replays_changed(verdicts: [Verdict], body_count: Int, join: Join, answer: Answer) {
  require verdicts.all_distinct(it => it.key) and can_be_replayed(verdicts, body_count)
  require answer != :join
    or joins_in(verdicts).has(join)
    or is_possible(joins_in(verdicts), body_count, join)

  spec changed = with_answer(verdicts, join, answer)
  claim can_be_replayed(changed, body_count)
  claim every made in joins_in(changed) {
    if made == join { answer == :join } else { joins_in(verdicts).has(made) }
  }

  last = verdicts.last() else return
  spec earlier = verdicts[..verdicts.size - 1]
  spec joins = joins_in(earlier)
  prove changed[..changed.size - 1] == with_answer(earlier, join, answer)
  prove joins_in(verdicts) == if last.value == :join { joins + [last.key] } else { joins }
  if last.key == join {
    prove with_answer(earlier, join, answer) == earlier
    return
  }

  spec is_new = answer == :join and not joins.has(join)
  if is_new { possible_within(joins, joins_in(verdicts), body_count, join) }
  replays_changed(earlier, body_count, join, answer)
  if last.value != :join { return }
  if is_new { joins_swap(joins, body_count, last.key, join) }
  possible_within(
    joins_in(with_answer(earlier, join, answer)),
    if is_new { joins + [join] } else { joins },
    body_count,
    last.key,
  )
}

// Any one of the joins could have been made last.
proof fn can_be_made_last(verdicts: [Verdict], body_count: Int, join: Join) {
  require can_be_replayed(verdicts, body_count) and joins_in(verdicts).has(join)
  claim is_possible(joins_in(verdicts).filter(it => it != join), body_count, join)

  last = verdicts.last() else return
  spec earlier = verdicts[..verdicts.size - 1]
  spec joins = joins_in(earlier)
  spec others = joins.filter(it => it != join)
  prove joins_in(verdicts) == if last.value == :join { joins + [last.key] } else { joins }
  if last.value == :join and last.key == join {
    stays_possible(joins, body_count, join, join)
    return
  }

  can_be_made_last(earlier, body_count, join)
  if last.value == :join {
    possible_within(others + [join], joins, body_count, last.key)
    joins_swap(others, body_count, join, last.key)
  }
}
