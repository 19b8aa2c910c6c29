// What the verdicts were, and what they have ruled out, for the page's lists.
import ./names { verdict_title_of }
import ./rules/cells { Join, Obstacle, is_possible }
import ./rules/queue { rank }
import ./rules/review { Answer, Review, awaits_verdict }
import ./rules/wiring { Synapse }
import ./tissue/specimen { Specimen }

pub data PastVerdict { join: Join, answer: Answer, title: Text }

// The newest is first. A joined piece takes its cell's name, so the verdicts are given again in
// order, and each is titled by the joins before it.
pub fn past_verdicts(review: Review) -> List<PastVerdict> {
  claim result.size == review.verdicts.size
  claim every age, verdict in result {
    given = review.verdicts.entry_list()[result.size - 1 - age]
    verdict.join == given.key and verdict.answer == given.value
  }

  var replay = Review(review.cells.roots.size, review.cells.body_count)
  var past = List<PastVerdict>()
  for join, answer in review.verdicts {
    past.push(PastVerdict { join, answer, title: verdict_title_of(replay.cells, join) })
    replay.decide(join, answer)
  }

  past.reversed()
}

// Whether the answer key disagrees with a verdict. It never disagrees with "Not sure".
pub fn PastVerdict.is_mistaken(self, specimen: Specimen) -> Bool {
  match @answer {
    :join => not specimen.is_true(@join)
    :reject => specimen.is_true(@join)
    :unsure => false
  }
}

pub data RuledOut { join: Join, obstacle: Obstacle }

spec fn is_ruled_out(review: Review, join: Join) -> Bool {
  not review.verdicts.has(join)
    and not is_possible(review.cells.joins, review.cells.body_count, join)
}

// The candidates that have no verdict of their own, but that other verdicts have made impossible.
pub fn find_ruled_out(review: Review, candidates: [Join]) -> List<RuledOut> {
  require candidates.all(
    it => it.a.piece < review.cells.roots.size and it.b.piece < review.cells.roots.size
  )
  claim result.map(it => it.join) == candidates.filter(join => is_ruled_out(review, join))
  claim every it in result { review.cells.obstacle(it.join) == it.obstacle }

  var found = List<RuledOut>()
  for join in candidates {
    if review.verdicts.has(join) { continue }
    if review.cells.obstacle(join) is some(obstacle) { found.push(RuledOut { join, obstacle }) }
  }

  found
}

// No question goes missing or shows twice: it's in just one of Queue, Ruled out and Verdicts, once.
pub proof fn is_listed_once(review: Review, candidates: [Join], synapses: [Synapse], join: Join) {
  spec piece_count = review.cells.roots.size

  require candidates.all(it => it.a.piece < piece_count and it.b.piece < piece_count)
  require synapses.all(it => it.from < piece_count and it.to < piece_count)
  require candidates.count_of(join) == 1

  claim if rank(review, candidates, synapses) returns queue
      and find_ruled_out(review, candidates) returns ruled_out
      and past_verdicts(review) returns past {
    queue.count(it => it.join == join)
        + ruled_out.count(it => it.join == join)
        + past.count(it => it.join == join)
      == 1
  }

  if rank(review, candidates, synapses) returns queue {
    listed_as_often(queue, it => it.join, candidates, it => awaits_verdict(review, it), join)
  }

  if find_ruled_out(review, candidates) returns ruled_out {
    listed_as_often(ruled_out, it => it.join, candidates, it => is_ruled_out(review, it), join)
  }

  prove if past_verdicts(review) returns past {
    past.count(it => it.join == join) == if review.verdicts.has(join) { 1 } else { 0 }
  }
}

proof fn listed_as_often<T: Exact>(
  rows: [T],
  join_of: fn(T) -> Join,
  candidates: [Join],
  belongs: fn(Join) -> Bool,
  join: Join,
) {
  require is_permutation(rows.map(join_of), candidates.filter(belongs))
  claim rows.count(it => join_of(it) == join)
    == if belongs(join) { candidates.count_of(join) } else { 0 }

  permutation_count_of(rows.map(join_of), candidates.filter(belongs), join)
}
