// What the verdicts were, and what they have ruled out, for the page's lists.
import ./names { title_of }
import ./rules/cells { Join, Obstacle }
import ./rules/review { Answer, Review }
import ./tissue/specimen { Specimen }

pub data PastVerdict { join: Join, answer: Answer, title: Text }

// The newest is first. A joined piece takes its cell's name, so the verdicts are given again in
// order, and each is titled as its question was.
pub fn past_verdicts(review: Review) -> List<PastVerdict> {
  var replay = Review(review.cells.roots.size, review.cells.body_count)
  var past = List<PastVerdict>()
  for join, answer in review.verdicts {
    past.push(PastVerdict { join, answer, title: title_of(replay.cells, join) })
    replay.decide(join, answer)
  }

  past.reversed()
}

// Whether the answer key disagrees with a verdict. It never disagrees with "Not sure".
pub fn PastVerdict.is_mistaken(self, specimen: Specimen) -> Bool {
  match @answer {
    :join => not specimen.is_true(@join)
    :reject => specimen.is_true(@join)
    :unsure => false
  }
}

pub data RuledOut { join: Join, obstacle: Obstacle }

// The candidates that have no verdict of their own, but that other verdicts have made impossible.
pub fn find_ruled_out(review: Review, candidates: [Join]) -> List<RuledOut> {
  candidates
    .filter(join => not review.verdicts.has(join))
    .filter_map(join => RuledOut { join, obstacle: try review.cells.obstacle(join) })
}
