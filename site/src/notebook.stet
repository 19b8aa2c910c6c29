// What's saved in the browser. A specimen is grown again from its number, so only verdicts are
// kept.
import json { Json }
import ./rules/review { Answer, Review }
import ./tissue/anatomy { neurons }
import ./tissue/specimen { Specimen, first_specimen }

pub type SpecimenNumber = Int where 1 <= it <= 9999, "Choose a number from 1 to 9999."

// `a` and `b` are the numbers of the two ends.
pub data Entry { a: Int, b: Int, answer: Answer }
pub Entry is Json

pub data Notebook { open: SpecimenNumber = first_specimen, entries: Map<Int, List<Entry>> = Map() }
pub Notebook is Json

pub fn entries_of(review: Review) -> List<Entry> {
  review.verdicts.map((join, answer) => Entry { a: join.a.id, b: join.b.id, answer })
}

// Saved text can be edited by hand. Each entry is decided afresh, so one that isn't a candidate,
// or that would break a rule, is left out.
pub fn restore(specimen: Specimen, entries: [Entry]) -> Review {
  candidates = Map.of(specimen.candidates, join => ((Int(join.a.id), Int(join.b.id)), join))
  var review = Review(specimen.piece_count, neurons.size)
  for entry in entries {
    if candidates.get((entry.a, entry.b)) is some(join) { review.decide(join, entry.answer) }
  }

  review
}
