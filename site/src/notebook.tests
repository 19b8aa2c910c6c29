import random
import ./tissue/specimen { generate }

// The proof of a reload supposes that no two candidates have the same ends. This supposes nothing.
test "a real specimen's verdicts come back from their text, after undos and changes too" (
  seed: u16,
) {
  specimen = generate(seed)
  var rng = random.new(seed), review = Review(specimen.piece_count, neurons.size)
  for _ in 0..3 {
    for join in rng.sample(specimen.candidates, 400) {
      review.decide(join, Answer.all[rng.below(3)])
    }

    for join in rng.sample(review.verdicts.keys(), 3) { review.undo(join) }
    for join in rng.sample(review.verdicts.keys(), 10) {
      review.change(join, Answer.all[rng.below(3)])
    }
  }

  restored = restore(specimen, json.decode<List<Entry>>(json.encode(entries_of(review))))
  expect restored.verdicts.entry_list() == review.verdicts.entry_list()
  expect restored.cells.roots == review.cells.roots
}

test "an entry that can't be used doesn't cost the ones after it" {
  entries = [
    Entry { a: 3519, b: 3520, answer: :join },
    Entry { a: -1, b: 99_999, answer: :join },    // There are no such ends.
    Entry { a: 3519, b: 3520, answer: :reject },  // It has a verdict already.
    Entry { a: 3520, b: 4442, answer: :join },    // End 3520 is taken.
    Entry { a: 4485, b: 6206, answer: :unsure },
  ]
  expect entries_of(restore(generate(first_specimen), entries)) == [entries[0], entries[4]]
}
