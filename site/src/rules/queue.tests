import random { Rng }
import ./helpers { between }
import ./review { Answer }
import ./wiring { count_wired }
import ../model { Row }
import ../tissue/specimen { Specimen, generate }

// Pieces 0 and 1 have cell bodies. Piece 2 has two synapses with a cell, and piece 3 has one.
// Piece 4 has three, but they're all with piece 2.
const synapses = [
  Synapse { from: 2, to: 1 },
  Synapse { from: 1, to: 2 },
  Synapse { from: 3, to: 0 },
  Synapse { from: 4, to: 2 },
  Synapse { from: 4, to: 2 },
  Synapse { from: 2, to: 4 },
]

const candidates = [
  between(31, 41), between(10, 40), between(30, 11), between(0, 20), between(12, 21),
]

fn queue_of(review: Review) -> List<(Size, Size, Int)> {
  rank(review, candidates, synapses).map(it => (it.join.a.id, it.join.b.id, it.gain))
}

// The join to piece 4 wires nothing, but leads on to the synapse of piece 3.
test "the highest rate is first, and ties keep their order" {
  expect queue_of(Review(5, 2)) == [(0, 20, 2), (12, 21, 2), (30, 11, 1), (10, 40, 0), (31, 41, 0)]
}

test "a join drops its rival and promotes its partners, until it's undone" {
  var review = Review(5, 2)
  review.decide(between(0, 20), :join)
  expect queue_of(review) == [(10, 40, 3), (30, 11, 1), (31, 41, 0)]
  review.undo(between(0, 20))
  expect queue_of(review) == queue_of(Review(5, 2))
}

test "loose pieces that are joined to each other count as one" {
  var review = Review(5, 2)
  review.decide(between(22, 42), :join)
  expect queue_of(review).first() == (10, 40, 5)
}

test "no candidates or no synapses are fine" {
  expect rank(Review(5, 2), [], synapses).is_empty()
  expect rank(Review(5, 2), candidates, []).map(it => it.join) == candidates
}

test "rivals are the other questions that share an end" {
  questions = [between(20, 0), between(30, 20), between(21, 0), between(22, 1)].map(
    join => Question { join, gain: 0 }
  )
  expect rivals_of(between(20, 0), questions) == [between(30, 20), between(21, 0)]
}

fn rows_of(specimen: Specimen, review: Review) -> List<Row> {
  rank(review, specimen.candidates, specimen.synapses).map(it => Row {
    join: it.join,
    gain: it.gain,
    route: [it.join] + it.route.later,
    total: it.route.total,
  })
}

// With so few pieces, ends and synapses, many routes tie, share an end or double back.
fn crowded_specimen(edit rng: Rng) -> Specimen {
  pieces: List<Size> = [0, 1, 16, 17, 18, 19, 20, 21, 22, 23]
  var joins = Set<Join>(), contacts = List<Synapse>()
  for _ in 0..rng.below(40) {
    ends = rng.sample(pieces, 2).sorted().map(piece => 10 * piece + rng.below(3))
    joins.add(between(ends[0], ends[1]))
  }

  for _ in 0..rng.below(30) {
    contacts.push(Synapse { from: pieces[rng.below(10)], to: pieces[rng.below(10)] })
  }

  Specimen {
    piece_count: 24,
    synapses: contacts,
    candidates: joins.keys(),
    nodes: [],
    piece_of: [],
    bodies: [],
    ends: [],
    synapse_sites: [],
  }
}

fn expect_promise_kept(specimen: Specimen, take review: Review, row: Row) {
  before = count_wired(review.cells, specimen.synapses)
  for join in row.route { expect review.decide(join, :join) }
  expect count_wired(review.cells, specimen.synapses) == before + row.total
}

test "through any verdicts and undos, the queue is the model's, and its routes can be joined" (
  seed: u32,
) {
  var rng = random.new(seed), review = Review(24, model.body_count)
  specimen = crowded_specimen(edit rng)
  for _ in 0..12 {
    rows = rows_of(specimen, review)
    given = review.verdicts.keys()
    expect rows == model.queue(specimen, review.cells.joins, dismissed: given)
    for row in rows { expect_promise_kept(specimen, review, row) }

    if not given.is_empty() and rng.chance(0.3) {
      review.undo(given[rng.below(given.size)])
    } else if not rows.is_empty() {
      review.decide(
        rows[rng.below(rows.size)].join,
        [Answer.join, :join, :reject, :unsure][rng.below(4)],
      )
    }
  }
}

test "any change follows the model, and changing it straight back restores everything" (seed: u32) {
  var rng = random.new(seed), review = Review(24, model.body_count)
  specimen = crowded_specimen(edit rng)
  for join in specimen.candidates {
    if rng.chance(0.5) { review.decide(join, Answer.all[rng.below(3)]) }
  }

  given = review.verdicts.keys()
  var answers = review.verdicts.values()
  for _ in 0..given.size {
    (at, answer) = (rng.below(given.size), Answer.all[rng.below(3)])
    before = copy review
    is_allowed = answer != :join or model.can_become_join(specimen, before.cells.joins, given[at])
    expect review.change(given[at], answer) == is_allowed

    var back = copy review
    expect back.change(given[at], answers[at])
    expect back.verdicts.entry_list() == before.verdicts.entry_list()
    expect back.cells.roots == before.cells.roots
    expect rows_of(specimen, back) == rows_of(specimen, before)

    if is_allowed { answers[at] = answer }
    expect review.verdicts.keys() == given and review.verdicts.values() == answers
    joins = given.filter(join => review.verdicts.get(join) == :join)
    expect rows_of(specimen, review) == model.queue(specimen, joins, dismissed: given)
  }
}

test "answering specimen 1 by the key wires 90% in 887 verdicts" {
  set_time_limit(5m)
  specimen = generate(1)
  var review = Review(specimen.piece_count, model.body_count)
  var wired_after = [count_wired(review.cells, specimen.synapses)].list()
  for _ in 0..887 {
    top = rank(review, specimen.candidates, specimen.synapses)[0].join
    review.decide(top, if specimen.is_true(top) { :join } else { :reject })
    wired_after.push(count_wired(review.cells, specimen.synapses))
  }

  expect (wired_after[100], wired_after[200], wired_after[887]) == (1830, 2219, 3243)
  expect specimen.synapses.size == 3600 and wired_after[886] < 3240
}

// Joins more loose pieces to this one, and picks those that bring the most questions with them.
fn with_large_cell(specimen: Specimen, seed: Size, count: Int) -> Review {
  var review = Review(specimen.piece_count, model.body_count)
  var brings = List.filled(specimen.piece_count, 0)
  for end in specimen.candidates.flat_map(it => [it.a, it.b]) {
    if end.piece >= model.body_count { brings[end.piece] += 1 }
  }

  for _ in 0..count {
    roots = review.cells.roots
    nearby =
      specimen.candidates.filter(it => [it.a, it.b].any(end => roots[end.piece] == roots[seed]))
    next = nearby
        .filter(it => review.is_open(it))
        .max_by(it => brings[it.a.piece] + brings[it.b.piece])
      else panic("it has nowhere to grow")
    review.decide(next, :join)
    (brings[next.a.piece], brings[next.b.piece]) = (0, 0)
  }

  review
}

test "with hundreds of loose pieces joined into one, the queue is still the model's" {
  set_time_limit(5m)
  specimen = generate(4)
  review = with_large_cell(specimen, 1057, 500)
  cell = review.cells.roots[1057]
  expect not review.cells.has_body(cell) and review.cells.roots.count(it => it == cell) == 501
  expect rows_of(specimen, review) == model.queue(specimen, review.cells.joins)
}
