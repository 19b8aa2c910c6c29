import random
import ../model
import ../rules/review { Review }
import ../rules/wiring { tally }
import ./evidence { widest_gap }

// Saved verdicts name ends by their numbers. If this fails, they no longer mean what they did.
test "the first specimen is what it has always been" {
  specimen = generate(first_specimen)
  expect (specimen.piece_count, specimen.ends.size) == (2273, 7773)
  expect (specimen.synapses.size, specimen.candidates.size) == (3350, 5376)
}

test "candidates are different pairs of nearby ends, on different pieces" (seed: u16) {
  specimen = generate(seed)
  pairs = specimen.candidates.map(it => (min(it.a.id, it.b.id), max(it.a.id, it.b.id)))
  expect Set.of(pairs).size == pairs.size
  for join in specimen.candidates {
    expect join.a.piece != join.b.piece and specimen.evidence(join).gap <= widest_gap
  }
}

test "true joins usually look better than false ones" (seed: u16) {
  specimen = generate(seed)
  judged_right =
    specimen.candidates.count(it => (specimen.evidence(it).fit() > 0.5) == specimen.is_true(it))
  expect judged_right * 100 > specimen.candidates.size * 90
}

test "answering by the key puts every cell back together" (seed: u16) {
  specimen = generate(seed)
  var review = Review(specimen.piece_count, neurons.size)
  for join in specimen.candidates {
    if specimen.is_true(join) { expect review.decide(join, :join) }
  }

  for i, node in specimen.nodes {
    expect review.cells.roots[specimen.piece_of[i]] == node.neuron
  }

  expect not specimen.candidates.any(join => review.is_open(join))

  // No cell was grown with a synapse onto itself, and none is left loose.
  table = tally(review.cells, specimen.synapses)
  for i, row in table { expect row[i] == 0 and row[neurons.size] == 0 }
}

// Follows links to the node that stands for a whole connected part, shortening them as it goes.
fn leader(edit links: List<Int>, node: Int) -> Int {
  var at = node
  while links[at] != at {
    links[at] = links[links[at]]
    at = links[at]
  }

  at
}

// This looks at the fibers themselves, and not at pieces, as the proofs do.
fn expect_trees_with_one_body(specimen: Specimen, joins: [Join]) {
  var edges = joins.map(join => (specimen.ends[join.a.id].node, specimen.ends[join.b.id].node))
  for i, node in specimen.nodes {
    if node.parent is some(parent) { edges.push((parent, i)) }
  }

  var links = List.filled_by(specimen.nodes.size, node => Int(node))
  for (from, to) in edges {
    (a, b) = (leader(edit links, from), leader(edit links, to))
    expect a != b
    links[a] = b
  }

  expect Set.of(specimen.bodies.map(body => leader(edit links, body))).size == neurons.size
}

test "a careless researcher who joins and undoes at random can't break a rule" (seed: u16) {
  set_time_limit(120s)
  specimen = generate(seed)
  var rng = random.new(seed), review = Review(specimen.piece_count, neurons.size)
  var joins = List<Join>()
  for _ in 0..2 {
    for join in rng.sample(specimen.candidates, 2000) {
      if review.decide(join, :join) { joins.push(join) }
    }

    for _ in 0..3 { review.undo(joins.remove(rng.below(joins.size))) }
    expect_trees_with_one_body(specimen, joins)
    expect specimen.candidates.filter(it => review.is_open(it)) == model.possible(specimen, joins)
    expect tally(review.cells, specimen.synapses).flat_map(row => row)
      == model.table(specimen, joins)
  }
}
