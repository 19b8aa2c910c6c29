import codec
import random
import sha256 { sha256 }
import ../model
import ../rules/review { Review }
import ../rules/wiring { tally }
import ./anatomy { Role }
import ./evidence { widest_gap }

// Saved verdicts name ends by their numbers. If this fails, they no longer mean what they did.
test "the first specimen is what it has always been" {
  specimen = generate(first_specimen)
  expect (specimen.piece_count, specimen.ends.size) == (2273, 7773)
  expect (specimen.synapses.size, specimen.candidates.size) == (3350, 5376)
}

fn digest(lines: [Text]) -> Text { codec.hex(sha256(lines.join("\n"))[..6]) }

// Digests of all that gives a saved verdict its meaning: where each end is and what it continues,
// which two ends each candidate names and which of them first, and what each piece carries.
fn fingerprint(number: Int) -> (Text, Text, Text) {
  specimen = generate(number)
  ends = specimen.ends.map(end => {
    place = specimen.nodes[end.node].position
    "{end.node} {specimen.piece_of[end.node]} {place.x} {place.y} {place.z} {end.continues_at else -1}"
  })

  // Their order only breaks ties in the queue, so it's left out.
  candidates = specimen.candidates.map(it => "{it.a.id} {it.a.piece} {it.b.id} {it.b.piece}")
  synapses = specimen.synapses.map(it => "{it.from} {it.to}")
  (digest(ends), digest(candidates.sorted()), digest(synapses))
}

// Don't paste in new digests: verdicts that people have saved would be lost, or land on other ends.
test fingerprint {
  1    => ("96645be4f1ac", "2a5523b84dcb", "06222885007e")
  4    => ("da2361f5f031", "ea2f90fb4daf", "b4f79f8efafe")
  7    => ("a3a2cdfc62b3", "f847f9ce1d37", "c34a07ab8fea")
  500  => ("34281ad506b0", "cb62c32358a1", "b3b5319d5ff8")
  9999 => ("9fab3d7bdf8c", "dab98a6d2135", "f966862f1005")
}

test "candidates are different pairs of nearby ends, on different pieces" (seed: u16) {
  specimen = generate(seed)
  pairs = specimen.candidates.map(it => (min(it.a.id, it.b.id), max(it.a.id, it.b.id)))
  expect Set.of(pairs).size == pairs.size
  for join in specimen.candidates {
    expect join.a.piece != join.b.piece and specimen.evidence(join).gap <= widest_gap
  }
}

// The proofs take a candidate's word for which pieces it joins, and a synapse's for where it is.
test "candidates and synapses name the pieces that they're really on" (seed: u16) {
  specimen = generate(seed)
  for end in specimen.candidates.flat_map(join => [join.a, join.b]) {
    expect end.piece == specimen.piece_of[specimen.ends[end.id].node]
  }

  var nodes_of = List.filled(specimen.piece_count, List<Node>())
  for i, node in specimen.nodes { nodes_of[specimen.piece_of[i]].push(node) }
  for i, synapse in specimen.synapses {
    site = specimen.synapse_sites[i]
    for (piece, role) in [(synapse.from, Role.axon), (synapse.to, Role.dendrite)] {
      expect nodes_of[piece].any(it => it.role == role and it.position.distance_to(site) < 0.66)
    }
  }
}

test "true joins usually look better than false ones" (seed: u16) {
  specimen = generate(seed)
  judged_right =
    specimen.candidates.count(it => (specimen.evidence(it).fit() > 0.5) == specimen.is_true(it))
  expect judged_right * 100 > specimen.candidates.size * 90
}

test "answering by the key puts every cell back together" (seed: u16) {
  specimen = generate(seed)
  var review = Review(specimen.piece_count, neurons.size)
  for join in specimen.candidates {
    if specimen.is_true(join) { expect review.decide(join, :join) }
  }

  for i, node in specimen.nodes {
    expect review.cells.roots[specimen.piece_of[i]] == node.neuron
  }

  expect not specimen.candidates.any(join => review.is_open(join))

  // No cell was grown with a synapse onto itself, and none is left loose.
  table = tally(review.cells, specimen.synapses)
  for i, row in table { expect row[i] == 0 and row[neurons.size] == 0 }
}

// Follows links to the node that stands for a whole connected part, shortening them as it goes.
fn leader(edit links: List<Int>, node: Int) -> Int {
  var at = node
  while links[at] != at {
    links[at] = links[links[at]]
    at = links[at]
  }

  at
}

// This looks at the fibers themselves, and not at pieces, as the proofs do.
fn expect_trees_with_one_body(specimen: Specimen, joins: [Join]) {
  var edges = joins.map(join => (specimen.ends[join.a.id].node, specimen.ends[join.b.id].node))
  for i, node in specimen.nodes {
    if node.parent is some(parent) { edges.push((parent, i)) }
  }

  var links = List.filled_by(specimen.nodes.size, node => Int(node))
  for (from, to) in edges {
    (a, b) = (leader(edit links, from), leader(edit links, to))
    expect a != b
    links[a] = b
  }

  expect Set.of(specimen.bodies.map(body => leader(edit links, body))).size == neurons.size
}

test "a careless researcher who joins and undoes at random can't break a rule" (seed: u16) {
  set_time_limit(120s)
  specimen = generate(seed)
  var rng = random.new(seed), review = Review(specimen.piece_count, neurons.size)
  var joins = List<Join>()
  for _ in 0..2 {
    for join in rng.sample(specimen.candidates, 2000) {
      if review.decide(join, :join) { joins.push(join) }
    }

    for _ in 0..3 { review.undo(joins.remove(rng.below(joins.size))) }
    expect_trees_with_one_body(specimen, joins)
    expect specimen.candidates.filter(it => review.is_open(it)) == model.possible(specimen, joins)
    expect tally(review.cells, specimen.synapses).flat_map(row => row)
      == model.table(specimen, joins)
  }
}
