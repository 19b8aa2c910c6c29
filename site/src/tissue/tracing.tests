import random
import ./growth { grow_all }

fn traced(seed: u16) -> (List<Node>, Tracing) {
  var rng = random.new(seed)
  whole = grow_all(edit rng)
  (whole, trace(whole, edit rng))
}

test "there are thousands of pieces, and each is one tree from one cell" (seed: u16) {
  (_, tracing) = traced(seed)
  expect tracing.piece_count > 2000
  var starts = List.filled(tracing.piece_count, 0)
  for i, node in tracing.nodes {
    if node.parent is some(parent) {
      expect parent < i and tracing.piece_of[parent] == tracing.piece_of[i]
      expect tracing.nodes[parent].neuron == node.neuron
    } else {
      starts[tracing.piece_of[i]] += 1
    }
  }

  expect starts.all(count => count == 1)
}

test "the first pieces are those with the cell bodies" (seed: u16) {
  (whole, tracing) = traced(seed)
  for i, node in whole {
    if node.parent is none { expect tracing.piece_of[i] == node.neuron }
  }
}

test "every break leaves two ends that lead to each other" (seed: u16) {
  (whole, tracing) = traced(seed)
  leads_to = Map.of(tracing.ends, end => (end.node, end.continues_at))
  expect leads_to.size == tracing.ends.size
  expect tracing.ends.all(end => end.heading.length().is_near(1.0, 0.001))
  for i, node in whole {
    parent = node.parent else continue
    if tracing.nodes[i].parent is not none { continue }
    expect leads_to.get(i) == some(some(parent)) and leads_to.get(parent) == some(some(i))
  }

  breaks = tracing.piece_count - neurons.size
  expect tracing.ends.count(end => end.continues_at is not none) == 2 * breaks
}
