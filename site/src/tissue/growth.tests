import random

test "each cell grows as one tree of short steps, which only thins away from its body" (seed: u16) {
  var rng = random.new(seed)
  nodes = grow_all(edit rng)
  expect nodes.filter(node => node.parent is none).map(node => Int(node.neuron))
    == List.filled_by(neurons.size, i => i)
  for i, node in nodes {
    parent = node.parent else continue
    expect parent < i and nodes[parent].neuron == node.neuron
    expect node.position.distance_to(nodes[parent].position).is_near(step_length, 0.001)
    expect twig_radius <= node.radius <= nodes[parent].radius
  }
}
