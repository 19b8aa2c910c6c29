// Breaks whole cells into pieces, as automatic tracing does. It often loses a thin fiber, or any
// fiber at a damaged slice. It also loses the trunks that are packed together between two regions,
// which makes the hardest questions.
import random { Rng }
import ./anatomy { Region, neurons }
import ./growth { Node }
import ./vector { Vector, in_ball }

// The place where a piece stops, at a break or at a twig's real tip. Only the answer key may read
// `continues_at`, which is the node across the break.
pub data LooseEnd { node: Size, heading: Vector, radius: F64, continues_at: Size? }

// Here a node has no parent if its piece starts there. Piece n has the body of `neurons[n]`.
pub data Tracing {
  nodes: List<Node>,
  piece_of: List<Size>,
  piece_count: Size,
  ends: List<LooseEnd>,
}

const slice_spacing = 19.0

pub fn trace(take nodes: List<Node>, edit rng: Rng) -> Tracing {
  children = children_of(nodes)
  var across = List<Size?>.filled(nodes.size, none)
  for i, node in nodes {
    parent = node.parent else continue

    // A break keeps away from forks and other breaks, so each side has a fiber to point along.
    is_plain = children[i].size == 1
      and children[parent].size == 1
      and nodes[parent].parent is not none
      and across[parent] is none
    if is_plain and rng.chance(chance_of_break(nodes[parent], node)) {
      across[i] = parent
      across[parent] = i
    }
  }

  var ends = List<LooseEnd>()
  for i in 0..nodes.size {
    parent = nodes[i].parent else continue
    starts_piece = across[i] == parent
    if across[i] is none and not children[i].is_empty() { continue }
    inner = if starts_piece { children[i][0] } else { parent }
    ends.push(fray(edit nodes, edit rng, i, inner, across[i]))
    if starts_piece { nodes[i].parent = none }
  }

  number_pieces(nodes, ends)
}

fn children_of(nodes: [Node]) -> List<List<Size>> {
  var children = List.filled(nodes.size, List<Size>())
  for i, node in nodes {
    if node.parent is some(parent) { children[parent].push(i) }
  }

  children
}

fn chance_of_break(from: Node, to: Node) -> F64 {
  if to.role == :trunk {
    return if region_near(from.position) == region_near(to.position) { 0.003 } else { 0.9 }
  }

  if slice_of(from.position) != slice_of(to.position) { return 0.5 }
  if to.radius < 0.08 { 0.33 } else { 0.045 }
}

fn region_near(position: Vector) -> Region? {
  Region.all.min_by(it => it.center.distance_to(position))
}

// The tissue was cut at a slant.
fn slice_of(position: Vector) -> F64 {
  ((0.8 * position.x + 0.6 * position.y) / slice_spacing).floor()
}

// Tracing stops short of a break, strays a little, and misjudges the fiber's thickness there.
fn fray(
  edit nodes: List<Node>,
  edit rng: Rng,
  at: Size,
  inner: Size,
  continues_at: Size?,
) -> LooseEnd {
  base = nodes[inner].position
  position = nodes[at].position.toward(base, 0.5 * rng.float()) + in_ball(edit rng) * 0.12
  radius = nodes[at].radius * (0.82 + 0.36 * rng.float())
  nodes[at].position = position
  nodes[at].radius = radius
  LooseEnd { node: at, heading: (position - base).unit(), radius, continues_at }
}

fn number_pieces(take nodes: List<Node>, take ends: List<LooseEnd>) -> Tracing {
  var piece_of = List<Size>(), piece_count: Size = neurons.size
  for i, node in nodes {
    if node.parent is some(parent) {
      piece_of.push(piece_of[parent])
    } else if i == 0 or nodes[i - 1].neuron != node.neuron {
      // A cell's first node is its body.
      piece_of.push(node.neuron)
    } else {
      piece_of.push(piece_count)
      piece_count += 1
    }
  }

  Tracing { nodes, piece_of, piece_count, ends }
}
