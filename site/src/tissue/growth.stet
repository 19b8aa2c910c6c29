// Grows the whole cells that a specimen is later cut from.
//
// Saved verdicts rely on a seed giving the same specimen in every browser. So this file, and the
// others that make a specimen, keep to arithmetic and square roots, which are exact everywhere.
import random { Rng }
import ./anatomy { Arbor, Region, Role, arbors_of, neurons }
import ./vector { Vector, in_ball }

const step_length = 0.7
const twig_radius = 0.075

pub const body_radius = 2.5

// A point along a fiber. A node's parent is nearer the cell body, and comes before it in the list.
pub data Node { position: Vector, parent: Size?, neuron: Size, role: Role, radius: F64 = 0.0 }

pub fn grow_all(edit rng: Rng) -> List<Node> {
  var nodes = List<Node>()
  for neuron in 0..neurons.size { grow_neuron(edit nodes, edit rng, neuron) }
  thicken(edit nodes)
  nodes
}

fn grow_neuron(edit nodes: List<Node>, edit rng: Rng, neuron: Size) {
  position = neurons[neuron].body_near + in_ball(edit rng) * 3.0
  nodes.push(Node { position, parent: none, neuron, role: :trunk })

  var hub: Size = nodes.size - 1, last_region: Region? = none
  for arbor in arbors_of(neurons[neuron].kind) {
    // All the cells that go from one region to another run side by side in a tract.
    if last_region is some(from) and from != arbor.region {
      for share in [0.3, 0.55, 0.7] {
        waypoint = from.center.toward(arbor.region.center, share) + in_ball(edit rng) * 0.9
        hub = extend(edit nodes, edit rng, hub, waypoint, :trunk)
      }
    }

    hub = extend(edit nodes, edit rng, hub, arbor.region.center + in_ball(edit rng) * 7.0, :trunk)
    grow_arbor(edit nodes, edit rng, hub, arbor)
    last_region = arbor.region
  }
}

// Scatters targets through the region and, nearest first, sends a twig to each.
fn grow_arbor(edit nodes: List<Node>, edit rng: Rng, hub: Size, arbor: Arbor) {
  center = nodes[hub].position
  middle = center.toward(arbor.region.center, 0.5)
  var targets = List<Vector>()
  for _ in 0..arbor.twigs {
    targets.push(middle + in_ball(edit rng) * arbor.region.radii)
  }

  targets.sort_by(target => target.distance_to(center))

  // A twig sprouts where it needs the least new fiber, with a penalty for being far from the hub.
  // That makes branches fan outward, as real ones do.
  var sites: List<Size> = [hub], penalties: List<F64> = [0.0]
  for target in targets {
    var best = 0, least = F64.infinity()
    for i, site in sites {
      cost = nodes[site].position.distance_to(target) + penalties[i]
      if cost < least { (best, least) = (i, cost) }
    }

    first_new = nodes.size
    _ = extend(edit nodes, edit rng, sites[best], target, arbor.role)
    for added in first_new..nodes.size by 2 {
      sites.push(added)
      penalties.push(penalties[best] + 0.4 * step_length * F64(added - first_new + 1))
    }
  }
}

// Grows a wandering fiber from a node until it's near the target, and returns its last node.
fn extend(edit nodes: List<Node>, edit rng: Rng, from: Size, target: Vector, role: Role) -> Size {
  var last = from, position = nodes[from].position
  var heading = if nodes[from].parent is some(parent) {
    (position - nodes[parent].position).unit()
  } else {
    Vector {}
  }

  while position.distance_to(target) > 1.5 * step_length {
    pull = (target - position).unit() * 0.75
    heading = (heading + pull + in_ball(edit rng) * 0.55).unit()
    position += heading * step_length
    nodes.push(Node { position, parent: last, neuron: nodes[from].neuron, role })
    last = nodes.size - 1
  }

  last
}

// A fiber is thicker the more twigs it feeds.
fn thicken(edit nodes: List<Node>) {
  var twigs_fed = List.filled(nodes.size, 0.0)
  for i in reverse 0..nodes.size {
    fed = max(twigs_fed[i], 1.0)
    nodes[i].radius = twig_radius * fed.sqrt().sqrt()
    if nodes[i].parent is some(parent) { twigs_fed[parent] += fed }
  }
}
