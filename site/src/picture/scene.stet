// What a picture shows, and in which colors, from wherever it's seen.
import ../names { facing }
import ../rules/cells { Cells, Join }
import ../rules/connections { CellPair }
import ../tissue/anatomy { neurons }
import ../tissue/specimen { Specimen }
import ../tissue/vector { Vector }

// Each tier is drawn over the one before, so that nothing hides the cells that matter. All but the
// lead fade out on both sides of the depth that's in focus, and the backdrop is flat.
pub type Tier = backdrop | support | lead

pub data Ink { hue: F64, saturation: F64, lightness: F64, tier: Tier = :lead }

// These match the style sheet's colors for the two sides of a question, and for its route.
pub const first = Ink { hue: 194, saturation: 95, lightness: 56 }
pub const second = Ink { hue: 36, saturation: 100, lightness: 56 }
const further = Ink { hue: 130, saturation: 45, lightness: 44, tier: :support }
const rival = Ink { hue: 250, saturation: 24, lightness: 42, tier: :support }
const backdrop = Ink { hue: 222, saturation: 32, lightness: 21, tier: :backdrop }

pub data Gap { from: Vector, to: Vector }
pub data Label { position: Vector, text: Text, ink: Ink }

pub data Scene {
  inks: List<Ink>,
  // For each piece, the position of its ink in `inks`.
  ink_of: List<Size>,
  joins: List<Join>,
  synapses: List<Vector> = [],
  labels: List<Label> = [],
  gap: Gap? = none,
  route_gaps: List<Gap> = [],
  rival_gaps: List<Gap> = [],
}

// Neighbors in the list, which share a region, get hues that are far apart.
pub fn ink_for(neuron: Size) -> Ink {
  Ink { hue: (F64(neuron) * 137.5 + 20.0).floor_mod(360.0), saturation: 85, lightness: 64 }
}

// The two cells that a join would link, those that its route's later joins would reach, and those
// that compete for the same ends. A cell that's more than one of these is drawn as the first.
pub fn of_question(
  specimen: Specimen,
  cells: Cells,
  join: Join,
  later: [Join],
  rivals: [Join],
) -> Scene {
  Join { a, b } = facing(cells, join)
  piece = cells.roots[b.piece]
  (route_cells, rival_cells) = (roots_at(cells, later), roots_at(cells, rivals))
  featured = [cells.roots[a.piece], piece] + route_cells + rival_cells
  Scene {
    inks: [first, second]
      + List.filled(route_cells.size, further)
      + List.filled(rival_cells.size, rival)
      + [backdrop],
    ink_of: cells.roots.map(root => featured.find(root) else featured.size),
    joins: cells.joins,
    synapses: sites_where(specimen, cells, (from, to) => from == piece or to == piece),
    gap: gap_of(specimen, join),
    route_gaps: later.map(it => gap_of(specimen, it)),
    rival_gaps: rivals.map(it => gap_of(specimen, it)),
  }
}

// Two cells, and the synapses from the first to the second.
pub fn of_connection(specimen: Specimen, cells: Cells, pair: CellPair) -> Scene {
  Scene {
    inks: [first, second, backdrop],
    ink_of: cells.roots.map(root => [pair.from, pair.to].find(root) else 2),
    joins: cells.joins,
    synapses: sites_where(specimen, cells, (from, to) => from == pair.from and to == pair.to),
    labels: [
      label_for(specimen, specimen.bodies[pair.to], second),
      label_for(specimen, specimen.bodies[pair.from], first),
    ],
  }
}

// Every cell in a color of its own, among the pieces that are still loose.
pub fn of_brain(specimen: Specimen, cells: Cells, join: Join?) -> Scene {
  Scene {
    inks: List.filled_by(neurons.size, neuron => ink_for(neuron))
      + [Ink { ..backdrop, lightness: 30 }],
    ink_of: cells.roots.map(root => min(root, neurons.size)),
    joins: cells.joins,
    labels: specimen.bodies.map(
      body => label_for(specimen, body, ink_for(specimen.nodes[body].neuron))
    ),
    gap: join.map(it => gap_of(specimen, it)),
  }
}

// The cells on both sides of each join.
pub fn roots_at(cells: Cells, joins: [Join]) -> List<Size> {
  joins.flat_map(it => [cells.roots[it.a.piece], cells.roots[it.b.piece]])
}

pub fn Gap.middle(self) -> Vector { @from.toward(@to, 0.5) }

fn gap_of(specimen: Specimen, join: Join) -> Gap {
  Gap { from: specimen.tip(join.a).position, to: specimen.tip(join.b).position }
}

fn label_for(specimen: Specimen, body: Size, ink: Ink) -> Label {
  node = specimen.nodes[body]
  Label { position: node.position, text: neurons[node.neuron].name, ink }
}

// The synapses for which `is_wanted` holds of the sending cell's root and the receiving cell's.
fn sites_where(
  specimen: Specimen,
  cells: Cells,
  is_wanted: fn(Size, Size) -> Bool,
) -> List<Vector> {
  var sites = List<Vector>()
  for i, synapse in specimen.synapses {
    if is_wanted(cells.roots[synapse.from], cells.roots[synapse.to]) {
      sites.push(specimen.synapse_sites[i])
    }
  }

  sites
}
