// A block of traced tissue: its pieces, its synapses, and the joins that are worth asking about.
import random { Rng }
import ../rules/cells { End, Join }
import ../rules/wiring { Synapse }
import ./anatomy { neurons }
import ./candidates { propose }
import ./evidence { Evidence, Tip, compare }
import ./grid { close_pairs }
import ./growth { Node, grow_all }
import ./tracing { LooseEnd, Tracing, trace }
import ./vector { Vector }

// Newcomers get this seed, whose first questions are a gentle mix of true and false.
pub const first_specimen = 4

const contact_reach = 1.3

pub data Specimen {
  nodes: List<Node>,
  piece_of: List<Size>,
  piece_count: Size,
  // The node that is each neuron's cell body.
  bodies: List<Size>,
  ends: List<LooseEnd>,
  synapses: List<Synapse>,
  synapse_sites: List<Vector>,
  // These are shuffled, so that the order of two equal questions gives no hint of their answers.
  candidates: List<Join>,
}

pub fn generate(seed: Int) -> Specimen {
  var rng = random.new(seed)
  whole = grow_all(edit rng)
  Tracing { nodes, piece_of, piece_count, ends } = trace(whole, edit rng)
  contacts = find_contacts(nodes, edit rng)
  var specimen = Specimen {
    synapses: contacts.map(((from, to)) => Synapse { from: piece_of[from], to: piece_of[to] }),
    synapse_sites: contacts.map(
      ((from, to)) => nodes[from].position.toward(nodes[to].position, 0.5)
    ),
    bodies: List.filled_by(neurons.size, neuron => piece_of.find(neuron) else panic("no body")),
    nodes,
    piece_of,
    piece_count,
    ends,
    candidates: [],
  }

  specimen.candidates = propose(specimen, edit rng)
  specimen
}

// Returns the axon's node and the dendrite's node for each synapse. Touching isn't enough to make
// one, since some pairs of cells are keen to connect and others never do.
fn find_contacts(nodes: [Node], edit rng: Rng) -> List<(Size, Size)> {
  var keenness = List<F64>()
  for _ in 0..neurons.size * neurons.size { keenness.push(max(1.25 * rng.float() - 0.25, 0.0)) }

  var contacts = List<(Size, Size)>(), is_used = List.filled(nodes.size, false)
  for (i, j) in close_pairs(nodes.map(node => node.position), contact_reach) {
    (from, to) = if nodes[i].role == :axon { (i, j) } else { (j, i) }
    if nodes[from].role != :axon or nodes[to].role != :dendrite { continue }
    if nodes[from].neuron == nodes[to].neuron or is_used[to] { continue }
    if rng.chance(keenness[nodes[from].neuron * neurons.size + nodes[to].neuron]) {
      is_used[to] = true
      contacts.push((from, to))
    }
  }

  contacts
}

pub fn Specimen.tip(self, end: End) -> Tip {
  loose = @ends[end.id]
  Tip { position: @nodes[loose.node].position, heading: loose.heading, radius: loose.radius }
}

pub fn Specimen.evidence(self, join: Join) -> Evidence { compare(@tip(join.a), @tip(join.b)) }

// The answer key: whether these two ends were one fiber before it was traced.
pub fn Specimen.is_true(self, join: Join) -> Bool {
  @ends[join.a.id].continues_at == @ends[join.b.id].node
}
