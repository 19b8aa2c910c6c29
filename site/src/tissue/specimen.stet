// A block of traced tissue: its pieces, its synapses, and the joins that are worth asking about.
import random { Rng }
import ./anatomy { neurons }
import ../rules/cells { End, Join }
import ./evidence { Evidence, Tip, compare, widest_gap }
import ./grid { close_pairs }
import ./growth { Node, grow_all }
import ./tracing { LooseEnd, Tracing, trace }
import ./vector { Vector }
import ../rules/wiring { Synapse }

// Newcomers get this seed, whose first questions are a gentle mix of true and false.
pub const first_specimen = 4

const contact_reach = 1.3
const least_fit = 0.04
const decoys_per_end = 2

pub data Specimen {
  nodes: List<Node>,
  piece_of: List<Size>,
  piece_count: Size,
  // The node that is each neuron's cell body.
  bodies: List<Size>,
  ends: List<LooseEnd>,
  synapses: List<Synapse>,
  synapse_sites: List<Vector>,
  // These are shuffled, so that the order of two equal questions gives no hint of their answers.
  candidates: List<Join>,
}

pub fn generate(seed: Int) -> Specimen {
  var rng = random.new(seed)
  whole = grow_all(edit rng)
  Tracing { nodes, piece_of, piece_count, ends } = trace(whole, edit rng)
  contacts = find_contacts(nodes, edit rng)
  var specimen = Specimen {
    synapses: contacts.map(((from, to)) => Synapse { from: piece_of[from], to: piece_of[to] }),
    synapse_sites: contacts.map(
      ((from, to)) => nodes[from].position.toward(nodes[to].position, 0.5)
    ),
    bodies: List.filled_by(neurons.size, neuron => piece_of.find(neuron) else panic("no body")),
    nodes,
    piece_of,
    piece_count,
    ends,
    candidates: [],
  }

  specimen.candidates = specimen.find_candidates()
  rng.shuffle(edit specimen.candidates)
  specimen
}

// Returns the axon's node and the dendrite's node for each synapse. Touching isn't enough to make
// one, since some pairs of cells are keen to connect and others never do.
fn find_contacts(nodes: [Node], edit rng: Rng) -> List<(Size, Size)> {
  var keenness = List<F64>()
  for _ in 0..neurons.size * neurons.size { keenness.push(max(1.25 * rng.float() - 0.25, 0.0)) }

  var contacts = List<(Size, Size)>(), is_used = List.filled(nodes.size, false)
  for (i, j) in close_pairs(nodes.map(node => node.position), contact_reach) {
    (from, to) = if nodes[i].role == :axon { (i, j) } else { (j, i) }
    if nodes[from].role != :axon or nodes[to].role != :dendrite { continue }
    if nodes[from].neuron == nodes[to].neuron or is_used[to] { continue }
    if rng.chance(keenness[nodes[from].neuron * neurons.size + nodes[to].neuron]) {
      is_used[to] = true
      contacts.push((from, to))
    }
  }

  contacts
}

// Every loose piece broke off at one end, its stem. Each stem is asked about with the end that it
// really broke from, and with the few others that look most like that.
fn Specimen.find_candidates(self) -> List<Join> {
  var nearby = List<(F64, Join)>()
  for (a, b) in close_pairs(@ends.map(end => @nodes[end.node].position), widest_gap) {
    join = Join { a: @end(a), b: @end(b) }
    if join.a.piece != join.b.piece and (@is_stem(join.a) or @is_stem(join.b)) {
      nearby.push((@evidence(join).fit(), join))
    }
  }

  nearby.sort_by(((fit, _)) => -fit)
  var candidates = List<Join>(), decoys_at = List.filled(@ends.size, 0)
  for (fit, join) in nearby {
    if @is_true(join) {
      candidates.push(join)
    } else if fit >= least_fit
        and max(decoys_at[join.a.id], decoys_at[join.b.id]) < decoys_per_end {
      candidates.push(join)
      decoys_at[join.a.id] += 1
      decoys_at[join.b.id] += 1
    }
  }

  candidates
}

fn Specimen.is_stem(self, end: End) -> Bool { @nodes[@ends[end.id].node].parent is none }

fn Specimen.end(self, id: Size) -> End { End { id, piece: @piece_of[@ends[id].node] } }

pub fn Specimen.tip(self, end: End) -> Tip {
  loose = @ends[end.id]
  Tip { position: @nodes[loose.node].position, heading: loose.heading, radius: loose.radius }
}

pub fn Specimen.evidence(self, join: Join) -> Evidence { compare(@tip(join.a), @tip(join.b)) }

// The answer key: whether these two ends were one fiber before it was traced.
pub fn Specimen.is_true(self, join: Join) -> Bool {
  @ends[join.a.id].continues_at == @ends[join.b.id].node
}
