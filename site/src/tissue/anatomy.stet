// A cartoon of the circuit with which a fly smells: its regions, its kinds of cell, and which kinds
// talk to which. Specimens are grown from this plan.
import ./vector { Vector, at }

pub table Region | center: Vector   | radii: Vector {
  antennal_lobe  | at(-44, -22, 8)  | at(16, 15, 14)
  calyx          | at(-10, 28, -14) | at(19, 13, 14)
  lobes          | at(12, -20, 18)  | at(21, 12, 12)
  lateral_horn   | at(48, 16, -4)   | at(16, 17, 14)
}

pub table Kind | label: Str {
  receptor     | "olfactory receptor neuron"
  local        | "local neuron"
  projection   | "projection neuron"
  kenyon       | "Kenyon cell"
  feedback     | "anterior paired lateral neuron"
  output       | "mushroom body output neuron"
  horn         | "lateral horn neuron"
}

// A synapse goes from an axon to a dendrite. The trunk that links a cell's arbors has none.
pub type Role = trunk | dendrite | axon

pub data Arbor { region: Region, role: Role, twigs: Int }

fn dendrite(region: Region, twigs: Int) -> Arbor { Arbor { region, role: :dendrite, twigs } }
fn axon(region: Region, twigs: Int) -> Arbor { Arbor { region, role: :axon, twigs } }

// A cell's trunk leaves its body, and visits its arbors in this order.
pub table arbors_of(kind: Kind) -> List<Arbor> {
  :receptor   => [axon(:antennal_lobe, 180)]
  :local      => [dendrite(:antennal_lobe, 130), axon(:antennal_lobe, 130)]
  :projection => [dendrite(:antennal_lobe, 140), axon(:calyx, 140), axon(:lateral_horn, 110)]
  :kenyon     => [dendrite(:calyx, 130), axon(:lobes, 140)]
  :feedback   => [dendrite(:lobes, 150), axon(:calyx, 150)]
  :output     => [dendrite(:lobes, 200), axon(:lateral_horn, 100)]
  :horn       => [dendrite(:lateral_horn, 150), axon(:lateral_horn, 60)]
}

pub data Neuron { name: Text, kind: Kind, body_near: Vector }

// These are in the order in which a smell passes through them.
pub const neurons: List<Neuron> = [
  Neuron { name: "ORN1", kind: :receptor, body_near: at(-70, -24, 12) },
  Neuron { name: "ORN2", kind: :receptor, body_near: at(-66, -42, 10) },
  Neuron { name: "LN", kind: :local, body_near: at(-44, -48, 2) },
  Neuron { name: "PN1", kind: :projection, body_near: at(-66, -6, 2) },
  Neuron { name: "PN2", kind: :projection, body_near: at(-58, 6, 8) },
  Neuron { name: "PN3", kind: :projection, body_near: at(-45, 8, 12) },
  Neuron { name: "KC1", kind: :kenyon, body_near: at(-40, 36, -14) },
  Neuron { name: "KC2", kind: :kenyon, body_near: at(-28, 48, -16) },
  Neuron { name: "KC3", kind: :kenyon, body_near: at(-10, 52, -18) },
  Neuron { name: "KC4", kind: :kenyon, body_near: at(8, 49, -14) },
  Neuron { name: "APL", kind: :feedback, body_near: at(46, -30, 14) },
  Neuron { name: "MBO1", kind: :output, body_near: at(-6, -44, 20) },
  Neuron { name: "MBO2", kind: :output, body_near: at(22, -45, 18) },
  Neuron { name: "LH1", kind: :horn, body_near: at(48, 44, -6) },
  Neuron { name: "LH2", kind: :horn, body_near: at(68, 34, 0) },
  Neuron { name: "LH3", kind: :horn, body_near: at(72, 2, -4) },
]
