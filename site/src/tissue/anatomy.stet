// A cartoon of the circuit with which a fly smells: its regions, its kinds of cell, and which kinds
// talk to which. Specimens are grown from this plan.
import ./vector { Vector, at }

pub table Region | label: Str            | center: Vector   | radii: Vector {
  antennal_lobe  | "Antennal lobe"       | at(-44, -22, 8)  | at(16, 15, 14)
  calyx          | "Calyx"               | at(-10, 28, -14) | at(19, 13, 14)
  lobes          | "Mushroom body lobes" | at(12, -20, 18)  | at(21, 12, 12)
  lateral_horn   | "Lateral horn"        | at(48, 16, -4)   | at(16, 17, 14)
}

pub table Kind | label: Str                       | bodies_near: Vector {
  receptor     | "olfactory receptor neuron"      | at(-76, -38, 14)
  local        | "local neuron"                   | at(-44, -48, 2)
  projection   | "projection neuron"              | at(-68, 2, 4)
  kenyon       | "Kenyon cell"                    | at(-26, 50, -20)
  feedback     | "anterior paired lateral neuron" | at(44, -34, 14)
  output       | "mushroom body output neuron"    | at(-8, -44, 26)
  horn         | "lateral horn neuron"            | at(74, 36, -4)
}

// A synapse goes from an axon to a dendrite. The trunk that links a cell's arbors has none.
pub type Role = trunk | dendrite | axon

pub data Arbor { region: Region, role: Role, twigs: Int }

fn dendrite(region: Region, twigs: Int) -> Arbor { Arbor { region, role: :dendrite, twigs } }
fn axon(region: Region, twigs: Int) -> Arbor { Arbor { region, role: :axon, twigs } }

// A cell's trunk leaves its body, and visits its arbors in this order.
pub table arbors_of(kind: Kind) -> List<Arbor> {
  :receptor   => [axon(:antennal_lobe, 180)]
  :local      => [dendrite(:antennal_lobe, 130), axon(:antennal_lobe, 130)]
  :projection => [dendrite(:antennal_lobe, 140), axon(:calyx, 140), axon(:lateral_horn, 110)]
  :kenyon     => [dendrite(:calyx, 130), axon(:lobes, 140)]
  :feedback   => [dendrite(:lobes, 150), axon(:calyx, 150)]
  :output     => [dendrite(:lobes, 200), axon(:lateral_horn, 100)]
  :horn       => [dendrite(:lateral_horn, 150), axon(:lateral_horn, 60)]
}

pub data Neuron { name: Text, kind: Kind }

// These are in the order in which a smell passes through them.
pub const neurons: List<Neuron> = [
  Neuron { name: "ORN1", kind: :receptor },
  Neuron { name: "ORN2", kind: :receptor },
  Neuron { name: "LN", kind: :local },
  Neuron { name: "PN1", kind: :projection },
  Neuron { name: "PN2", kind: :projection },
  Neuron { name: "PN3", kind: :projection },
  Neuron { name: "KC1", kind: :kenyon },
  Neuron { name: "KC2", kind: :kenyon },
  Neuron { name: "KC3", kind: :kenyon },
  Neuron { name: "KC4", kind: :kenyon },
  Neuron { name: "APL", kind: :feedback },
  Neuron { name: "MBO1", kind: :output },
  Neuron { name: "MBO2", kind: :output },
  Neuron { name: "LH1", kind: :horn },
  Neuron { name: "LH2", kind: :horn },
  Neuron { name: "LH3", kind: :horn },
]
