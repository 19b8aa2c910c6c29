// The layout of the wiring diagram, in which a smell passes from left to right.
import ../tissue/vector { Vector, at }

pub const width = 400.0
pub const height = 184.0

// There's a place for each of anatomy's neurons, in the same order.
pub const places: List<Vector> = [
  at(20, 52, 0), at(20, 108, 0), at(58, 168, 0),
  at(112, 14, 0), at(118, 54, 0), at(112, 94, 0),
  at(214, 84, 0), at(224, 113, 0), at(224, 142, 0), at(214, 171, 0), at(132, 160, 0),
  at(308, 128, 0), at(322, 168, 0),
  at(326, 14, 0), at(378, 46, 0), at(366, 98, 0),
]

// A curve leaves one cell's label and stops at the other's, where it ends in a knob.
pub data Curve { start: Vector, bend: Vector, end: Vector }

// Every curve bends to its left, which keeps apart the two directions between a pair of cells.
pub fn curve_between(from: Size, to: Size) -> Curve {
  (a, b) = (places[from], places[to])
  if from == to {
    return Curve { start: a + at(-9, -8, 0), bend: a + at(0, -24, 0), end: a + at(9, -9, 0) }
  }

  bend = a.toward(b, 0.5) + at(b.y - a.y, a.x - b.x, 0) * 0.07
  Curve { start: edge_of_label(a, bend), bend, end: edge_of_label(b, bend) }
}

fn edge_of_label(place: Vector, facing: Vector) -> Vector {
  way = facing - place
  place + way / (way * at(1.0 / 21.0, 1.0 / 11.0, 0)).length()
}

pub fn thickness_for(synapses: Int) -> F64 { 0.4 + 0.3 * F64(synapses).sqrt() }
