// The layout of the wiring diagram, in which a smell passes from left to right.
import ../tissue/vector { Vector, at }

pub const width = 400.0
pub const height = 184.0

// There's a place for each of anatomy's neurons, in the same order.
pub const places: List<Vector> = [
  at(20, 52, 0), at(20, 108, 0), at(58, 168, 0),
  at(112, 14, 0), at(118, 54, 0), at(120, 92, 0),
  at(230, 70, 0), at(228, 113, 0), at(224, 142, 0), at(214, 173, 0), at(132, 160, 0),
  at(310, 120, 0), at(322, 168, 0),
  at(326, 14, 0), at(378, 46, 0), at(378, 96, 0),
]

// The thickest wire still fits between two labels.
const max_thickness = 8.0

// How far the middle of a wire keeps from a label that it passes.
const clearance = 5.5

// A curve leaves one cell's label and stops at the other's, where it ends in a knob. It's a cubic
// Bézier curve, which its two bends pull on.
pub data Curve { start: Vector, first_bend: Vector, second_bend: Vector, end: Vector }

// How far a curve's two bends are pushed to its left.
data Detour { first: F64 = 0.0, second: F64 = 0.0 }

// A wire that ran behind a third cell's label would read as two connections. So each takes the
// gentlest way round, which is found as the site is built.
const detours = find_detours()

pub fn curve_between(from: Size, to: Size) -> Curve {
  if from == to { loop_at(places[from]) } else { bent(from, to, detours[from][to]) }
}

pub fn thickness_for(synapses: Int) -> F64 { min(0.4 + 0.3 * F64(synapses).sqrt(), max_thickness) }

fn loop_at(place: Vector) -> Curve {
  Curve {
    start: place + at(-9, -8, 0),
    first_bend: place + at(-3, -17.5, 0),
    second_bend: place + at(3, -17.5, 0),
    end: place + at(9, -9, 0),
  }
}

// Even with no detour a curve bends to its left, which parts the two directions between two cells.
fn bent(from: Size, to: Size, detour: Detour) -> Curve {
  (a, b) = (places[from], places[to])
  left = at(b.y - a.y, a.x - b.x, 0)
  first_bend = a.toward(b, 1.0 / 3.0) + left * 0.047 + left.unit() * detour.first
  second_bend = a.toward(b, 2.0 / 3.0) + left * 0.047 + left.unit() * detour.second
  (start, end) = (edge_of_label(a, first_bend), edge_of_label(b, second_bend))
  Curve { start, first_bend, second_bend, end }
}

fn edge_of_label(place: Vector, facing: Vector) -> Vector {
  way = facing - place
  place + way / (way * at(1.0 / 21.0, 1.0 / 11.0, 0)).length()
}

fn find_detours() -> List<List<Detour>> {
  pushes = List.filled_by(33, i => 5.0 * F64(i - 16))
  choices = pushes
    .flat_map(first => pushes.map(second => Detour { first, second }))
    .sorted_by(it => it.cost())
  var found = List.filled(places.size, List.filled(places.size, Detour {}))
  for later in 0..places.size {
    for earlier in 0..later {
      forward = first_clear(choices, earlier, later, none)
      found[earlier][later] = forward
      found[later][earlier] = first_clear(choices, later, earlier, bent(earlier, later, forward))
    }
  }

  found
}

// An S is harder to follow than an arc.
fn Detour.cost(self) -> F64 { at(@first, @second, @first - @second).length() }

// `back` is the wire in the other direction, which this one mustn't lie on.
fn first_clear(choices: [Detour], from: Size, to: Size, back: Curve?) -> Detour {
  others = places.filter(it => it != places[from] and it != places[to])
  for detour in choices {
    curve = bent(from, to, detour)
    if back is some(other) and not curve.parts_from(other) { continue }
    if curve.keeps_clear_of(others) { return detour }
  }

  panic("the labels leave no way from cell {from} to cell {to}")
}

fn Curve.point_at(self, t: F64) -> Vector {
  s = 1.0 - t
  ends = @start * (s * s * s) + @end * (t * t * t)
  ends + (@first_bend * s + @second_bend * t) * (3.0 * s * t)
}

fn Curve.parts_from(self, back: Curve) -> Bool {
  apart = min(5.0, 0.07 * @start.distance_to(@end))
  [0.25, 0.5, 0.75].any(t => @point_at(t).distance_to(back.point_at(1.0 - t)) >= apart)
}

// Whether it stays inside the diagram, and away from the labels at these places.
fn Curve.keeps_clear_of(self, labels: [Vector]) -> Bool {
  for step in 0..=64 {
    // Hopping about among the 65 points finds a label in the way sooner.
    point = @point_at(F64(step * 27 % 65) / 64.0)
    if not (0.0 <= point.x <= width and 0.0 <= point.y <= height) { return false }
    if labels.any(label => distance_from_label(label, point) < clearance) { return false }
  }

  true
}

// A label is 36 by 16, with round ends.
fn distance_from_label(place: Vector, point: Vector) -> F64 {
  at(max((point.x - place.x).abs() - 10.0, 0.0), point.y - place.y, 0).length() - 8.0
}
