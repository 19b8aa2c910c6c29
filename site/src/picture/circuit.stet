// The layout of the wiring diagram, in which a smell passes from left to right.
import ../tissue/vector { Vector, at }

pub const width = 400.0
pub const height = 184.0

// A label is a box with round ends, and an outline that's centered on its edge.
pub const label_width = 36.0
pub const label_height = 16.0
pub const label_radius = label_height / 2.0
pub const label_outline = 1.0

// The middle of each label, in the order of anatomy's neurons.
//
// Moving one can stop the build, with "the labels leave no way", if `find_detours` then can't take
// some wire round the others. So can larger labels or a larger `max_thickness`. Leave more room
// between the two cells that it names, or try more `pushes_each_way`.
pub const places: List<Vector> = [
  at(20, 52, 0), at(20, 108, 0), at(58, 168, 0),
  at(112, 14, 0), at(118, 54, 0), at(120, 92, 0),
  at(230, 70, 0), at(228, 113, 0), at(224, 142, 0), at(214, 173, 0), at(132, 160, 0),
  at(310, 120, 0), at(322, 168, 0),
  at(326, 14, 0), at(378, 46, 0), at(378, 96, 0),
]

// The thickest wire still fits between two labels.
const max_thickness = 8.0

// How far the middle of a wire keeps from the edge of a label that it passes. That leaves a margin
// between the thickest wire and the label's outline.
const margin = 1.0
const clearance = max_thickness / 2.0 + margin + label_outline / 2.0

// How far outside its own two labels a wire starts and stops.
const end_gap = 3.0

// Even with no detour, a wire's bends are this share of its length to its left. Its middle moves
// three quarters as far, so the two directions between a pair of cells are about 7% of it apart.
const natural_bend = 0.047

// A detour pushes each bend by a whole number of steps, to the left or the right. Sixteen steps
// reach 80, and the widest detour that these places need is 70. The build may try every pair of
// pushes for a wire, so more of them slow it down.
const push_step = 5.0
const pushes_each_way = 16

// A curve leaves one cell's label and stops at the other's, where it ends in a knob. It's a cubic
// Bézier curve, which its two bends pull on.
pub data Curve { start: Vector, first_bend: Vector, second_bend: Vector, end: Vector }

// How far a curve's two bends are pushed to its left.
data Detour { first: F64 = 0.0, second: F64 = 0.0 }

// A wire that ran behind a third cell's label would read as two connections. So each takes the
// gentlest way round, which is found as the site is built.
const detours = find_detours()

pub fn curve_between(from: Size, to: Size) -> Curve {
  if from == to { loop_at(places[from]) } else { bent(from, to, detours[from][to]) }
}

pub fn thickness_for(synapses: Int) -> F64 { min(0.4 + 0.3 * F64(synapses).sqrt(), max_thickness) }

pub fn knob_radius_for(thickness: F64) -> F64 { 1.0 + 0.6 * thickness }

// A cell's wire to itself is a small arch on top of its label.
fn loop_at(place: Vector) -> Curve {
  top = place - at(0, label_height / 2.0, 0)
  Curve {
    start: top + at(-label_width / 4.0, 0, 0),
    first_bend: top + at(-3, -9.5, 0),
    second_bend: top + at(3, -9.5, 0),
    end: top + at(label_width / 4.0, -1, 0),
  }
}

fn bent(from: Size, to: Size, detour: Detour) -> Curve {
  (a, b) = (places[from], places[to])
  left = at(b.y - a.y, a.x - b.x, 0)
  first_bend = a.toward(b, 1.0 / 3.0) + left * natural_bend + left.unit() * detour.first
  second_bend = a.toward(b, 2.0 / 3.0) + left * natural_bend + left.unit() * detour.second
  (start, end) = (edge_of_label(a, first_bend), edge_of_label(b, second_bend))
  Curve { start, first_bend, second_bend, end }
}

// Where a wire meets its label. That's on an ellipse, `end_gap` from the middle of each side.
fn edge_of_label(place: Vector, facing: Vector) -> Vector {
  (across, down) = (label_width / 2.0 + end_gap, label_height / 2.0 + end_gap)
  way = facing - place
  place + way / (way * at(1.0 / across, 1.0 / down, 0)).length()
}

fn find_detours() -> List<List<Detour>> {
  pushes = List.filled_by(2 * pushes_each_way + 1, i => push_step * F64(i - pushes_each_way))
  choices = pushes
    .flat_map(first => pushes.map(second => Detour { first, second }))
    .sorted_by(it => it.cost())
  var found = List.filled(places.size, List.filled(places.size, Detour {}))
  for later in 0..places.size {
    for earlier in 0..later {
      forward = first_clear(choices, earlier, later, none)
      found[earlier][later] = forward
      found[later][earlier] = first_clear(choices, later, earlier, bent(earlier, later, forward))
    }
  }

  found
}

// An S is harder to follow than an arc.
fn Detour.cost(self) -> F64 { at(@first, @second, @first - @second).length() }

// `back` is the wire in the other direction, which this one mustn't lie on.
fn first_clear(choices: [Detour], from: Size, to: Size, back: Curve?) -> Detour {
  others = places.filter(it => it != places[from] and it != places[to])
  for detour in choices {
    curve = bent(from, to, detour)
    if back is some(other) and not curve.parts_from(other) { continue }
    if curve.keeps_clear_of(others) { return detour }
  }

  panic("the labels leave no way from cell {from} to cell {to}")
}

fn Curve.point_at(self, t: F64) -> Vector {
  s = 1.0 - t
  ends = @start * (s * s * s) + @end * (t * t * t)
  ends + (@first_bend * s + @second_bend * t) * (3.0 * s * t)
}

// Whether two wires are as far apart as their natural bends would put them, or 5 if that's less.
fn Curve.parts_from(self, back: Curve) -> Bool {
  apart = min(5.0, 0.07 * @start.distance_to(@end))
  [0.25, 0.5, 0.75].any(t => @point_at(t).distance_to(back.point_at(1.0 - t)) >= apart)
}

// Whether it stays inside the diagram, and away from the labels at these places.
fn Curve.keeps_clear_of(self, labels: [Vector]) -> Bool {
  for step in 0..=64 {
    // Hopping about among the 65 points finds a label in the way sooner.
    point = @point_at(F64(step * 27 % 65) / 64.0)
    if not (0.0 <= point.x <= width and 0.0 <= point.y <= height) { return false }
    if labels.any(label => distance_from_label(label, point) < clearance) { return false }
  }

  true
}

// A label is all that's within its radius of the line between the centers of its round ends.
fn distance_from_label(place: Vector, point: Vector) -> F64 {
  half_line = label_width / 2.0 - label_radius
  at(max((point.x - place.x).abs() - half_line, 0.0), point.y - place.y, 0).length() - label_radius
}
