// Measures how near the diagram's wires come to its labels, apart from the code that lays them out.
import ../tissue/vector { Vector, at }

// Points that lie close together along the Bézier curve that has these controls.
pub fn points_along(controls: [Vector]) -> List<Vector> {
  List.filled_by(401, i => {
    var points = controls.list()
    while points.size > 1 {
      points = List.filled_by(points.size - 1, k => points[k].toward(points[k + 1], F64(i) / 400.0))
    }

    points[0]
  })
}

// How far a point is from the ink of a label, which is 36 by 16 with round ends and an outline.
pub fn gap_to_label(point: Vector, center: Vector) -> F64 {
  point.distance_to(at(point.x.clamp(center.x - 10.0, center.x + 10.0), center.y, 0)) - 8.5
}
