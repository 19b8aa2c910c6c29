// A wrong join can connect any two cells, as strongly as there are synapses to do it.
import ./clearance { gap_to_label, points_along }

fn points_of(from: Size, to: Size) -> List<Vector> {
  curve = curve_between(from, to)
  points_along([curve.start, curve.first_bend, curve.second_bend, curve.end])
}

test "every wire there could be, however thick, keeps clear of every other cell's label" {
  thickness = thickness_for(10_000)
  var touching = List<(Int, Int)>()
  for from in 0..places.size {
    for to in 0..places.size {
      points = points_of(from, to)
      for passed, place in places {
        if passed == from or passed == to { continue }
        if points.any(point => gap_to_label(point, place) <= thickness / 2.0)
            or gap_to_label(points[400], place) <= 1.0 + 0.6 * thickness {
          touching.push((from, to))
          break
        }
      }
    }
  }

  expect touching.size == 0
}

test "every wire runs from its own cell's label to the other's, within the diagram" {
  for from in 0..places.size {
    for to in 0..places.size {
      points = points_of(from, to)
      expect gap_to_label(points[0], places[from]) < 3.0
      expect gap_to_label(points[400], places[to]) < 3.0
      expect points.all(it => 0.0 <= it.x <= width and -3.0 <= it.y <= height)
    }
  }
}

test "the two directions between a pair of cells are drawn apart" {
  for from in 0..places.size {
    for to in 0..from {
      (there, back) = (points_of(from, to), points_of(to, from))
      apart = min(4.0, 0.04 * places[from].distance_to(places[to]))
      expect there.any(point => back.all(other => point.distance_to(other) >= apart))
    }
  }
}
