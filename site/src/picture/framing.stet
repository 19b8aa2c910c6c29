// Where to put the camera, to look at each kind of thing.
import ./camera { Camera, yaw_along }
import ./scene { roots_at }
import ../names { facing }
import ../rules/cells { Cells, Join }
import ../rules/connections { CellPair }
import ../tissue/specimen { Specimen }
import ../tissue/vector { Vector, at }

pub table Framing | label: Str {
  ends            | "Ends"
  piece           | "Piece"
  brain           | "Brain"
}

pub const whole_brain = Camera { target: at(1, 6, 0), span: 168.0, pitch: 0.1 }

// The ends are seen from the side, with the cell on the left and the loose piece on the right.
// The view of the piece takes in all that the route's later joins reach.
pub fn frame_join(
  specimen: Specimen,
  cells: Cells,
  join: Join,
  later: [Join],
  framing: Framing,
) -> Camera {
  shown = facing(cells, join)
  (a, b) = (specimen.tip(shown.a), specimen.tip(shown.b))
  gap = a.position.toward(b.position, 0.5)
  close = Camera { target: gap, span: 9.0, yaw: yaw_along(b.position - a.position), pitch: 0.15 }
  match framing {
    :ends => close
    :piece => {
      reached = [cells.roots[shown.b.piece]] + roots_at(cells, later)
      around(points_of(specimen, cells, reached) + [a.position], close)
    }
    :brain => whole_brain
  }
}

pub fn frame_connection(specimen: Specimen, cells: Cells, pair: CellPair) -> Camera {
  around(points_of(specimen, cells, [pair.from, pair.to]), whole_brain)
}

fn points_of(specimen: Specimen, cells: Cells, roots: [Size]) -> List<Vector> {
  var points = List<Vector>()
  for i, node in specimen.nodes {
    if roots.has(cells.roots[specimen.piece_of[i]]) { points.push(node.position) }
  }

  points
}

// Moves the camera, without turning it, so that the points stay in view however it's turned later.
fn around(points: [Vector], camera: Camera) -> Camera {
  var low = points.first() else return camera
  var high = low
  for point in points {
    low = at(min(low.x, point.x), min(low.y, point.y), min(low.z, point.z))
    high = at(max(high.x, point.x), max(high.y, point.y), max(high.z, point.z))
  }

  target = low.toward(high, 0.5)
  reach = points.map(point => point.distance_to(target)).max() else 0.0
  Camera { ..camera, target, span: max(2.4 * reach, 18.0) }
}
