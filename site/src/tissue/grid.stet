// Finds points that are close together, without comparing every pair.
import ./vector { Vector }

// Returns the positions in `points` of every two that are within `reach`, with the earlier first.
pub fn close_pairs(points: [Vector], reach: F64) -> List<(Size, Size)> {
  var pairs = List<(Size, Size)>(), cubes = Map<Int, List<Size>>()
  for later, point in points {
    home = cube_of(point, reach)
    for offset in neighborhood {
      neighbors = cubes.get(home + offset) else continue
      for earlier in neighbors {
        if points[earlier].distance_to(point) <= reach { pairs.push((earlier, later)) }
      }
    }

    cubes.get_or_insert(home, []).push(later)
  }

  pairs
}

fn cube_of(point: Vector, side: F64) -> Int {
  cube_number(along(point.x, side), along(point.y, side), along(point.z, side))
}

fn along(coordinate: F64, side: F64) -> Int {
  (coordinate / side).floor().to_int_clamped(-500, 500)
}

fn cube_number(x: Int, y: Int, z: Int) -> Int { (x * 1000 + y) * 1000 + z }

const neighborhood = List.filled_by(27, i => cube_number(i / 9 - 1, i / 3 % 3 - 1, i % 3 - 1))

test "it finds the same pairs as comparing them all" (places: List<(i8, i8, i8)>) {
  points = places.map(((x, y, z)) => Vector { x: F64(x), y: F64(y), z: F64(z) } / 8.0)
  var expected = List<(Size, Size)>()
  for i in 0..points.size {
    for j in i + 1..points.size {
      if points[i].distance_to(points[j]) <= 3.0 { expected.push((i, j)) }
    }
  }

  expect close_pairs(points, 3.0).sorted() == expected
}
