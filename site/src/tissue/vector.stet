import random { Rng }

// A place or a direction in the specimen, in micrometers, with y pointing up.
pub data Vector { x: F64 = 0.0, y: F64 = 0.0, z: F64 = 0.0 }
pub Vector is vector

pub fn at(x: F64, y: F64, z: F64) -> Vector { Vector { x, y, z } }

// Multiplying two vectors stretches one along each axis by the other.
pub fn Vector.times(self, other: Vector) -> Vector { at(@x * other.x, @y * other.y, @z * other.z) }

pub fn Vector.dot(self, other: Vector) -> F64 { @x * other.x + @y * other.y + @z * other.z }
pub fn Vector.length(self) -> F64 { @dot(self).sqrt() }

pub fn Vector.distance_to(self, other: Vector) -> F64 {
  (dx, dy, dz) = (other.x - @x, other.y - @y, other.z - @z)
  (dx * dx + dy * dy + dz * dz).sqrt()
}

// The same direction with a length of 1. A vector of zero has no direction, and stays zero.
pub fn Vector.unit(self) -> Vector {
  length = @length()
  if length == 0.0 { self } else { self / length }
}

// The point that's this share of the way to `other`.
pub fn Vector.toward(self, other: Vector, share: F64) -> Vector { self + (other - self) * share }

// A random point in a ball of radius 1.
pub fn in_ball(edit rng: Rng) -> Vector {
  loop {
    point = at(rng.float(), rng.float(), rng.float()) * 2.0 - at(1, 1, 1)
    if point.dot(point) <= 1.0 { return point }
  }
}

expect at(1, 2, 2).distance_to(at(3, 6, 6)) == 6.0
expect at(0, -3, 0).unit() == at(0, -1, 0) and Vector {}.unit() == Vector {}
expect at(2, 0, 0).toward(at(6, 4, 0), 0.25) == at(3, 1, 0)
