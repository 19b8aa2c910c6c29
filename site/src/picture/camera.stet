// Where the specimen is seen from, and where that puts a point on the screen.
import math { pi, tau }
import ../tissue/vector { Vector, at }

// The eye is this many spans from the target, which gives a gentle perspective.
const eye_distance = 2.6
const radians_per_pixel = 0.008

// `span` is how many micrometers fit across the view's shorter side, at the depth of `target`.
pub data Camera { target: Vector, span: F64, yaw: F64 = 0.0, pitch: F64 = 0.0 }

// The side nearest the eye follows the drag.
pub fn Camera.turn(edit self, dx: F64, dy: F64) {
  @yaw += dx * radians_per_pixel
  @pitch = (@pitch + dy * radians_per_pixel).clamp(-pi / 2.0, pi / 2.0)
}

pub fn Camera.zoom(edit self, factor: F64) { @span = (@span / factor).clamp(3.0, 300.0) }

// The yaw at which this direction runs from left to right, square to the eye.
pub fn yaw_along(direction: Vector) -> F64 { direction.z.atan2(direction.x) }

// The view part of the way through a flight. A long flight pulls back in the middle, so that the
// researcher can see where in the brain they're going.
pub fn Camera.toward(self, goal: Camera, progress: F64) -> Camera {
  eased = progress * progress * (3.0 - 2.0 * progress)
  span = @span * (goal.span / @span).pow(eased)
  pull_back = max(0.7 * @target.distance_to(goal.target) - max(@span, goal.span), 0.0)
  shortest_turn = (goal.yaw - @yaw + pi).floor_mod(tau) - pi

  // While the view zooms, it travels when it's widest, so that the goal doesn't slide out of it.
  is_zooming = max(@span, goal.span) > 2.0 * min(@span, goal.span)
  traveled = if is_zooming { (span - @span) / (goal.span - @span) } else { eased }
  Camera {
    target: @target.toward(goal.target, traveled),
    span: span + pull_back * 4.0 * eased * (1.0 - eased),
    yaw: @yaw + shortest_turn * eased,
    pitch: @pitch + (goal.pitch - @pitch) * eased,
  }
}

// A point on the screen. `depth` is in spans behind the target, and `scale` in pixels a micrometer.
pub data Spot { x: F64, y: F64, depth: F64, scale: F64 }

// A camera that's fitted to a view of some size, in pixels.
pub data Lens { camera: Camera, width: F64, height: F64, right: Vector, up: Vector, away: Vector }

pub fn Camera.lens(self, width: F64, height: F64) -> Lens {
  right = at(@yaw.cos(), 0, @yaw.sin())
  ahead = at(@yaw.sin(), 0, -@yaw.cos())
  up = at(0, @pitch.cos(), 0) + ahead * @pitch.sin()
  away = ahead * @pitch.cos() - at(0, @pitch.sin(), 0)
  Lens { camera: self, width, height, right, up, away }
}

pub fn Lens.scale(self) -> F64 { min(@width, @height) / @camera.span }

// Returns none for a point that's so near the eye that it would hide the rest.
pub fn Lens.project(self, point: Vector) -> Spot? {
  offset = point - @camera.target
  depth = offset.dot(@away) / @camera.span
  if depth < -1.2 { return none }
  scale = @scale() * eye_distance / (eye_distance + depth)
  Spot {
    x: @width / 2.0 + offset.dot(@right) * scale,
    y: @height / 2.0 - offset.dot(@up) * scale,
    depth,
    scale,
  }
}

pub fn Lens.shows(self, spot: Spot, margin: F64) -> Bool {
  -margin <= spot.x <= @width + margin and -margin <= spot.y <= @height + margin
}

// A round length for the scale bar, in micrometers.
pub fn Camera.bar_length(self) -> F64 {
  [50.0, 20.0, 10.0, 5.0, 2.0, 1.0].first_where(length => length <= @span / 4.0) else 0.5
}
