const front = Camera { target: at(10, 0, 0), span: 20.0 }

fn seen(camera: Camera, point: Vector) -> Spot {
  camera.lens(400, 200).project(point) else panic("it should be in front of the eye")
}

test "the target is in the middle, and the span fills the shorter side" {
  expect seen(front, at(10, 0, 0)) == Spot { x: 200, y: 100, depth: 0, scale: 10 }
  expect seen(front, at(15, 10, 0)) == Spot { x: 250, y: 0, depth: 0, scale: 10 }
}

test "nearer things are larger, until they're too near to show" {
  expect seen(front, at(10, 0, 5)).scale > 10.0 and seen(front, at(10, 0, -5)).scale < 10.0
  expect front.lens(400, 200).project(at(10, 0, 60)) is none
}

test "the near side follows a drag right and down" {
  var camera = front
  camera.turn(30, 30)
  near = seen(camera, at(10, 0, 5))
  expect near.x > 200.0 and near.y > 100.0
}

test "a direction can be laid from left to right" (x: i8, z: i8) {
  direction = at(F64(x), 0, F64(z)).unit()
  spot = seen(Camera { ..front, yaw: yaw_along(direction) }, front.target + direction)
  expect spot.x.is_near(200.0 + 10.0 * direction.length(), 0.001)
}

test "a flight starts and ends where it should, and turns the short way" {
  for span in [20.0, 5.0, 150.0] {
    goal = Camera { target: at(90, 5, 0), span, yaw: tau - 0.2, pitch: 0.4 }
    expect front.toward(goal, 0.0) == front
    end = front.toward(goal, 1.0)
    expect end.target.distance_to(goal.target) < 0.001 and end.span.is_near(span, 0.001)
    expect front.toward(goal, 0.5).yaw.is_near(-0.1, 0.001)
  }
}
