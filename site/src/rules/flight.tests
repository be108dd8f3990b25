test "a thrown particle follows a parabola" {
  start = Point { x: 10.0, y: 300.0 }
  throw = Flight { start, velocity: Point { x: 40.0, y: -200.0 }, gravity: 100.0 }
  expect throw.position(0.0) == start
  expect throw.position(2.0) == Point { x: 90.0, y: 100.0 }
}

test "the formula agrees with a simulation in tiny steps" {
  drag = each(0.0, 0.1, 2.0, 8.0)
  start = Point { x: 0.0, y: 0.0 }
  flight = Flight { start, velocity: Point { x: 300.0, y: -500.0 }, gravity: 600.0, drag }
  step = 0.00001
  var position = copy start, velocity = copy flight.velocity
  for _ in 0..150_000 {
    position = Point { x: position.x + velocity.x * step, y: position.y + velocity.y * step }
    velocity.x -= drag * velocity.x * step
    velocity.y += (600.0 - drag * velocity.y) * step
  }

  expect flight.position(1.5).x.is_near(position.x, 0.02)
  expect flight.position(1.5).y.is_near(position.y, 0.02)
}

test "a swaying particle starts where it's put" {
  start = Point { x: 7.0, y: 9.0 }
  flight = Flight { start, velocity: Point { x: 0.0, y: 0.0 }, sway: 20.0, phase: 1.0 }
  expect flight.position(0.0) == start
  expect flight.position(0.5).x.is_near(7.0 - 23.845, 0.001)
}
