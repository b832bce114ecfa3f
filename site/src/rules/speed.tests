import ./shapes { line, tap, through }

fn speed_at(stroke: Stroke, step: Int) -> F64 {
  stroke.points[step].distance(stroke.points[step + 1]) / step_seconds(stroke)[step]
}

fn speed_round(radius: F64) -> F64 {
  steps = (tau * radius / 20.0).to_int_clamped(2, 1000)
  points = List.filled_by(steps + 1, i => {
    angle = tau * F64(i) / F64(steps)
    Point.nearest(1500.0 + radius * angle.cos(), 1500.0 + radius * angle.sin())
  })

  speed_at(Stroke { points }, steps / 2)
}

test "a straight line starts gently, and reaches top speed" {
  straight = line(0, 0, 2000, 0)
  expect speed_at(straight, 0).is_near(1620.0, 0.001)
  expect speed_at(straight, 50).is_near(6000.0, 0.001)
  expect speed_at(straight, 99).is_near(1620.0, 0.001)
}

test "a curve that's eight times as tight is taken at half the speed" {
  expect (speed_round(100.0) / speed_round(800.0)).is_near(0.5, 0.03)
}

test "the pen brakes before a corner, and speeds up after it" {
  corner = through([(0, 0), (1000, 0), (1000, 1000)])
  expect speed_at(corner, 25) > speed_at(corner, 42) > speed_at(corner, 49)
  expect speed_at(corner, 49) < 2400.0
  expect speed_at(corner, 50) < speed_at(corner, 57) < speed_at(corner, 75)
}

test "a stroke takes as long from either end" {
  bent = through([(0, 30), (1000, 0), (2000, 30)])
  backward = Stroke { points: bent.points.reversed() }
  expect step_seconds(bent).sum().is_near(step_seconds(backward).sum(), 0.000001)
}

expect step_seconds(tap(5, 5)) == [0.08]

test "every step of any stroke takes a real time" (stroke: Stroke) {
  expect step_seconds(stroke).all(seconds => 0.0 <= seconds < 60.0)
}
