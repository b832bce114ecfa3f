import ./shapes { line, tap, through }

fn speed_at(stroke: Stroke, step: Int) -> F64 {
  stroke.points[step].distance(stroke.points[step + 1]) / step_seconds(stroke)[step]
}

fn speed_round(radius: F64) -> F64 {
  steps = (tau * radius / 20.0).to_int_clamped(2, 1000)
  points = List.filled_by(steps + 1, i => {
    angle = tau * F64(i) / F64(steps)
    Point.nearest(1500.0 + radius * angle.cos(), 1500.0 + radius * angle.sin())
  })

  speed_at(Stroke(points), steps / 2)
}

test "a straight line starts gently, and reaches top speed" {
  straight = line(0, 0, 2000, 0)
  expect speed_at(straight, 0).is_near(1620.0, 0.001)
  expect speed_at(straight, 50).is_near(6000.0, 0.001)
  expect speed_at(straight, 99).is_near(1620.0, 0.001)
}

test "a curve that's eight times as tight is taken at half the speed" {
  expect (speed_round(100.0) / speed_round(800.0)).is_near(0.5, 0.03)
}

type Radius = Int where 60 <= it <= 1700
type Degrees = Int where 0 <= it < 360
type Turn = Int where 60 <= it <= 300

fn around_center(radius: Int, degrees: F64) -> Point {
  angle = tau * degrees / 360.0
  Point.nearest(3000.0 + F64(radius) * angle.cos(), 1800.0 + F64(radius) * angle.sin())
}

fn lawful_speed(bend: F64) -> F64 { 6000.0 * max(1.0, 1200.0 * bend).pow(-1.0 / 3.0) }

// The claims take the page's word for how tight a curve is. Here it's known.
test "any ring is taken at the speed that its radius calls for, all the way round" (
  radius: Radius,
  start: Degrees,
  is_clockwise: Bool,
  is_hasty: Bool,
) {
  spacing = if is_hasty { 32.0 } else { 16.0 }
  stride = (if is_clockwise { 360.0 } else { -360.0 }) * spacing / (tau * F64(radius))
  ring = Stroke(List.filled_by(101, i => around_center(radius, F64(start) + F64(i) * stride)))
  seconds = step_seconds(ring)

  // Rounding moves a point by up to 0.71, which bends the line through three that are 60 apart.
  (bend, slip) = (1.0 / F64(radius), 4.0 * 0.71 / (60.0 * 60.0))

  // The first and last steps are for gathering speed and braking.
  for step in 25..75 {
    speed = ring.points[step].distance(ring.points[step + 1]) / seconds[step]
    expect lawful_speed(bend + slip) - 0.01 <= speed <= lawful_speed(bend - slip) + 0.01
  }
}

test "the pen slows for any sharp corner, whichever way it faces" (facing: Degrees, turn: Turn) {
  (from, to) = (around_center(1200, F64(facing + 180)), around_center(1200, F64(facing + turn)))
  corner = through([(from.x, from.y), (3000, 1800), (to.x, to.y)])
  expect speed_at(corner, 59) < 2600.0 and speed_at(corner, 60) < 2600.0
  expect speed_at(corner, 30) > 5900.0 and speed_at(corner, 90) > 5900.0
}

test "the pen brakes before a corner, and speeds up after it" {
  corner = through([(0, 0), (1000, 0), (1000, 1000)])
  expect speed_at(corner, 25) > speed_at(corner, 42) > speed_at(corner, 49)
  expect speed_at(corner, 49) < 2400.0
  expect speed_at(corner, 50) < speed_at(corner, 57) < speed_at(corner, 75)
}

test "a stroke takes as long from either end" {
  bent = through([(0, 30), (1000, 0), (2000, 30)])
  backward = Stroke(bent.points.reversed())
  expect step_seconds(bent).sum().is_near(step_seconds(backward).sum(), 0.000001)
}

expect step_seconds(tap(5, 5)) == [0.08]

test "every step of any stroke takes a real time" (stroke: Stroke) {
  expect step_seconds(stroke).all(seconds => 0.0 <= seconds < 60.0)
}
