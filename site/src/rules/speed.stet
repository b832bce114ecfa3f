// Works out how fast a practiced hand would write a stroke, from its shape alone.
import math { tau }
import ./stroke { Point, Stroke, distances_along }

part proofs/speed

// In units a second, along a straight line.
pub const top_speed = 6000.0

// A curve of this radius or more is taken at top speed.
const gentle_radius = 1200.0

// The share of top speed at which the pen lands and takes off.
const landing_share = 0.25

// The pen needs this far to go from rest to top speed, or to stop.
const run_up = 500.0

// Bends are measured over this far each way, so that a trembling line doesn't count as a curve.
const bend_reach = 60.0

// Even a tap takes this many seconds.
const shortest_stroke = 0.08

// How many seconds each step of a stroke takes, which is the same in either direction.
pub fn step_seconds(stroke: Stroke) -> List<F64> {
  claim result.size == stroke.steps()

  // In a tight curve, the pen goes at half of its top speed or less.
  spec distances = distances_along(stroke.points)
  claim if is_measured_soundly(stroke.points, distances) {
    every step, time in result {
      if is_tight(stroke.points, distances, step) and is_tight(stroke.points, distances, step + 1) {
        is_half_speed_at_most(distances[step + 1] - distances[step], time)
      }
    }
  }

  tested claim is_measured_soundly(stroke.points, distances)

  along = distances_along(stroke.points)
  shares = speed_shares(stroke.points, along)
  seconds = List.filled_by(stroke.steps(), step => {
    seconds_over(along[step + 1] - along[step], shares[step], shares[step + 1])
  })

  padding = padding_for(seconds)
  spec is_sound = is_measured_soundly(stroke.points, along)
  prove every step, each in seconds {
    spec length = along[step + 1] - along[step]
    if is_sound and length <= each * top_speed * 0.5015 + 0.0001 {
      is_half_speed_at_most(length, each + padding)
    }
  } by {
    padding_never_hurries(along[step + 1] - along[step], each, padding)
  }

  seconds.map(each => each + padding)
}

// What each step needs to gain, for the stroke to last for `shortest_stroke`.
fn padding_for(seconds: [F64]) -> F64 {
  require seconds.size >= 1
  spec are_in_range = seconds.all(each => 0.0 <= each <= 100.0)
  claim if are_in_range { 0.0 <= result <= 0.1 }

  var total = 0.0
  for each in seconds {
    invariant if are_in_range { 0.0 <= total <= shortest_stroke }

    total = min(total + each, shortest_stroke)
  }

  (shortest_stroke - total) / F64(seconds.size)
}

fn seconds_over(length: F64, entering: F64, leaving: F64) -> F64 {
  claim if 0.0 <= length <= 10_000.0 and 0.05 <= entering <= 1.0 and 0.05 <= leaving <= 1.0 {
    0.0 <= result <= 100.0
      and if entering <= 0.501 and leaving <= 0.501 {
        length <= result * top_speed * 0.5015 + 0.0001
      }
  }

  length / (top_speed * (entering + leaving) / 2.0)
}

// The pen's speed at each point, as a share of top speed.
fn speed_shares(points: [Point], along: [F64]) -> List<F64> {
  claim result.size == points.size
  claim if is_measured_soundly(points, along) {
    every at, share in result {
      0.05 <= share <= if is_tight(points, along, at) { 0.501 } else { 1.0 }
    }
  }

  var shares = List.filled(points.size, landing_share)
  for i in 1..points.size - 1 { shares[i] = share_in_curve(curvature(points, along, i)) }

  // The pen gathers speed after each slow place, and brakes before it.
  for i in 1..points.size {
    shares[i] = min(shares[i], shares[i - 1] + (along[i] - along[i - 1]) / run_up)
  }

  for i in reverse 1..points.size {
    shares[i - 1] = min(shares[i - 1], shares[i] + (along[i] - along[i - 1]) / run_up)
  }

  shares
}

// A hand's speed goes as the cube root of a curve's radius, by the two-thirds power law.
fn share_in_curve(curvature: F64) -> F64 {
  spec tightness = max(1.0, curvature * gentle_radius)
  claim if has_true_root(curvature) { 0.05 <= result <= 1.0 }
  claim if has_true_root(curvature) { (result * result * result * tightness - 1.0).abs() <= 1e-6 }
  claim if has_true_root(curvature) and curvature >= 1.0 / 150.0 { result <= 0.501 }

  1.0 / max(1.0, curvature * gentle_radius).cbrt()
}

// How sharply the line turns at one of its inner points, in radians for each unit of length.
fn curvature(points: [Point], along: [F64], at: Int) -> F64 {
  var before = at - 1, after = at + 1
  while before > 0 and along[at] - along[before] < bend_reach { before -= 1 }
  while after < points.size - 1 and along[after] - along[at] < bend_reach { after += 1 }
  turn = (heading(points[at], points[after]) - heading(points[before], points[at])).abs()
  min(turn, tau - turn) / max(1.0, (along[after] - along[before]) / 2.0)
}

fn heading(from: Point, to: Point) -> F64 { F64(to.y - from.y).atan2(F64(to.x - from.x)) }

// Whether the line is found to bend at this point with a radius of 150 or less, as in a small o.
spec fn is_tight(points: [Point], along: [F64], at: Int) -> Bool {
  0 < at < points.size - 1 and curvature(points, along, at) >= 1.0 / 150.0
}

// The last digits leave room for rounding.
spec fn is_half_speed_at_most(length: F64, seconds: F64) -> Bool {
  length <= seconds * top_speed * 0.502 + 0.001
}

// What the claims here suppose, since the prover can't follow `cbrt`, `atan2` or a long sum of
// floats: that each step has a length, and that each curve's cube root is right.
spec fn is_measured_soundly(points: [Point], along: [F64]) -> Bool {
  if along.size != points.size { return false }
  have_lengths = every at in 1..points.size { 0.0 <= along[at] - along[at - 1] <= 10_000.0 }
  have_lengths and every at in 1..points.size - 1 { has_true_root(curvature(points, along, at)) }
}

spec fn has_true_root(curvature: F64) -> Bool {
  cube = max(1.0, curvature * gentle_radius)
  root = cube.cbrt()
  0.0 <= curvature <= 3.2 and 1.0 <= root <= 16.0 and (root * root * root - cube).abs() <= 1e-9
}
