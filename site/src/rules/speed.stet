// Works out how fast a practiced hand would write a stroke, from its shape alone.
import math { tau }
import ./stroke { Point, Stroke, distances_along }

// In units a second, along a straight line.
pub const top_speed = 6000.0

// A curve of this radius or more is taken at top speed.
const gentle_radius = 1200.0

// The share of top speed at which the pen lands and takes off.
const landing_share = 0.25

// The pen needs this far to go from rest to top speed, or to stop.
const run_up = 500.0

// Bends are measured over this far each way, so that a trembling line doesn't count as a curve.
const bend_reach = 60.0

// Even a tap takes this many seconds.
const shortest_stroke = 0.08

// How many seconds each step of a stroke takes, which is the same in either direction.
pub fn step_seconds(stroke: Stroke) -> List<F64> {
  claim result.size == stroke.steps()

  along = distances_along(stroke.points)
  shares = speed_shares(stroke.points, along)
  seconds = List.filled_by(stroke.steps(), step => {
    (along[step + 1] - along[step]) / (top_speed * (shares[step] + shares[step + 1]) / 2.0)
  })

  padding = max(0.0, shortest_stroke - seconds.sum()) / F64(seconds.size)
  seconds.map(each => each + padding)
}

// The pen's speed at each point, as a share of top speed.
fn speed_shares(points: [Point], along: [F64]) -> List<F64> {
  var shares = List.filled(points.size, landing_share)
  for i in 1..points.size - 1 { shares[i] = share_in_curve(curvature(points, along, i)) }

  // The pen gathers speed after each slow place, and brakes before it.
  for i in 1..points.size {
    shares[i] = min(shares[i], shares[i - 1] + (along[i] - along[i - 1]) / run_up)
  }

  for i in reverse 1..points.size {
    shares[i - 1] = min(shares[i - 1], shares[i] + (along[i] - along[i - 1]) / run_up)
  }

  shares
}

// A hand's speed goes as the cube root of a curve's radius, by the two-thirds power law.
fn share_in_curve(curvature: F64) -> F64 { 1.0 / max(1.0, curvature * gentle_radius).cbrt() }

// How sharply the line turns at one of its inner points, in radians for each unit of length.
fn curvature(points: [Point], along: [F64], at: Int) -> F64 {
  var before = at - 1, after = at + 1
  while before > 0 and along[at] - along[before] < bend_reach { before -= 1 }
  while after < points.size - 1 and along[after] - along[at] < bend_reach { after += 1 }
  turn = (heading(points[at], points[after]) - heading(points[before], points[at])).abs()
  min(turn, tau - turn) / max(1.0, (along[after] - along[before]) / 2.0)
}

fn heading(from: Point, to: Point) -> F64 { F64(to.y - from.y).atan2(F64(to.x - from.x)) }
