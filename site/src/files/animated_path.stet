// One clip as a saved SVG has it. The path is hidden until the pen lands, and is then one dash that
// grows from point to point.
import ../rules/frame { is_partway, partway }
import ../rules/look { Nib }
import ../rules/schedule { Pass }
import ../rules/stroke { Point }

// Key times count in hundred-thousandths of an animation's duration.
pub const last_key_time = 100_000

// A gap is this much longer than its path, so a second dash never comes onto the path.
const spare_gap = 1000

// Times are in microseconds. At each of the `key_times`, the dash has that one of the `dashes` as
// its length.
pub data AnimatedPath {
  points: List<Point>,
  hidden_for: Int,
  begin: Int,
  duration: Int,
  key_times: List<Int>,
  dashes: List<Int>,
  gap: Int,
}

pub fn AnimatedPath.new(pass: Pass, nib: Nib) -> AnimatedPath {
  claim result.points == pass.points
  claim result.hidden_for == result.begin == pass.start()
  claim result.begin + result.duration == pass.end()

  // The dash ends at each point when the pen gets there, and there's no other dash.
  claim result.key_times.size == result.dashes.size == pass.points.size
  claim every at, key_time in result.key_times {
    is_partway(key_time, 0, last_key_time, pass.times[at] - result.begin, result.duration)
  }

  claim every at, dash in result.dashes {
    ends_at(dash, pass.points, at, nib) and dash + 1000 <= result.gap
  }

  // It grows from nothing, and never shrinks.
  claim result.dashes[0] == 0 and never_falls(result.dashes)

  // A viewer drops an animation whose key times don't run from 0 to 1, and shows its path at once.
  claim result.key_times[0] == 0 and result.key_times.last() == 100_000
  claim never_falls(result.key_times)

  dashes = dash_lengths(pass.points, nib)
  AnimatedPath {
    points: pass.points,
    hidden_for: pass.start(),
    begin: pass.start(),
    duration: pass.end() - pass.start(),
    key_times: key_times_of(pass),
    gap: dashes[dashes.size - 1] + spare_gap,
    dashes,
  }
}

fn key_times_of(pass: Pass) -> List<Int> {
  claim result.size == pass.times.size and never_falls(result)
  claim every at, key_time in result {
    is_partway(key_time, 0, last_key_time, pass.times[at] - pass.start(), pass.end() - pass.start())
  }

  duration = pass.end() - pass.start()
  keys = pass.times.map(time => partway(0, last_key_time, time - pass.start(), duration))
  prove every later in 0..keys.size {
    every earlier in 0..later { keys[earlier] <= keys[later] }
  } by {
    rounding_keeps_order(
      keys[earlier],
      keys[later],
      pass.times[earlier] - pass.start(),
      pass.times[later] - pass.start(),
      duration,
    )
  }

  keys
}

proof fn rounding_keeps_order(first: Int, second: Int, sooner: Int, later: Int, whole: Int) {
  require whole > 0 and sooner < later
  require is_partway(first, 0, last_key_time, sooner, whole)
  require is_partway(second, 0, last_key_time, later, whole)
  claim first <= second
}

spec fn never_falls(numbers: [Int]) -> Bool {
  every later in 0..numbers.size {
    every earlier in 0..later { numbers[earlier] <= numbers[later] }
  }
}

// Whether a dash is as long as the steps before one of a path's points, to the nearest unit.
spec fn ends_at(dash: Int, points: [Point], at: Int, nib: Nib) -> Bool {
  (1000 * dash - length_up_to(points, at, nib)).abs() <= 500
}

spec fn length_up_to(points: [Point], at: Int, nib: Nib) -> Int {
  if not (0 < at < points.size) { return 0 }
  length_up_to(points, at - 1, nib) + step_length(points[at - 1], points[at], nib)
}

fn dash_lengths(points: [Point], nib: Nib) -> List<Int> {
  claim result.size == points.size and never_falls(result)
  claim every at, dash in result { ends_at(dash, points, at, nib) }

  var lengths = List<Int>(), total = 0
  for at, point in points {
    invariant lengths.size == at and total == length_up_to(points, at - 1, nib) and total >= 0
    invariant lengths.all(length => length <= (total + 500) / 1000)

    if at > 0 { total += step_length(points[at - 1], point, nib) }
    lengths.push((total + 500) / 1000)
  }

  lengths
}

// In thousandths of a unit, on the nib's stretched card.
fn step_length(from: Point, to: Point, nib: Nib) -> Int {
  spec width = nib.stretch(to).0 - nib.stretch(from).0
  spec height = nib.stretch(to).1 - nib.stretch(from).1
  spec square = 1_000_000 * (width * width + height * height)
  claim result >= 0 and result * result <= square < (result + 1) * (result + 1)

  ((from_x, from_y), (to_x, to_y)) = (nib.stretch(from), nib.stretch(to))
  (across, down) = (1000 * (to_x - from_x), 1000 * (to_y - from_y))
  (across * across + down * down).isqrt()
}
