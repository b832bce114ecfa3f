// Turns a track into the times at which one pen reaches each point. Times are in microseconds from
// the start. The editor and the saved files all draw from a Schedule, so they agree.
import ./speed
import ./stroke { Point }
import ./track { Clip, Pace, Track }

pub const one_second = 1_000_000
pub const hundredth = one_second / 100

// How long the finished card stays, if the animation repeats.
pub const rest = 3 * one_second

// A lift takes this many seconds, and the time to fly to the next clip at `air_speed`.
const lift_seconds = 0.12
const air_speed = 6000.0

// The pen's run over one clip. Its lift and its pause fill the time from `lifts_at` to its start.
pub type Pass {
  pub readonly points: List<Point>,
  pub readonly times: List<Int>,
  pub readonly lifts_at: Int,
}
  claim @points.size == @times.size >= 2
  claim 0 <= @lifts_at <= @times[0]
  // Each step takes some time, so the pen can't jump one.
  claim is_rising(@times)

spec fn is_rising(times: [Int]) -> Bool {
  every later in 0..times.size {
    every earlier in 0..later { times[earlier] < times[later] }
  }
}

pub fn Pass.start(self) -> Int { @times[0] }

pub fn Pass.end(self) -> Int { @times[@times.size - 1] }

pub type Schedule { pub readonly passes: List<Pass>, pub readonly length: Int }
  claim every later in 0..@passes.size {
    every earlier in 0..later { @passes[earlier].end() <= @passes[later].lifts_at }
  }
  claim @length >= 0
  claim every pass in @passes { pass.end() <= @length }

// `tempo` is the pace of the whole card, which multiplies each clip's own.
pub fn Schedule.new(track: Track, tempo: Pace) -> Schedule {
  claim result.passes.size == track.clips.size
  claim every at, clip in track.clips { result.passes[at].points == track.points_of(clip) }
  claim every at in 0..track.clips.size {
    track.is_continuation(at) or result.passes[at].lifts_at < result.passes[at].start()
  }

  // However a stroke is cut up and turned, each step takes the time that its shape calls for, at
  // its clip's pace and the card's tempo.
  claim every at, clip in track.clips {
    keeps_pace(result.passes[at].times, clip, speed.step_seconds(track.strokes[clip.stroke]), tempo)
  }

  // Whole strokes are timed, and not clips, so that a split alone changes nothing.
  seconds = track.strokes.map(speed.step_seconds)
  var schedule = Schedule { passes: [], length: 0 }
  for at, clip in track.clips {
    invariant schedule.passes.size == at

    points = track.points_of(clip)
    lift = if track.is_continuation(at) { 0 } else { schedule.lift_to(points[0], tempo) }
    steps = step_times(clip, seconds[clip.stroke], tempo)
    schedule.add(points, lift + clip.timing.pause * 1000, steps)
  }

  schedule
}

spec fn keeps_pace(times: [Int], clip: Clip, stroke_seconds: [F64], tempo: Pace) -> Bool {
  rate = F64(tempo * clip.timing.pace) / 10_000.0
  times.size == clip.to - clip.from + 1
    and clip.to <= stroke_seconds.size
    and every i in 0..times.size - 1 {
      step = if clip.timing.is_reversed { clip.to - 1 - i } else { clip.from + i }
      times[i + 1] - times[i] == span(stroke_seconds[step], rate)
    }
}

type Span = Int where it >= 1

fn Schedule.add(edit self, take points: List<Point>, wait: Int, steps: [Span]) {
  require wait >= 0 and points.size == steps.size + 1 >= 2
  spec at = old @passes.size
  claim @passes.size == at + 1 and every i in 0..at { identical(@passes[i], old @passes[i]) }
  claim @passes[at].points == points and @passes[at].start() == @passes[at].lifts_at + wait
  claim every i, step in steps { @passes[at].times[i + 1] - @passes[at].times[i] == step }

  var time = @length + wait
  var times: List<Int> = [time]
  for i, step in steps {
    invariant times.size == i + 1 and times[0] == @length + wait and times[i] == time

    time += step
    times.push(time)
  }

  @passes.push(Pass { points, times, lifts_at: @length })
  @length = time
}

fn Schedule.lift_to(self, landing: Point, tempo: Pace) -> Span {
  flight = @passes.last()?.points.last()?.distance(landing) else 0.0
  span(lift_seconds + flight / air_speed, F64(tempo) / 100.0)
}

fn step_times(clip: Clip, stroke_seconds: [F64], tempo: Pace) -> List<Span> {
  rate = F64(tempo * clip.timing.pace) / 10_000.0
  steps = stroke_seconds[clip.from..clip.to].map(seconds => span(seconds, rate))
  if clip.timing.is_reversed { steps.reversed() } else { steps }
}

fn span(seconds: F64, rate: F64) -> Span {
  (seconds * F64(one_second) / rate).round().to_int_clamped(1)
}

pub fn in_seconds(time: Int) -> F64 { F64(time) / F64(one_second) }
