// The brief's rules about frames, for every track and tempo that there can be.
import ./frame { ink, is_partway }
import ./schedule { Pass, Schedule }
import ./stroke { Point }
import ./track { Pace, Track }

// Whether a line goes directly between two points, either way.
spec fn joins(line: [Point], a: Point, b: Point) -> Bool {
  any i in 0..line.size - 1 { is_step(line, i, a, b) }
}

spec fn is_step(line: [Point], i: Int, a: Point, b: Point) -> Bool {
  0 <= i < line.size - 1
    and ((line[i] == a and line[i + 1] == b) or (line[i] == b and line[i + 1] == a))
}

pub proof fn last_frame_has_all_that_was_drawn(
  track: Track,
  tempo: Pace,
  stroke: Size,
  step: Size,
) {
  require stroke < track.strokes.size and step < track.strokes[stroke].steps()

  spec points = track.strokes[stroke].points
  spec timed = Schedule(track, tempo)
  claim any pass in timed.passes {
    joins(ink(pass, timed.length), points[step], points[step + 1])
  }

  // The step is in the pass of the one clip that covers it.
  spec at = track.clips.find_where(clip => clip.covers(stroke, step)) else 0
  spec clip = track.clips[at]
  prove clip.covers(stroke, step)
  spec place = if clip.timing.is_reversed { clip.to - step - 1 } else { step - clip.from }
  prove is_step(ink(timed.passes[at], timed.length), place, points[step], points[step + 1])
}

pub proof fn last_frame_has_nothing_else(track: Track, tempo: Pace, at: Size, step: Size) {
  require at < track.clips.size

  spec timed = Schedule(track, tempo)
  spec line = ink(timed.passes[at], timed.length)
  claim if step < line.size - 1 {
    any stroke in track.strokes { joins(stroke.points, line[step], line[step + 1]) }
  }
}

// If a clip shows any ink, every clip before it is complete.
pub proof fn one_clip_at_a_time(timed: Schedule, time: Int, earlier: Size, later: Size) {
  require earlier < later < timed.passes.size
  claim if not ink(timed.passes[later], time).is_empty() {
    ink(timed.passes[earlier], time) == timed.passes[earlier].points
  }
}

// Behind the pen's tip are all the clip's points so far, and it gains them one by one.
pub proof fn pen_skips_nothing(pass: Pass, time: Size) {
  spec line = ink(pass, time)
  claim line.size <= pass.points.size and every i in 0..line.size - 1 { line[i] == pass.points[i] }
  claim 0 <= frame.points_reached(pass, time + 1) - frame.points_reached(pass, time) <= 1
}

// During a step, the ink ends on that step, and as far along it as the step's time has gone.
pub proof fn tip_is_on_its_step(pass: Pass, step: Size, time: Int) {
  require step < pass.points.size - 1 and pass.times[step] <= time < pass.times[step + 1]

  spec line = ink(pass, time)
  spec (from, to) = (pass.points[step], pass.points[step + 1])
  spec (gone, whole) = (time - pass.times[step], pass.times[step + 1] - pass.times[step])
  claim line.size == step + 2
  claim is_partway(line[step + 1].x, from.x, to.x, gone, whole)
  claim is_partway(line[step + 1].y, from.y, to.y, gone, whole)
}

// While a clip is being written, the editor's pen is on the paper, at the end of that clip's ink.
pub proof fn pen_is_at_the_tip(timed: Schedule, at: Size, time: Int) {
  require at < timed.passes.size and timed.passes[at].start() <= time < timed.passes[at].end()
  claim frame.pen(timed, time) is some(pen)
    and pen.height == 0.0
    and ink(timed.passes[at], time).last() == pen.tip
}

// A clip that starts the moment the one before it ends is in the same stroke, and at the same
// place.
pub proof fn pen_never_jumps(track: Track, tempo: Pace, at: Size) {
  require 0 < at < track.clips.size

  spec passes = Schedule(track, tempo).passes
  claim if passes[at].start() <= passes[at - 1].end() {
    track.clips[at].stroke == track.clips[at - 1].stroke
      and passes[at - 1].points.last() == passes[at].points[0]
  }
}
