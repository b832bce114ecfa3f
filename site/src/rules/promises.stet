// The brief's rules about frames, for every track and tempo that there can be.
import ./frame { ink }
import ./schedule { Pass, Schedule }
import ./stroke { Point }
import ./track { Pace, Track }

// Whether a line goes directly between two points, either way.
spec fn joins(line: [Point], a: Point, b: Point) -> Bool {
  any i in 0..line.size - 1 { is_step(line, i, a, b) }
}

spec fn is_step(line: [Point], i: Int, a: Point, b: Point) -> Bool {
  0 <= i < line.size - 1
    and ((line[i] == a and line[i + 1] == b) or (line[i] == b and line[i + 1] == a))
}

pub proof fn last_frame_has_all_that_was_drawn(
  track: Track,
  tempo: Pace,
  stroke: Size,
  step: Size,
) {
  require stroke < track.strokes.size and step < track.strokes[stroke].steps()

  spec points = track.strokes[stroke].points
  spec timed = Schedule(track, tempo)
  claim any pass in timed.passes {
    joins(ink(pass, timed.length), points[step], points[step + 1])
  }

  // The step is in the pass of the one clip that covers it.
  spec at = track.clips.find_where(clip => clip.covers(stroke, step)) else 0
  spec clip = track.clips[at]
  prove clip.covers(stroke, step)
  spec place = if clip.timing.is_reversed { clip.to - step - 1 } else { step - clip.from }
  prove is_step(ink(timed.passes[at], timed.length), place, points[step], points[step + 1])
}

pub proof fn last_frame_has_nothing_else(track: Track, tempo: Pace, at: Size, step: Size) {
  require at < track.clips.size

  spec timed = Schedule(track, tempo)
  spec line = ink(timed.passes[at], timed.length)
  claim if step < line.size - 1 {
    any stroke in track.strokes { joins(stroke.points, line[step], line[step + 1]) }
  }
}

// If a clip shows any ink, every clip before it is complete.
pub proof fn one_clip_at_a_time(timed: Schedule, time: Int, earlier: Size, later: Size) {
  require earlier < later < timed.passes.size
  claim if not ink(timed.passes[later], time).is_empty() {
    ink(timed.passes[earlier], time) == timed.passes[earlier].points
  }
}

// Behind the pen's tip are all the clip's points so far, and it gains them one by one.
pub proof fn pen_skips_nothing(pass: Pass, time: Size) {
  spec line = ink(pass, time)
  claim line.size <= pass.points.size and every i in 0..line.size - 1 { line[i] == pass.points[i] }
  claim 0 <= frame.points_reached(pass, time + 1) - frame.points_reached(pass, time) <= 1
}
