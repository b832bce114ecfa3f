// The brief's rules about frames, for the paths in a saved SVG picture or web page.
import ../rules/look { Nib }
import ../rules/schedule { Schedule }
import ../rules/track { Pace, Track }
import ./animated_path { AnimatedPath }
import ./svg_file { paths }

type Showing = nothing | dash | whole

// How a viewer shows a path, by SVG's rules. An animation acts from its beginning until just before
// its end, and one with no duration never ends.
spec fn showing(path: AnimatedPath, time: Size) -> Showing {
  if time < path.hidden_for or path.hidden_for <= 0 { return :nothing }
  has_ended = path.duration > 0 and time >= path.begin + path.duration
  if time >= path.begin and not has_ended { :dash } else { :whole }
}

// It starts blank, and ends with each clip's line, whole, and no other.
pub proof fn last_frame_is_the_track(track: Track, tempo: Pace, nib: Nib, time: Size) {
  spec timed = Schedule(track, tempo)
  spec saved = paths(timed, nib)
  claim saved.size == track.clips.size
  claim every at, path in saved { path.points == track.points_of(track.clips[at]) }
  claim every path in saved { showing(path, 0) == :nothing }
  claim every path in saved {
    if time >= timed.length { showing(path, time) == :whole }
  }
}

// If a path shows any ink, every path before it is whole.
pub proof fn one_path_at_a_time(
  track: Track,
  tempo: Pace,
  nib: Nib,
  time: Size,
  earlier: Size,
  later: Size,
) {
  require earlier < later < track.clips.size

  spec saved = paths(Schedule(track, tempo), nib)
  claim if showing(saved[later], time) != :nothing { showing(saved[earlier], time) == :whole }
}

// No path shows before the pen lands on it, and none is whole before the pen has finished it.
pub proof fn no_path_is_early(timed: Schedule, nib: Nib, time: Size, at: Size) {
  require at < timed.passes.size

  spec shown = showing(paths(timed, nib)[at], time)
  claim if time < timed.passes[at].start() { shown == :nothing }
  claim if time < timed.passes[at].end() { shown != :whole }
}
