import ./shapes { tap, through, track_of }
import ./track { Timing }

// When the pen lifts, lands and finishes for each clip, in milliseconds.
fn moments(track: Track, tempo: Pace = 100) -> List<(Int, Int, Int)> {
  Schedule(track, tempo).passes
    .map(pass => (pass.lifts_at / 1000, pass.start() / 1000, pass.end() / 1000))
}

fn three_taps() -> Track { track_of([tap(0, 0), tap(600, 0), tap(3600, 0)]) }

fn hook() -> Track { track_of([through([(0, 0), (1500, 0), (1500, 200)])]) }

expect Schedule(Track(), 100).length == 0

test "a lift takes longer when the pen has further to go" {
  expect moments(three_taps()) == [(0, 120, 200), (200, 420, 500), (500, 1120, 1200)]
}

test "the tempo speeds up strokes and lifts alike" {
  expect moments(three_taps(), tempo: 200) == [(0, 60, 100), (100, 210, 250), (250, 560, 600)]
}

test "a slower clip and its pause push back the clips after it" {
  var taps = three_taps()
  taps.retime(1, Timing { pace: 50, pause: 1000 })
  expect moments(taps) == [(0, 120, 200), (200, 1420, 1580), (1580, 2200, 2280)]
}

test "a split alone changes no time" {
  var cut = hook()
  cut.retime(0, Timing { is_reversed: each(false, true) })
  whole = Schedule(cut, 100).passes[0]
  cut.split(0, 30)
  parts = Schedule(cut, 100).passes
  expect parts[0].times == whole.times[..31] and parts[1].times == whole.times[30..]
}

test "a reversed clip slows down at the same corner" {
  var turned = hook()
  turned.retime(0, Timing { is_reversed: true })
  forward = Schedule(hook(), 100).passes[0]
  backward = Schedule(turned, 100).passes[0]
  expect backward.points == forward.points.reversed()
  expect backward.times.map(time => time - backward.start())
    == forward.times.reversed().map(time => forward.end() - time)
}
