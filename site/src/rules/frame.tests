import ./layout
import ./selection
import ./shapes { Edit, edited, line, tap, track_of, two_words }
import ./stroke { Stroke }
import ./track { Pace }

// Every step of these lines, in an order that doesn't depend on how they're cut or turned.
fn steps_of(lines: [List<Point>]) -> List<((Int, Int), (Int, Int))> {
  steps = lines.flat_map(points => {
    places = points.map(point => (Int(point.x), Int(point.y)))
    List.filled_by(
      places.size - 1,
      i => (min(places[i], places[i + 1]), max(places[i], places[i + 1])),
    )
  })

  steps.sorted()
}

test "the last frame has each drawn step once, after any edits" (
  strokes: List<Stroke>,
  edits: List<Edit>,
  tempo: Pace,
) {
  timed = Schedule(edited(strokes, edits), tempo)
  expect steps_of(timed.passes.map(pass => ink(pass, timed.length)))
    == steps_of(strokes.map(each => each.points))
}

test "halfway through a step, the ink ends halfway along it" {
  pass = Schedule(track_of([line(0, 0, 200, 0)]), 100).passes[0]
  expect ink(pass, (pass.times[2] + pass.times[3]) / 2).map(point => Int(point.x))
    == [0, 20, 40, 50]
}

test "the tip is rounded to the nearest unit, whichever way the step goes" {
  pass = Schedule(track_of([line(100, 100, 93, 111)]), 100).passes[0]
  tips = [0, 1, 3].map(quarters => ink(pass, pass.start() + quarters * 20_000)[1])
  expect tips.map(tip => (Int(tip.x), Int(tip.y))) == [(100, 100), (98, 103), (95, 108)]
}

test "the pen rises and flies between two strokes" {
  timed = Schedule(track_of([tap(0, 0), tap(600, 0)]), 100)
  expect pen(timed, 0) == Pen { tip: Point { x: 0, y: 0 }, height: 1.0 }
  expect pen(timed, 150_000) == Pen { tip: Point { x: 0, y: 0 }, height: 0.0 }
  expect pen(timed, 310_000) == Pen { tip: Point { x: 300, y: 0 }, height: 1.0 }
  expect pen(timed, 420_000) == Pen { tip: Point { x: 600, y: 0 }, height: 0.0 }
  expect pen(timed, 500_000) is none
}

test "a lift counts as part of the clip that it leads to" {
  timed = Schedule(track_of([tap(0, 0), tap(600, 0)]), 100)
  expect clip_at(timed, 199_999) == 0 and clip_at(timed, 200_000) == 1
  expect clip_at(timed, 500_000) == 1
}

test "a clip can't be split at either end" {
  pass = Schedule(track_of([line(0, 0, 200, 0)]), 100).passes[0]
  expect split_at(pass, pass.start()) is none and split_at(pass, pass.end()) is none
  expect split_at(pass, pass.times[4]) == 4
}

test "the last frame has each step once, as it's been arranged" (
  edits: List<Edit>,
  steps: List<(u8, layout.Adjustment)>,
) {
  var track = edited(two_words(), edits)
  for (choice, adjustment) in steps {
    selected = selection.all_of(track.strokes).filter(number => (choice >> number) % 2 == 1)
    track.lay_out(layout.adjusted(track.strokes, selected, adjustment))
  }

  timed = Schedule(track, 100)
  expect track.clips == edited(two_words(), edits).clips
  expect steps_of(timed.passes.map(pass => ink(pass, timed.length)))
    == steps_of(track.strokes.map(each => each.points))
}
