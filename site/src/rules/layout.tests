import json
import ./shapes { ends, line, track_of, two_words }
import ./speed
import ./track { Track }

fn first_word() -> Selection { Set.of([0, 1, 2]) }

fn all_of(strokes: [Stroke]) -> Selection { Set.of(List.filled_by(strokes.size, number => number)) }

fn after(strokes: [Stroke], selected: Selection, adjustments: [Adjustment]) -> List<Stroke> {
  var arranged = strokes.list()
  for adjustment in adjustments { arranged = adjusted(arranged, selected, adjustment) }
  arranged
}

test "a move stops at the edge, and slides along it" {
  expect adjusted(two_words(), first_word(), :move(-1150, 300)).map(ends) == [
    "0,1460 to 0,1800",
    "0,1300 to 0,1300",
    "200,1200 to 200,1800",
    "3000,900 to 3000,1500",
    "3200,900 to 3200,1500",
  ]
  expect ends(adjusted(two_words(), first_word(), :move(9000, 9000))[2]) == "6000,3000 to 6000,3600"
}

test "centering goes one way only" {
  all = all_of(two_words())
  expect ends(adjusted(two_words(), all, :center_across)[0]) == "1900,1160 to 1900,1500"
  expect ends(adjusted(two_words(), all, :center_down)[0]) == "1000,1760 to 1000,2100"
}

test "lettering of an odd size is centered once and for all" {
  adjustment = each(Adjustment.center_across, Adjustment.center_down)
  centered = adjusted([line(10, 10, 111, 213)], Set.of([0]), adjustment)
  expect adjusted(centered, Set.of([0]), adjustment) == centered
}

test "a stroke that's moved back is as it was drawn" {
  expect after(two_words(), first_word(), [:move(70, -30), :move(-70, 30)]) == two_words()
}

test "a move doesn't change how long any step takes" (stroke: Stroke, across: i16, down: i16) {
  moved = adjusted([stroke], Set.of([0]), :move(across, down))[0]
  expect speed.step_seconds(moved) == speed.step_seconds(stroke)
}

test "a saved layout is read back, unless its ink isn't what was drawn" {
  var track = track_of(two_words())
  track.lay_out(adjusted(track.strokes, first_word(), :move(5, 0)))
  saved = json.encode(track)
  expect json.try_decode<Track>(saved) == track
  expect json.try_decode<Track>(saved.replace(`"x":1205,"y":920`, `"x":1206,"y":920`)) is none
}

test "a track that was saved before there were layouts is read" {
  saved =
    `{"strokes":[{"points":[{"x":1,"y":2},{"x":3,"y":4}]}],"clips":[{"stroke":0,"from":0,"to":1}]}`
  expect json.try_decode<Track>(saved) == track_of([line(1, 2, 3, 4)])
}
