import json
import ./bounds { Bounds }
import ./sample
import ./selection { all_of }
import ./shapes { ends, line, tap, track_of, two_words }
import ./speed
import ./stroke { Point }
import ./track { Track }

fn first_word() -> Selection { Set.of([0, 1, 2]) }

fn after(strokes: [Stroke], selected: Selection, adjustments: [Adjustment]) -> List<Stroke> {
  var arranged = strokes.list()
  for adjustment in adjustments { arranged = adjusted(arranged, selected, adjustment) }
  arranged
}

test "a move stops at the edge, and slides along it" {
  expect adjusted(two_words(), first_word(), :move(-1150, 300)).map(ends) == [
    "0,1460 to 0,1800",
    "0,1300 to 0,1300",
    "200,1200 to 200,1800",
    "3000,900 to 3000,1500",
    "3200,900 to 3200,1500",
  ]
  expect ends(adjusted(two_words(), first_word(), :move(9000, 9000))[2]) == "6000,3000 to 6000,3600"
}

test "centering goes one way only" {
  all = all_of(two_words())
  expect ends(adjusted(two_words(), all, :center_across)[0]) == "1900,1160 to 1900,1500"
  expect ends(adjusted(two_words(), all, :center_down)[0]) == "1000,1760 to 1000,2100"
}

test "lettering of an odd size is centered once and for all" {
  adjustment = each(Adjustment.center_across, Adjustment.center_down)
  centered = adjusted([line(10, 10, 111, 213)], Set.of([0]), adjustment)
  expect adjusted(centered, Set.of([0]), adjustment) == centered
}

test "a stroke that's moved back is as it was drawn" {
  expect after(two_words(), first_word(), [:move(70, -30), :move(-70, 30)]) == two_words()
}

test "a move doesn't change how long any step takes" (
  first: Point,
  rest: List<Point>,
  earlier: List<Adjustment>,
  across: i16,
  down: i16,
) {
  stroke = after([Stroke([first, first] + rest)], Set.of([0]), earlier)[0]
  moved = adjusted([stroke], Set.of([0]), :move(across, down))[0]
  expect speed.step_seconds(moved) == speed.step_seconds(stroke)
}

test "after a resize, the pen goes as it would over a stroke that was drawn at that size" {
  doubled = adjusted([line(0, 0, 1000, 0)], Set.of([0]), :pull(:bottom_right, 1000, 0))[0]
  expect speed.step_seconds(doubled)
    .sum()
    .is_near(speed.step_seconds(line(0, 0, 2000, 0)).sum(), 0.002)
}

test "a saved layout is read back, unless its ink isn't what was drawn" {
  var track = track_of(two_words())
  track.lay_out(adjusted(track.strokes, first_word(), :move(5, 0)))
  saved = json.encode(track)
  expect json.try_decode<Track>(saved) == track
  expect json.try_decode<Track>(saved.replace(`"x":1205,"y":920`, `"x":1206,"y":920`)) is none
}

test "a track that was saved before there were layouts is read" {
  saved =
    `{"strokes":[{"points":[{"x":1,"y":2},{"x":3,"y":4}]}],"clips":[{"stroke":0,"from":0,"to":1}]}`
  expect json.try_decode<Track>(saved) == track_of([line(1, 2, 3, 4)])
}

test "Larger and Smaller scale about the middle" {
  expect adjusted(two_words(), first_word(), :larger).map(ends)[..4] == [
    "975,1150 to 975,1575",
    "975,950 to 975,950",
    "1225,825 to 1225,1575",
    "3000,900 to 3000,1500",
  ]
  expect ends(adjusted(two_words(), first_word(), :smaller)[2]) == "1180,960 to 1180,1440"
}

test "a corner goes along its diagonal, and the opposite one stays still" {
  (corner, across, down, expected) = each(
    (Corner.bottom_right, 200, 600, "1000,900 to 1400,2100"),
    (Corner.bottom_left, -100, 300, "900,900 to 1200,1800"),
    (Corner.top_right, -100, 300, "1000,1200 to 1100,1500"),
    (Corner.top_left, -1000, 0, "900,600 to 1200,1500"),
  )
  slant = [line(1000, 900, 1200, 1500)]
  expect ends(adjusted(slant, Set.of([0]), :pull(corner, across, down))[0]) == expected
}

test "a resize stops at four times the drawn size, and at a quarter, however far it's pulled" {
  largest = adjusted(two_words(), first_word(), :pull(:bottom_right, 4800, 2100))
  expect ends(largest[2]) == "1800,900 to 1800,3300"
  expect adjusted(largest, first_word(), :larger) == largest
  smallest = adjusted(largest, first_word(), :pull(:bottom_right, -9000, -9000))
  expect ends(smallest[2]) == "1050,900 to 1050,1050"
  expect adjusted(smallest, first_word(), :smaller) == smallest
}

test "the whole selection stops when one of its strokes does" {
  halved = adjusted(two_words(), first_word(), :pull(:bottom_right, -100, -300))
  both = adjusted(halved, all_of(halved), :pull(:bottom_right, -9000, -9000))
  expect both.map(ends)[2..4] == ["1050,900 to 1050,1050", "2000,900 to 2000,1200"]
}

test "a resize stops at the edge" {
  all = all_of(two_words())
  widest = after(two_words(), all, [:larger, :larger, :larger])
  expect widest.map(ends)[0] == "0,1124 to 0,1773"
    and widest.map(ends)[4] == "4200,627 to 4200,1773"
  expect adjusted(widest, all, :larger) == widest
}

test "a line that lies along the edge can still grow, and a bare point can't" {
  expect ends(adjusted([line(1000, 0, 1800, 0)], Set.of([0]), :larger)[0]) == "900,0 to 1900,0"
  adjustment = each(Adjustment.larger, Adjustment.smaller, Adjustment.pull(:top_left, -50, -50))
  expect adjusted([tap(500, 500)], Set.of([0]), adjustment) == [tap(500, 500)]
}

// The model found this. The stem and its dot end up a few millionths apart, on the left edge.
test "a letter that a resize took to the edge can still grow along it" {
  var strokes = two_words()
  groups: List<List<Int>> = [[0, 2], [0, 1, 4], [0, 1, 2, 4], [1, 3, 4], [0, 2, 3]]
  for group in groups { strokes = adjusted(strokes, Set.of(group), :larger) }
  expect selection.bounds_of(Set.of([0, 1]), strokes)
    == Bounds { left: 0, top: 796, right: 0, bottom: 1893 }
  expect selection.bounds_of(Set.of([0, 1]), adjusted(strokes, Set.of([0, 1]), :larger))
    == Bounds { left: 0, top: 659, right: 0, bottom: 2030 }
}

test "the sample is as it began, however often it's shrunk and enlarged" {
  drawn = sample.lettering().strokes
  there_and_back = List.filled(6, Adjustment.smaller) + List.filled(6, Adjustment.larger)
  arranged = after(drawn, all_of(drawn), List.filled(10, there_and_back).flatten())
  expect arranged.map(stroke => stroke.points) == drawn.map(stroke => stroke.points)
}

// The slow model has every point as a pair of floats, and follows README.md's words.
data Model { lines: List<List<(F64, F64)>>, scales: List<F64> }

fn Model.apply(edit self, selected: Selection, adjustment: Adjustment) {
  places = selected.keys().flat_map(number => @lines[number])
  (xs, ys) = (places.map(place => place.0), places.map(place => place.1))
  (left, right) = (xs.min() else return, xs.max() else return)
  (top, bottom) = (ys.min() else return, ys.max() else return)
  middle = ((left + right) / 2.0, (top + bottom) / 2.0)
  var pivot = middle, factor = 1.0, shift = (0.0, 0.0)
  match adjustment {
    :move(across, down) => shift =
      (min(max(F64(across), -left), 6000.0 - right), min(max(F64(down), -top), 3600.0 - bottom))
    :center_across => shift = (3000.0 - middle.0, 0.0)
    :center_down => shift = (0.0, 1800.0 - middle.1)
    :larger => factor = 1.25
    :smaller => factor = 0.8
    :pull(corner, across, down) => {
      held =
        (if corner.is_right { right } else { left }, if corner.is_bottom { bottom } else { top })
      pivot = (left + right - held.0, top + bottom - held.1)
      (x, y) = (held.0 - pivot.0, held.1 - pivot.1)
      factor = ((x + F64(across)) * x + (y + F64(down)) * y) / max(1e-9, x * x + y * y)
    }
  }

  if right - left + bottom - top < 1e-6 { factor = 1.0 }
  for number in selected {
    factor = factor.clamp(0.25 / @scales[number], 4.0 / @scales[number])
  }

  for (x, y) in places {
    for (place, from, end) in [(x, pivot.0, 6000.0), (y, pivot.1, 3600.0)] {
      edge = if place < from { 0.0 } else { end }
      (reach, room) = ((place - from).abs(), (edge - from) * (place - from).sign())
      if reach < 1e-7 { continue }
      is_on_edge = (place - edge).abs() <= 0.5 + 1e-7
      most = if not is_on_edge {
        room / reach
      } else if reach < 0.5 {
        (room + 0.5) / reach
      } else {
        1.0
      }

      factor = min(factor, max(1.0, most))
    }
  }

  for number in selected {
    @scales[number] *= factor
    @lines[number] = @lines[number].map(((x, y)) => {
      (pivot.0 + (x - pivot.0) * factor + shift.0, pivot.1 + (y - pivot.1) * factor + shift.1)
    })
  }
}

// Where the model has these strokes, before their points are rounded.
fn model_of(strokes: [Stroke]) -> Model {
  Model {
    lines: strokes.map(stroke => stroke.drawn().map(point => {
      (
        F64(stroke.placement().exact_x(point.x)) / 1e6,
        F64(stroke.placement().exact_y(point.y)) / 1e6,
      )
    })),
    scales: strokes.map(stroke => F64(stroke.placement().scale) / 1e6),
  }
}

test "each adjustment puts every point where the model does, to within two units" (
  corners: List<(Point, Point, Point)>,
  steps: List<(u8, Adjustment)>,
) {
  var strokes = two_words() + corners.map(((a, b, c)) => Stroke([a, b, c]))
  for (choice, adjustment) in steps {
    selected = all_of(strokes).filter(number => (choice >> (number % 8)) % 2 == 1)
    var model = model_of(strokes)
    model.apply(selected, adjustment)
    strokes = adjusted(strokes, selected, adjustment)
    for number, stroke in strokes {
      for i, point in stroke.points {
        (x, y) = model.lines[number][i]
        expect (F64(point.x) - x).abs() <= 2.0 and (F64(point.y) - y).abs() <= 2.0
      }
    }
  }
}
