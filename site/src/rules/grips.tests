import ./shapes { line, two_words }

// This is about a phone's.
const pixel = 16.0

fn grip(x: Int, y: Int, selected: [Int], is_touch: Bool = false) -> Grip {
  grip_at(Point { x, y }, two_words(), Set.of(selected), pixel, is_touch)
}

test "a press takes the nearest ink, and a finger reaches further than a mouse" {
  expect grip(1110, 1300, []) == :ink(2) and grip(1090, 1300, []) == :ink(0)
  expect grip(1400, 1300, []) == :bare and grip(1400, 1300, [], is_touch: true) == :ink(2)
  expect grip(700, 700, [], is_touch: true) == :bare
}

test "ink is found between points that are far apart" {
  long = Stroke([Point { x: 0, y: 0 }, Point { x: 3000, y: 3000 }])
  expect grip_at(Point { x: 1500, y: 1520 }, [long], Set(), 1.0, false) == :ink(0)
}

test "bare paper inside the selection holds it, but unselected ink there is still ink" {
  expect grip(2000, 1200, [0, 4]) == :inside and grip(3000, 1200, [0, 4]) == :ink(3)
  expect grip(2000, 1700, [0, 4]) == :bare
}

test "where two strokes cross, the selected one is taken" {
  crossing = [line(1000, 1000, 2000, 1000), line(1500, 500, 1500, 1500)]
  chosen = each(0, 1)
  expect grip_at(Point { x: 1505, y: 1010 }, crossing, Set.of([chosen]), pixel, false)
    == :ink(chosen)
}

test "the frame is on the card, and is large enough to hold" (a: Point, b: Point) {
  frame = frame_round(Bounds.around([a, b]), pixel)
  expect 0 < frame.left and frame.right < 6000 and 0 < frame.top and frame.bottom < 3600
  expect min(frame.width(), frame.height()) >= 31 * 16
}

// The first word's frame runs from (844, 778) to (1356, 1622).
test "a handle is taken from further off by a finger" {
  expect grip(1356, 1622, [0, 1, 2]) == :handle(:bottom_right)
  expect grip(844, 778, [0, 1, 2]) == :handle(:top_left)
  expect grip(1600, 600, [0, 1, 2]) == :bare
  expect grip(1600, 600, [0, 1, 2], is_touch: true) == :handle(:top_right)
}

test "a finger can still move a lone dot, and take the word beside its handle" {
  expect grip(1060, 1000, [1], is_touch: true) == :ink(1)
  expect grip(1000, 1400, [1], is_touch: true) == :ink(0)
  expect grip(1256, 1256, [1], is_touch: true) == :handle(:bottom_right)
}
