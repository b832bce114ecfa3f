fn drawn(moves: [(Int, Int)], slack: F64 = 0.0) -> List<(Int, Int)> {
  places = moves.map(((x, y)) => Point { x, y })
  var sketch = Sketch(places[0], slack: slack)
  for place in places { sketch.follow(place) }
  sketch.finish(places[places.size - 1]).points.map(point => (Int(point.x), Int(point.y)))
}

test "a tap draws a dab" {
  expect drawn([(5, 5)]) == [(5, 5), (19, 19)]
  expect drawn([(6000, 3600)]) == [(6000, 3600), (6000, 3600)]
}

test "a hand that hesitates draws the same stroke as one that doesn't" {
  expect drawn([(0, 0), (30, 0), (31, 2), (29, 1), (30, 0), (60, 0)]) == [(0, 0), (30, 0), (60, 0)]
}

test "a quick move is filled in, and the last scrap isn't lost" {
  expect drawn([(0, 0), (90, 0), (95, 0)]) == [(0, 0), (30, 0), (60, 0), (90, 0), (95, 0)]
}

test "slack takes most of the tremble out of a line" {
  shaky = List.filled_by(41, i => (i * 20, 100 + [0, 20, 0, -20][i % 4]))
  expect drawn(shaky).map(((_, y)) => y).max() == 120
  expect drawn(shaky, slack: 60.0).all(((_, y)) => 93 <= y <= 107)
  expect drawn(shaky, slack: 60.0).last() == (800, 100)
}
