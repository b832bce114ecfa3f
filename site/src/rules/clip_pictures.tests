import ./schedule { Schedule }
import ./shapes { line, tap, track_of }

expect thumbnail_box(line(100, 200, 1100, 400).points) == "80 180 1040 240"
expect thumbnail_box(tap(1000, 1000).points) == "730 730 540 540"

test "the graph of a straight line rises to top speed, and falls again" {
  corners = speed_graph(Schedule(track_of([line(0, 0, 2020, 0)]), 100).passes[0])
    .split('L')
    .list()
    .map(each => Text(each))
  expect corners[1].ends_with(" 82.0") and corners[101].ends_with(" 82.0")
  expect corners[51] == "50.0 33.3"
}
