// The two small pictures that the track shows of each clip.
import ./bounds { Bounds }
import ./schedule { Pass, in_seconds }
import ./speed
import ./stroke { Point }

// A dot is shown in a box at least this large, so that it still looks like a dot.
const smallest_thumbnail = 500

// The viewBox that fits a thumbnail round a stroke.
pub fn thumbnail_box(points: [Point]) -> Text {
  tight = Bounds.around(points)
  box = tight.grown(max(0, smallest_thumbnail - tight.extent()) / 2 + 20)
  "{box.left} {box.top} {box.width()} {box.height()}"
}

// An SVG path of the pen's speed over a clip, in a box that's 100 by 100. The natural top speed
// comes two thirds of the way up, which leaves room for a clip that has been hurried.
pub fn speed_graph(pass: Pass) -> Text {
  var path = "M0 100"
  for step in 0..pass.points.size - 1 {
    (from, to) = (pass.times[step], pass.times[step + 1])
    share =
      pass.points[step].distance(pass.points[step + 1]) / in_seconds(to - from) / speed.top_speed
    x = 100.0 * F64((from + to) / 2 - pass.start()) / F64(pass.end() - pass.start())
    path.add("L{x.to_fixed(1)} {max(0.0, 100.0 - share * 100.0 / 1.5).to_fixed(1)}")
  }

  path + "L100 100Z"
}
