// The border is printed on the card before the pen starts.
import math { pi }
import ./look { Border }
import ./stroke { Point, card_height, card_width }

pub const line_width = 9.0

pub fn lines(style: Border) -> List<List<Point>> {
  match style {
    :plain => []
    :lines => [frame(150), frame(195)]
    :sprigs => {
      corner = sprig(-0.06, 1300.0, 0.08) + sprig(pi / 2.0 + 0.06, 950.0, -0.08)
      [frame(150)] + corner + corner.map(line => line.map(opposite))
    }
  }
}

pub fn path(style: Border) -> Text { lines(style).map(line => look.plain_path(line)).join("") }

fn frame(inset: Int) -> List<Point> {
  (right, bottom) = (card_width - inset, card_height - inset)
  corners = [(inset, inset), (right, inset), (right, bottom), (inset, bottom), (inset, inset)]
  corners.map(((x, y)) => Point { x, y })
}

fn opposite(point: Point) -> Point { Point { x: card_width - point.x, y: card_height - point.y } }

// A stalk that grows from the top left corner, with leaves on alternate sides and one at its tip.
fn sprig(angle: F64, length: F64, bow: F64) -> List<List<Point>> {
  stalk = arc(Point { x: 330, y: 330 }, angle, length, bow)
  var parts = leaf(stalk[16], angle - 3.0 * bow, 170.0)
  for i in 1..8 {
    side = if i % 2 == 0 { 0.55 } else { -0.55 }
    heading = angle + bow * pi * (pi * F64(i) / 8.0).cos()
    parts.append(leaf(stalk[2 * i], heading + side * bow.sign(), 240.0 - 10.0 * F64(i)))
  }

  parts.push(stalk)
  parts
}

fn leaf(base: Point, angle: F64, length: F64) -> List<List<Point>> {
  [arc(base, angle, length, 0.17), arc(base, angle, length, -0.17)]
}

// A line of 16 steps that bows to one side by a share of its length.
fn arc(from: Point, angle: F64, length: F64, bow: F64) -> List<Point> {
  List.filled_by(17, i => {
    share = F64(i) / 16.0
    (ahead, aside) = (length * share, length * bow * (pi * share).sin())
    Point.nearest(
      F64(from.x) + ahead * angle.cos() - aside * angle.sin(),
      F64(from.y) + ahead * angle.sin() + aside * angle.cos(),
    )
  })
}

expect path(:plain) == ""
expect path(:lines).starts_with("M150 150L5850 150L5850 3450L150 3450L150 150M195 195")
