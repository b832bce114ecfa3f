// A stroke is the line that's drawn between putting the pen down and lifting it. It has no times
// in it, so however slowly it was drawn, that can't reach the animation.
import json { Json }

// A unit of the card is a small fraction of a pixel, so whole numbers are exact enough.
pub const card_width = 6000
pub const card_height = 3600

pub type Across = Int where 0 <= it <= card_width
pub type Down = Int where 0 <= it <= card_height

pub data Point is Json { x: Across, y: Down }

// The point of the card that's nearest to a place, which may be off its edge.
pub fn Point.nearest(x: F64, y: F64) -> Point {
  Point { x: x.round().to_int_clamped(0, card_width), y: y.round().to_int_clamped(0, card_height) }
}

pub fn Point.distance(self, other: Point) -> F64 {
  (across, down) = (F64(other.x - @x), F64(other.y - @y))
  (across * across + down * down).sqrt()
}

// The point that's `share` of the way to `other`, from 0 to 1.
pub fn Point.toward(self, other: Point, share: F64) -> Point {
  Point.nearest(F64(@x) + F64(other.x - @x) * share, F64(@y) + F64(other.y - @y) * share)
}

// Placements count in millionths, so that resizing again and again builds up no error.
pub const fine = 1_000_000

pub const smallest_scale = fine / 4
pub const largest_scale = fine * 4

pub type Scale = Int where smallest_scale <= it <= largest_scale

// This is far enough to take any point anywhere on the card, at any scale.
pub type Offset = Int where -5 * card_width * fine <= it <= 5 * card_width * fine

// Scales a drawing evenly from the card's top left corner, and then moves it.
pub data Placement is Json { scale: Scale = fine, across: Offset = 0, down: Offset = 0 }

pub fn Placement.exact_x(self, x: Across) -> Int { x * @scale + @across }

pub fn Placement.exact_y(self, y: Down) -> Int { y * @scale + @down }

// Whether a drawn point is put at `placed`, to the nearest unit.
fn Placement.puts(self, drawn: Point, placed: Point) -> Bool {
  -fine / 2 <= drawn.x * @scale + @across - placed.x * fine < fine / 2
    and -fine / 2 <= drawn.y * @scale + @down - placed.y * fine < fine / 2
}

// A stroke as it was drawn, and how it has been arranged since.
data Original is Json { points: List<Point>, placement: Placement }

// `points` are where the ink is now. Even a dot has two, though they may be the same. A stroke
// that's still as it was drawn has no `original`.
pub type Stroke { pub readonly points: List<Point>, original: Original? = none }
  claim @points.size >= 2
  // However often it's arranged, it's what was drawn, only moved and evenly scaled.
  claim if @original is some(original) {
    original.points.size == @points.size
      and every i, point in @points { original.placement.puts(original.points[i], point) }
  }

pub Stroke is Json

pub fn Stroke.new(take points: List<Point>) -> Stroke {
  require points.size >= 2

  Stroke { points }
}

pub fn Stroke.drawn(self) -> read List<Point> {
  if @original is some(original) { original.points } else { @points }
}

pub fn Stroke.placement(self) -> Placement { @original?.placement else Placement {} }

// The ink is worked out afresh from what was drawn, and never from an earlier arrangement of it.
pub fn Stroke.placed(self, placement: Placement) -> Stroke {
  proved require every point in @drawn() {
    rounds_onto(placement.exact_x(point.x), card_width)
      and rounds_onto(placement.exact_y(point.y), card_height)
  }

  claim result.drawn() == @drawn() and result.placement() == placement
  claim never panics

  drawn = @drawn()
  if placement == Placement {} { return Stroke(drawn) }
  points = drawn.map(point => Point {
    x: nearest_unit(placement.exact_x(point.x)),
    y: nearest_unit(placement.exact_y(point.y)),
  })

  Stroke { points, original: Original { points: drawn, placement } }
}

pub fn nearest_unit(exact: Int) -> Int { (exact + fine / 2).floor_div(fine) }

// Whether an exact place is on a side of the card that's this long, once it's rounded.
pub spec fn rounds_onto(exact: Int, length: Int) -> Bool {
  -fine / 2 <= exact < length * fine + fine / 2
}

// The same line, with its points no further apart than when it was drawn.
pub fn Stroke.filled_in(self) -> Stroke { @in_parts(@placement().scale.ceil_div(fine)) }

// The same line, with each step cut into this many.
pub fn Stroke.in_parts(self, parts: Int) -> Stroke {
  if parts == 1 { return self }
  var points: List<Point> = [@points[0]]
  for step in 0..@steps() {
    for part in 1..=parts {
      points.push(@points[step].toward(@points[step + 1], F64(part) / F64(parts)))
    }
  }

  Stroke(points)
}

// Whether each number stands for the same drawing in both lists, however it's arranged.
pub fn are_same_drawings(these: [Stroke], those: [Stroke]) -> Bool {
  these.size == those.size
    and every number, stroke in these { stroke.drawn() == those[number].drawn() }
}

// Step n of a stroke is the short straight line from its point n to the next.
pub fn Stroke.steps(self) -> Size { @points.size - 1 }

// How far along a line each of its points is.
pub fn distances_along(points: [Point]) -> List<F64> {
  claim result.size == points.size

  var distances = List<F64>(), total = 0.0
  for i, point in points {
    if i > 0 { total += points[i - 1].distance(point) }
    distances.push(total)
  }

  distances
}
