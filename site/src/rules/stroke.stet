// A stroke is the line that's drawn between putting the pen down and lifting it. It has no times
// in it, so however slowly it was drawn, that can't reach the animation.
import json { Json }

// A unit of the card is a small fraction of a pixel, so whole numbers are exact enough.
pub const card_width = 6000
pub const card_height = 3600

pub type Across = Int where 0 <= it <= card_width
pub type Down = Int where 0 <= it <= card_height

pub data Point is Json { x: Across, y: Down }

// The point of the card that's nearest to a place, which may be off its edge.
pub fn Point.nearest(x: F64, y: F64) -> Point {
  Point { x: x.round().to_int_clamped(0, card_width), y: y.round().to_int_clamped(0, card_height) }
}

pub fn Point.distance(self, other: Point) -> F64 {
  (across, down) = (F64(other.x - @x), F64(other.y - @y))
  (across * across + down * down).sqrt()
}

// The point that's `share` of the way to `other`, from 0 to 1.
pub fn Point.toward(self, other: Point, share: F64) -> Point {
  Point.nearest(F64(@x) + F64(other.x - @x) * share, F64(@y) + F64(other.y - @y) * share)
}

// Even a dot has two points, though they may be the same.
pub data Stroke is Json { points: List<Point> } where points.size >= 2

// Step n of a stroke is the short straight line from its point n to the next.
pub fn Stroke.steps(self) -> Size { @points.size - 1 }

// How far along a line each of its points is.
pub fn distances_along(points: [Point]) -> List<F64> {
  claim result.size == points.size

  var distances = List<F64>(), total = 0.0
  for i, point in points {
    if i > 0 { total += points[i - 1].distance(point) }
    distances.push(total)
  }

  distances
}
