// A stroke that's still being drawn. Ink that it has shown is never moved or smoothed afterward.
import ./stroke { Point, Stroke }

// A resting hand adds no points, since each has to be this far from the last, both on the card and
// on the screen.
const fewest_units = 16.0
const fewest_pixels = 2.2

// A quick move is filled in with points, so that it can be split anywhere.
const longest_step = 32.0

// A tap draws a step of this much across and down, since a flat nib at rest leaves only a sliver.
const dab = 14.0

pub type Sketch { pub readonly points: List<Point>, slack: F64, shortest_step: F64 }
  claim @points.size >= 1

// With some `slack`, the ink trails the pointer as if on a string that long, which hides a tremble.
// `pixel` is how many of the card's units a pixel of the screen covers.
pub fn Sketch.new(start: Point, slack: F64 = 0.0, pixel: F64 = 1.0) -> Sketch {
  Sketch { points: [start], slack, shortest_step: max(fewest_units, fewest_pixels * pixel) }
}

pub fn Sketch.follow(edit self, pointer: Point) {
  claim @points.starts_with(old @points)

  distance = @tip().distance(pointer)
  if distance >= @slack + @shortest_step { @reach(@tip().toward(pointer, 1.0 - @slack / distance)) }
}

// The stroke ends where the pointer was lifted.
pub fn Sketch.finish(take self, pointer: Point) -> Stroke {
  claim result.points.starts_with(old @points)

  if @points.size == 1 and @tip().distance(pointer) < @shortest_step {
    @reach(Point.nearest(F64(@tip().x) + dab, F64(@tip().y) + dab))
  } else if @tip() != pointer {
    @reach(pointer)
  }

  Stroke(@points)
}

fn Sketch.tip(self) -> Point { @points[@points.size - 1] }

fn Sketch.reach(edit self, target: Point) {
  from = @tip()
  steps = (from.distance(target) / longest_step).ceil().to_int_clamped(1)
  for step in 1..steps { @points.push(from.toward(target, F64(step) / F64(steps))) }
  @points.push(target)
}
