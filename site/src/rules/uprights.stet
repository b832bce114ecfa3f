// How a stroke meets the uprights of others. An upright is any part of a stroke that's nearer
// upright than level.
import ./bounds { Bounds, speck }
import ./stroke { Point, Stroke }

// The taller stroke that this one starts or ends at, as the bowl of a P does.
pub fn joined_to(number: Int, strokes: [Stroke], boxes: [Bounds]) -> Size? {
  (stroke, box) = (strokes[number], boxes[number])
  ends = [stroke.points[0], stroke.points[stroke.steps()]]
  for other, letter in boxes {
    // An accent may come down as far as its letter, but most of it is above.
    is_alongside = box.is_level() or letter.top <= box.middle() <= letter.bottom
    if letter.height() * 2 < box.height() * 3 or not is_alongside { continue }
    if box.is_near(letter, reach(box)) and not meetings(ends, box, strokes[other]).is_empty() {
      return other
    }
  }

  none
}

// How far a stroke may stop short of an upright, and still be meant to touch it.
fn reach(box: Bounds) -> Int { min(speck, box.extent() / 3) }

// How far across the card each upright of `other` is, where it comes closest to these points of the
// stroke in `box`. Those that stay out of reach are left out.
fn meetings(points: [Point], box: Bounds, other: Stroke) -> List<Int> {
  var closest = Map<Int, (F64, Int)>(), upright = 0, was_falling = false
  for step in 0..other.steps() {
    // Each turn, such as the top of an A, begins another upright.
    is_falling = other.points[step + 1].y > other.points[step].y
    if is_falling != replace(edit was_falling, is_falling) { upright += 1 }
    piece = Bounds.around(other.points[step..step + 2])
    if piece.height() <= piece.width() or not piece.is_near(box, reach(box)) { continue }
    for point in points {
      place = piece.nearest_to(point)
      gap = place.distance(point)
      if gap <= (closest.get(upright)?.0 else F64(reach(box))) { closest[upright] = (gap, place.x) }
    }
  }

  closest.values().map(((_, x)) => x)
}
