// How a stroke meets the uprights of others. An upright is any part of a stroke that's nearer
// upright than level.
import ../bounds { Bounds, speck }
import ../stroke { Point, Stroke }
import ./figures { Figure }

// The nearest taller stroke that this one starts or ends at, as the arm of an E or the bowl of a P
// does.
pub fn joined_to(figure: Figure, figures: [Figure]) -> Size? {
  joined_within(reach(figure.box), figure, figures)
}

// The same, but a large stroke may miss by more. An arm's far end may be in reach of the next
// letter too, so a closer upright comes first.
pub fn loosely_joined_to(figure: Figure, figures: [Figure]) -> Size? {
  gap = max(reach(figure.box), figure.box.extent() / 6)
  within_reach = try joined_within(gap, figure, figures)
  joined_within(gap / 2, figure, figures) else within_reach
}

fn joined_within(gap: Int, figure: Figure, figures: [Figure]) -> Size? {
  (stroke, box) = (figure.stroke, figure.box)
  ends = [stroke.points[0], stroke.points[stroke.steps()]]
  var joined = List<Size>()
  for other in figures {
    letter = other.box

    // An accent may come down as far as its letter, but most of it is above.
    is_alongside = box.is_level() or letter.top <= box.middle() <= letter.bottom
    if letter.height() * 2 < box.height() * 3 or not is_alongside { continue }
    if box.is_near(letter, gap) and not meetings(ends, box, other.stroke, gap).is_empty() {
      joined.push(other.number)
    }
  }

  joined.min_by(other => max(box.gap_across(figures[other].box), box.gap_down(figures[other].box)))
}

// Those of the `nearby` strokes that make a bar of a level stroke. Either it stands out on both
// sides of one, as on a t, or it joins two sides, as in an H. An arm sticks out on one side, so has
// none.
pub fn holding_bar(figure: Figure, figures: [Figure], nearby: [Size]) -> List<Size> {
  bar = figure.box
  root = figure.joined_to
  var crossed = List<Size>(), left_sides = List<Size>(), right_sides = List<Size>()
  for other in nearby {
    letter = figures[other].box
    margin = letter.height() / 8
    overshoot = min(bar.width().ceil_div(4), max(speck, margin))
    goes_below = letter.bottom - margin > bar.middle()

    // The accent of an É doesn't make a bar of the arm that's under it.
    is_over_arm = not goes_below and root is not none and root != other

    // Nor does the next letter, by coming close to a top or bottom arm.
    is_partway_up = goes_below and letter.top + margin < bar.middle()
    for x in meetings(figure.stroke.points, bar, figures[other].stroke, reach(bar)) {
      shorter_side = min(x - bar.left, bar.right - x)
      if shorter_side > overshoot and not is_over_arm { crossed.push(other) }
      if is_partway_up and shorter_side >= -bar.width() / 6 {
        if x < bar.center() { left_sides.push(other) } else { right_sides.push(other) }
      }
    }
  }

  if left_sides.is_empty() or right_sides.is_empty() { crossed } else { left_sides + right_sides }
}

// Whether a stroke meets an upright of `other`, and goes on to the right of it.
pub fn reaches_past(figure: Figure, other: Stroke) -> Bool {
  box = figure.box

  // A very short stroke has no points but its ends.
  middle = Point.nearest(F64(box.center()), F64(box.middle()))
  meetings(figure.stroke.points + [middle], box, other, reach(box)).any(x => x < box.right)
}

// Whether a stroke comes within `gap` of an upright of `other`.
pub fn comes_within(gap: Int, figure: Figure, other: Stroke) -> Bool {
  // In a small hand, a stroke's points are too far apart to show that it crosses one.
  points = if gap < speck { figure.stroke.in_parts(4).points } else { figure.stroke.points }
  for step in 0..other.steps() {
    (from, to) = (other.points[step], other.points[step + 1])
    if not is_upright_near(from, to, figure.box, gap) { continue }
    if points.any(point => level_with(point, from, to).distance(point) <= F64(gap)) { return true }
  }

  false
}

// How far a stroke may stop short of an upright, and still be meant to touch it.
fn reach(box: Bounds) -> Int { min(speck, box.extent() / 3) }

// How far across the card each upright of `other` is, where it comes closest to these points of the
// stroke in `box`. Those that stay further off than `widest_gap` are left out.
fn meetings(points: [Point], box: Bounds, other: Stroke, widest_gap: Int) -> List<Int> {
  var closest = Map<Int, (F64, Int)>(), upright = 0, was_falling = false
  for step in 0..other.steps() {
    (from, to) = (other.points[step], other.points[step + 1])

    // Each turn, such as the top of an A, begins another upright.
    is_falling = to.y > from.y
    if is_falling != replace(edit was_falling, is_falling) { upright += 1 }
    if not is_upright_near(from, to, box, widest_gap) { continue }
    for point in points {
      place = level_with(point, from, to)
      gap = place.distance(point)
      if gap <= (closest.get(upright)?.0 else F64(widest_gap)) { closest[upright] = (gap, place.x) }
    }
  }

  closest.values().map(((_, x)) => x)
}

// Whether a step is nearer upright than level, and within `gap` of a box.
fn is_upright_near(from: Point, to: Point, box: Bounds, gap: Int) -> Bool {
  (to.y - from.y).abs() > (to.x - from.x).abs()
    and max(from.y, to.y) >= box.top - gap
    and min(from.y, to.y) <= box.bottom + gap
    and max(from.x, to.x) >= box.left - gap
    and min(from.x, to.x) <= box.right + gap
}

// The place on an upright step that's level with a point, or else the step's nearer end.
fn level_with(point: Point, from: Point, to: Point) -> Point {
  from.toward(to, (F64(point.y - from.y) / F64(to.y - from.y)).clamp(0.0, 1.0))
}
