// Scales a selection about a pivot. Places here are exact, in millionths of a unit.
import ./bounds { Bounds }
import ./selection { Selection }
import ./stroke {
  Placement, Scale, Stroke, card_height, card_width, fine, largest_scale, smallest_scale,
}

// A factor counts in finer steps than a scale does, so that it can reach a limit exactly.
pub const same_size = 10 * fine

pub data Pivot { x: Int, y: Int }

// The factor that's nearest to the one that's wanted, and that suits all of the selection.
pub fn allowed(
  wanted: Int,
  strokes: [Stroke],
  selected: Selection,
  box: Bounds,
  pivot: Pivot,
) -> Int {
  // A selection that has no size looks the same at any scale.
  if box.extent() == 0 { return same_size }
  var factor = wanted
  for number, stroke in strokes {
    if not selected.has(number) { continue }
    scale = stroke.placement().scale
    factor =
      factor.clamp(factor_between(scale, smallest_scale), factor_between(scale, largest_scale))
  }

  factor = within(factor, pivot.x - box.left, pivot.x)
  factor = within(factor, pivot.y - box.top, pivot.y)
  factor = within(factor, box.right - pivot.x, card_width * fine - pivot.x)
  within(factor, box.bottom - pivot.y, card_height * fine - pivot.y)
}

fn factor_between(from: Scale, to: Scale) -> Int { (to * same_size).ceil_div(from) }

// Limits a factor, where the ink goes `reach` from the pivot, and the card's edge is `room` from
// it.
fn within(factor: Int, reach: Int, room: Int) -> Int {
  if reach <= 0 { return factor }
  if room - reach > fine / 2 { return min(factor, room * same_size / reach) }

  // The ink is on the edge. If it only lies along it, it can grow for as long as it rounds to
  // there.
  most = if reach < fine / 2 { (room + fine / 2 - 1) * same_size / reach } else { same_size }
  min(factor, max(same_size, most))
}

pub fn scaled(stroke: Stroke, pivot: Pivot, factor: Int) -> Stroke {
  (drawn, box) = (Bounds.around(stroke.drawn()), selection.exact_bounds(stroke))
  scale = stroke.placement().scale * factor / same_size

  // The scale is rounded down, so a stroke is held by its side that's toward the pivot. That keeps
  // a corner quite still.
  (drawn_x, x) = if box.right <= pivot.x {
    (drawn.right, box.right)
  } else {
    (drawn.left, box.left)
  }

  (drawn_y, y) = if box.bottom <= pivot.y {
    (drawn.bottom, box.bottom)
  } else {
    (drawn.top, box.top)
  }

  stroke.placed(Placement {
    scale,
    across: stretched(x, pivot.x, factor) - drawn_x * scale,
    down: stretched(y, pivot.y, factor) - drawn_y * scale,
  })
}

fn stretched(place: Int, pivot: Int, factor: Int) -> Int {
  pivot + ((place - pivot) * factor).floor_div(same_size)
}
