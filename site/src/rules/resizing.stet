// Scales a selection about a pivot. A `drawn` place is in whole units, and all the others here are
// exact, in millionths of one.
import ./bounds { Bounds }
import ./exact_bounds { ExactBounds }
import ./selection { Selection }
import ./stroke {
  Across, Offset, Placement, Scale, Stroke, card_height, card_width, fine, largest_scale,
  rounds_onto, smallest_scale,
}

part proofs/resizing

// A factor counts in finer steps than a scale does, so that it can reach a limit exactly.
pub const same_size = 10 * fine

// No resize can do more than take a stroke from its smallest to its largest.
pub const largest_factor = 16 * same_size

pub type Factor = Int where 0 <= it <= largest_factor

// The place that a resize holds still, in millionths of a unit.
pub data Pivot { x: Int, y: Int }

pub spec fn Pivot.is_in(self, exact: ExactBounds) -> Bool {
  exact.left <= @x <= exact.right and exact.top <= @y <= exact.bottom
}

// The factor that's nearest to the one that's wanted, and that suits all of the selection.
pub fn allowed(
  wanted: Factor,
  strokes: [Stroke],
  selected: Selection,
  exact: ExactBounds,
  pivot: Pivot,
) -> Factor {
  proved require exact.is_on_card() and pivot.is_in(exact)
  claim min(wanted, same_size) <= result <= max(wanted, same_size)
  claim every number, stroke in strokes {
    not selected.has(number) or suits(result, stroke.placement().scale)
  }

  claim stays_on_card(exact, pivot, result)

  // It stops short only at a limit.
  claim result == wanted
    or exact.is_point()
    or meets_edge(exact, pivot, result)
    or any number, stroke in strokes {
      selected.has(number) and meets_limit(result, stroke.placement().scale)
    }

  claim never panics

  // A selection that has no size looks the same at any scale.
  if exact.is_point() { return same_size }
  var factor = wanted
  for number, stroke in strokes {
    invariant min(wanted, same_size) <= factor <= max(wanted, same_size)
    invariant every earlier in 0..number {
      not selected.has(earlier) or suits(factor, strokes[earlier].placement().scale)
    }

    invariant factor == wanted or any earlier in 0..number {
      selected.has(earlier) and meets_limit(factor, strokes[earlier].placement().scale)
    }

    if not selected.has(number) { continue }
    scale = stroke.placement().scale
    factor =
      factor.clamp(factor_between(scale, smallest_scale), factor_between(scale, largest_scale))
  }

  factor = within(factor, pivot.x - exact.left, pivot.x)
  factor = within(factor, pivot.y - exact.top, pivot.y)
  factor = within(factor, exact.right - pivot.x, card_width * fine - pivot.x)
  factor = within(factor, exact.bottom - pivot.y, card_height * fine - pivot.y)
  proof sides_stay_on_card(exact.left, exact.right, pivot.x, card_width, factor)
  proof sides_stay_on_card(exact.top, exact.bottom, pivot.y, card_height, factor)
  factor
}

fn factor_between(from: Scale, to: Scale) -> Factor {
  claim to * same_size <= from * result < to * same_size + from
  claim if from <= to { result >= same_size }
  claim if from >= to { result <= same_size }
  claim never panics

  (to * same_size).ceil_div(from)
}

// Limits a factor, where the ink goes `reach` from the pivot, and the card's edge is `room` from
// it.
fn within(factor: Factor, reach: Int, room: Int) -> Factor {
  proved require 0 <= reach <= room + fine / 2 <= 7000 * fine
  claim min(factor, same_size) <= result <= factor
  claim every smaller in 0..=result { has_room(smaller, reach, room) }
  claim result == factor or reach * result >= (room - fine / 2) * same_size
  claim never panics

  if reach == 0 { return factor }
  if room - reach > fine / 2 { return min(factor, room * same_size / reach) }

  // The ink is on the edge. If it only lies along it, it can grow for as long as it rounds to
  // there.
  most = if reach < fine / 2 { (room + fine / 2 - 1) * same_size / reach } else { same_size }
  min(factor, max(same_size, most))
}

pub fn scaled(stroke: Stroke, pivot: Pivot, factor: Factor) -> Stroke {
  proved require suits(factor, stroke.placement().scale)
  proved require rounds_onto(pivot.x, card_width) and rounds_onto(pivot.y, card_height)
  proved require stays_on_card(ExactBounds.around(stroke), pivot, factor)
  claim is_scaled(result, stroke, pivot, factor)
  claim never panics

  (drawn, was) = (Bounds.around(stroke.drawn()), stroke.placement())
  placement = Placement {
    scale: was.scale * factor / same_size,
    across: new_offset(drawn.left, drawn.right, was.scale, was.across, pivot.x, factor),
    down: new_offset(drawn.top, drawn.bottom, was.scale, was.down, pivot.y, factor),
  }

  prove every point in stroke.drawn() {
    lands(
      point.x, drawn.left, drawn.right, was.scale, was.across, pivot.x, factor, placement.across,
    )
      and lands(
        point.y, drawn.top, drawn.bottom, was.scale, was.down, pivot.y, factor, placement.down,
      )
  }

  stroke.placed(placement)
}

// Places a drawing that runs between `from` and `to`, either across or down.
fn new_offset(
  from: Across,
  to: Across,
  scale: Scale,
  offset: Offset,
  pivot: Int,
  factor: Factor,
) -> Int {
  proved require from <= to and suits(factor, scale) and rounds_onto(pivot, card_width)
  claim every drawn in from..=to { lands(drawn, from, to, scale, offset, pivot, factor, result) }
  claim never panics

  // The scale is rounded down, so a stroke is held by its side that's toward the pivot. That keeps
  // a corner quite still.
  held = if to * scale + offset <= pivot { to } else { from }
  place = pivot + ((held * scale + offset - pivot) * factor).floor_div(same_size)
  new = place - held * (scale * factor / same_size)
  prove every drawn in from..=to { lands(drawn, from, to, scale, offset, pivot, factor, new) } by {
    steps_shrink(from, drawn, scale, offset, pivot, factor)
    steps_shrink(drawn, to, scale, offset, pivot, factor)
  }

  new
}

// Where a factor takes a place.
pub spec fn ideal(place: Int, pivot: Int, factor: Int) -> Int {
  pivot + ((place - pivot) * factor).floor_div(same_size)
}

// Whether it's the same drawing, with each point where the factor takes it, to a hundredth of a
// unit.
pub spec fn is_scaled(after: Stroke, before: Stroke, pivot: Pivot, factor: Int) -> Bool {
  (now, was) = (after.placement(), before.placement())
  after.drawn() == before.drawn() and every point in before.drawn() {
    (now.exact_x(point.x) - ideal(was.exact_x(point.x), pivot.x, factor)).abs() <= fine / 100
      and (now.exact_y(point.y) - ideal(was.exact_y(point.y), pivot.y, factor)).abs() <= fine / 100
  }
}

pub spec fn suits(factor: Int, scale: Int) -> Bool {
  smallest_scale <= scale * factor / same_size <= largest_scale
}

spec fn meets_limit(factor: Int, scale: Int) -> Bool {
  scale * factor / same_size == smallest_scale or scale * factor / same_size == largest_scale
}

spec fn meets_edge(exact: ExactBounds, pivot: Pivot, factor: Int) -> Bool {
  ideal(exact.left, pivot.x, factor) < fine
    or ideal(exact.top, pivot.y, factor) < fine
    or ideal(exact.right, pivot.x, factor) > (card_width - 1) * fine
    or ideal(exact.bottom, pivot.y, factor) > (card_height - 1) * fine
}

pub spec fn stays_on_card(exact: ExactBounds, pivot: Pivot, factor: Int) -> Bool {
  rounds_onto(ideal(exact.left, pivot.x, factor), card_width)
    and rounds_onto(ideal(exact.right, pivot.x, factor), card_width)
    and rounds_onto(ideal(exact.top, pivot.y, factor), card_height)
    and rounds_onto(ideal(exact.bottom, pivot.y, factor), card_height)
}
