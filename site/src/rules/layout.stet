// Moves and resizes a selection.
import ./exact_bounds { ExactBounds }
import ./resizing { Factor, Pivot, is_scaled, largest_factor, same_size }
import ./selection { Selection, are_bounds_of }
import ./stroke { Placement, Stroke, are_same_drawings, card_height, card_width, fine }

pub table Corner | is_right: Bool | is_bottom: Bool {
  top_left       | false          | false
  top_right      | true           | false
  bottom_left    | false          | true
  bottom_right   | true           | true
}

// How far a pointer has gone, which may be well off the card.
pub const longest_travel = 10 * card_width
pub type Travel = Int where -longest_travel <= it <= longest_travel

pub type Adjustment =
  | move(across: Int, down: Int)
  | center_across
  | center_down
  | larger
  | smaller
  | pull(corner: Corner, across: Travel, down: Travel)

// All the strokes, once the selected ones have been adjusted as far as the limits allow.
pub fn adjusted(strokes: [Stroke], selected: Selection, adjustment: Adjustment) -> List<Stroke> {
  claim are_same_drawings(result, strokes)
  claim every number, stroke in strokes { selected.has(number) or result[number] == stroke }

  // A point that left the card, or a scale that left its range, would panic.
  claim never panics

  exact = selection.exact_bounds_of(selected, strokes) else return strokes.list()
  box = exact.in_units()
  middle = Pivot { x: (exact.left + exact.right) / 2, y: (exact.top + exact.bottom) / 2 }
  match adjustment {
    :move(across, down) => moved(strokes, selected, exact, across, down)
    :center_across => moved(strokes, selected, exact, card_width / 2 - box.center(), 0)
    :center_down => moved(strokes, selected, exact, 0, card_height / 2 - box.middle())
    :larger => resized(strokes, selected, exact, middle, same_size * 5 / 4)
    :smaller => resized(strokes, selected, exact, middle, same_size * 4 / 5)
    :pull(corner, across, down) => resized(
      strokes,
      selected,
      exact,
      opposite(corner, exact),
      pulled(corner, exact, across, down),
    )
  }
}

fn moved(
  strokes: [Stroke],
  selected: Selection,
  exact: ExactBounds,
  across: Int,
  down: Int,
) -> List<Stroke> {
  proved require are_bounds_of(exact, selected, strokes, strokes.size)

  // Every point of the selection goes the same way: as far as it's asked to, or until the edge.
  spec ink = exact.in_units()
  spec to_right = max(-ink.left, min(across, card_width - ink.right))
  spec to_bottom = max(-ink.top, min(down, card_height - ink.bottom))
  claim result.size == strokes.size
  claim every number, stroke in strokes {
    if selected.has(number) {
      is_shifted(result[number], stroke, to_right, to_bottom)
    } else {
      result[number] == stroke
    }
  }

  claim never panics

  box = exact.in_units()
  x = across.clamp(-box.left, card_width - box.right)
  y = down.clamp(-box.top, card_height - box.bottom)
  List.filled_by(strokes.size, number => {
    if selected.has(number) { shifted(strokes[number], x, y) } else { strokes[number] }
  })
}

// A move is by whole units, so that every step stays just as it was, and takes as long.
fn shifted(stroke: Stroke, across: Int, down: Int) -> Stroke {
  spec ink = ExactBounds.around(stroke).in_units()
  proved require -ink.left <= across <= card_width - ink.right
    and -ink.top <= down <= card_height - ink.bottom
  claim is_shifted(result, stroke, across, down)
  claim never panics

  was = stroke.placement()
  stroke.placed(Placement {
    ..was,
    across: was.across + across * fine,
    down: was.down + down * fine,
  })
}

spec fn is_shifted(after: Stroke, before: Stroke, across: Int, down: Int) -> Bool {
  after.drawn() == before.drawn()
    and after.points.size == before.points.size
    and every i, point in before.points {
      after.points[i].x == point.x + across and after.points[i].y == point.y + down
    }
}

fn resized(
  strokes: [Stroke],
  selected: Selection,
  exact: ExactBounds,
  pivot: Pivot,
  wanted: Factor,
) -> List<Stroke> {
  proved require are_bounds_of(exact, selected, strokes, strokes.size) and pivot.is_in(exact)

  // One factor scales all of the selection, both ways, about one pivot.
  spec one_factor = resizing.allowed(wanted, strokes, selected, exact, pivot)
  claim result.size == strokes.size
  claim every number, stroke in strokes {
    if selected.has(number) {
      is_scaled(result[number], stroke, pivot, one_factor)
    } else {
      result[number] == stroke
    }
  }

  claim never panics

  factor = resizing.allowed(wanted, strokes, selected, exact, pivot)
  List.filled_by(strokes.size, number => {
    if selected.has(number) {
      proof resizing.part_stays_on_card(exact, ExactBounds.around(strokes[number]), pivot, factor)
      resizing.scaled(strokes[number], pivot, factor)
    } else {
      strokes[number]
    }
  })
}

fn opposite(corner: Corner, exact: ExactBounds) -> Pivot {
  Pivot {
    x: if corner.is_right { exact.left } else { exact.right },
    y: if corner.is_bottom { exact.top } else { exact.bottom },
  }
}

// The factor that takes a corner along its diagonal, as near as it can go to where it's pulled.
fn pulled(corner: Corner, exact: ExactBounds, across: Int, down: Int) -> Factor {
  proved require exact.is_on_card()
  claim never panics

  if exact.is_point() { return same_size }
  x = F64(exact.right - exact.left) / F64(if corner.is_right { fine } else { -fine })
  y = F64(exact.bottom - exact.top) / F64(if corner.is_bottom { fine } else { -fine })
  growth = (F64(across) * x + F64(down) * y) / (x * x + y * y)
  ((1.0 + growth) * F64(same_size)).round().to_int_clamped(0, largest_factor)
}
