// What the pointer does on the card while Arrange is chosen. The card itself changes only at the
// lift, so a drag that's given up leaves nothing in the history or the storage.
import ../rules/bounds { Bounds }
import ../rules/grips { Grip }
import ../rules/layout { Adjustment, Travel, longest_travel }
import ../rules/selection { Selection }
import ../rules/stroke { Point }
import ./arranging
import ./playhead
import ./pointer
import ./work

// `travel` is how far the pointer is from `start`, once it has gone too far for a tap.
data Drag {
  pointer: Int,
  is_touch: Bool,
  grip: Grip,
  start: Point,
  travel: (Travel, Travel)? = none,
}

var drag: Drag? = none

// What a press would take hold of, for the cursor to show.
pub var hovered = Grip.bare

pub live is_dragging = @drag is not none

live adjustment: Adjustment? = @drag.map(adjustment_by) else none

// The box that's being dragged out from bare paper.
pub live box: Bounds? = if @drag
    is some(Drag { grip: :bare, start, travel: some((across, down)), .. }) {
  Bounds.around([start, Point.nearest(F64(start.x + across), F64(start.y + down))])
} else {
  none
}

// The selection and the strokes, as they'd be if the pointer were lifted now.
pub live selected: Selection = if @box is some(box) {
  selection.within(box, work.strokes)
} else {
  arranging.selected
}

pub live strokes = if @adjustment is some(adjustment) {
  layout.adjusted(work.strokes, arranging.selected, adjustment)
} else {
  work.strokes
}

// The strokes that the pointer is carrying.
pub live carried: Selection = if @adjustment is none { Selection() } else { arranging.selected }

fn adjustment_by(held: Drag) -> Adjustment? {
  (across, down) = try held.travel
  match held.grip {
    :ink(_) | :inside => :move(across, down)
    :handle(corner) => :pull(corner, across, down)
    :bare => none
  }
}

fn grip_under(event: PointerEvent) -> Grip {
  grips.grip_at(
    pointer.place_of(event),
    work.strokes,
    arranging.selected,
    pointer.pixel_of(event),
    event.touch,
  )
}

pub fn press(event: PointerEvent) {
  // As in drawing, a stylus takes over from a palm.
  if event.pen and @drag?.is_touch == true { abandon() }
  if @is_dragging { return }

  playhead.pause()
  grip = grip_under(event)
  if grip is :ink(stroke) {
    if event.shift { return arranging.toggle_word_of(stroke) }
    if not arranging.selected.has(stroke) {
      arranging.select(selection.word_of(stroke, work.reading))
    }
  }

  @drag = Drag { pointer: event.id, is_touch: event.touch, grip, start: pointer.place_of(event) }
}

pub fn hover(event: PointerEvent) { @hovered = grip_under(event) }

// The pointer may leave the card, and the selection still has to reach the edge.
pub fn follow(event: PointerEvent) {
  if edit @drag is some(held) and held.pointer == event.id {
    pixel = pointer.pixel_of(event)
    (across, down) = (event.x * pixel - F64(held.start.x), event.y * pixel - F64(held.start.y))
    slop = if held.is_touch { 6.0 } else { 3.0 }
    if held.travel is none and across.hypot(down) <= slop * pixel { return }
    held.travel = (whole_units(across), whole_units(down))
  }
}

fn whole_units(length: F64) -> Travel {
  length.round().to_int_clamped(-longest_travel, longest_travel)
}

pub fn lift(event: PointerEvent) {
  if @drag?.pointer != event.id { return }
  follow(event)
  if @adjustment is some(adjustment) {
    arranging.adjust(adjustment)
  } else if @drag?.grip == :bare {
    arranging.select(if @box is none { Selection() } else { copy @selected })
  }

  abandon()
}

pub fn interrupt(event: PointerEvent) {
  if @drag?.pointer == event.id { abandon() }
}

pub fn abandon() { @drag = none }
