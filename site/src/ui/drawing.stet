// The stroke that's being drawn, and the aids to drawing it.
import ../rules/sketch { Sketch }
import ../rules/stroke { Point, Stroke }
import ./playhead
import ./pointer { pixel_of, place_of, places_of }
import ./work

const steadying_slack = 60.0

// `pointer` tells the finger that's drawing from any other that touches the card.
data Gesture { pointer: Int, is_touch: Bool, line: Sketch }

var gesture: Gesture? = none

pub var is_steadied = false
pub var shows_guides = false

pub live is_drawing = @gesture is not none
pub live wet_ink: List<Point> = @gesture?.line.points else []

pub fn toggle_steadying() { @is_steadied = not @is_steadied }

pub fn toggle_guides() { @shows_guides = not @shows_guides }

pub fn is_drawn_by(event: PointerEvent) -> Bool { @gesture?.pointer == event.id }

// A touch that's on the card when a stylus lands is the hand that holds it.
pub fn give_way_to_stylus(event: PointerEvent) {
  if event.pen and @gesture?.is_touch == true { abandon() }
}

pub fn press(event: PointerEvent) {
  playhead.go_to_end()
  slack = if @is_steadied { steadying_slack } else { 0.0 }
  line = Sketch(place_of(event), slack: slack, pixel: pixel_of(event))
  @gesture = Gesture { pointer: event.id, is_touch: event.touch, line }
}

pub fn follow(event: PointerEvent) {
  if edit @gesture is some(gesture) and gesture.pointer == event.id {
    for place in places_of(event) { gesture.line.follow(place) }
  }
}

pub fn lift(event: PointerEvent) {
  if not is_drawn_by(event) { return }
  line = @gesture.take()?.line else return
  add(line.finish(place_of(event)))
}

pub fn interrupt(event: PointerEvent) {
  if is_drawn_by(event) { cut_short() }
}

// A careful stroke is too much work to lose to a phone call, so what's been drawn is kept. A touch
// that never moved was most likely a palm.
pub fn cut_short() {
  line = @gesture.take()?.line else return
  tip = line.points[1..].last() else return
  add(line.finish(tip))
}

pub fn abandon() { @gesture = none }

fn add(drawn: Stroke) { work.change(card => card.track.draw(drawn)) }
