// What the pointer does on the card: it draws a stroke, picks a moment of the writing, or arranges.
import ../rules/frame
import ../rules/sketch { Sketch }
import ../rules/stroke { Point, Stroke }
import ./arranging
import ./dragging
import ./playhead
import ./pointer { is_down, pixel_of, place_of, places_of }
import ./work

const steadying_slack = 60.0
const picking_reach = 220.0

pub type Tool = draw | pick | arrange

// `pointer` tells the finger that's drawing from any other that touches the card.
data Gesture { pointer: Int, is_touch: Bool, line: Sketch }

var gesture: Gesture? = none

pub var tool = Tool.draw
pub var is_steadied = false
pub var shows_guides = false

pub live wet_ink: List<Point> = @gesture?.line.points else []

// An empty card has nothing to pick or arrange, and asks to be written on.
task draw_on_an_empty_card {
  run while work.is_blank

  @tool = :draw
}

pub fn choose(chosen: Tool) {
  if chosen == @tool { return }

  // Arrange never draws, so it ends a stroke that's under way.
  if chosen == :arrange and @gesture.take() is some(unfinished) { keep(unfinished.line) }
  dragging.abandon()
  arranging.clear()
  @tool = chosen
}

pub fn toggle_steadying() { @is_steadied = not @is_steadied }

pub fn toggle_guides() { @shows_guides = not @shows_guides }

pub fn press(event: PointerEvent) {
  // If this pointer is already drawing, then the page never heard it being lifted.
  interrupt(event)

  // A touch that's on the card when a stylus lands is the hand that holds it.
  if event.pen and @gesture?.is_touch == true { abandon() }
  if @gesture is not none { return }
  if @tool == :arrange { return dragging.press(event) }
  if @tool == :pick { return pick(event) }
  playhead.go_to_end()
  slack = if @is_steadied { steadying_slack } else { 0.0 }
  line = Sketch(place_of(event), slack: slack, pixel: pixel_of(event))
  @gesture = Gesture { pointer: event.id, is_touch: event.touch, line }
}

pub fn move(event: PointerEvent) {
  if @tool == :arrange { dragging.move(event) }

  // A menu or another window can take the lift, so a stroke also ends when its pointer is seen up.
  if not is_down(event) { return interrupt(event) }
  if edit @gesture is some(gesture) and gesture.pointer == event.id {
    for place in places_of(event) { gesture.line.follow(place) }
  } else if @tool == :pick {
    pick(event)
  }
}

fn pick(event: PointerEvent) {
  playhead.go_to(frame.time_near(work.timed, place_of(event), picking_reach) else return)
}

pub fn lift(event: PointerEvent) {
  dragging.lift(event)
  line = release(event) else return
  add(line.finish(place_of(event)))
}

// A careful stroke is too much work to lose to a phone call, so what's been drawn is kept. A touch
// that never moved was most likely a palm.
pub fn interrupt(event: PointerEvent) {
  dragging.interrupt(event)
  keep(release(event) else return)
}

fn keep(take line: Sketch) {
  tip = line.points[1..].last() else return
  add(line.finish(tip))
}

pub fn abandon() { @gesture = none }

// Gives up what the pointer is doing, or else the selection.
pub fn escape() {
  if not dragging.is_dragging { arranging.clear() }
  dragging.abandon()
  abandon()
}

fn add(drawn: Stroke) { work.change(card => card.track.draw(drawn)) }

// Ends the gesture and gives its line, if it's this pointer's.
fn release(event: PointerEvent) -> Sketch? {
  if @gesture?.pointer == event.id { @gesture.take()?.line } else { none }
}
