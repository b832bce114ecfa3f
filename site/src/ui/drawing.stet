// What the pointer does on the card: it draws a stroke, or picks a moment of the writing.
import browser
import ../rules/frame
import ../rules/sketch { Sketch }
import ../rules/stroke { Point, Stroke, card_height, card_width }
import ./arranging
import ./playhead
import ./work

const steadying_slack = 60.0
const picking_reach = 220.0

pub type Tool = draw | pick | arrange

// `pointer` tells the finger that's drawing from any other that touches the card.
data Gesture { pointer: Int, is_touch: Bool, line: Sketch }

var gesture: Gesture? = none

pub var tool = Tool.draw
pub var is_steadied = false
pub var shows_guides = false

pub live wet_ink: List<Point> = @gesture?.line.points else []

// An empty card has nothing to pick or arrange, and asks to be written on.
task draw_on_an_empty_card {
  run while work.is_blank

  @tool = :draw
}

pub fn choose(chosen: Tool) {
  if chosen != @tool { arranging.clear() }
  @tool = chosen
}

pub fn toggle_steadying() { @is_steadied = not @is_steadied }

pub fn toggle_guides() { @shows_guides = not @shows_guides }

fn place_of(event: PointerEvent) -> Point {
  Point.nearest(event.x * F64(card_width) / event.width, event.y * F64(card_height) / event.height)
}

pub fn press(event: PointerEvent) {
  // If this pointer is already drawing, then the page never heard it being lifted.
  interrupt(event)

  // A touch that's on the card when a stylus lands is the hand that holds it.
  if event.pen and @gesture?.is_touch == true { abandon() }
  if @gesture is not none or @tool == :arrange { return }
  if @tool == :pick { return pick(event) }
  playhead.go_to_end()
  slack = if @is_steadied { steadying_slack } else { 0.0 }
  line = Sketch(place_of(event), slack: slack, pixel: F64(card_width) / event.width)
  @gesture = Gesture { pointer: event.id, is_touch: event.touch, line }
}

pub fn move(event: PointerEvent) {
  // A menu or another window can take the lift, so a stroke also ends when its pointer is seen up.
  if not is_down(event) { return interrupt(event) }
  if edit @gesture is some(gesture) and gesture.pointer == event.id {
    gesture.line.follow(place_of(event))
  } else if @tool == :pick {
    pick(event)
  }
}

// This goes by the buttons, since a device may report no pressure while it's down.
fn is_down(event: PointerEvent) -> Bool {
  browser.event_of(event.handle)?.as<browser.MouseEvent>()?.buttons != 0
}

fn pick(event: PointerEvent) {
  playhead.go_to(frame.time_near(work.timed, place_of(event), picking_reach) else return)
}

pub fn lift(event: PointerEvent) {
  line = release(event) else return
  add(line.finish(place_of(event)))
}

// A careful stroke is too much work to lose to a phone call, so what's been drawn is kept. A touch
// that never moved was most likely a palm.
pub fn interrupt(event: PointerEvent) {
  line = release(event) else return
  tip = line.points[1..].last() else return
  add(line.finish(tip))
}

pub fn abandon() { @gesture = none }

fn add(drawn: Stroke) { work.change(card => card.track.draw(drawn)) }

// Ends the gesture and gives its line, if it's this pointer's.
fn release(event: PointerEvent) -> Sketch? {
  if @gesture?.pointer == event.id { @gesture.take()?.line } else { none }
}
