// What a pointer's event on the card says.
import browser
import ../rules/stroke { Point, card_height, card_width }

pub fn place_of(event: PointerEvent) -> Point { on_card(event.x, event.y, event) }

// Every place that the pointer has been since its last event. A busy page gets many moves as one.
pub fn places_of(event: PointerEvent) -> List<Point> {
  (left, top) = (event.client_x - event.x, event.client_y - event.y)
  moves = moves_in(event)
  if moves.is_empty() { return [place_of(event)] }
  moves.map(move => on_card(move.client_x - left, move.client_y - top, event))
}

// An old browser doesn't list them, and nor does any on a site that isn't secure.
fn moves_in(event: PointerEvent) -> List<browser.PointerEvent> {
  merged = browser.event_of(event.handle)?.as<browser.PointerEvent>() else return []
  merged.get_coalesced_events() catch _ { [] }
}

fn on_card(x: F64, y: F64, event: PointerEvent) -> Point {
  Point.nearest(x * F64(card_width) / event.width, y * F64(card_height) / event.height)
}

// How many of the card's units a pixel of the screen covers.
pub fn pixel_of(event: PointerEvent) -> F64 { F64(card_width) / event.width }

// This goes by the buttons, since a device may report no pressure while it's down.
pub fn is_down(event: PointerEvent) -> Bool {
  browser.event_of(event.handle)?.as<browser.MouseEvent>()?.buttons != 0
}
