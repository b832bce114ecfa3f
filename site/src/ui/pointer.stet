// What a pointer's event on the card says.
import browser
import ../rules/stroke { Point, card_height, card_width }

pub fn place_of(event: PointerEvent) -> Point {
  Point.nearest(event.x * F64(card_width) / event.width, event.y * F64(card_height) / event.height)
}

// How many of the card's units a pixel of the screen covers.
pub fn pixel_of(event: PointerEvent) -> F64 { F64(card_width) / event.width }

// This goes by the buttons, since a device may report no pressure while it's down.
pub fn is_down(event: PointerEvent) -> Bool {
  browser.event_of(event.handle)?.as<browser.MouseEvent>()?.buttons != 0
}
