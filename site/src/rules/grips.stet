// What a press on the card takes hold of, while Arrange is chosen. `pixel` is how many of the
// card's units a pixel of the screen covers.
import ./bounds { Bounds }
import ./layout { Corner }
import ./selection { Selection }
import ./stroke { Point, Stroke, card_height, card_width }

// Half of the widest nib, in units.
const ink_radius = 26.0

// These are in pixels. The frame leaves room to hold the smallest selection by its middle.
pub const handle_radius = 5.5
const frame_padding = 6.0
const frame_inset = 7.0
const smallest_frame = 32.0

pub type Grip = handle(Corner) | ink(stroke: Size) | inside | bare

// The frame that's drawn round a selection. It stays on the card, where it can be seen and reached.
pub fn frame_round(box: Bounds, pixel: F64) -> Bounds {
  (left, right) = frame_sides(box.left, box.right, card_width, pixel)
  (top, bottom) = frame_sides(box.top, box.bottom, card_height, pixel)
  Bounds { left, top, right, bottom }
}

fn frame_sides(from: Int, to: Int, edge: Int, pixel: F64) -> (Int, Int) {
  (inset, least) = (units(frame_inset * pixel), units(smallest_frame * pixel))
  padding = max(units(ink_radius + frame_padding * pixel), (least - (to - from)) / 2)
  (
    (from - padding).clamp(inset, edge - inset - least),
    (to + padding).clamp(inset + least, edge - inset),
  )
}

pub fn handle_at(corner: Corner, frame: Bounds) -> Point {
  Point {
    x: if corner.is_right { frame.right } else { frame.left },
    y: if corner.is_bottom { frame.bottom } else { frame.top },
  }
}

// The limit only matters while the card is too small to see.
fn units(length: F64) -> Int { length.round().to_int_clamped(0, card_height / 3) }

pub fn grip_at(
  place: Point,
  strokes: [Stroke],
  selected: Selection,
  pixel: F64,
  is_touch: Bool,
) -> Grip {
  var nearest = ink_radius + (if is_touch { 12.0 } else { 8.0 }) * pixel, grip = Grip.bare
  for number, stroke in strokes {
    // Where one word lies on another, the selected one is on top.
    gap = max(ink_radius, distance_to(place, stroke))
    if gap < nearest or (gap == nearest and selected.has(number)) {
      (nearest, grip) = (gap, :ink(number))
    }
  }

  frame = frame_round(selection.bounds_of(selected, strokes) else return grip, pixel)
  if handle_near(place, frame, pixel, is_touch) is some(corner) {
    // A handle's reach doesn't hide another word that's nearer.
    to_handle = place.distance(handle_at(corner, frame)) - handle_radius * pixel
    is_on_another_word = grip is :ink(number) and not selected.has(number) and nearest < to_handle
    if not is_on_another_word { return :handle(corner) }
  }

  if grip == :bare and frame.has(place) { :inside } else { grip }
}

// However small the frame is, its middle is left for moving it.
fn handle_near(place: Point, frame: Bounds, pixel: F64, is_touch: Bool) -> Corner? {
  to_middle = place.distance(Point { x: frame.center(), y: frame.middle() })
  reach = min(to_middle, (if is_touch { 22.0 } else { 12.0 }) * pixel)
  corner = try Corner.all.min_by(corner => place.distance(handle_at(corner, frame)))
  if place.distance(handle_at(corner, frame)) < reach { corner } else { none }
}

// This goes by the steps, since an enlarged stroke's points may be far apart.
fn distance_to(place: Point, stroke: Stroke) -> F64 {
  var nearest = place.distance(stroke.points[0])
  for step in 0..stroke.steps() {
    (from, to) = (stroke.points[step], stroke.points[step + 1])
    (across, down) = (to.x - from.x, to.y - from.y)
    along = (place.x - from.x) * across + (place.y - from.y) * down
    share = F64(along) / F64(max(1, across * across + down * down))
    nearest = min(nearest, place.distance(from.toward(to, share.clamp(0.0, 1.0))))
  }

  nearest
}
