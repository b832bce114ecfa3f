// Strokes and tracks for the tests to use.
import ./stroke { Point, Stroke }
import ./track { Timing, Track }

// A stroke through these corners, with a point about every 20 units.
pub fn through(corners: [(Int, Int)]) -> Stroke {
  places = corners.map(((x, y)) => Point { x, y })
  var points: List<Point> = [places[0]]
  for i in 1..places.size {
    steps = (places[i - 1].distance(places[i]) / 20.0).round().to_int_clamped(1, 1000)
    for step in 1..=steps {
      points.push(places[i - 1].toward(places[i], F64(step) / F64(steps)))
    }
  }

  Stroke(points)
}

pub fn line(x1: Int, y1: Int, x2: Int, y2: Int) -> Stroke { through([(x1, y1), (x2, y2)]) }

pub fn tap(x: Int, y: Int) -> Stroke { line(x, y, x, y) }

pub fn uprights(places: [Int]) -> List<Stroke> { places.map(x => line(x, 900, x, 1500)) }

pub fn short_upright(x: Int) -> Stroke { line(x, 1150, x, 1500) }

pub fn ring(x: Int, y: Int, radius: Int) -> Stroke {
  through(List.filled_by(17, i => {
    angle = (F64(i) * 22.5).to_radians()
    place = Point.nearest(F64(x) + F64(radius) * angle.cos(), F64(y) + F64(radius) * angle.sin())
    (Int(place.x), Int(place.y))
  }))
}

pub fn capital_p() -> List<Stroke> {
  bowl = through([(1000, 900), (1200, 900), (1300, 980), (1300, 1100), (1200, 1180), (1000, 1180)])
  uprights([1000]) + [bowl]
}

// A frame that goes round nearly all of the card.
pub fn card_frame() -> Stroke {
  through([(300, 400), (5700, 400), (5700, 3300), (300, 3300), (300, 400)])
}

pub fn moved(strokes: [Stroke], across: Int, down: Int = 0) -> List<Stroke> {
  strokes.map(each => Stroke(each.points.map(at => Point { x: at.x + across, y: at.y + down })))
}

pub fn scaled(strokes: [Stroke], percent: Int) -> List<Stroke> {
  strokes.map(each => Stroke(each.points.map(point => Point {
    x: point.x * percent / 100,
    y: point.y * percent / 100,
  })))
}

// The first word is a stem, its dot and an upright. The second is two uprights.
pub fn two_words() -> List<Stroke> {
  [
    line(1000, 1160, 1000, 1500),
    tap(1000, 1000),
    line(1200, 900, 1200, 1500),
    line(3000, 900, 3000, 1500),
    line(3200, 900, 3200, 1500),
  ]
}

// Where a stroke starts and ends, as "1000,900 to 1000,1500".
pub fn ends(stroke: Stroke) -> Text {
  (first, last) = (stroke.points[0], stroke.points[stroke.steps()])
  "{first.x},{first.y} to {last.x},{last.y}"
}

pub fn track_of(strokes: [Stroke]) -> Track {
  var drawn = Track()
  for each in strokes { drawn.draw(each) }
  drawn
}

// The numbers are wrapped round to fit the track, so that nearly every generated edit applies.
pub type Edit = split(u8, u8) | join(u8) | move(u8, u8) | retime(u8, Timing)

pub fn edited(strokes: [Stroke], edits: [Edit]) -> Track {
  var changed = track_of(strokes)
  if strokes.is_empty() { return changed }
  for change in edits {
    size = changed.clips.size
    match change {
      :split(at, steps) => {
        clip = changed.clips[at % size]
        choices = clip.to - clip.from - 1
        if choices > 0 { changed.split(at % size, 1 + steps % choices) }
      }
      :join(at) => if changed.is_continuation(at % size) { changed.join(at % size) }
      :move(from, to) => changed.move(from % size, to % size)
      :retime(at, timing) => changed.retime(at % size, timing)
    }
  }

  changed
}

pub fn shuffled<T>(take items: List<T>, swaps: [(u8, u8)]) -> List<T> {
  for (a, b) in swaps { items.swap(a % items.size, b % items.size) }
  items
}

// The words "it il", with each dot and crossbar drawn as soon as its stem, or before it.
pub fn it_il() -> List<Stroke> {
  [
    line(500, 1000, 500, 1400),
    tap(500, 850),
    line(600, 950, 850, 950),
    line(700, 700, 700, 1400),
    line(2000, 1000, 2000, 1400),
    tap(2000, 850),
    line(2200, 700, 2200, 1400),
  ]
}
