// The strokes that are being arranged, by their numbers.
import ./bounds { Bounds }
import ./reading { Reading }
import ./stroke { Stroke, nearest_unit }
import ./track { Track }

pub type Selection = Set<Int>

pub fn all_of(strokes: [Stroke]) -> Selection {
  Set.of(List.filled_by(strokes.size, number => number))
}

// A stroke's word, with its dots and crossbars.
pub fn word_of(stroke: Size, reading: Reading) -> Selection {
  var word = Selection()
  for number, each in reading.words {
    if each == reading.words[stroke] { word.add(number) }
  }

  word
}

// The strokes that are wholly inside a box.
pub fn within(box: Bounds, strokes: [Stroke]) -> Selection {
  all_of(strokes).filter(number => strokes[number].points.all(point => box.has(point)))
}

// The bounds of the pen's path, or none if no stroke is selected.
pub fn bounds_of(selected: Selection, strokes: [Stroke]) -> Bounds? {
  exact_bounds_of(selected, strokes).map(in_units)
}

// The same in millionths of a unit, before the points are rounded.
pub fn exact_bounds_of(selected: Selection, strokes: [Stroke]) -> Bounds? {
  var whole: Bounds? = none
  for number, stroke in strokes {
    if not selected.has(number) { continue }
    box = exact_bounds(stroke)
    whole = whole?.including(box) else box
  }

  whole
}

pub fn exact_bounds(stroke: Stroke) -> Bounds {
  (drawn, placement) = (Bounds.around(stroke.drawn()), stroke.placement())
  Bounds {
    left: placement.exact_x(drawn.left),
    top: placement.exact_y(drawn.top),
    right: placement.exact_x(drawn.right),
    bottom: placement.exact_y(drawn.bottom),
  }
}

pub fn in_units(exact: Bounds) -> Bounds {
  Bounds {
    left: nearest_unit(exact.left),
    top: nearest_unit(exact.top),
    right: nearest_unit(exact.right),
    bottom: nearest_unit(exact.bottom),
  }
}

pub fn erase(selected: Selection, edit track: Track) {
  claim track.strokes == unselected(old track.strokes, selected, 0)

  // Erasing renumbers the later strokes, so it goes from the last.
  spec before = track.strokes
  for number in reverse 0..track.strokes.size {
    invariant track.strokes == before[..number + 1] + unselected(before, selected, number + 1)

    if selected.has(number) { track.erase(number) }
  }
}

// The strokes that aren't selected, from one number on.
spec fn unselected(strokes: [Stroke], selected: Selection, from: Int) -> [Stroke] {
  if not (0 <= from < strokes.size) { return [] }
  (if selected.has(from) { [] } else { [strokes[from]] }) + unselected(strokes, selected, from + 1)
}
