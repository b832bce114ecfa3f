// The strokes that are being arranged, by their numbers.
import ./bounds { Bounds }
import ./reading { Reading }
import ./stroke { Stroke, card_height, card_width, nearest_unit, rounds_onto }
import ./track { Track }

pub type Selection = Set<Int>

pub fn all_of(strokes: [Stroke]) -> Selection {
  Set.of(List.filled_by(strokes.size, number => number))
}

// A stroke's word, with its dots and crossbars.
pub fn word_of(stroke: Size, reading: Reading) -> Selection {
  var word = Selection()
  for number, each in reading.words {
    if each == reading.words[stroke] { word.add(number) }
  }

  word
}

// The strokes that are wholly inside a box.
pub fn within(box: Bounds, strokes: [Stroke]) -> Selection {
  claim every number, stroke in strokes {
    result.has(number) == every point in stroke.points {
      box.left <= point.x <= box.right and box.top <= point.y <= box.bottom
    }
  }

  all_of(strokes).filter(number => strokes[number].points.all(point => box.has(point)))
}

// The bounds of the pen's path, or none if no stroke is selected.
pub fn bounds_of(selected: Selection, strokes: [Stroke]) -> Bounds? {
  exact_bounds_of(selected, strokes).map(in_units)
}

// The same in millionths of a unit, before the points are rounded.
pub fn exact_bounds_of(selected: Selection, strokes: [Stroke]) -> Bounds? {
  claim are_bounds_of(result, selected, strokes, strokes.size)
  claim never panics

  var whole: Bounds? = none
  for number, stroke in strokes {
    if not selected.has(number) { continue }
    box = exact_bounds(stroke)
    whole = whole?.including(box) else box
  }

  whole
}

// Whether these are the exact bounds of the selected strokes among the first `count`.
pub spec fn are_bounds_of(
  found: Bounds?,
  selected: Selection,
  strokes: [Stroke],
  count: Int,
) -> Bool {
  if not (0 <= count <= strokes.size) { return false }
  whole = found else return every number in 0..count { not selected.has(number) }
  is_on_card(whole)
    and (every number in 0..count {
      not selected.has(number) or encloses(whole, exact_bounds(strokes[number]))
    })
    and (any number in 0..count {
      selected.has(number) and exact_bounds(strokes[number]).left == whole.left
    })
    and (any number in 0..count {
      selected.has(number) and exact_bounds(strokes[number]).top == whole.top
    })
    and (any number in 0..count {
      selected.has(number) and exact_bounds(strokes[number]).right == whole.right
    })
    and (any number in 0..count {
      selected.has(number) and exact_bounds(strokes[number]).bottom == whole.bottom
    })
}

pub spec fn encloses(outer: Bounds, inner: Bounds) -> Bool {
  outer.left <= inner.left
    and outer.top <= inner.top
    and inner.right <= outer.right
    and inner.bottom <= outer.bottom
}

pub spec fn is_on_card(exact: Bounds) -> Bool {
  exact.left <= exact.right
    and exact.top <= exact.bottom
    and rounds_onto(exact.left, card_width)
    and rounds_onto(exact.right, card_width)
    and rounds_onto(exact.top, card_height)
    and rounds_onto(exact.bottom, card_height)
}

pub fn exact_bounds(stroke: Stroke) -> Bounds {
  claim is_on_card(result)
  claim every point in stroke.drawn() {
    result.left <= stroke.placement().exact_x(point.x) <= result.right
      and result.top <= stroke.placement().exact_y(point.y) <= result.bottom
  }

  claim never panics

  (drawn, placement) = (Bounds.around(stroke.drawn()), stroke.placement())
  Bounds {
    left: placement.exact_x(drawn.left),
    top: placement.exact_y(drawn.top),
    right: placement.exact_x(drawn.right),
    bottom: placement.exact_y(drawn.bottom),
  }
}

pub fn in_units(exact: Bounds) -> Bounds {
  Bounds {
    left: nearest_unit(exact.left),
    top: nearest_unit(exact.top),
    right: nearest_unit(exact.right),
    bottom: nearest_unit(exact.bottom),
  }
}

pub fn erase(selected: Selection, edit track: Track) {
  claim track.strokes == unselected(old track.strokes, selected, 0)

  // Erasing renumbers the later strokes, so it goes from the last.
  spec before = track.strokes
  for number in reverse 0..track.strokes.size {
    invariant track.strokes == before[..number] + unselected(before, selected, number)

    if selected.has(number) { track.erase(number) }
  }
}

// The strokes that aren't selected, from one number on.
spec fn unselected(strokes: [Stroke], selected: Selection, from: Int) -> [Stroke] {
  if not (0 <= from < strokes.size) { return [] }
  (if selected.has(from) { [] } else { [strokes[from]] }) + unselected(strokes, selected, from + 1)
}
