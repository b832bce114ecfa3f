// The strokes that are being arranged, by their numbers.
import ./bounds { Bounds }
import ./exact_bounds { ExactBounds }
import ./reading { Reading }
import ./stroke { Stroke }
import ./track { Track }

pub type Selection = Set<Int>

pub fn all_of(strokes: [Stroke]) -> Selection {
  Set.of(List.filled_by(strokes.size, number => number))
}

// A stroke's word, with its dots and crossbars.
pub fn word_of(stroke: Size, reading: Reading) -> Selection {
  var word = Selection()
  for number, each in reading.words {
    if each == reading.words[stroke] { word.add(number) }
  }

  word
}

// The strokes that are wholly inside a box.
pub fn within(box: Bounds, strokes: [Stroke]) -> Selection {
  claim every number, stroke in strokes {
    result.has(number) == every point in stroke.points {
      box.left <= point.x <= box.right and box.top <= point.y <= box.bottom
    }
  }

  all_of(strokes).filter(number => strokes[number].points.all(point => box.has(point)))
}

// The bounds of the pen's path, or none if no stroke is selected.
pub fn bounds_of(selected: Selection, strokes: [Stroke]) -> Bounds? {
  exact_bounds_of(selected, strokes).map(exact => exact.in_units())
}

// The same, before the points are rounded.
pub fn exact_bounds_of(selected: Selection, strokes: [Stroke]) -> ExactBounds? {
  claim are_bounds_of(result, selected, strokes, strokes.size)
  claim never panics

  var whole: ExactBounds? = none
  for number, stroke in strokes {
    if not selected.has(number) { continue }
    exact = ExactBounds.around(stroke)
    whole = whole?.including(exact) else exact
  }

  whole
}

// Whether these are the exact bounds of the selected strokes among the first `count`.
pub spec fn are_bounds_of(
  found: ExactBounds?,
  selected: Selection,
  strokes: [Stroke],
  count: Int,
) -> Bool {
  if not (0 <= count <= strokes.size) { return false }
  whole = found else return every number in 0..count { not selected.has(number) }
  whole.is_on_card()
    and (every number in 0..count {
      not selected.has(number) or whole.encloses(ExactBounds.around(strokes[number]))
    })
    and (any number in 0..count {
      selected.has(number) and ExactBounds.around(strokes[number]).left == whole.left
    })
    and (any number in 0..count {
      selected.has(number) and ExactBounds.around(strokes[number]).top == whole.top
    })
    and (any number in 0..count {
      selected.has(number) and ExactBounds.around(strokes[number]).right == whole.right
    })
    and (any number in 0..count {
      selected.has(number) and ExactBounds.around(strokes[number]).bottom == whole.bottom
    })
}

pub fn erase(selected: Selection, edit track: Track) {
  claim track.strokes == unselected(old track.strokes, selected, 0)

  // Erasing renumbers the later strokes, so it goes from the last.
  spec before = track.strokes
  for number in reverse 0..track.strokes.size {
    invariant track.strokes == before[..number] + unselected(before, selected, number)

    if selected.has(number) { track.erase(number) }
  }
}

// The strokes that aren't selected, from one number on.
spec fn unselected(strokes: [Stroke], selected: Selection, from: Int) -> [Stroke] {
  if not (0 <= from < strokes.size) { return [] }
  (if selected.has(from) { [] } else { [strokes[from]] }) + unselected(strokes, selected, from + 1)
}
