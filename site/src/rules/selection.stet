// The strokes that are being arranged, by their numbers.
import ./bounds { Bounds }
import ./stroke { Stroke }

pub type Selection = Set<Int>

// The bounds of the pen's path, or none if no stroke is selected.
pub fn bounds_of(selected: Selection, strokes: [Stroke]) -> Bounds? {
  var whole: Bounds? = none
  for number, stroke in strokes {
    if not selected.has(number) { continue }
    box = Bounds.around(stroke.points)
    whole = whole?.including(box) else box
  }

  whole
}
