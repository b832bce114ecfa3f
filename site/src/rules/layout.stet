// Moves and resizes a selection.
import ./selection { Selection }
import ./stroke { Placement, Stroke, are_same_drawings, card_height, card_width, fine }

pub type Adjustment = move(across: Int, down: Int) | center_across | center_down

// All the strokes, once the selected ones have been adjusted as far as the limits allow.
pub fn adjusted(strokes: [Stroke], selected: Selection, adjustment: Adjustment) -> List<Stroke> {
  claim are_same_drawings(result, strokes)
  claim every number, stroke in strokes { selected.has(number) or result[number] == stroke }

  box = selection.bounds_of(selected, strokes) else return strokes.list()
  (across, down) = match adjustment {
    :move(across, down) => (across, down)
    :center_across => (card_width / 2 - box.center(), 0)
    :center_down => (0, card_height / 2 - box.middle())
  }

  x = across.clamp(-box.left, card_width - box.right)
  y = down.clamp(-box.top, card_height - box.bottom)
  List.filled_by(strokes.size, number => {
    if selected.has(number) { shifted(strokes[number], x, y) } else { strokes[number] }
  })
}

// A move is by whole units, so that every step stays just as it was, and takes as long.
fn shifted(stroke: Stroke, across: Int, down: Int) -> Stroke {
  was = stroke.placement()
  stroke.placed(Placement {
    ..was,
    across: was.across + across * fine,
    down: was.down + down * fine,
  })
}
