// How the selection shows on the card. None of this is in a saved file.
import page
import ../rules/bounds { Bounds }
import ../rules/grips
import ../rules/layout { Corner }
import ../rules/look { plain_path }
import ../rules/selection
import ../rules/stroke { card_width }
import ./dragging
import ./work

// This goes under the ink, and covers whole strokes wherever the playhead is.
pub view Highlight() {
  <g class="highlight">
    for number in dragging.selected { <path d={plain_path(dragging.strokes[number].points)}/> }
  </g>
}

pub view CarriedInk() {
  for number in dragging.carried {
    <path class="carried" d={work.look.nib.path(dragging.strokes[number].points)}/>
  }
}

// The frame round the selection, or the box that's being dragged out.
pub view Outline() {
  var pixel = 1.0

  task measure_card {
    await page.watch_rect("#card", rect => if rect is some(card) {
      @pixel = F64(card_width) / card.width
    })
  }

  if dragging.box is some(box) {
    <Rectangle class="box" bounds={box}/>
  } else if selection.bounds_of(dragging.selected, dragging.strokes) is some(bounds) {
    frame = grips.frame_round(bounds, @pixel)
    <Rectangle class="frame" bounds={frame}/>
    for corner in Corner.all {
      handle = grips.handle_at(corner, frame)
      <circle
        class="handle"
        data-corner={corner.name}
        cx={handle.x}
        cy={handle.y}
        r={grips.handle_radius * @pixel}
      />
    }
  }
}

view Rectangle(bounds: Bounds, ...rect) {
  <rect x={bounds.left} y={bounds.top} width={bounds.width()} height={bounds.height()} .../>
}
