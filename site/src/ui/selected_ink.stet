// How the selection shows on the card. None of this is in a saved file.
import ../rules/look { plain_path }
import ./arranging
import ./work

// This goes under the ink, and covers whole strokes wherever the playhead is.
pub view Highlight() {
  <g class="highlight">
    for number in arranging.selected { <path d={plain_path(work.strokes[number].points)}/> }
  </g>
}
