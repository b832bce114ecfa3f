// The parts of the card's picture that the stage and the preview share.
import ../rules/border
import ../rules/frame
import ../rules/look { Nib }
import ../rules/schedule { Pass }
import ../rules/selection { Selection }
import ../rules/stroke { card_height, card_width }
import ./work

pub view PaperAndBorder() {
  <rect width={card_width} height={card_height} fill={work.look.paper.color}/>
  <path
    class="border"
    d={border.path(work.look.border)}
    stroke={work.look.paper.trim}
    stroke-width={border.line_width}
  />
}

// The ink at one moment, over a faint trace of what's still to come. `children` use the same nib.
// The strokes that are being `carried` off leave just their trace.
pub view Writing(time: Int, carried: Selection = Selection(), children: view(), ...g) {
  live nib = work.look.nib

  <g
    transform={@nib.transform()}
    stroke={work.look.paper.ink}
    stroke-width={@nib.stretched_width()}
    ...
  >
    for at, pass in work.timed.passes key at {
      is_carried = carried.has(work.track.clips[at].stroke)
      <Ink pass={pass} nib={@nib} time={if is_carried { -1 } else { time }}/>
    }
    children()
  </g>
}

view Ink(pass: Pass, nib: Nib, time: Int) {
  // This changes only while the pen is on the clip, so a frame redraws just one of them.
  live moment = time.clamp(pass.start() - 1, pass.end())

  <g>
    if @moment < pass.end() {
      <path class="unwritten" opacity="0.11" d={nib.path(pass.points)}/>
    }
    if @moment >= pass.start() { <path class="ink" d={nib.path(frame.ink(pass, @moment))}/> }
  </g>
}
