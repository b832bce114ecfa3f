// The card, as it is at the playhead.
import ../rules/frame
import ../rules/grips { Grip }
import ../rules/look { plain_path }
import ../rules/stroke { card_height, card_width }
import ./card_parts { PaperAndBorder, Writing }
import ./dragging
import ./drawing
import ./offer { OfferedMarks }
import ./playhead
import ./selected_ink { CarriedInk, Highlight, Outline }
import ./tools { Tool }
import ./work

table cursor(tool: Tool, hovered: Grip) -> Literal {
  :draw    | _          => "crosshair"
  :pick    | _          => "pointer"
  :arrange | :bare      => "default"
  :arrange | :handle(:top_left) or :handle(:bottom_right) => "nwse-resize"
  :arrange | :handle(_) => "nesw-resize"
  :arrange | _          => "move"
}

pub view Stage() {
  <div class="stage">
    <svg
      id="card"
      class="paper"
      style.cursor={cursor(tools.chosen, dragging.hovered)}
      viewBox="0 0 {card_width} {card_height}"
      role="img"
      aria-label="The card"
      on.pointerdown={if event.button == 0 { tools.press(event) }}
      on.pointermove={tools.move(event)}
      on.pointerup={tools.lift(event)}
      on.pointercancel={tools.interrupt(event)}
    >
      <PaperAndBorder/>
      if drawing.shows_guides { <Guides/> }
      if work.is_blank and drawing.wet_ink.is_empty() { <Welcome/> }
      <Halo/>
      <Highlight/>
      <OfferedMarks/>
      <Writing id="writing" time={playhead.time} carried={dragging.carried}>
        <CarriedInk/>
        if not drawing.wet_ink.is_empty() {
          // The empty step at the end makes a single point show as a dot.
          <path class="wet" d="{work.look.nib.path(drawing.wet_ink)}h0"/>
        }
      </Writing>
      <Pen/>
      if tools.chosen == :arrange { <Outline/> }
    </svg>
  </div>
}

// Shows which clip the controls would change. The last frame is left as it will be saved.
view Halo() {
  live is_paused_partway = not playhead.is_playing and playhead.time < work.timed.length

  if @is_paused_partway and playhead.clip is some(at) {
    <path class="halo" stroke={work.look.paper.trim} d={plain_path(work.timed.passes[at].points)}/>
  }
}

view Welcome() {
  <g class="welcome" fill={work.look.paper.ink}>
    <text x="3000" y="1500" font-size="300">"Write your names here"</text>
    <text x="3000" y="1900" font-size="150">
      "Go as slowly as you like. The pen will find its own rhythm."
    </text>
  </g>
}

// Each line of writing has a baseline, and a dashed line for the tops of its small letters.
view Guides() {
  <g class="guides" stroke={work.look.paper.ink}>
    for baseline in [1500, 2700] {
      <path d="M500 {baseline}H{card_width - 500}"/>
      <path d="M500 {baseline - 350}H{card_width - 500}" stroke-dasharray="30 50"/>
    }
  </g>
}

// The pen rises away from its shadow when it's lifted.
view Pen() {
  pen = frame.pen(work.timed, playhead.time) else return

  <g class="pen" transform="translate({pen.tip.x} {pen.tip.y})">
    <path class="shadow" transform="rotate(68)" d="M0 0L-44 -190L-30 -760H30L44 -190Z"/>
    <g transform="translate({pen.height * 30.0} {pen.height * -150.0}) rotate(38)">
      <path
        class="holder"
        d="M-42 -300Q-66 -420 -44 -600L-16 -1050Q0 -1085 16 -1050L44 -600Q66 -420 42 -300Z"
      />
      <path
        class="nib"
        d="M0 0Q-16 -100 -58 -165L-34 -280H-46V-320H46V-280H34L58 -165Q16 -100 0 0Z"
      />
      <path class="slit" d="M0 -20V-160a12 12 0 1 1 1 0"/>
    </g>
  </g>
}
