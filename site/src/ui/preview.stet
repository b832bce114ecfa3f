// Plays the card as a saved file will, without the pen or the traces.
import ../rules/schedule
import ../rules/stroke { card_height, card_width }
import ./card_parts { PaperAndBorder, Writing }
import ./work

pub view Preview(repeats: Bool) {
  var time = 0

  task play {
    restart on repeats

    began = await Window.next_frame()
    loop {
      now = await Window.next_frame()
      elapsed = ((now - began) * 1000.0).to_int_clamped(0)
      @time = if repeats { elapsed % (work.timed.length + schedule.rest) } else { elapsed }
    }
  }

  <svg
    class="paper preview"
    viewBox="0 0 {card_width} {card_height}"
    role="img"
    aria-label="A preview of the animation"
  >
    <PaperAndBorder/>
    <Writing time={@time}/>
  </svg>
}
