// The animation as a GIF. Each frame holds just the part of the card that has new ink.
import ../rules/bounds { Bounds }
import ../rules/frame { points_reached }
import ../rules/look { Look }
import ../rules/schedule { Schedule, hundredth, rest }
import ../rules/stroke { Point, card_height, card_width }
import ./bitmap { Bitmap }
import ./gif_format { Frame }

const frame_time = 3 * hundredth

const whole_card = Bounds { left: 0, top: 0, right: card_width, bottom: card_height }

// A frame can't be empty, so while the pen is lifted, one pixel is painted again.
const one_pixel = Bounds { left: 0, top: 0, right: 0, bottom: 0 }

pub fn picture(timed: Schedule, look: Look, repeats: Bool) -> List<u8> {
  gif_format.encode(bitmap.palette(look.paper), frames(timed, look), repeats)
}

fn frames(timed: Schedule, look: Look) -> List<Frame> {
  var card = Bitmap(look.border)
  var all: List<Frame> = [
    Frame { patch: card.patch(whole_card), hundredths: frame_time / hundredth },
  ]
  for time in 0..timed.length by frame_time {
    lines = written_between(timed, time, time + frame_time)
    card.write(lines, look.nib)
    inked = Bounds.around(lines.flatten()).grown(look.nib.width.to_int_clamped())
    stay = if time + frame_time < timed.length { frame_time } else { rest }
    all.push(Frame {
      patch: card.patch(if lines.is_empty() { one_pixel } else { inked }),
      hundredths: u16(stay / hundredth),
    })
  }

  all
}

// The steps that the pen finishes after one time and by another.
fn written_between(timed: Schedule, after: Int, until: Int) -> List<List<Point>> {
  timed.passes.filter_map(pass => {
    (from, to) = (max(1, points_reached(pass, after)), points_reached(pass, until))
    if from < to { pass.points[from - 1..to].list() } else { none }
  })
}
