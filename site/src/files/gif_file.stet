// The animation as a GIF. Each frame holds just the part of the card that has new ink.
import ../rules/bounds { Bounds }
import ../rules/frame { points_reached }
import ../rules/look { Look, Nib }
import ../rules/schedule { Pass, Schedule, hundredth, rest }
import ../rules/stroke { Point, card_height, card_width }
import ./bitmap { Bitmap, Spot, Tip, ink_in, line_inks, step_inks }
import ./gif_format { Frame, Patch }

pub const frame_time = 3 * hundredth

const whole_card = Bounds { left: 0, top: 0, right: card_width, bottom: card_height }

// A frame can't be empty, so while the pen is lifted, one pixel is painted again.
const one_pixel = Bounds { left: 0, top: 0, right: 0, bottom: 0 }

pub fn picture(timed: Schedule, look: Look, repeats: Bool) -> List<u8> {
  gif_format.encode(bitmap.palette(look.paper), frames(timed, look), repeats)
}

// Whether a viewer shows ink at a spot, once it has painted these frames one over another.
pub spec fn shows(all: [Frame], spot: Spot) -> Bool {
  latest = all.last() else return false
  ink_in(latest.patch, spot) else shows(all[..all.size - 1], spot)
}

// Whether a step that the pen has finished by this time puts ink at a spot.
pub spec fn is_written(timed: Schedule, nib: Nib, time: Int, spot: Spot) -> Bool {
  any pass in timed.passes { has_written(pass, nib, time, spot) }
}

spec fn has_written(pass: Pass, nib: Nib, time: Int, spot: Spot) -> Bool {
  any step in 0..pass.points.size - 1 {
    pass.times[step + 1] <= time
      and step_inks(pass.points[step], pass.points[step + 1], Tip(nib), spot)
  }
}

pub fn frames(timed: Schedule, look: Look) -> List<Frame> {
  claim result.size == timed.length.ceil_div(frame_time) + 1

  // Pixel for pixel, each frame shows the steps that are finished by its time, and nothing else.
  claim every number in 0..result.size {
    every spot: Spot {
      shows(result[..number + 1], spot) == is_written(timed, look.nib, number * frame_time, spot)
    }
  }

  var card = Bitmap(look.border)
  var all: List<Frame> = [
    Frame { patch: card.patch(whole_card), hundredths: frame_time / hundredth },
  ]
  for latest in 0..timed.length.ceil_div(frame_time) {
    invariant all.size == latest + 1

    // The card has what a viewer would show by now, so a frame needs only what changes on it.
    invariant every spot: Spot { card.has_ink(spot) == shows(all, spot) }

    time = latest * frame_time
    patch = write_on(edit card, timed, look.nib, time, time + frame_time)
    stay = if time + frame_time < timed.length { frame_time } else { rest }
    all.push(Frame { patch, hundredths: u16(stay / hundredth) })
  }

  all
}

// Writes the steps that the pen finishes after one time and by another, and gives what has changed.
fn write_on(edit card: Bitmap, timed: Schedule, nib: Nib, after: Int, until: Int) -> Patch {
  proved require after <= until
  proved require every spot: Spot { card.has_ink(spot) == is_written(timed, nib, after, spot) }
  claim every spot: Spot { card.has_ink(spot) == is_written(timed, nib, until, spot) }
  claim every spot: Spot {
    card.has_ink(spot) == (ink_in(result, spot) else (old card).has_ink(spot))
  }

  lines = timed.passes.filter_map(pass => written_between(pass, after, until))
  prove every pass in timed.passes {
    is_the_rest(written_between(pass, after, until), pass, nib, after, until)
  }

  card.write(lines, nib)
  card.patch(if lines.is_empty() { one_pixel } else { bitmap.inked_area(lines, nib) })
}

fn written_between(pass: Pass, after: Int, until: Int) -> List<Point>? {
  (from, to) = (max(1, points_reached(pass, after)), points_reached(pass, until))
  if from < to { pass.points[from - 1..to].list() } else { none }
}

// Whether `new` has just the ink that a pass gains between two times.
spec fn is_the_rest(new: List<Point>?, pass: Pass, nib: Nib, after: Int, until: Int) -> Bool {
  every spot: Spot {
    has_written(pass, nib, until, spot)
      == (has_written(pass, nib, after, spot)
        or (new is some(line) and line_inks(line, Tip(nib), spot)))
  }
}
