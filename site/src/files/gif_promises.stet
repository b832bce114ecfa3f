// The brief's rules about frames, for the pixels of a saved GIF.
import ../rules/look { Look, Nib }
import ../rules/schedule { Schedule }
import ./bitmap { Spot, Tip, line_inks, step_inks }
import ./gif_file { frame_time, frames, is_written, shows }

// It starts blank, and ends with the ink of each clip's whole line, and no other.
pub proof fn last_frame_is_the_track(timed: Schedule, look: Look, spot: Spot) {
  spec is_drawn = any pass in timed.passes { line_inks(pass.points, Tip(look.nib), spot) }
  claim if frames(timed, look) returns all {
    not shows(all[..1], spot) and shows(all, spot) == is_drawn
  }

  if frames(timed, look) returns all {
    spec end = (all.size - 1) * frame_time
    prove all[..all.size] == all
    prove is_written(timed, look.nib, end, spot) == is_drawn
  }
}

// While a frame lacks any of one step's ink, all that it shows comes from the steps before that
// one.
pub proof fn no_ink_beyond_an_unfinished_step(
  timed: Schedule,
  look: Look,
  number: Size,
  at: Size,
  step: Size,
  missing: Spot,
  shown: Spot,
) {
  require at < timed.passes.size and step < timed.passes[at].points.size - 1

  spec all = frames(timed, look)
  spec line = timed.passes[at].points
  spec is_due = step_inks(line[step], line[step + 1], Tip(look.nib), missing)
  claim if number < all.size and is_due and not shows(all[..number + 1], missing) {
    if shows(all[..number + 1], shown) { is_inked_before(timed, look.nib, at, step, shown) }
  }

  spec now = number * frame_time
  if number < all.size {
    prove shows(all[..number + 1], missing) == is_written(timed, look.nib, now, missing)
  }
}

spec fn is_inked_before(timed: Schedule, nib: Nib, at: Int, step: Int, spot: Spot) -> Bool {
  any clip, pass in timed.passes {
    any i in 0..pass.points.size - 1 {
      (clip < at or (clip == at and i < step))
        and step_inks(pass.points[i], pass.points[i + 1], Tip(nib), spot)
    }
  }
}
