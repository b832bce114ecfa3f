// The changes that a person can ask for, and where each one leaves the playhead.
import widgets/toasts
import ../rules/card { Card }
import ../rules/frame
import ../rules/offering
import ../rules/reading { Reading }
import ../rules/sample
import ../rules/track { Pace, Pause, Timing, Track }
import ./playhead
import ./work

pub fn clear_card() {
  if not work.is_sample {
    toasts.show("The card is clear. Undo brings your lettering back.")
  }

  work.change(card => card.track = Track())
  playhead.go_to_end()
}

pub fn show_sample() {
  work.change(card => card.track = sample.lettering())
  playhead.play_from(0)
}

pub fn move(from: Size, to: Size) {
  work.change(card => card.track.move(from, to))
  playhead.go_to_clip(to)
}

// The steps before the playhead in its clip, if the clip can be split there.
pub live split_point: Size? = if playhead.clip is some(at) {
  frame.split_at(work.timed.passes[at], playhead.time)
} else {
  none
}

pub fn split() {
  at = playhead.clip else return
  steps = @split_point else return
  work.change(card => card.track.split(at, steps))
  playhead.go_to(work.timed.passes[at + 1].start())
}

pub fn join() {
  at = playhead.clip else return
  if not work.track.is_continuation(at) { return }
  work.change(card => card.track.join(at))
  playhead.go_to_clip(at - 1)
}

// Moves the clip under the playhead by this many places.
pub fn shift(places: Int) {
  at = playhead.clip else return
  if 0 <= at + places < work.track.clips.size { move(at, at + places) }
}

pub fn erase() {
  at = playhead.clip else return
  work.change(card => card.track.erase(card.track.clips[at].stroke))
  playhead.stop_after_edit()
}

pub fn reverse() {
  playhead.keep_place(() => {
    work.change(card => retime(edit card, timing => timing.is_reversed = not timing.is_reversed))
  })
}

pub fn set_pace(pace: Pace) {
  slide(card => retime(edit card, timing => timing.pace = pace))
}

pub fn set_pause(pause: Pause) {
  slide(card => retime(edit card, timing => timing.pause = pause))
}

pub fn set_tempo(tempo: Pace) { slide(card => card.tempo = tempo) }

// Makes one of a slider's changes.
fn slide(change: fn(edit Card)) { playhead.keep_place(() => work.keep_changing(change)) }

// Changes the timing of the clip under the playhead.
fn retime(edit card: Card, change: fn(edit Timing)) {
  at = playhead.clip else return
  var timing = copy card.track.clips[at].timing
  change(edit timing)
  card.track.retime(at, timing)
}

// The offer's claims need a proof that the reading has an entry for each stroke of this very track.
// The prover can't tell that of `work.reading`, so the strokes are read again here.
pub fn save_marks_for_last() {
  work.change(card => offering.save_marks_for_last(edit card.track, Reading(card.track.strokes)))
  playhead.play_from(0)
}
