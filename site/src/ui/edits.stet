// The changes that a person can ask for, and where each one leaves the playhead.
import widgets/toasts
import ../rules/sample
import ../rules/track { Track }
import ./work
import ./playhead

pub fn clear_card() {
  if not work.is_sample {
    toasts.show("The card is clear. Undo brings your lettering back.")
  }

  work.change(card => card.track = Track())
  playhead.go_to_end()
}

pub fn show_sample() {
  work.change(card => card.track = sample.lettering())
  playhead.play_from(0)
}

pub fn move(from: Size, to: Size) {
  work.change(card => card.track.move(from, to))
  playhead.go_to_clip(to)
}
