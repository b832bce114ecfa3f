// The changes that a person can ask for, and where each one leaves the playhead.
import widgets/toasts
import ../rules/sample
import ../rules/track { Track }
import ./document
import ./playhead

pub fn clear_card() {
  if not document.is_sample {
    toasts.show("The card is clear. Undo brings your lettering back.")
  }

  document.change(card => card.track = Track())
  playhead.go_to_end()
}

pub fn show_sample() {
  document.change(card => card.track = sample.lettering())
  playhead.play_from(0)
}
