// What the pointer does on the card while Pick is chosen.
import ../rules/frame
import ./playhead
import ./pointer
import ./work

const reach = 220.0

// Brings the playhead to the moment when the nearest ink is written, if there's any in reach.
pub fn pick(event: PointerEvent) {
  playhead.go_to(frame.time_near(work.timed, pointer.place_of(event), reach) else return)
}
