// The moment that's on show, and playing.
import ../rules/frame
import ./work

// This is none while the playhead rests at the end, so that it stays there when the end moves.
var position: Int? = none

pub var is_playing = false

pub live time = min(@position else work.timed.length, work.timed.length)

// The place on the track of the clip that's under the playhead.
pub live clip = frame.clip_at(work.timed, @time)

pub fn go_to(moment: Int) {
  @is_playing = false
  @position = if moment < work.timed.length { max(0, moment) } else { none }
}

pub fn go_to_end() { go_to(work.timed.length) }

// Stops the playing, and keeps the playhead's time. If the edit has left that past the end, the
// playhead rests at the end. With `pause` it would jump back once the card was long enough again.
pub fn stop_after_edit() { go_to(@time) }

pub fn go_to_clip(at: Size) { go_to(frame.time_within(work.timed.passes[at], 0.5)) }

pub fn skip(clips: Int) {
  at = @clip else return
  go_to_clip((at + clips).clamp(0, work.timed.passes.size - 1))
}

// Makes a change of timing, and keeps the playhead as far through its clip as it was. Otherwise a
// clip could slide out from under the playhead while it's being adjusted.
pub fn keep_place(retime: fn()) {
  at = @clip else return retime()
  if @time == work.timed.length {
    go_to_end()
    return retime()
  }

  share = frame.share_written(work.timed.passes[at], @time)
  retime()
  go_to(frame.time_within(work.timed.passes[at], share))
}

pub fn play_from(moment: Int) {
  go_to(moment)
  @is_playing = @position is not none
}

pub fn pause() { @is_playing = false }

pub fn play_or_pause() {
  if @is_playing { return pause() }
  play_from(if @time < work.timed.length { @time } else { 0 })
}

task advance {
  run while @is_playing

  var last_frame = await Window.next_frame()
  loop {
    now = await Window.next_frame()

    // A hidden tab gets no frames, and should go on from where it was.
    elapsed = min(now - last_frame, 100.0)
    last_frame = now
    next = @time + (elapsed * 1000.0).to_int_clamped(0)
    if next < work.timed.length { @position = next } else { go_to_end() }
  }
}
