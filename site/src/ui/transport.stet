import icons { Icon }
import ../rules/schedule { in_seconds }
import ./document
import ./playhead

pub view Transport() {
  live is_blank = document.track.clips.is_empty()

  <div class="row transport">
    <button class="play" disabled={@is_blank} on.click={playhead.play_or_pause()}>
      if playhead.is_playing {
        <Icon name={icons.pause}/>"Pause"
      } else {
        <Icon name={icons.play}/>"Play"
      }
    </button>
    <span class="clock">
      {in_seconds(playhead.time).to_fixed(2)}
      <span class="muted">" / {in_seconds(document.timed.length).to_fixed(2)} s"</span>
    </span>
  </div>
}
