import icons { Icon }
import ../rules/names
import ./edits
import ./playhead
import ./timeline { Zoom }
import ./work

pub view Transport() {
  live is_blank = work.track.clips.is_empty()

  <div class="row transport">
    <button class="play" disabled={@is_blank} on.click={playhead.play_or_pause()}>
      if playhead.is_playing {
        <Icon name={icons.pause}/>"Pause"
      } else {
        <Icon name={icons.play}/>"Play"
      }
    </button>
    <span class="clock">
      {names.seconds(playhead.time)}
      <span class="muted">" / {names.seconds(work.timed.length)} s"</span>
    </span>
    <label class="inline-slider end">
      "Tempo"
      <input
        type="range"
        aria-label="Tempo"
        min="25"
        max="400"
        step="5"
        value={work.tempo}
        on.input={edits.set_tempo(value)}
        on.change={work.end_step()}
      />
      <span class="figure">"{work.tempo}%"</span>
    </label>
    <Zoom/>
  </div>
}
