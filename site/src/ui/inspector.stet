// The controls for the clip that's under the playhead.
import icons { Icon }
import ../rules/names
import ../rules/track { Timing }
import ./edits
import ./playhead
import ./work

pub view Inspector() {
  // Reaching for a control stops the playing, so that it changes the clip that the person saw.
  <section class="inspector" aria-label="Under the playhead" on.pointerdown={playhead.pause()}>
    if playhead.clip is some(at) {
      <Heading at={at}/>
      <Sliders timing={work.track.clips[at].timing}/>
      <Buttons at={at}/>
    } else {
      <FirstSteps/>
    }
  </section>
}

view Heading(at: Size) {
  pass = work.timed.passes.get(at) else return

  <hgroup>
    <h2>{work.clip_names[at]}</h2>
    <p>
      "Clip {at + 1} of {work.track.clips.size}, from {names.seconds(pass.start())} to {names.seconds(pass.end())} s"
    </p>
  </hgroup>
}

view Sliders(timing: Timing) {
  <label>
    "Speed"
    <span class="figure">"{timing.pace}%"</span>
    <input
      type="range"
      aria-label="Speed"
      min="25"
      max="400"
      step="5"
      value={timing.pace}
      on.input={edits.set_pace(value)}
      on.change={work.end_step()}
    />
  </label>
  <label>
    "Pause before"
    <span class="figure">"{names.seconds(timing.pause * 1000)} s"</span>
    <input
      type="range"
      aria-label="Pause before"
      min="0"
      max="3000"
      step="50"
      value={timing.pause}
      on.input={edits.set_pause(value)}
      on.change={work.end_step()}
    />
  </label>
}

view Buttons(at: Size) {
  clip = work.track.clips.get(at) else return

  <div class="buttons">
    <button
      data-tip="Cut this clip in two at the playhead"
      disabled={edits.split_point is none}
      on.click={edits.split()}
    >
      <Icon name={icons.scissors}/>"Split"
    </button>
    <button
      data-tip="Join this part to the one before it"
      disabled={not work.track.is_continuation(at)}
      on.click={edits.join()}
    >
      <Icon name={icons.link_2}/>"Join"
    </button>
    <button
      data-tip="Write it from the other end"
      aria-pressed={clip.timing.is_reversed}
      on.click={edits.reverse()}
    >
      <Icon name={icons.arrow_left_right}/>"Reverse"
    </button>
    <button data-tip="Swap with the clip before" disabled={at == 0} on.click={edits.shift(-1)}>
      <Icon name={icons.arrow_left}/>"Earlier"
    </button>
    <button
      data-tip="Swap with the clip after"
      disabled={at == work.track.clips.size - 1}
      on.click={edits.shift(1)}
    >
      <Icon name={icons.arrow_right}/>"Later"
    </button>
    <button data-tip="Erase this whole stroke, with all its parts" on.click={edits.erase()}>
      <Icon name={icons.eraser}/>"Erase"
    </button>
  </div>
}

view FirstSteps() {
  <h2>"How it works"</h2>
  <ol class="muted">
    <li>"Letter your names and the date with a mouse, a finger or a stylus."</li>
    <li>"Press Play, and a practiced pen writes them."</li>
    <li>"Stop anywhere to split, move or retime the clip under the playhead."</li>
    <li>"Save the animation, and send it."</li>
  </ol>
}
