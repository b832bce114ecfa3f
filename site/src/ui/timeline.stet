// The track: a ruler, the clips laid out in time, and the playhead over them.
import browser
import extra/sortable { Sortable }
import ../rules/clip_pictures
import ../rules/look { plain_path }
import ../rules/names
import ../rules/schedule { Pass, hundredth, in_seconds, one_second }
import ../rules/stroke { Stroke }
import ./arranging
import ./dragging
import ./edits
import ./playhead
import ./work

// How near the playhead may come to either edge before the track scrolls, in pixels.
const scroll_margin = 12.0

var pixels_a_second = 160

fn pixels(time: Int) -> F64 { in_seconds(time) * F64(@pixels_a_second) }

pub view Zoom() {
  <label class="inline-slider wide-only">
    "Zoom" <input type="range" min="60" max="600" step="20" value={edit @pixels_a_second}/>
  </label>
}

pub view Timeline() {
  var is_held = false

  // Scrolling under a pointer that's scrubbing would move the playhead again, without end.
  task keep_playhead_in_view {
    restart on playhead.time, @pixels_a_second

    await next_draw()
    if not @is_held { scroll_to(pixels(playhead.time)) }
  }

  // This comes second, since laying out moves the playhead too.
  task keep_selection_in_view {
    restart on arranging.selected, work.strokes

    await next_draw()
    if playhead.clip is some(at) and arranging.selected.has(work.track.clips[at].stroke) { return }
    scroll_to(pixels(work.timed.passes[arranging.first_clip else return].start()))
  }

  <div id="timeline">
    if work.is_blank {
      <p class="no-clips muted">"Each stroke that you draw becomes a clip here."</p>
    } else {
      <div class="lanes" style.width="{pixels(work.timed.length)}px">
        <Ruler
          on.pointerdown={@is_held = true}
          on.pointerup={@is_held = false}
          on.pointercancel={@is_held = false}
        />
        <Clips/>
        <div class="playhead" style.left="{pixels(playhead.time)}px"></div>
      </div>
    }
  </div>
}

fn scroll_to(x: F64) {
  box = document.element("div#timeline")
  width = F64(box.client_width)
  if x < box.scroll_left or x > box.scroll_left + width - 2.0 * scroll_margin {
    box.scroll_left = x - width / 4.0
  }
}

// A slider that can't be seen lies over the ruler, so scrubbing works by mouse, finger or keys.
view Ruler(...div) {
  <div class="ruler" ...>
    for second in 0..=work.timed.length / one_second {
      <span aria-hidden="true" style.left="{pixels(second * one_second)}px">"{second}s"</span>
    }
    <input
      type="range"
      aria-label="Playhead"
      aria-valuetext="{names.seconds(playhead.time)} seconds"
      min="0"
      max={work.timed.length.ceil_div(hundredth)}
      value={playhead.time.ceil_div(hundredth)}
      on.input={playhead.go_to(value * hundredth)}
    />
  </div>
}

data Row { at: Size, name: Text }

view Clips() {
  live rows = List.filled_by(work.clip_names.size, at => Row { at, name: work.clip_names[at] })

  <Sortable
    class="clips"
    items={@rows}
    id={row => row.name}
    name={row => row.name}
    label="Clips"
    flow={:across}
    on.move={edits.move(value.from.index, value.to.index)}
  >
    view row(row) {
      clip = work.track.clips.get(row.at) else return
      <ClipBlock
        at={row.at}
        name={row.name}
        word={work.reading.word(clip)}
        is_selected={dragging.selected.has(clip.stroke)}
        pass={work.timed.passes[row.at]}
        whole={work.strokes[clip.stroke]}
      />
    }
  </Sortable>
}

// A clip and the lift before it. A part of a stroke is shown over a trace of the `whole`.
view ClipBlock(at: Size, name: Str, word: Int, is_selected: Bool, pass: Pass, whole: Stroke) {
  live is_current = playhead.clip == at

  fn go_to_pointer(event: PointerEvent) {
    time = F64(pass.lifts_at) + F64(pass.end() - pass.lifts_at) * event.x / event.width
    playhead.go_to(time.to_int_clamped(pass.lifts_at, pass.end() - 1))
  }

  <div
    role="presentation"
    class="slot word-{word % 5}"
    class.current={@is_current}
    class.selected={is_selected}
    on.pointerdown={playhead.pause()}
    on.click={go_to_pointer(event)}
  >
    <div class="lift" style.width="{pixels(pass.start() - pass.lifts_at)}px"></div>
    <div class="clip" data-tip={name} style.width="{pixels(pass.end() - pass.start())}px">
      <svg class="speed" viewBox="0 0 100 100" preserveAspectRatio="none" aria-hidden="true">
        <path d={clip_pictures.speed_graph(pass)}/>
      </svg>
      <svg class="thumbnail" viewBox={clip_pictures.thumbnail_box(whole.points)} aria-hidden="true">
        if pass.points.size < whole.points.size {
          <path opacity="0.2" d={plain_path(whole.points)}/>
        }
        <path class="part" d={plain_path(pass.points)}/>
      </svg>
      <span class="sr-only">{name}</span>
    </div>
    if is_selected { <span class="sr-only">"Selected"</span> }
  </div>
}
