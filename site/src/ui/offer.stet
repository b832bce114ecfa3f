// The offer to save dots and crossbars until each word ends. Nothing moves until it's accepted.
import icons { Icon }
import ../rules/look { plain_path }
import ../rules/names
import ../rules/offering
import ./edits
import ./work

live out_of_place = offering.marks_out_of_place(work.track.clips, work.reading)

// While the pointer or the focus is on the offer, the card shows which marks it means.
var is_considered = false

// An offer that's taken away isn't told that they've left it.
task forget_offer {
  run while @out_of_place.is_empty()

  @is_considered = false
}

pub view Offer() {
  if not @out_of_place.is_empty() {
    <section
      class="offer"
      aria-label="Dots and crossbars"
      on.pointerenter={@is_considered = true}
      on.pointerleave={@is_considered = false}
      on.focusin={@is_considered = true}
      on.focusout={@is_considered = false}
    >
      <h2>"Dot the i’s last?"</h2>
      <p>
        "A fluent hand finishes each word, and then goes back for its marks. That would move {names.mark_count(@out_of_place, work.reading)}."
      </p>
      <EarlyMarks/>
      <button on.click={edits.save_marks_for_last()}>
        <Icon name={icons.sparkles}/>"Save them for each word’s end"
      </button>
    </section>
  } else if work.reading.marks.any(mark => mark is not none) {
    <p class="settled muted">
      <Icon name={icons.check}/>
      "The dots and crossbars that were found come at the end of their words."
    </p>
  }
}

view EarlyMarks() {
  for at, name in work.clip_names key at {
    if work.reading.is_ahead_of_stem(work.track.clips, at) {
      <p class="early">"{name} comes before the stroke that it belongs to."</p>
    }
  }
}

// This is drawn on the card.
pub view OfferedMarks() {
  if not @is_considered { return }
  for stroke in @out_of_place {
    <path class="offered" d={plain_path(work.strokes[stroke].points)}/>
  }
}
