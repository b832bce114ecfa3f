// The selection, and the changes that a person can ask for to it.
import ../rules/card { Card }
import ../rules/gathering { Way }
import ../rules/layout { Adjustment }
import ../rules/selection { Selection }
import ./playhead
import ./work

var chosen = Selection()
var chosen_in_numbering = 0

// It's empty once its numbers might stand for other strokes.
pub live selected: Selection = if @chosen_in_numbering == work.numbering {
  @chosen
} else {
  Selection()
}

pub live has_selection = not @selected.is_empty()

// The place on the track of its first clip.
pub live first_clip = work.track.clips.find_where(clip => @selected.has(clip.stroke))

pub fn select(take strokes: Selection) {
  @chosen = strokes
  @chosen_in_numbering = work.numbering
}

pub fn clear() { select(Selection()) }

pub fn select_all() { select(selection.all_of(work.strokes)) }

pub fn select_word() {
  at = playhead.clip else return
  select(selection.word_of(work.track.clips[at].stroke, work.reading))
}

pub fn toggle_word_of(stroke: Size) {
  word = selection.word_of(stroke, work.reading)
  select(if @selected.has(stroke) { @selected.difference(word) } else { word.union(@selected) })
}

pub fn can_adjust(adjustment: Adjustment) -> Bool {
  layout.adjusted(work.strokes, @selected, adjustment) != work.strokes
}

pub fn adjust(adjustment: Adjustment) {
  playhead.keep_place(() => work.change(card => lay_out(edit card, adjustment)))
}

// For a key that's held down, whose repeats are all one step of Undo.
pub fn keep_adjusting(adjustment: Adjustment) {
  playhead.keep_place(() => work.keep_changing(card => lay_out(edit card, adjustment)))
}

fn lay_out(edit card: Card, adjustment: Adjustment) {
  card.track.lay_out(layout.adjusted(card.track.strokes, @selected, adjustment))
}

pub fn can_write(way: Way) -> Bool {
  gathering.gathered(work.track.clips, @selected, work.reading, way) != work.track.clips
}

pub fn write(way: Way) {
  work.change(card => gathering.gather(edit card.track, @selected, work.reading, way))
  playhead.go_to_clip(@first_clip else return)
}

pub fn erase() {
  if not @has_selection { return }
  work.change(card => selection.erase(@selected, edit card.track))
  playhead.stop_after_edit()
}
