// The card that's being edited, its history, and what follows from it.
import storage
import extra/undo { History }
import ../rules/card { Card }
import ../rules/names
import ../rules/reading { Reading }
import ../rules/sample
import ../rules/schedule { Schedule }
import ../rules/stroke { are_same_drawings }

live first_card = Card { track: sample.lettering() }

// Only the `:unsent` area outlasts a crash. Until there's a card in it, one that an earlier version
// left in `:local` stands in.
live left_earlier = storage.slot("card", @first_card)

live saved =
  storage.slot("card", @left_earlier.value, area: :unsent, on.outside_change: take_saved())

// The card has a var of its own, so that a person can go on working if the storage is full.
pub var current: Card = @saved.value
var history = History<Card>.new(max_steps: 200)

// Whether the latest step of the history can take more changes, since a slider or a key is held.
var is_step_open = false

// This goes up whenever a stroke's number may have come to stand for another stroke.
pub var numbering = 0

pub live track = @current.track
pub live strokes = @track.strokes
pub live look = @current.look
pub live tempo = @current.tempo
pub live timed = Schedule(@track, @tempo)
pub live reading = Reading(@strokes)
pub live clip_names = @track.clips.map(clip => names.clip_name(clip, @track, @reading))

pub live is_blank = @strokes.is_empty()
pub live is_sample = @strokes == @first_card.track.strokes
pub live can_undo = @history.can_undo()
pub live can_redo = @history.can_redo()

// Makes a change that Undo takes back in one step.
pub fn change(make_change: fn(edit Card)) {
  end_step()
  keep_changing(make_change)
  end_step()
}

// Makes one of a run of changes, by a slider that's dragged or a key that's held. Undo takes back
// the whole run, which lasts until `end_step` or any other change.
pub fn keep_changing(make_change: fn(edit Card)) {
  var changed = @current
  make_change(edit changed)
  if changed == @current { return }
  if not @is_step_open { @history.record(@current) }
  keep(changed)
  @is_step_open = true
}

pub fn end_step() { @is_step_open = false }

pub fn undo() {
  var earlier = @current
  if @history.undo(edit earlier) { keep(earlier) }
}

pub fn redo() {
  var later = @current
  if @history.redo(edit later) { keep(later) }
}

fn keep(take changed: Card) {
  if not are_same_drawings(changed.track.strokes, @strokes) { @numbering += 1 }
  @saved.set(changed)
  @current = changed
  end_step()
}

// The history goes, or Undo would erase what the other tab did.
fn take_saved() {
  @current = @saved.value
  @numbering += 1
  @history.clear()
  end_step()
}
