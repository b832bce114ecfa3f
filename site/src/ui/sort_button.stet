// The button that sorts the whole card. It has no tooltip, since an open one would take the Escape
// that's meant for a selection.
import icons { Icon }
import ../rules/sorting
import ../rules/standing
import ./playhead
import ./work

live standings = standing.standings_of(work.reading)
live is_in_order = sorting.sorted(work.track.clips, @standings) == work.track.clips

fn sort() {
  work.change(card => sorting.sort(edit card.track, @standings))
  playhead.stop_after_edit()
}

pub view SortButton() {
  <div class="sorting">
    <button disabled={@is_in_order} on.click={sort()}>
      <Icon name={icons.move_right}/>"Write words left to right"
    </button>
  </div>
}
