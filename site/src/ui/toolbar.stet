// The controls above the card.
import icons { Icon }
import ./drawing
import ./edits
import ./tools
import ./work

pub view Toolbar() {
  <div class="row toolbar" class.arranging={tools.chosen == :arrange}>
    <div class="segmented" role="group" aria-label="Tool">
      <button aria-pressed={tools.chosen == :draw} on.click={tools.choose(:draw)}>
        <Icon name={icons.pen_tool}/>"Draw"
      </button>
      <button
        aria-pressed={tools.chosen == :pick}
        disabled={work.is_blank}
        data-tip="Touch the lettering to bring the playhead there"
        on.click={tools.choose(:pick)}
      >
        <Icon name={icons.mouse_pointer_2}/>"Pick"
      </button>
      <button
        aria-pressed={tools.chosen == :arrange}
        disabled={work.is_blank}
        on.click={tools.choose(:arrange)}
      >
        <Icon name={icons.move}/>"Arrange"
      </button>
    </div>
    if tools.chosen != :arrange {
      <button
        class="ghost small"
        aria-pressed={drawing.is_steadied}
        data-tip="The ink trails your pointer a little, which smooths out a tremble"
        on.click={drawing.toggle_steadying()}
      >
        <Icon name={icons.spline}/>"Steady hand"
      </button>
    }
    <button
      class="ghost small"
      aria-pressed={drawing.shows_guides}
      data-tip="Lines to write on, which aren't in the animation"
      on.click={drawing.toggle_guides()}
    >
      <Icon name={icons.ruler}/>"Guides"
    </button>
    <div class="row end">
      if work.is_blank {
        <button class="ghost small" on.click={edits.show_sample()}>"Show the sample"</button>
      } else if work.is_sample {
        <span class="muted">"This is a sample."</span>
        <button class="small invitation" on.click={edits.clear_card()}>"Start your own"</button>
      } else {
        <button class="ghost small" on.click={edits.clear_card()}>"Clear the card"</button>
      }
    </div>
  </div>
}
