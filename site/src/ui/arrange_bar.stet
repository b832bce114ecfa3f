// The controls under the card, while Arrange is chosen. They have no tooltips, since an open one
// would take the Escape that's meant for the selection.
import icons { Icon }
import ../rules/layout { Adjustment }
import ./arranging
import ./playhead

pub view ArrangeBar() {
  // Reaching for a control stops the playing, so that Select word takes the word that the person
  // saw.
  <section id="arrange-bar" aria-label="Arranging" tabindex="-1" on.pointerdown={playhead.pause()}>
    <p class="muted" role="status">
      if arranging.has_selection {
        "{arranging.selected.size.with_noun("stroke", "strokes")} selected"
      } else {
        "Press a word, or drag a box round strokes."
      }
    </p>
    <div class="group">
      <Control icon={icons.whole_word} on.click={arranging.select_word()}>"Select word"</Control>
      <Control icon={icons.square_dashed} on.click={arranging.select_all()}>"Select all"</Control>
    </div>
    <div class="group">
      <Adjuster icon={icons.align_center_vertical} adjustment={:center_across}>
        "Center across"
      </Adjuster>
      <Adjuster icon={icons.align_center_horizontal} adjustment={:center_down}>
        "Center down"
      </Adjuster>
      <Adjuster icon={icons.minimize_2} adjustment={:smaller}>"Smaller"</Adjuster>
      <Adjuster icon={icons.maximize_2} adjustment={:larger}>"Larger"</Adjuster>
    </div>
    <div class="group">
      <Control
        icon={icons.arrow_left_to_line}
        disabled={not arranging.can_write(:earlier)}
        on.click={arranging.write(:earlier)}
      >
        "Write earlier"
      </Control>
      <Control
        icon={icons.arrow_right_to_line}
        disabled={not arranging.can_write(:later)}
        on.click={arranging.write(:later)}
      >
        "Write later"
      </Control>
      <Control
        icon={icons.eraser}
        disabled={not arranging.has_selection}
        on.click={arranging.erase()}
      >
        "Erase selection"
      </Control>
    </div>
  </section>
}

view Adjuster(icon: icons.Drawing, adjustment: Adjustment, children: view()) {
  <Control
    icon={icon}
    disabled={not arranging.can_adjust(adjustment)}
    on.click={arranging.adjust(adjustment)}
  >
    children()
  </Control>
}

view Control(icon: icons.Drawing, children: view(), ...button) {
  <button class="ghost" ...><Icon name={icon}/>children()</button>
}
