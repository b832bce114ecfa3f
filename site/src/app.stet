import icons { Icon }
import widgets/tabs
import widgets/toasts
import widgets/tooltips
import ./rules/gathering
import ./rules/offering
import ./rules/sorting
import ./rules/track { Track }
import ./ui/arrange_bar { ArrangeBar }
import ./ui/inspector { Inspector }
import ./ui/keys
import ./ui/offer { Offer }
import ./ui/playhead
import ./ui/saving
import ./ui/sort_button { SortButton }
import ./ui/stage { Stage }
import ./ui/stationery { Stationery }
import ./ui/timeline { Timeline }
import ./ui/toolbar { Toolbar }
import ./ui/tools
import ./ui/transport { Transport }
import ./ui/work

// Clips change places only by the offer, by sorting, or by the controls with which a person moves
// them.
claim never uses Track.rearrange except [
  offering.save_marks_for_last,
  gathering.gather,
  sorting.sort,
]

claim never uses offering.save_marks_for_last except [Offer]
claim never uses gathering.gather except [ArrangeBar]
claim never uses sorting.sort except [SortButton]
claim never uses Track.move except [Inspector, Timeline]

// The quickest way to explain the page is to show it at work.
task play_sample {
  if work.is_sample and not Window.matches_media("(prefers-reduced-motion: reduce)") {
    playhead.play_from(0)
  }
}

view Page() {
  <main class="editor" on.keydown={keys.press(event)} on.keyup={keys.release(event)}>
    <TopBar/>
    <section class="desk" aria-label="Card">
      <Toolbar/>
      <Stage/>
      if tools.chosen == :arrange { <ArrangeBar/> }
    </section>
    <SidePanel/>
    <section class="track-panel" aria-label="Track"><Transport/><Timeline/></section>
    if saving.is_open { <saving.SaveDialog/> }
    <keys.Help/>
    <toasts.ToastList/>
    <tooltips.Tooltips/>
  </main>
}

table Tab    | label: Str {
  timing     | "Timing"
  stationery | "Stationery"
}

view SidePanel() {
  var open = Tab.timing

  <aside class="side-panel">
    <tabs.Tabs
      id="side"
      aria-label="Settings"
      items={Tab.all}
      selected={@open}
      on.select={@open = value}
    >
      view label(tab) { {tab.label} }
    </tabs.Tabs>
    <tabs.Panel id="side" class="stack">
      match @open {
        :timing => {
          <Inspector/>
          <SortButton/>
          <Offer/>
        }
        :stationery => <Stationery/>
      }
    </tabs.Panel>
  </aside>
}

view TopBar() {
  <header class="top-bar">
    <h1>"Inkling"</h1>
    <p class="muted wide-only">"Your handwriting, writing itself"</p>
    <button
      class="ghost icon end"
      aria-label="Undo"
      data-tip="Undo"
      disabled={not work.can_undo}
      on.click={work.undo()}
    >
      <Icon name={icons.undo_2}/>
    </button>
    <button
      class="ghost icon"
      aria-label="Redo"
      data-tip="Redo"
      disabled={not work.can_redo}
      on.click={work.redo()}
    >
      <Icon name={icons.redo_2}/>
    </button>
    <button
      class="ghost icon wide-only"
      aria-label="Keyboard shortcuts"
      data-tip="Keyboard shortcuts"
      on.click={keys.show_help()}
    >
      <Icon name={icons.keyboard}/>
    </button>
    <button class="primary" disabled={work.is_blank} on.click={saving.open()}>
      "Save animation"
    </button>
  </header>
}
