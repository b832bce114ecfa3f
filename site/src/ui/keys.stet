// The keyboard's shortcuts, and the dialog that lists them.
import page
import widgets/dialog
import widgets/shortcuts { Command }
import ../rules/schedule { hundredth }
import ./arranging
import ./edits
import ./playhead
import ./saving
import ./tools
import ./work

table Shortcut | label: Str                                  | keys: Str {
  play         | "Play or pause"                             | "space"
  step_back    | "Playhead back a little"                    | ","
  step_on      | "Playhead on a little"                      | "."
  previous     | "Previous clip"                             | "["
  next         | "Next clip"                                 | "]"
  split        | "Split at the playhead"                     | "s"
  join         | "Join to the part before"                   | "j"
  turn         | "Reverse the clip"                          | "r"
  erase        | "Erase the stroke, or the selection"        | "backspace"
  draw         | "Draw"                                      | "d"
  pick         | "Pick"                                      | "p"
  arrange      | "Arrange"                                   | "a"
  select_word  | "Select word, in Arrange"                   | "w"
  select_all   | "Select all, in Arrange"                    | "mod+a"
  abandon      | "Give up a stroke, a drag or the selection" | "escape"
  undo         | "Undo"                                      | "mod+z"
  redo         | "Redo"                                      | "mod+shift+z"
  save         | "Save the animation"                        | "mod+s"
  help         | "Show this list"                            | "?"
}

live commands = Shortcut.all.map(id => Command { id, label: id.label, keys: id.keys })

var listener = shortcuts.Listener()
var shows_help = false

pub fn show_help() { @shows_help = true }

pub fn press(event: KeyEvent) {
  // Space belongs to a button that has the focus.
  if event.key == " " and page.exists("button:focus") { return }
  if nudge(event) { return }
  usable = @commands.filter(
    command => tools.chosen == :arrange or command.id is not :select_word | :select_all
  )
  run(@listener.press(event, usable) else return)
}

table direction(key: Str) -> (Int, Int)? {
  "ArrowLeft"  => (-1, 0)
  "ArrowRight" => (1, 0)
  "ArrowUp"    => (0, -1)
  "ArrowDown"  => (0, 1)
  else         => none
}

// Moves the selection, and returns true, if that's what this key is for.
fn nudge(event: KeyEvent) -> Bool {
  (across, down) = direction(event.key) else return false
  if not arranging.has_selection or event.ctrl or event.alt or event.meta { return false }

  // The arrows belong to a slider, a tab or a clip's handle that has the focus.
  if page.exists(":is(input, [role=tab], .sortable-handle):focus") { return false }
  event.prevent_default()
  if not event.repeat { work.end_step() }
  units = if event.shift { 100 } else { 10 }
  arranging.keep_adjusting(:move(across * units, down * units))
  true
}

pub fn release(event: KeyEvent) {
  if direction(event.key) is not none { work.end_step() }
}

fn run(shortcut: Shortcut) {
  match shortcut {
    :play => playhead.play_or_pause()
    :step_back => playhead.go_to(playhead.time - 2 * hundredth)
    :step_on => playhead.go_to(playhead.time + 2 * hundredth)
    :previous => playhead.skip(-1)
    :next => playhead.skip(1)
    :split => edits.split()
    :join => edits.join()
    :turn => edits.reverse()
    :erase => if tools.chosen == :arrange { arranging.erase() } else { edits.erase() }
    :draw => tools.choose(:draw)
    :pick => if not work.is_blank { tools.choose(:pick) }
    :arrange => if not work.is_blank { tools.choose(:arrange) }
    :select_word | :select_all => {
      if shortcut == :select_word { arranging.select_word() } else { arranging.select_all() }

      // A slider that kept the focus would keep the arrows too.
      Window.focus("arrange-bar")
    }
    :abandon => tools.escape()
    :undo => work.undo()
    :redo => work.redo()
    :save => saving.open()
    :help => show_help()
  }
}

pub view Help() {
  if not @shows_help { return }
  <dialog.Dialog aria-label="Shortcuts" on.close={@shows_help = false}>
    // The list may have to scroll, and should open at its top.
    <h2 tabindex="-1" autofocus>"Shortcuts"</h2>
    <shortcuts.Sheet commands={@commands}/>
    <p class="muted">"The arrow keys move a selection, and go ten times as far with Shift."</p>
    <footer><button on.click={@shows_help = false}>"Close"</button></footer>
  </dialog.Dialog>
}
