// The dialog that previews the animation, and saves it as a file.
import icons { Icon }
import widgets/dialog
import widgets/toasts
import ../files/gif_file
import ../files/svg_file
import ../rules/names
import ./playhead
import ./preview { Preview }
import ./work

table Format | label: Str    | extension: Str | content_type: Str | purpose: Str {
  gif        | "GIF"         | "gif"          | "image/gif"       | "For a message or an email."
  page       | "Web page"    | "html"         | "text/html"       | "Opens in a browser, and fills the window."
  svg        | "SVG picture" | "svg"          | "image/svg+xml"   | "For a wedding website. Sharp at any size."
}

pub var is_open = false

var format = Format.gif
var typed_title = ""
var repeats = true

live title = if @typed_title.is_blank() { "Our announcement" } else { Text(@typed_title.trim()) }

pub fn open() {
  playhead.pause()
  @is_open = not work.is_blank
}

fn file_in(kind: Format) -> File {
  contents = match kind {
    :gif => gif_file.picture(work.timed, work.look, @repeats)
    :page => svg_file.web_page(work.timed, work.look, @title, @repeats).into_bytes()
    :svg => svg_file.picture(work.timed, work.look, @title, @repeats).into_bytes()
  }

  Files.from_bytes("{names.file_stem(@title)}.{kind.extension}", kind.content_type, contents)
}

fn save() {
  file = file_in(@format)
  Files.download(file)
  @is_open = false
  toasts.show("Look for {Files.name(file)} in your downloads.", kind: :success)
}

pub view SaveDialog() {
  <dialog.Dialog class="saving" aria-label="Save your animation" on.close={@is_open = false}>
    <h2>"Save your animation"</h2>
    <div class="halves">
      <figure>
        <Preview repeats={@repeats}/>
        <figcaption class="muted">
          "{names.seconds(work.timed.length)} seconds of writing, in one file that needs no connection."
        </figcaption>
      </figure>
      <form on.submit={save()}>
        <label>
          "Title" <input placeholder="Our announcement" maxlength="80" value={edit @typed_title}/>
        </label>
        <Formats/>
        <label>
          <input type="checkbox" role="switch" checked={edit @repeats}/>"Repeat after a short rest"
        </label>
        <footer>
          <button type="button" on.click={@is_open = false}>"Cancel"</button>
          <button class="primary"><Icon name={icons.download}/>"Download"</button>
        </footer>
      </form>
    </div>
  </dialog.Dialog>
}

view Formats() {
  <fieldset>
    <legend>"Save as"</legend>
    for choice in Format.all {
      <label>
        <input
          type="radio"
          name="format"
          aria-label={choice.label}
          checked={@format == choice}
          on.change={@format = choice}
        />
        <span>{choice.label}<small class="muted">{choice.purpose}</small></span>
      </label>
    }
  </fieldset>
}
