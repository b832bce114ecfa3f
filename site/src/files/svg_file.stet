// The animation as an SVG picture, which has no scripts and loads nothing.
//
// Its paths are the finished lettering, and each animation only holds its path back for a while.
// So the last frame is the drawn strokes, and a viewer that can't animate shows them too.
import markup
import ../rules/border
import ../rules/look { Look, Nib }
import ../rules/schedule { Schedule, one_second, rest }
import ../rules/stroke { card_height, card_width }
import ./animated_path { AnimatedPath, last_key_time }

pub fn picture(timed: Schedule, look: Look, title: Str, repeats: Bool) -> Text {
  // Every clip's path is there, and nothing is drawn over them.
  claim result.ends_with(elements(timed, look.nib).join("\n") + "\n</g>\n</svg>")

  heading: Html = "<title>{title}</title>"
  again = if repeats { ";clock.end" } else { "" }
  """
    <svg xmlns="http://www.w3.org/2000/svg" viewBox="0 0 {card_width} {card_height}" role="img" fill="none" stroke-linecap="round" stroke-linejoin="round">
    {heading.xml()}
    <rect width="{card_width}" height="{card_height}" fill="{look.paper.color}">
    <set id="clock" attributeName="opacity" to="1" begin="0s{again}" dur="{seconds(timed.length + rest)}"/>
    </rect>
    <path d="{border.path(look.border)}" stroke="{look.paper.trim}" stroke-width="{border.line_width}"/>
    <g transform="{look.nib.transform()}" stroke="{look.paper.ink}" stroke-width="{look.nib.stretched_width()}">
    {elements(timed, look.nib).join("\n")}
    </g>
    </svg>
    """
}

// The same picture in a page of its own, which fills the window with the paper's color.
pub fn web_page(timed: Schedule, look: Look, title: Str, repeats: Bool) -> Text {
  claim result.ends_with(picture(timed, look, title, repeats))

  heading: Html = "<title>{title}</title>"
  """
    <!doctype html>
    <meta charset="utf-8">
    <meta name="viewport" content="width=device-width, initial-scale=1">
    {heading.text()}
    <style>body \{ margin: 0; background: {look.paper.color} } svg \{ position: fixed; width: 100%; height: 100% }</style>
    {picture(timed, look, title, repeats)}
    """
}

pub fn paths(timed: Schedule, nib: Nib) -> List<AnimatedPath> {
  timed.passes.map(pass => AnimatedPath(pass, nib))
}

fn elements(timed: Schedule, nib: Nib) -> List<Text> {
  claim result.size == timed.passes.size
  claim every at, text in result { text == element(paths(timed, nib)[at], nib) }

  paths(timed, nib).map(path => element(path, nib))
}

fn element(path: AnimatedPath, nib: Nib) -> Text {
  dashes = path.dashes.map(length => "{length} {path.gap}").join(";")
  shares = path.key_times.map(share).join(";")
  """
    <path d="{nib.path(path.points)}">
    <set attributeName="visibility" to="hidden" begin="clock.begin" dur="{seconds(path.hidden_for)}"/>
    <animate attributeName="stroke-dasharray" begin="clock.begin+{seconds(path.begin)}" dur="{seconds(path.duration)}" values="{dashes}" keyTimes="{shares}"/>
    </path>
    """
}

// Times are written to their last digit, so no rounding can make two paths overlap.
fn seconds(time: Int) -> Text { "{time / one_second}.{(time % one_second).zero_pad(6)}s" }

fn share(key_time: Int) -> Text {
  "{key_time / last_key_time}.{(key_time % last_key_time).zero_pad(5)}"
}
