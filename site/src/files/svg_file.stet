// The animation as an SVG picture, which has no scripts and loads nothing.
//
// Its paths are the finished lettering, and each animation only holds its path back for a while.
// So the last frame is the drawn strokes, and a viewer that can't animate shows them too.
import markup
import ../rules/border
import ../rules/look { Look, Nib }
import ../rules/schedule { Pass, Schedule, in_seconds, rest }
import ../rules/stroke { card_height, card_width }

pub fn picture(timed: Schedule, look: Look, title: Str, repeats: Bool) -> Text {
  heading: Html = "<title>{title}</title>"
  again = if repeats { ";clock.end" } else { "" }
  """
    <svg xmlns="http://www.w3.org/2000/svg" viewBox="0 0 {card_width} {card_height}" role="img" fill="none" stroke-linecap="round" stroke-linejoin="round">
    {heading.xml()}
    <rect width="{card_width}" height="{card_height}" fill="{look.paper.color}">
    <set id="clock" attributeName="opacity" to="1" begin="0s{again}" dur="{seconds(timed.length + rest)}"/>
    </rect>
    <path d="{border.path(look.border)}" stroke="{look.paper.trim}" stroke-width="{border.line_width}"/>
    <g transform="{look.nib.transform()}" stroke="{look.paper.ink}" stroke-width="{look.nib.stretched_width()}">
    {timed.passes.map(pass => animated_path(pass, look.nib)).join("\n")}
    </g>
    </svg>
    """
}

// The same picture in a page of its own, which fills the window with the paper's color.
pub fn web_page(timed: Schedule, look: Look, title: Str, repeats: Bool) -> Text {
  heading: Html = "<title>{title}</title>"
  """
    <!doctype html>
    <meta charset="utf-8">
    <meta name="viewport" content="width=device-width, initial-scale=1">
    {heading.text()}
    <style>body \{ margin: 0; background: {look.paper.color} } svg \{ position: fixed; width: 100%; height: 100% }</style>
    {picture(timed, look, title, repeats)}
    """
}

// The path is hidden until the pen lands, and is then one dash that grows from point to point.
fn animated_path(pass: Pass, nib: Nib) -> Text {
  duration = pass.end() - pass.start()
  lengths = dash_lengths(pass, nib)
  gap = lengths[lengths.size - 1] + 1000
  dashes = lengths.map(length => "{length} {gap}").join(";")
  shares = pass.times.map(time => (F64(time - pass.start()) / F64(duration)).to_fixed(5)).join(";")
  """
    <path d="{nib.path(pass.points)}">
    <set attributeName="visibility" to="hidden" begin="clock.begin" dur="{seconds(pass.start())}"/>
    <animate attributeName="stroke-dasharray" begin="clock.begin+{seconds(pass.start())}" dur="{seconds(duration)}" values="{dashes}" keyTimes="{shares}"/>
    </path>
    """
}

// Dashes are measured on the nib's stretched card.
fn dash_lengths(pass: Pass, nib: Nib) -> List<Int> {
  places = pass.points.map(point => nib.stretch(point))
  var lengths = List<Int>(), total = 0.0
  for i, (x, y) in places {
    if i > 0 {
      total += F64(x - places[i - 1].0).hypot(F64(y - places[i - 1].1))
    }

    lengths.push(total.round().to_int_clamped())
  }

  lengths
}

fn seconds(time: Int) -> Text { "{in_seconds(time).to_fixed(6)}s" }
