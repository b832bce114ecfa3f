// What a stroke is the bar of. There are three answers, since each is put to a use where a mistake
// does a different harm.
//
// - `sure_stems` makes a stroke a crossbar, which the offer then moves. It's the strictest, since
//   taking an arm for a bar would break up its letter.
// - `stems_touched` gives a stroke its place when a word is sorted. It takes in arms and untidy
//   bars, but they have to all but touch, or a letter would be sorted as part of its neighbor.
// - `possible_stems` keeps a stroke from being moved ahead of them. A false alarm costs little
//   there, so the bar may float or stop short, by a share of the stem's height.
import ../bounds { Bounds, largest_tap, speck }
import ./figures { Figure }
import ./uprights

// The strokes that this one plainly crosses as a bar, tallest first.
pub fn sure_stems(figure: Figure, figures: [Figure]) -> List<Size> {
  if not is_level_dash(figure) { return [] }
  bar = figure.box
  var nearby = List<Size>()
  for number, other in figures {
    is_taller = other.box.height() > bar.height() + speck
    is_underlined = bar.top - other.box.bottom > largest_tap
    if other.box.is_near(bar, speck) and is_taller and not is_underlined { nearby.push(number) }
  }

  uprights.holding_bar(figure, figures, nearby).sorted_by(stem => -figures[stem].box.height())
}

pub fn is_level_dash(figure: Figure) -> Bool {
  width = figure.box.width()
  width > largest_tap and figure.box.is_level() and figure.length <= 1.35 * F64(width)
}

// Its sure stems, and the other uprights that it meets and goes on to the right of. A bar may be
// too steep, wavy or short to be sure of, or stand out so little that it's taken for an arm.
pub fn stems_touched(figure: Figure, figures: [Figure]) -> List<Size> {
  bar = figure.box
  if bar.height() >= bar.width() or figure.length > 1.5 * F64(bar.width()) { return [] }
  var stems = sure_stems(figure, figures)
  for other in figures {
    if other.box.height() * 2 < bar.height() * 3 or not other.box.is_near(bar, speck) { continue }
    if uprights.reaches_past(figure, other.stroke) { stems.push_unique(other.number) }
  }

  stems
}

// The taller strokes that this one crosses or comes close to, if it's fairly straight and isn't
// upright. `roots` has the upright of each stroke that may be an arm or a bowl.
pub fn possible_stems(figure: Figure, figures: [Figure], roots: [Size?]) -> List<Size> {
  (bar, root) = (figure.box, roots[figure.number].map(number => figures[number].box))
  diagonal = F64(bar.width()).hypot(F64(bar.height()))
  is_straight = bar.height() * 5 <= bar.width() or figure.length <= 1.5 * diagonal
  is_upright = bar.width() * 5 <= bar.height() * 2
  if not is_straight or is_upright { return [] }
  hold: Hold = if is_sure_arm(figure, figures, roots) { :arm } else { :joined }
  var stems = List<Size>()
  for other in figures {
    stem = other.box
    is_taller = stem.height() * 4 > bar.height() * 5
    if not is_taller { continue }
    has_tall_root = root is some(upright) and upright.height() * 4 >= stem.height() * 3
    slip = widest_slip(bar, stem, if has_tall_root { hold } else { :free })
    if bar.is_near(stem, slip) and uprights.comes_within(slip, figure, other.stroke) {
      stems.push(other.number)
    }
  }

  stems
}

// Whether a stroke starts well inside the rest of its letter, as an arm of an E or a 5 does. A bar
// may touch the letter before it too, or a tail from the line above.
fn is_sure_arm(figure: Figure, figures: [Figure], roots: [Size?]) -> Bool {
  root = figures[roots[figure.number] else return false]
  var letter = root.box
  for other in figures {
    is_fellow = other.number != figure.number and roots[other.number] == root.number
    if is_fellow and other.box.center() > root.box.center() { letter = letter.including(other.box) }
  }

  is_more_than_an_upright = letter.width() * 3 > letter.height()
  starts_inside = (figure.box.left - letter.left) * 4 < letter.width() * 3
  is_high_enough = (figure.box.middle() - letter.top) * 5 <= letter.height() * 3
  is_more_than_an_upright and starts_inside and is_high_enough
}

// Where a bar is, by the stroke that may be its stem. One that's `beside` it is level and high up.
type Place = over | beside | elsewhere

// A bar may be joined to another tall upright, and may plainly be that one's arm.
type Hold = free | joined | arm

// A bar may miss its stem by one part in this many of the stem's height. Arms and slanted letters
// come close to the next letter and the next line, so they're allowed less.
table leeway(place: Place, hold: Hold) -> Int {
  :over   | :free   => 2
  :over   | _       => 4
  :beside | :free   => 4
  :beside | :joined => 5
  _       | _       => 8
}

fn widest_slip(bar: Bounds, stem: Bounds, hold: Hold) -> Int {
  is_over = bar.middle() <= stem.top and bar.left <= stem.center() <= bar.right
  is_beside = bar.is_level() and bar.middle() <= stem.middle()
  slip = stem.height()
    / leeway(if is_over { :over } else if is_beside { :beside } else { :elsewhere }, hold)

  // What goes round the bar may be a frame.
  is_inside = stem.left < bar.left and bar.right < stem.right
  min(slip, if is_inside { bar.width() / 4 } else { bar.width() })
}
