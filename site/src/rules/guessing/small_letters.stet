// Tells small letters from dots by the company that they keep. A stroke that stands in a line of
// writing, beside the letters of that line, is a letter.
import ../bounds { Bounds, largest_tap, speck }
import ./figures { Figure }

// A dot that's scribbled in may be this large, and of any shape.
const largest_blob = 80

// For each stroke, whether it's a letter or part of one. `stems` has the stroke that each would
// otherwise be the dot of, if there is one.
pub fn find(figures: [Figure], stems: [Size?]) -> List<Bool> {
  var is_letter = List<Bool>(), is_like_dot = List<Bool>(), unvisited = List<(Int, Bounds)>()
  for number, figure in figures {
    is_letter.push(stems[number] is none or figure.joined_to is not none)
    is_like_dot.push(stems[number] is some(stem) and looks_like_dot(figure, figures[stem].box))
    if figure.joined_to is some(other) {
      // The bowl of a P is no taller than an accent, so it's the whole letter that's compared.
      unvisited.push((number, figure.box.including(figures[other].box)))
    } else if not is_like_dot[number] {
      unvisited.push((number, figure.box))
    }
  }

  // A line spreads from the strokes that don't look like dots to those that stand beside them.
  while unvisited.pop() is some((neighbor, letter)) {
    for number, figure in figures {
      if is_letter[number] or number == neighbor { continue }
      (box, stem) = (figure.box, figures[stems[number] else continue].box)
      is_near = box.gap_across(letter) <= widest_gap(box, stem, is_like_dot[number])
      if is_near and stands_beside(box, letter, stem) {
        is_letter[number] = true
        unvisited.push((number, box))
      }
    }
  }

  is_letter
}

// A letter may be a word by itself, with a space on each side. What looks like a dot has to be
// nearer than that, or no further than it is from its stem.
fn widest_gap(box: Bounds, stem: Bounds, is_like_dot: Bool) -> Int {
  max(box.gap_down(stem), if is_like_dot { box.height() } else { 3 * box.extent() })
}

// A dot may be level with a tall letter too. But it's much shorter than that letter, and its stem
// is in the same line.
fn stands_beside(box: Bounds, letter: Bounds, stem: Bounds) -> Bool {
  letter.height() > max(largest_tap, box.height() / 3)
    and is_level_with(box, letter)
    and (not is_much_shorter(box, letter) or stem.top > letter.bottom)
}

// A letter's lowest quarter may be a tail among the next line's dots, so there only its foot
// counts.
fn is_level_with(box: Bounds, letter: Bounds) -> Bool {
  is_at_foot = is_level_with_foot(box, letter, min(speck, letter.height() / 6))
  overlaps = -box.gap_down(letter) >= min(box.height(), letter.height()) / 2
  is_at_foot or (overlaps and box.top <= letter.bottom - letter.height() / 4)
}

pub fn is_level_with_foot(box: Bounds, letter: Bounds, slack: Int) -> Bool {
  min(box.top, box.middle() - slack) <= letter.bottom <= box.bottom + slack
}

// The two halves of an umlaut stand side by side as letters do, but mustn't pass for a line. The
// more shape a stroke has, the more it takes to make it look like a dot.
fn looks_like_dot(figure: Figure, stem: Bounds) -> Bool {
  box = figure.box
  is_small = is_much_shorter(box, stem)
  is_blob = box.extent() <= largest_blob and box.gap_down(stem) <= 2 * box.extent()
  if is_small and (box.extent() <= speck or is_blob) { return true }

  is_close = box.gap_down(stem) * 4 <= box.extent() * 3
  is_tick_or_ring =
    figure.span() >= 0.85 * figure.length or figure.span() <= F64(box.extent()) / 3.0
  if is_tick_or_ring { return is_small or is_close }

  // This leaves a circumflex or a tilde, which has less ink for its size than a letter.
  is_small and is_close and figure.length <= F64(2 * box.extent())
}

fn is_much_shorter(box: Bounds, other: Bounds) -> Bool { box.height() * 5 <= other.height() * 2 }
