// Recognizes dots and crossbars by their shapes and places, whatever order they were drawn in.
import ../bounds { Bounds, largest_tap, speck }
import ../stroke { Point }
import ./bars
import ./figures { Figure }
import ./small_letters

// This is large enough to take in an accent, or a dot that's drawn as a little ring.
const largest_dot = 170

// How far above its stem a dot may float.
pub const highest_dot = 420

pub type Kind = dot | crossbar

// `stem` is the stroke that the mark belongs to.
pub data Mark { kind: Kind, stem: Size }

// Each mark belongs to a stroke that isn't itself a mark.
pub spec fn have_stems(marks: [Mark?]) -> Bool {
  every found in marks {
    if found is some(mark) { mark.stem < marks.size and marks[mark.stem] is none }
  }
}

// For each stroke, the mark that it is, or none if it's the body of a letter.
pub fn find(figures: [Figure]) -> List<Mark?> {
  claim result.size == figures.size and have_stems(result)

  smallest_first = figures.sorted_indexes((a, b) => a.box.extent() < b.box.extent())
  crossed = figures.map(figure => bars.sure_stems(figure, figures))
  below = figures.map(figure => stems_below(figure.box, figures))
  likeliest = below.map(stems => stems.first_where(stem => crossed[stem].is_empty()))
  is_letter = small_letters.find(figures, likeliest)
  var marks: List<Mark?> = List.filled(figures.size, none)

  // Crossbars go first, so that a dot isn't given to one that passes under it. Small strokes go
  // before large ones, so that a short stem gets its dot before it can be taken for one.
  for kind in [Kind.crossbar, Kind.dot] {
    for number in smallest_first {
      if marks[number] is not none or marks.any(mark => mark?.stem == number) { continue }
      box = figures[number].box
      stems = match kind {
        :crossbar => crossed[number]
        :dot if is_letter[number] => continue
        :dot => below[number].filter(other => is_letter[other] or is_over(box, figures[other].box))
      }

      stem = stems.first_where(other => other != number and marks[other] is none) else continue
      if kind == :dot and has_rival(box, figures[stem].box, figures) { continue }
      marks[number] = Mark { kind, stem }
    }
  }

  for number in smallest_first {
    if marks[number] is not none and seems_to_carry_a_mark(figures[number], figures, marks) {
      marks[number] = none
    }
  }

  marks
}

// Whether a letter in another line lies under a dot too, so that there's no telling whose it is.
// Either the dot is so low that its supposed stem may be a tail from above, or there's something
// between the two.
fn has_rival(dot: Bounds, stem: Bounds, figures: [Figure]) -> Bool {
  for other in figures {
    box = other.box
    is_in_next_line = dot.bottom > stem.middle() and box.middle() > stem.bottom
    is_between = is_over(dot, box) and box.bottom < stem.top and box.height() > dot.extent()
    if (is_in_next_line or is_between) and misfit(dot, other) is not none { return true }
  }

  false
}

// What seems a mark may be a letter with a smaller dot over it or bar across it, which would be
// written first if the letter were saved for later. This measures in the card's units, as the rest
// of the guess does. `reading.is_possible_stem` goes by proportions, and each catches some that the
// other misses.
fn seems_to_carry_a_mark(figure: Figure, figures: [Figure], marks: [Mark?]) -> Bool {
  stem = figure.box
  if stem.height() <= largest_tap { return false }
  for other in figures {
    // A true crossbar often has a neighbor's dot over it.
    if marks[figure.number]?.kind == :crossbar and marks[other.number] is not none { continue }
    box = other.box
    if box.extent() >= stem.height() { continue }
    is_dot = is_over(box, stem) and misfit(box, figure) is not none
    if is_dot or (box.is_level() and box.is_near(stem, 0)) { return true }
  }

  false
}

// The strokes that this one could be the dot of, likeliest first.
fn stems_below(dot: Bounds, figures: [Figure]) -> List<Size> {
  if dot.extent() > largest_dot or figures.any(other => is_at_foot(dot, other.box)) { return [] }
  var stems = List<(Int, Size)>()
  for other in figures {
    box = other.box
    if box.height() <= speck or dot.extent() > max(speck, box.height() * 2 / 3) { continue }
    if is_punctuation_beside(dot, box) { continue }
    stems.push((misfit(dot, other) else continue, other.number))
  }

  stems.sorted().map(((_, stem)) => stem)
}

// What may itself be an accent is the stem only of a dot that's plainly over it.
fn is_over(dot: Bounds, stem: Bounds) -> Bool { dot.gap_down(stem) > max(0, dot.gap_across(stem)) }

// A hyphen or a full stop may be higher than the foot of a letter beside it, but isn't over it.
fn is_punctuation_beside(dot: Bounds, letter: Bounds) -> Bool {
  is_flat = dot.height() * 3 < dot.width()
  is_outside = dot.left < letter.left or dot.right > letter.right
  tenths_down = if is_flat and is_outside { 1 } else { 8 }
  dot.top >= letter.top + letter.height() * tenths_down / 10
}

// What sits just after the foot of a letter is a full stop, even if there's another line under it.
fn is_at_foot(dot: Bounds, letter: Bounds) -> Bool {
  letter.height() > max(largest_dot, 2 * dot.height())
    and small_letters.is_level_with_foot(dot, letter, speck)
    and (dot.left - letter.right).abs() <= largest_dot
}

// How far a stroke is from lying just under a dot, or none if it isn't under it at all.
fn misfit(dot: Bounds, stem: Figure) -> Int? {
  reach = min(highest_dot, stem.box.height() * 3 / 2)
  stem.stroke.points.filter_map(point => misfit_under(dot, point, reach)).min()
}

// Writing slants, so a point that's further down may be further to one side.
fn misfit_under(dot: Bounds, point: Point, reach: Int) -> Int? {
  drop = point.y - dot.bottom
  offset = (point.x - dot.center()).abs()
  if 0 < drop <= reach and offset <= speck + drop * 2 / 3 { drop + 2 * offset } else { none }
}
