// Recognizes dots and crossbars by their shapes and places, whatever order they were drawn in.
import ../bounds { Bounds, largest_tap, speck }
import ./small_letters
import ../stroke { Point, Stroke, distances_along }
import ./uprights

// This is large enough to take in an accent, or a dot that's drawn as a little ring.
const largest_dot = 170

// How far above its stem a dot may float.
pub const highest_dot = 420

pub type Kind = dot | crossbar

// `stem` is the stroke that the mark belongs to.
pub data Mark { kind: Kind, stem: Size }

// Each mark belongs to a stroke that isn't itself a mark.
pub spec fn have_stems(marks: [Mark?]) -> Bool {
  every found in marks {
    if found is some(mark) { mark.stem < marks.size and marks[mark.stem] is none }
  }
}

// For each stroke, the mark that it is, or none if it's the body of a letter.
pub fn find(strokes: [Stroke]) -> List<Mark?> {
  claim result.size == strokes.size and have_stems(result)

  boxes = strokes.map(stroke => Bounds.around(stroke.points))
  smallest_first = boxes.sorted_indexes((a, b) => a.extent() < b.extent())
  crossed = List.filled_by(strokes.size, number => stems_crossed(number, strokes, boxes))
  below = List.filled_by(strokes.size, number => stems_below(number, strokes, boxes))
  likeliest = below.map(stems => stems.first_where(stem => crossed[stem].is_empty()))
  is_letter = small_letters.find_letters(strokes, boxes, likeliest)
  var marks: List<Mark?> = List.filled(strokes.size, none)

  // Crossbars go first, so that a dot isn't given to one that passes under it. Small strokes go
  // before large ones, so that a short stem gets its dot before it can be taken for one.
  for kind in [Kind.crossbar, Kind.dot] {
    for number in smallest_first {
      if marks[number] is not none or marks.any(mark => mark?.stem == number) { continue }
      stems = match kind {
        :crossbar => crossed[number]
        :dot if is_letter[number] => continue
        :dot =>
          below[number].filter(other => is_letter[other] or is_over(boxes[number], boxes[other]))
      }

      stem = stems.first_where(other => other != number and marks[other] is none) else continue
      if kind == :dot and has_rival(boxes[number], boxes[stem], strokes, boxes) { continue }
      marks[number] = Mark { kind, stem }
    }
  }

  for number in smallest_first {
    if marks[number] is not none and may_be_stem(number, marks, strokes, boxes) {
      marks[number] = none
    }
  }

  marks
}

// Whether a letter in another line lies under a dot too, so that there's no telling whose it is.
// Either the dot is so low that its supposed stem may be a tail from above, or there's something
// between the two.
fn has_rival(dot: Bounds, stem: Bounds, strokes: [Stroke], boxes: [Bounds]) -> Bool {
  for other, box in boxes {
    is_in_next_line = dot.bottom > stem.middle() and box.middle() > stem.bottom
    is_between = is_over(dot, box) and box.bottom < stem.top and box.height() > dot.extent()
    if (is_in_next_line or is_between) and misfit(dot, strokes[other], box) is not none {
      return true
    }
  }

  false
}

// What seems a mark may be a letter with a dot or a bar of its own, which would be written first if
// the letter were saved for later. But a true crossbar often has a neighbor's dot over it.
fn may_be_stem(number: Int, marks: [Mark?], strokes: [Stroke], boxes: [Bounds]) -> Bool {
  stem = boxes[number]
  if stem.height() <= largest_tap { return false }
  for other, box in boxes {
    if marks[number]?.kind == :crossbar and marks[other] is not none { continue }
    if box.extent() >= stem.height() { continue }
    is_dot = is_over(box, stem) and misfit(box, strokes[number], stem) is not none
    if is_dot or (box.is_level() and box.is_near(stem, 0)) { return true }
  }

  false
}

// The strokes that this one may be the bar of. A bar may be too steep, wavy or short to be found,
// or may stand out so little on the left that it's taken for an arm.
pub fn may_cross(number: Int, strokes: [Stroke], boxes: [Bounds]) -> List<Size> {
  (stroke, bar) = (strokes[number], boxes[number])
  length = distances_along(stroke.points)[stroke.steps()]
  if bar.height() >= bar.width() or length > 1.5 * F64(bar.width()) { return [] }
  var stems = stems_crossed(number, strokes, boxes)
  for other, box in boxes {
    if box.height() * 2 < bar.height() * 3 or not box.is_near(bar, speck) { continue }
    if uprights.reaches_past(stroke, bar, strokes[other]) { stems.push_unique(other) }
  }

  stems
}

// The strokes that this one crosses as a bar, tallest first.
fn stems_crossed(number: Int, strokes: [Stroke], boxes: [Bounds]) -> List<Size> {
  bar = boxes[number]
  if not is_level_dash(strokes[number], bar) { return [] }
  var nearby = List<Size>()
  for other, box in boxes {
    is_taller = box.height() > bar.height() + speck
    is_underlined = bar.top - box.bottom > largest_tap
    if box.is_near(bar, speck) and is_taller and not is_underlined { nearby.push(other) }
  }

  uprights.holding_bar(number, strokes, boxes, nearby).sorted_by(stem => -boxes[stem].height())
}

pub fn is_level_dash(stroke: Stroke, box: Bounds) -> Bool {
  length = distances_along(stroke.points)[stroke.steps()]
  box.width() > largest_tap and box.is_level() and length <= 1.35 * F64(box.width())
}

// The strokes that this one could be the dot of, likeliest first.
fn stems_below(number: Int, strokes: [Stroke], boxes: [Bounds]) -> List<Size> {
  dot = boxes[number]
  if dot.extent() > largest_dot or boxes.any(box => is_at_foot(dot, box)) { return [] }
  var stems = List<(Int, Size)>()
  for other, box in boxes {
    if box.height() <= speck or dot.extent() > max(speck, box.height() * 2 / 3) { continue }
    if is_punctuation_beside(dot, box) { continue }
    stems.push((misfit(dot, strokes[other], box) else continue, other))
  }

  stems.sorted().map(((_, stem)) => stem)
}

// What may itself be an accent is the stem only of a dot that's plainly over it.
fn is_over(dot: Bounds, stem: Bounds) -> Bool { dot.gap_down(stem) > max(0, dot.gap_across(stem)) }

// A hyphen or a full stop may be higher than the foot of a letter beside it, but isn't over it.
fn is_punctuation_beside(dot: Bounds, letter: Bounds) -> Bool {
  is_flat = dot.height() * 3 < dot.width()
  is_outside = dot.left < letter.left or dot.right > letter.right
  tenths_down = if is_flat and is_outside { 1 } else { 8 }
  dot.top >= letter.top + letter.height() * tenths_down / 10
}

// What sits just after the foot of a letter is a full stop, even if there's another line under it.
fn is_at_foot(dot: Bounds, letter: Bounds) -> Bool {
  letter.height() > max(largest_dot, 2 * dot.height())
    and small_letters.is_level_with_foot(dot, letter, speck)
    and (dot.left - letter.right).abs() <= largest_dot
}

// How far the stroke in `box` is from lying just under a dot, or none if it isn't under it at all.
fn misfit(dot: Bounds, stroke: Stroke, box: Bounds) -> Int? {
  reach = min(highest_dot, box.height() * 3 / 2)
  stroke.points.filter_map(point => misfit_under(dot, point, reach)).min()
}

// Writing slants, so a point that's further down may be further to one side.
fn misfit_under(dot: Bounds, point: Point, reach: Int) -> Int? {
  drop = point.y - dot.bottom
  offset = (point.x - dot.center()).abs()
  if 0 < drop <= reach and offset <= speck + drop * 2 / 3 { drop + 2 * offset } else { none }
}
