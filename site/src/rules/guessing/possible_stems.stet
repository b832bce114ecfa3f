// Which strokes each stroke could be the dot or the bar of, by its place. This suspects far more
// than the page's guess at marks does, and measures by the stem, so it holds at any size.
import ../bounds { Bounds }
import ../stroke { Point }
import ./bars
import ./figures { Figure }

// These are in percent of the stem's height. First, how large a dot may be, and how far above its
// stem: four fifths, and one and a half times.
const largest_dot = 80
const highest_dot = 150

// A dot of over two fifths is large, and may be only three fifths above, unless it's a ring.
const largest_small_dot = 40
const highest_large_dot = 60

// What's joined to an upright is that one's arm or bowl, if it's over a half above the stem.
const highest_joined_dot = 50

// What's between two letters is a full stop or a hyphen, if it's over three quarters above.
const highest_dot_between_letters = 75

// A dot may miss its stem by one part in this many of the stem's height: by a third to one side,
// and by an eighth below its top.
const leeway_across = 3
const leeway_down = 8

// The top of one of a stroke's rises or falls. A joined-up word has one for each letter.
data Top { stroke: Size, point: Point, height: Int } where height > 0

// A stroke, with the tops that it could be the dot of, and the strokes that it could be the bar of.
// A plain letter looks like no dot, and could be no bar, arm or bowl.
data Suspect { box: Bounds, dot_of: List<Top>, bar_of: List<Size>, is_plain_letter: Bool }

pub fn find(figures: [Figure]) -> List<List<Size>> {
  claim result.size == figures.size

  suspects = without_dots_in_lines(suspects_among(figures))
  suspects.map(suspect => stems_of(suspect, suspects))
}

// Judges each stroke by its own shape and place, and by what it's joined to.
fn suspects_among(figures: [Figure]) -> List<Suspect> {
  tops = figures.flat_map(tops_of)
  below = figures.map(figure => tops.filter(top => is_placed_as_dot(figure, top)))
  roots = figures.map(figure => root_of(figure, figures, below))
  figures.map(figure => {
    (box, root) = (figure.box, roots[figure.number].map(other => figures[other].box))
    dot_of = below[figure.number].filter(top => not is_limb(box, root, top))
    bar_of = bars.possible_stems(figure, figures, roots)
    is_plain_letter = root is none and bar_of.is_empty() and is_sure_letter(figure, below)
    Suspect { box, dot_of, bar_of, is_plain_letter }
  })
}

// A stroke that stands in its line is no dot of the line below. Dots and accents may stand in a row
// too, so it takes plain letters to make a line.
fn without_dots_in_lines(take suspects: List<Suspect>) -> List<Suspect> {
  letters = suspects.filter_map(suspect => if suspect.is_plain_letter { suspect.box } else { none })
  for edit suspect in suspects {
    box = suspect.box
    suspect.dot_of.retain(top => not stands_in_line(box, letters, top))
  }

  suspects
}

fn stems_of(suspect: Suspect, suspects: [Suspect]) -> List<Size> {
  var stems = copy suspect.bar_of
  for top in suspect.dot_of {
    is_hidden =
      suspect.dot_of.any(nearer => is_in_the_way(suspects[nearer.stroke], suspect.box, top))
    if not is_hidden { stems.push_unique(top.stroke) }
  }

  stems
}

// A dot doesn't reach past a letter that's under it, to a top in the next line. It does reach past
// what could be a bar, or another dot of that top.
fn is_in_the_way(letter: Suspect, dot: Bounds, top: Top) -> Bool {
  is_between = dot.bottom < letter.box.top and letter.box.bottom < top.point.y
  is_between and letter.bar_of.is_empty() and not letter.dot_of.has(top)
}

// The upright that a stroke is joined to, if it may be that one's arm or bowl. A dot or an accent
// is neither, though it may touch another mark or the tip of an arm.
fn root_of(figure: Figure, figures: [Figure], below: [List<Top>]) -> Size? {
  root = figures[try figure.loosely_joined_to]
  is_large = figure.box.extent() * 4 > root.box.height()
  if not is_large or is_ring(figure) { return none }
  if root.loosely_joined_to is none and is_sure_letter(root, below) { root.number } else { none }
}

// A top's height is how far the ink goes down from it before it's any higher, so a tremble on the
// way doesn't shorten it.
fn tops_of(figure: Figure) -> List<Top> {
  points = figure.stroke.points
  var tops = List<Top>()
  for at, point in points {
    neighbors = points[max(0, at - 1)..min(points.size, at + 2)]
    if neighbors.any(other => other.y < point.y) { continue }
    if neighbors.size == 3 and neighbors.all(other => other.y == point.y) { continue }
    start = (points[..at].find_last_where(other => other.y < point.y) else -1) + 1
    end = at + (points[at..].find_where(other => other.y < point.y) else points.size - at)
    height = Bounds.around(points[start..end]).height()
    if height > 0 { tops.push(Top { stroke: figure.number, point, height }) }
  }

  tops
}

// A dot is smaller than its stem, and above it. Writing slants, so one that's further up may be
// further to one side.
fn is_placed_as_dot(figure: Figure, top: Top) -> Bool {
  dot = figure.box
  if top.stroke == figure.number or not top.fits(dot, largest_dot) { return false }
  rise = top.point.y - dot.middle()
  if rise < -top.height / leeway_down { return false }
  if (dot.center() - top.point.x).abs() > top.height / leeway_across + rise / 2 { return false }
  may_float = top.fits(dot, largest_small_dot) or is_ring(figure)
  top.clearance(dot) <= if may_float { highest_dot } else { highest_large_dot }
}

// Whether a stroke's size is within this many percent of a top's height.
fn Top.fits(self, box: Bounds, percent: Int) -> Bool { box.extent() * 100 <= @height * percent }

// How far a stroke is above a top, in percent of the top's height.
fn Top.clearance(self, box: Bounds) -> Int { (@point.y - box.bottom) * 100 / @height }

// Whether a stroke is an arm or a bowl of its `root`, and not an accent that has touched a tail.
fn is_limb(box: Bounds, root: Bounds?, top: Top) -> Bool {
  upright = root else return false
  is_in_one_line = (upright.bottom - top.point.y) * 3 >= max(upright.height(), top.height)
  is_in_one_line or top.clearance(box) > highest_joined_dot
}

// Whether a stroke stands among `letters` that end above `top`. A hyphen or a full stop is too
// small to tell from a dot among tails, unless it's far above and has a letter close on each side.
fn stands_in_line(box: Bounds, letters: [Bounds], top: Top) -> Bool {
  line = letters.filter(letter => letter != box and letter.bottom < top.point.y)
  if line.any(letter => is_peer(box, letter)) { return true }
  beside = line.filter(letter => {
    box.gap_down(letter) * 8 <= letter.height() and box.gap_across(letter) <= letter.height()
  })

  top.clearance(box) > highest_dot_between_letters
    and beside.any(letter => letter.center() < box.left)
    and beside.any(letter => letter.center() > box.right)
}

fn is_peer(box: Bounds, letter: Bounds) -> Bool {
  are_alike_in_size =
    min(box.extent(), letter.height()) * 5 > max(box.height(), letter.height()) * 2
  are_level = -box.gap_down(letter) * 2 >= min(box.height(), letter.height())
  is_within_a_short_word = box.gap_across(letter) <= 5 * box.extent()
  are_alike_in_size and are_level and is_within_a_short_word
}

// Whether a stroke looks like a letter, and not like the dot of any top that's `below` it.
fn is_sure_letter(figure: Figure, below: [List<Top>]) -> Bool {
  ink = figure.length / F64(max(1, figure.box.extent()))
  (has_more_ink_than_accent, is_blob) = (ink > 2.0, ink > 5.0)
  below[figure.number].all(top => {
    is_taller_than_accent = figure.box.height() * 2 > top.height
    (is_taller_than_accent or has_more_ink_than_accent) and not is_blob and not is_ring(figure)
  })
}

// Its ends are within a third of its size of each other.
fn is_ring(figure: Figure) -> Bool { 3.0 * figure.span() <= F64(figure.box.extent()) }
