// Which strokes each stroke could be the dot or the bar of, by its place. This suspects far more
// than the page's guess at marks does, and measures by the stem, so it holds at any size.
import ../bounds { Bounds }
import ../stroke { Point }
import ./bars
import ./figures { Figure }

// The top of one of a stroke's rises or falls. A joined-up word has one for each letter.
data Top { stroke: Size, point: Point, height: Int } where height > 0

pub fn find(figures: [Figure]) -> List<List<Size>> {
  claim result.size == figures.size

  tops = figures.flat_map(tops_of)
  below = figures.map(figure => {
    tops.filter(top => top.stroke != figure.number and is_placed_as_dot(figure, top))
  })

  // Dots and accents may touch, or stand in a row, so it takes a sure letter to vouch for a stroke.
  is_sure = figures.map(figure => below[figure.number].all(top => looks_like_letter(figure, top)))
  roots = figures.map(figure => root_of(figure, figures, is_sure))
  crossed = figures.map(figure => bars.possible_stems(figure, figures, roots))
  var letters = List<Bounds>()
  for number, figure in figures {
    if is_sure[number] and roots[number] is none and crossed[number].is_empty() {
      letters.push(figure.box)
    }
  }

  dotted = List.filled_by(figures.size, number => {
    (box, root) = (figures[number].box, roots[number].map(other => figures[other].box))
    below[number].filter(
      top => not is_limb(box, root, top) and not stands_in_line(box, letters, top)
    )
  })

  List.filled_by(figures.size, number => {
    var stems = copy crossed[number]
    for top in dotted[number] {
      // A dot doesn't reach past a letter that's under it, to the next line.
      is_past_letter = dotted[number].any(nearer => {
        letter = figures[nearer.stroke].box
        is_between = figures[number].box.bottom < letter.top and letter.bottom < top.point.y
        is_between and crossed[nearer.stroke].is_empty() and not dotted[nearer.stroke].has(top)
      })

      if not is_past_letter { stems.push_unique(top.stroke) }
    }

    stems
  })
}

// The upright that a stroke is joined to, if it may be that one's arm or bowl. A dot or an accent
// is neither, though it may touch another mark or the tip of an arm.
fn root_of(figure: Figure, figures: [Figure], is_sure: [Bool]) -> Size? {
  root = figures[try figure.upright]
  is_letter = root.upright is none and is_sure[root.number]
  is_large = figure.box.extent() * 4 > root.box.height()
  if is_letter and is_large and not is_ring(figure) { root.number } else { none }
}

// A top's height is how far the ink goes down from it before it's any higher, so a tremble on the
// way doesn't shorten it.
fn tops_of(figure: Figure) -> List<Top> {
  points = figure.stroke.points
  var tops = List<Top>()
  for at, point in points {
    neighbors = points[max(0, at - 1)..min(points.size, at + 2)]
    if neighbors.any(other => other.y < point.y) { continue }
    if neighbors.size == 3 and neighbors.all(other => other.y == point.y) { continue }
    start = (points[..at].find_last_where(other => other.y < point.y) else -1) + 1
    end = at + (points[at..].find_where(other => other.y < point.y) else points.size - at)
    height = Bounds.around(points[start..end]).height()
    if height > 0 { tops.push(Top { stroke: figure.number, point, height }) }
  }

  tops
}

// A dot is smaller than its stem, and above it. Writing slants, so one that's further up may be
// further to one side.
fn is_placed_as_dot(figure: Figure, top: Top) -> Bool {
  dot = figure.box
  rise = top.point.y - dot.middle()
  if dot.extent() * 5 > top.height * 4 or rise < -top.height / 8 { return false }
  if (dot.center() - top.point.x).abs() > top.height / 3 + rise / 2 { return false }
  may_float = dot.extent() * 5 <= top.height * 2 or is_ring(figure)
  top.clearance(dot) <= if may_float { 150 } else { 60 }
}

// How far a stroke is above a top, in percent of the top's height.
fn Top.clearance(self, box: Bounds) -> Int { (@point.y - box.bottom) * 100 / @height }

// Whether a stroke is an arm or a bowl of its `root`, and not an accent that has touched a tail.
fn is_limb(box: Bounds, root: Bounds?, top: Top) -> Bool {
  upright = root else return false
  top.clearance(box) > 50 or (upright.bottom - top.point.y) * 3 >= max(upright.height(), top.height)
}

// Whether a stroke stands among `letters` that end above `top`. A hyphen or a full stop is too
// small to tell from a dot among tails, unless it's far above and has a letter close on each side.
fn stands_in_line(box: Bounds, letters: [Bounds], top: Top) -> Bool {
  line = letters.filter(letter => letter != box and letter.bottom < top.point.y)
  if line.any(letter => is_peer(box, letter)) { return true }
  beside = line.filter(letter => {
    box.gap_down(letter) * 8 <= letter.height() and box.gap_across(letter) <= letter.height()
  })

  top.clearance(box) > 75
    and beside.any(letter => letter.center() < box.left)
    and beside.any(letter => letter.center() > box.right)
}

// Whether two strokes are level, of much the same size, and no more than a short word apart.
fn is_peer(box: Bounds, letter: Bounds) -> Bool {
  min(box.extent(), letter.height()) * 5 > max(box.height(), letter.height()) * 2
    and -box.gap_down(letter) * 2 >= min(box.height(), letter.height())
    and box.gap_across(letter) <= 5 * box.extent()
}

// It's taller than an accent, or has more ink than one, and isn't a ring or a scribbled blob.
fn looks_like_letter(figure: Figure, top: Top) -> Bool {
  ink = figure.length / F64(max(1, figure.box.extent()))
  (figure.box.height() * 2 > top.height or ink > 2.0) and ink <= 5.0 and not is_ring(figure)
}

fn is_ring(figure: Figure) -> Bool { 3.0 * figure.span() <= F64(figure.box.extent()) }
