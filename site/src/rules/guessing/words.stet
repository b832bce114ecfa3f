// Groups strokes into words by where they are on the card.
import ../bounds { Bounds, speck }
import ../stroke { Stroke }
import ./bars
import ./figures { Figure }
import ./marks { Mark, highest_dot }

// Strokes this close together are in one word, however small the letters are.
const narrowest_space = 110

// A rise or a fall that's shorter than this is a flick or a tremble, and not a side of a letter.
const shortest_letter = 120

// For each stroke, the number of its word. Words are numbered from 0, as they were begun.
pub fn group(figures: [Figure], found: [Mark?], possible_stems: [List<Size>]) -> List<Size> {
  require found.size == figures.size
  proved require marks.have_stems(found)
  claim result.size == figures.size
  claim every number, role in found {
    if role is some(mark) { result[number] == result[mark.stem] }
  }

  labels = neighborhoods(figures, found, possible_stems)
  var begun = List<Int>()
  for number, label in labels {
    if found[number] is none { begun.push_unique(label) }
  }

  numbers = labels.map(label => Size(begun.find(label) else 0))
  List.filled_by(figures.size, number => numbers[found[number]?.stem else number])
}

// Gives one label to all the strokes in a chain of neighbors. A crossbar can be a link in the
// chain, as it is in an H, but a dot can't.
fn neighborhoods(figures: [Figure], found: [Mark?], possible_stems: [List<Size>]) -> List<Int> {
  runs = figures.map(figure => rises_and_falls(figure.stroke))
  usual_height = median(runs.flatten())
  shapes = figures.map(figure => shape_of(figure, figures, found))

  // A bar, an arm or a bowl counts as reaching down to the foot of its upright. So the bar of a T
  // is beside the small letter that follows it, and not beside a tail from the line above.
  var footed = figures.map(figure => figure.box), heights = runs.map(each => median(each))
  for number, stems in possible_stems {
    upright = upright_of(figures[number], figures, stems) else continue
    if shapes[upright] != :compact { continue }
    footed[number].bottom = max(footed[number].bottom, figures[upright].box.bottom)
    heights[number] = max(heights[number], median(runs[upright]))
  }

  var labels = List.filled_by(figures.size, number => number)
  for b in 0..figures.size {
    for a in 0..b {
      if found[a]?.kind == :dot or found[b]?.kind == :dot { continue }
      letter_height = min(usual_height, max(heights[a], heights[b]))
      space = max(narrowest_space, letter_height * 3 / 5)
      if not are_neighbors(footed[a], footed[b], space) { continue }
      is_in_reach = [(a, b), (b, a)].all(((one, other)) => {
        reaches(figures[one].stroke, shapes[one], figures[other].box, space)
          or has_mark_near(one, figures[other].box, figures, found)
      })

      if not is_in_reach { continue }
      (kept, merged) = (labels[a], labels[b])
      labels = labels.map(label => if label == merged { kept } else { label })
    }
  }

  labels
}

// The upright that a stroke is joined to, or else the lowest of these `stems` that it may be the
// bar of. One that's much wider than its upright is tall is an underline or a swash.
fn upright_of(figure: Figure, figures: [Figure], stems: [Size]) -> Size? {
  box = figure.box
  crossed = stems.filter(stem => {
    bars.is_level_dash(figure)
      and box.is_near(figures[stem].box, min(box.width(), figures[stem].box.height() / 4))
  })

  upright = figure.loosely_joined_to else try crossed.max_by(stem => figures[stem].box.bottom)
  if box.width() <= 2 * figures[upright].box.height() { upright } else { none }
}

fn are_neighbors(a: Bounds, b: Bounds, space: Int) -> Bool {
  // A tail may hang into the line below, so a small overlap isn't enough.
  shares_line = -a.gap_down(b) >= min(a.height(), b.height()) / 2 - narrowest_space / 2
  shares_line and a.gap_across(b) <= space
}

// A swash sweeps past letters without touching them, and a frame goes both over and under them. The
// box of either takes in words that it's no part of.
type Shape = compact | swash | frame

fn shape_of(figure: Figure, figures: [Figure], found: [Mark?]) -> Shape {
  (stroke, whole) = (figure.stroke, figure.box)
  var shape = Shape.compact
  for other in figures {
    box = other.box
    is_letter = found[other.number] is none and box.height() > speck
    is_spanned = whole.left < box.left and box.right < whole.right and whole.gap_down(box) < 0
    if not is_letter or not is_spanned or comes_near(stroke, box, speck) { continue }
    passing = stroke.points.filter(point => (point.x - box.center()).abs() <= speck)
    is_over = passing.any(point => point.y < box.top)
    if is_over and passing.any(point => point.y > box.bottom) { return :frame }
    shape = :swash
  }

  shape
}

// Whether a stroke can be in one word with the stroke in `box`, given that their boxes are close.
fn reaches(stroke: Stroke, shape: Shape, box: Bounds, space: Int) -> Bool {
  match shape {
    :compact => true
    :swash => comes_near(stroke, box, space)
    :frame => false
  }
}

// A mark that was matched with a swash or a frame may really belong to a letter that's near it. If
// the two are in one word, it waits for both.
fn has_mark_near(stem: Int, letter: Bounds, figures: [Figure], found: [Mark?]) -> Bool {
  for number, role in found {
    if role?.stem == stem and figures[number].box.is_near(letter, highest_dot) { return true }
  }

  false
}

// Whether any of a stroke's ink is about level with a box, and no further than `gap` to one side.
fn comes_near(stroke: Stroke, box: Bounds, gap: Int) -> Bool {
  stroke.points.any(point => {
    box.top - speck <= point.y <= box.bottom + speck
      and box.left - gap <= point.x <= box.right + gap
  })
}

// The heights of a stroke's ups and downs. In joined-up writing, most are one small letter high.
fn rises_and_falls(stroke: Stroke) -> List<Int> {
  var runs = List<Int>(), run = 0
  for step in 0..stroke.steps() {
    fall = stroke.points[step + 1].y - stroke.points[step].y
    if fall * run < 0 { runs.push(replace(edit run, 0).abs()) }
    run += fall
  }

  runs.push(run.abs())
  runs.filter(height => height >= shortest_letter)
}

fn median(numbers: [Int]) -> Int { numbers.sorted().get(numbers.size / 2) else 0 }
