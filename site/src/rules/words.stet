// Groups strokes into words by where they are on the card.
import ./bounds { Bounds }
import ./marks { Mark }
import ./stroke { Stroke }

// Strokes this close together are in one word, however small the letters are.
const narrowest_space = 110

// A rise or a fall that's shorter than this is a flick or a tremble, and not a side of a letter.
const shortest_letter = 120

// For each stroke, the number of its word. Words are numbered from 0, as they were begun.
pub fn group(strokes: [Stroke], found: [Mark?]) -> List<Size> {
  require found.size == strokes.size
  proved require marks.have_stems(found)
  claim result.size == strokes.size
  claim every number, role in found {
    if role is some(mark) { result[number] == result[mark.stem] }
  }

  labels = neighborhoods(strokes, found)
  var begun = List<Int>()
  for number, label in labels {
    if found[number] is none { begun.push_unique(label) }
  }

  numbers = labels.map(label => Size(begun.find(label) else 0))
  List.filled_by(strokes.size, number => numbers[found[number]?.stem else number])
}

// Gives one label to all the strokes in a chain of neighbors. A crossbar can be a link in the
// chain, as it is in an H, but a dot can't.
fn neighborhoods(strokes: [Stroke], found: [Mark?]) -> List<Int> {
  boxes = strokes.map(stroke => Bounds.around(stroke.points))
  runs = strokes.map(rises_and_falls)
  heights = runs.map(each => median(each))
  usual_height = median(runs.flatten())
  var labels = List.filled_by(strokes.size, number => number)
  for b in 0..strokes.size {
    for a in 0..b {
      if found[a]?.kind == :dot or found[b]?.kind == :dot { continue }
      letter_height = min(usual_height, max(heights[a], heights[b]))
      if not are_neighbors(boxes[a], boxes[b], letter_height) { continue }
      (kept, merged) = (labels[a], labels[b])
      labels = labels.map(label => if label == merged { kept } else { label })
    }
  }

  labels
}

fn are_neighbors(a: Bounds, b: Bounds, letter_height: Int) -> Bool {
  // A tail may hang into the line below, so a small overlap isn't enough.
  shares_line = -a.gap_down(b) >= min(a.height(), b.height()) / 2 - narrowest_space / 2
  shares_line and a.gap_across(b) <= max(narrowest_space, letter_height * 3 / 5)
}

// The heights of a stroke's ups and downs. In joined-up writing, most are one small letter high.
fn rises_and_falls(stroke: Stroke) -> List<Int> {
  var runs = List<Int>(), run = 0
  for step in 0..stroke.steps() {
    fall = stroke.points[step + 1].y - stroke.points[step].y
    if fall * run < 0 { runs.push(replace(edit run, 0).abs()) }
    run += fall
  }

  runs.push(run.abs())
  runs.filter(height => height >= shortest_letter)
}

fn median(numbers: [Int]) -> Int { numbers.sorted().get(numbers.size / 2) else 0 }
