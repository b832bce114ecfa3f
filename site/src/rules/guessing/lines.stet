// Looks for the lines of writing, to find the strokes whose line can't be told. Sorting leaves
// those in their order.
import ../bounds { Bounds }
import ../reading { Reading }
import ./figures { Figure }

// For each stroke, whether its line is in doubt.
pub fn find_doubtful(reading: Reading) -> List<Bool> {
  claim result.size == reading.words.size

  on_two_lines = words_on_two_lines(reading)

  // A stroke from another line, if it was drawn before the rest of its word, would bring all of
  // that forward into its own line.
  var is_in_doubt = List<Bool>(), begun = Set<Size>()
  for number, word in reading.words {
    if not may_be_from_another_line(number, reading) { begun.add(word) }
    is_in_doubt.push(on_two_lines.has(word) or not begun.has(word))
  }

  is_in_doubt
}

// It could be a mark of another word, or it was taken for a dot but could be a letter or a hyphen.
fn may_be_from_another_line(number: Size, reading: Reading) -> Bool {
  if reading.marks[number] is some(mark) and mark.kind == :dot {
    (dot, stem) = (reading.figures[number].box, reading.figures[mark.stem].box)
    is_like_hyphen = dot.height() * 3 < dot.width() and dot.width() * 4 > stem.height()
    if is_like_hyphen or dot.height() * 2 > stem.height() { return true }
  }

  reading.possible_stems[number].any(other => reading.words[other] != reading.words[number])
}

// The words in which a letter ends well above the feet of those that are below it.
fn words_on_two_lines(reading: Reading) -> Set<Size> {
  var letters = Map<Size, List<Bounds>>(), uppers = List<Size>(), found = Set<Size>()
  for number, word in reading.words {
    figure = reading.figures[number]
    is_letter = reading.possible_stems[number].is_empty() and not is_bowl(figure, reading.figures)
    if is_letter { letters.get_or_insert(word, []).push(figure.box) }
    if is_letter or reading.marks[number]?.kind == :dot { uppers.push(number) }
  }

  for number in uppers {
    (word, upper) = (reading.words[number], reading.figures[number].box)

    // This leaves out a full stop or an underline.
    lower = (letters.get(word) else continue).filter(box => {
      (box.top - upper.top) * 4 > upper.height() and box.height() * 4 > upper.height()
    })

    // A quotation mark is above its word too. So is a dot, unless it's really a small letter.
    tenths = if reading.marks[number] is none { 3 } else { 8 }
    is_over =
      lower.any(box => is_below(box, upper) and upper.height() * 10 >= box.height() * tenths)

    // A capital is above a y, but on one line with the other small letters.
    if is_over and lower.all(box => upper.bottom < box.bottom - box.height() / 3) {
      found.add(word)
    }
  }

  found
}

// The far end of a word that runs uphill is lower too, but much further across.
fn is_below(box: Bounds, upper: Bounds) -> Bool {
  upper.middle() < box.top and upper.gap_across(box) <= 2 * (box.middle() - upper.middle())
}

// The bowl of a P is above the small letters of its own line.
fn is_bowl(figure: Figure, figures: [Figure]) -> Bool {
  (bowl, upright) = (figure.box, figures[figure.loosely_joined_to else return false].box)
  bowl.width() * 2 > bowl.height() and upright.height() <= bowl.height() * 3
}
