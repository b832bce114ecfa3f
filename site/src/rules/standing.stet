// Where each stroke stands in the lettering, whatever the order of the track.
import ./guessing/bars
import ./guessing/lines
import ./reading { Reading }

// What sorting keeps together. A stroke whose line can't be told is `alone`, and so passes nothing.
pub type Group = word(Size) | alone(stroke: Size)

// A mark has a `stem`. No stroke overtakes those that are `awaited`, which include all that it
// could be a dot or a bar of.
pub data Standing { group: Group, left: Int, stem: Size?, awaited: List<Size> }

// A mark counts as no further left than its stem, which is a letter. Unless the mark is alone, the
// two are in one group.
pub spec fn are_consistent(standings: [Standing]) -> Bool {
  every mark in standings {
    if mark.stem is some(stem) {
      stem < standings.size
        and (mark.group is :alone(_) or standings[stem].group == mark.group)
        and standings[stem].left <= mark.left
        and standings[stem].stem is none
    }
  }
}

pub fn standings_of(reading: Reading) -> List<Standing> {
  claim result.size == reading.figures.size and are_consistent(result)
  claim every number, standing in result {
    reading.possible_stems[number].all(stem => standing.awaited.has(stem))
  }

  // A stroke keeps its stem, and is either in its word or alone.
  claim every number, standing in result {
    standing.stem == reading.marks[number]?.stem
      and (standing.group == :word(reading.words[number]) or standing.group == :alone(number))
  }

  // A letter that can't be a bar goes by its leftmost point.
  claim every number, standing in result {
    if standing.stem is none and standing.awaited.is_empty() {
      standing.left == reading.figures[number].box.left
    }
  }

  figures = reading.figures
  touched = figures.map(figure => bars.stems_touched(figure, figures))
  lefts = List.filled_by(figures.size, number => left_of(number, touched[number], reading))
  is_in_doubt = lines.find_doubtful(reading)
  List.filled_by(figures.size, number => {
    stem = reading.marks[number]?.stem
    is_alone = is_in_doubt[number] or is_in_doubt[stem else number]

    // A mark goes with its stem, unless it touches an upright that's further right.
    stem_left = lefts[stem else number]
    Standing {
      group: if is_alone { :alone(number) } else { :word(reading.words[number]) },
      left: if touched[number].is_empty() { stem_left } else { max(stem_left, lefts[number]) },
      stem,
      awaited: awaited_by(number, reading) + touched[number],
    }
  })
}

// However far left a bar reaches, it counts from the last upright that it has `touched` in its
// word.
fn left_of(stroke: Size, touched: [Size], reading: Reading) -> Int {
  own = reading.figures[stroke].box.left
  in_word = touched.filter(other => reading.words[other] == reading.words[stroke])
  max(own, in_word.map(other => reading.figures[other].box.left).max() else own)
}

// The offer may have saved a mark for the end of another word, and sorting doesn't take that back.
fn awaited_by(stroke: Size, reading: Reading) -> List<Size> {
  claim result.starts_with(reading.possible_stems[stroke])

  var awaited = copy reading.possible_stems[stroke]
  if reading.marks[stroke] is none { return awaited }
  for other, word in reading.words {
    if word != reading.words[stroke] and reading.may_belong_to(stroke, word) { awaited.push(other) }
  }

  awaited
}
