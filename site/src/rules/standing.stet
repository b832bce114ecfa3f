// Where each stroke stands in the lettering, whatever the order of the track.
import ./reading { Reading }
import ./guessing/bars
import ./guessing/lines

// A mark has a `stem`. No stroke overtakes those that are `awaited`, which include all that it
// could be a dot or a bar of.
pub data Standing { word: Size, left: Int, stem: Size?, awaited: List<Size> }

// A mark counts as no further left than its stem, which is a letter of its word.
pub spec fn are_consistent(standings: [Standing]) -> Bool {
  every mark in standings {
    if mark.stem is some(stem) {
      stem < standings.size
        and standings[stem].word == mark.word
        and standings[stem].left <= mark.left
        and standings[stem].stem is none
    }
  }
}

pub fn standings_of(reading: Reading) -> List<Standing> {
  claim result.size == reading.figures.size and are_consistent(result)
  claim every number, standing in result {
    reading.possible_stems[number].all(stem => standing.awaited.has(stem))
  }

  // A stroke keeps its word and its stem, or else is a word of its own.
  claim every number, standing in result {
    (standing.word == reading.words[number] and standing.stem == reading.marks[number]?.stem)
      or (standing.word == result.size + number and standing.stem is none)
  }

  // A letter that can't be a bar goes by its leftmost point.
  claim every number, standing in result {
    spec is_stem = result.any(other => other.stem == number)
    if standing.stem is none and standing.awaited.is_empty() and not is_stem {
      standing.left == reading.figures[number].box.left
    }
  }

  figures = reading.figures
  crossed = figures.map(figure => bars.stems_touched(figure, figures))
  is_tangled = lines.find(reading)

  // However far left a bar reaches, it counts from the last upright that it crosses in its word.
  lefts = List.filled_by(figures.size, number => {
    in_word = crossed[number].filter(other => reading.words[other] == reading.words[number])
    max(figures[number].box.left, in_word.map(other => figures[other].box.left).max() else 0)
  })

  List.filled_by(figures.size, number => {
    (word, awaited) = (reading.words[number], awaited_by(number, reading) + crossed[number])

    // As a word of its own, it passes nothing.
    if is_tangled[number] or is_tangled[reading.marks[number]?.stem else number] {
      return Standing { word: figures.size + number, left: lefts[number], stem: none, awaited }
    }

    stem = reading.marks[number]?.stem
      else return Standing { word, left: lefts[number], stem: none, awaited }
    left = if crossed[number].is_empty() { lefts[stem] } else { max(lefts[stem], lefts[number]) }
    Standing { word, left, stem, awaited }
  })
}

// The offer may have saved a mark for the end of another word, and sorting doesn't take that back.
fn awaited_by(stroke: Size, reading: Reading) -> List<Size> {
  claim result.starts_with(reading.possible_stems[stroke])

  var awaited = copy reading.possible_stems[stroke]
  if reading.marks[stroke] is none { return awaited }
  for other, word in reading.words {
    if word != reading.words[stroke] and reading.may_belong_to(stroke, word) { awaited.push(other) }
  }

  awaited
}
