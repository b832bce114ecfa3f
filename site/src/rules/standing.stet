// Where each stroke stands in the lettering, whatever the order of the track.
import ./bounds { Bounds }
import ./marks { Mark }
import ./reading { Reading }
import ./stroke { Stroke }

// A mark has a `stem`. Any stroke may be a dot or a bar of its `possible_stems`, even if it was
// taken for a letter.
pub data Standing { word: Size, left: Int, stem: Size?, possible_stems: List<Size> }

// A mark counts as no further left than its stem, which is a letter of its word that never waits.
pub spec fn are_consistent(standings: [Standing]) -> Bool {
  every mark in standings {
    if mark.stem is some(stem) {
      stem < standings.size
        and standings[stem].word == mark.word
        and standings[stem].left <= mark.left
        and standings[stem].stem is none
        and standings[stem].possible_stems.is_empty()
    }
  }
}

pub fn standings_of(strokes: [Stroke], reading: Reading) -> List<Standing> {
  require reading.marks.size == strokes.size
  claim result.size == strokes.size and are_consistent(result)
  claim every number, standing in result { standing.word == reading.words[number] }

  // A letter that can't be a bar goes by its leftmost point.
  claim every number, standing in result {
    spec is_stem = result.any(other => other.stem == number)
    if standing.stem is none and standing.possible_stems.is_empty() and not is_stem {
      standing.left == Bounds.around(strokes[number].points).left
    }
  }

  // Every crossbar that was found keeps its stem, as does every dot that's over its own.
  claim every number, standing in result {
    if reading.marks[number] is some(mark) {
      spec (own, under) =
        (Bounds.around(strokes[number].points), Bounds.around(strokes[mark.stem].points))
      standing.stem == mark.stem
        or (mark.kind == :dot
          and not marks.is_over(own, under)
          and standing.possible_stems.has(mark.stem))
    } else {
      standing.stem is none
    }
  }

  shapes = strokes.map(stroke => stroke.filled_in())
  boxes = strokes.map(stroke => Bounds.around(stroke.points))
  crossed = List.filled_by(strokes.size, number => marks.may_cross(number, shapes, boxes))
  dotted = List.filled_by(strokes.size, number => marks.may_dot(number, shapes, boxes))

  // However far left a bar reaches, it counts from the last upright that it crosses in its word.
  lefts = List.filled_by(strokes.size, number => {
    in_word = crossed[number].filter(other => reading.words[other] == reading.words[number])
    max(boxes[number].left, in_word.map(other => boxes[other].left).max() else 0)
  })

  // What may itself be an accent is the stem only of a dot that's plainly over it.
  stems: List<Size?> = List.filled_by(strokes.size, number => {
    Mark { kind, stem } = try reading.marks[number]
    is_beside = kind == :dot and not marks.is_over(boxes[number], boxes[stem])
    if is_beside and not dotted[stem].is_empty() { none } else { some(stem) }
  })

  List.filled_by(strokes.size, number => {
    word = reading.words[number]
    if stems[number] is some(stem) {
      left = if crossed[number].is_empty() { lefts[stem] } else { max(lefts[stem], lefts[number]) }
      return Standing { word, left, stem, possible_stems: crossed[number] }
    }

    // A stem waits for nothing, or its own mark could go ahead of it.
    var possible_stems = List<Size>()
    if not stems.has(some(Size(number))) { possible_stems = crossed[number] + dotted[number] }
    if reading.marks[number] is some(doubted) { possible_stems.push(doubted.stem) }
    Standing { word, left: lefts[number], stem: none, possible_stems }
  })
}
