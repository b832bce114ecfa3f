// What the page makes of the lettering. This puts together the guesses in guessing/.
import ./bounds { Bounds }
import ./guessing/figures { Figure, figures_of }
import ./guessing/marks { Mark }
import ./guessing/possible_stems
import ./guessing/words
import ./stroke { Stroke }
import ./track { Clip }

// Each list has an entry for each stroke. Any stroke could be a dot or a bar of its
// `possible_stems`, whatever it was taken for.
pub type Reading {
  pub readonly figures: List<Figure>,
  pub readonly marks: List<Mark?>,
  pub readonly words: List<Size>,
  pub readonly possible_stems: List<List<Size>>,
}
  claim @figures.size == @marks.size == @words.size == @possible_stems.size
    and marks.have_stems(@marks)
  claim every number, role in @marks {
    if role is some(mark) { @words[number] == @words[mark.stem] }
  }
  // The offer moves only marks, so it can't take a stem past what may belong to it.
  claim every stems in @possible_stems {
    every stem in stems { stem < @marks.size and @marks[stem] is none }
  }

pub fn Reading.new(strokes: [Stroke]) -> Reading {
  claim result.marks.size == strokes.size

  // Sorting's claim about leftmost points rests on this.
  claim every number, stroke in strokes {
    result.figures[number].box == Bounds.around(stroke.points)
  }

  figures = figures_of(strokes)
  guessed = marks.find(figures)
  possible = possible_stems.find(figures)
  found: List<Mark?> = List.filled_by(strokes.size, number => {
    if is_possible_stem(number, guessed, possible) { none } else { guessed[number] }
  })

  stems = List.filled_by(strokes.size, number => {
    var letters = possible[number].filter(stem => found[stem] is none)
    if guessed[number] is some(mark) { letters.push_unique(mark.stem) }
    letters
  })

  Reading {
    words: words.group(figures, found, stems),
    figures,
    marks: found,
    possible_stems: stems,
  }
}

// A guessed mark counts as a letter if it's among another stroke's `possible` stems. Those go by
// proportions, where `marks.seems_to_carry_a_mark` has gone by the card's units. It's this one that
// the claims rely on.
fn is_possible_stem(number: Size, guessed: [Mark?], possible: [List<Size>]) -> Bool {
  for other, stems in possible {
    // A true crossbar often has a neighbor's dot over it.
    if guessed[number]?.kind == :crossbar and guessed[other] is not none { continue }
    if stems.has(number) { return true }
  }

  false
}

pub fn Reading.is_mark(self, clip: Clip) -> Bool { @marks[clip.stroke] is not none }

pub fn Reading.word(self, clip: Clip) -> Size { @words[clip.stroke] }

// Whether a clip is a mark that comes before some of its stem, as a person is free to arrange.
pub fn Reading.is_ahead_of_stem(self, clips: [Clip], at: Int) -> Bool {
  mark = @marks[clips[at].stroke] else return false
  clips[at..].any(later => later.stroke == mark.stem)
}

pub fn Reading.may_belong_to(self, stroke: Size, word: Size) -> Bool {
  require stroke < @marks.size
  claim never panics

  @words[stroke] == word or @possible_stems[stroke].any(stem => @words[stem] == word)
}
