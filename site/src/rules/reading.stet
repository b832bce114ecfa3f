// What the page makes of the lettering, and the one change of order that it offers to make.
import ./bounds { Bounds }
import ./guessing/figures { Figure, figures_of }
import ./guessing/marks { Mark }
import ./guessing/possible_stems
import ./stroke { Stroke }
import ./track { Clip, Track, every_stroke_has_a_clip }
import ./guessing/words

part proofs/reading

// Each list has an entry for each stroke. Any stroke could be a dot or a bar of its
// `possible_stems`, whatever it was taken for.
pub type Reading {
  pub readonly figures: List<Figure>,
  pub readonly marks: List<Mark?>,
  pub readonly words: List<Size>,
  pub readonly possible_stems: List<List<Size>>,
}
  claim @figures.size == @marks.size == @words.size == @possible_stems.size
    and marks.have_stems(@marks)
  claim every number, role in @marks {
    if role is some(mark) { @words[number] == @words[mark.stem] }
  }
  // The offer moves only marks, so it can't take a stem past what may belong to it.
  claim every stems in @possible_stems {
    every stem in stems { stem < @marks.size and @marks[stem] is none }
  }

pub fn Reading.new(strokes: [Stroke]) -> Reading {
  claim result.marks.size == strokes.size
  claim every number, stroke in strokes {
    result.figures[number].box == Bounds.around(stroke.points)
  }

  figures = figures_of(strokes)
  guessed = marks.find(figures)
  possible = possible_stems.find(figures)
  found: List<Mark?> = List.filled_by(strokes.size, number => {
    if is_possible_stem(number, guessed, possible) { none } else { guessed[number] }
  })

  stems = List.filled_by(strokes.size, number => {
    var letters = possible[number].filter(stem => found[stem] is none)
    if guessed[number] is some(mark) { letters.push_unique(mark.stem) }
    letters
  })

  Reading {
    words: words.group(figures, found, stems),
    figures,
    marks: found,
    possible_stems: stems,
  }
}

// A guessed mark counts as a letter if it's among another stroke's `possible` stems. Those go by
// proportions, where `marks.seems_to_carry_a_mark` has gone by the card's units. It's this one that
// the claims rely on.
fn is_possible_stem(number: Size, guessed: [Mark?], possible: [List<Size>]) -> Bool {
  for other, stems in possible {
    // A true crossbar often has a neighbor's dot over it.
    if guessed[number]?.kind == :crossbar and guessed[other] is not none { continue }
    if stems.has(number) { return true }
  }

  false
}

pub fn Reading.is_mark(self, clip: Clip) -> Bool { @marks[clip.stroke] is not none }

pub fn Reading.word(self, clip: Clip) -> Size { @words[clip.stroke] }

// Whether a clip is a mark that comes before some of its stem, as a person is free to arrange.
pub fn Reading.is_ahead_of_stem(self, clips: [Clip], at: Int) -> Bool {
  mark = @marks[clips[at].stroke] else return false
  clips[at..].any(later => later.stroke == mark.stem)
}

pub fn Reading.may_belong_to(self, stroke: Size, word: Size) -> Bool {
  require stroke < @marks.size
  claim never panics

  @words[stroke] == word or @possible_stems[stroke].any(stem => @words[stem] == word)
}

fn Reading.letters(self, clips: [Clip]) -> List<Clip> {
  require clips.all(clip => clip.stroke < @marks.size)
  claim never panics

  clips.filter(clip => not @is_mark(clip))
}

// A mark waits for each word that it may belong to. So the offer counts it in the one that ends
// last among `letters`, which the offer doesn't move.
fn Reading.for_offer(self, letters: [Clip]) -> Reading {
  proved require letters.all(clip => clip.stroke < @marks.size and not @is_mark(clip))
  claim never panics
  claim result.marks.size == @marks.size
  claim every number, role in @marks {
    if role is none {
      result.marks[number] is none and result.words[number] == @words[number]
    } else {
      result.marks[number] is not none and every at, letter in letters {
        if @may_belong_to(number, @word(letter)) {
          letters[at..].any(last => @word(last) == result.words[number])
        }
      }
    }
  }

  var offered = copy self
  for number, role in @marks {
    mark = role else continue
    last = letters.last_where(clip => @may_belong_to(number, @word(clip))) else continue
    offered.marks[number] = Mark { ..mark, stem: last.stroke }
    offered.words[number] = @word(last)
  }

  offered
}

// The dots and crossbars that aren't at the end of their word, as the numbers of their strokes.
pub fn Reading.marks_out_of_place(self, clips: [Clip]) -> List<Size> {
  require clips.all(clip => clip.stroke < @marks.size)
  claim never panics

  spec offered = @for_offer(@letters(clips))
  claim if words_have_letters(offered, clips) { result.is_empty() == is_settled(offered, clips) }

  @for_offer(@letters(clips)).strays(clips)
}

fn Reading.strays(self, clips: [Clip]) -> List<Size> {
  require clips.all(clip => clip.stroke < @marks.size)
  claim if words_have_letters(self, clips) { result.is_empty() == is_settled(self, clips) }
  claim never panics

  var strays = List<Size>()
  for at, clip in clips {
    invariant if words_have_letters(self, clips) {
      strays.is_empty() == every earlier in 0..at { is_in_place(self, clips, earlier) }
    }

    if not @is_mark(clip) { continue }
    end = clips.find_last_where(other => not @is_mark(other) and @word(other) == @word(clip))
      else continue
    proof marks_run_on(self, clips, end, at)
    if at < end or clips[end..at].any(other => @word(other) != @word(clip)) {
      strays.push_unique(clip.stroke)
    }
  }

  strays
}

// Moves each dot and crossbar to the end of its word.
pub fn Reading.save_marks_for_last(self, edit track: Track) {
  proved require @marks.size == track.strokes.size
  claim identical(track.strokes, old track.strokes) and is_permutation(track.clips, old track.clips)
  claim never panics
  claim is_settled(@for_offer(@letters(track.clips)), track.clips)

  // The offer is made just when accepting it would change something, and then it goes.
  claim if @marks_out_of_place(old track.clips) returns strays {
    strays.is_empty() == (track.clips == old track.clips)
  }

  claim if @marks_out_of_place(track.clips) returns strays { strays.is_empty() }

  // Only dots and crossbars move. All the other clips keep their order.
  claim track.clips.filter(clip => not @is_mark(clip))
    == (old track.clips).filter(clip => not @is_mark(clip))

  // No part of a mark is ever put before any part of the stroke that it belongs to, or could.
  claim every at, clip in track.clips {
    every later in at..track.clips.size {
      spec stem = track.clips[later].stroke
      @marks[clip.stroke]?.stem != stem
        and not (@is_mark(clip) and @possible_stems[clip.stroke].has(stem))
    }
  }

  offered = @for_offer(@letters(track.clips))
  proof every_word_has_a_letter(offered, track)
  proof letters_agree(self, offered, track.clips)
  track.rearrange(offered.with_marks_last(track.clips))
  proof every_word_has_a_letter(offered, track)
  proof letters_agree(self, offered, track.clips)
  proof marks_follow_possible_stems(self, track.clips)
}

fn Reading.with_marks_last(self, clips: [Clip]) -> List<Clip> {
  proved require clips.all(clip => clip.stroke < @marks.size) and words_have_letters(self, clips)
  claim is_permutation(result, clips) and is_settled(self, result)
  claim result.filter(clip => not @is_mark(clip)) == clips.filter(clip => not @is_mark(clip))
  claim if is_settled(self, clips) { result == clips }

  var arranged = clips.filter(clip => not @is_mark(clip))
  spec letters = arranged
  proof filter_all(letters, clip => not @is_mark(clip))
  for at, mark in clips {
    invariant is_permutation(arranged, letters + clips[..at].filter(clip => @is_mark(clip)))
    invariant arranged.all(clip => clip.stroke < @marks.size) and is_settled(self, arranged)
    invariant arranged.filter(clip => not @is_mark(clip)) == letters
    invariant if is_settled(self, clips) { is_rebuilt_up_to(self, clips, at, arranged) }

    proof settled_clip_stays(self, clips, at, arranged)
    if not @is_mark(mark) { continue }
    end = arranged.find_last_where(clip => @word(clip) == @word(mark)) else never
    arranged.insert(end + 1, mark)
  }

  arranged
}

// Each mark waits for all of its word's letters, and no longer.
spec fn is_settled(reading: Reading, clips: [Clip]) -> Bool {
  marks_wait(reading, clips) and marks_stay_with_words(reading, clips)
}

// Whatever follows a mark in its own word is another mark.
spec fn marks_wait(reading: Reading, clips: [Clip]) -> Bool {
  every later in 0..clips.size {
    every at in 0..later {
      if reading.is_mark(clips[at]) and reading.word(clips[at]) == reading.word(clips[later]) {
        reading.is_mark(clips[later])
      }
    }
  }
}

// Each mark comes straight after a clip of its own word.
spec fn marks_stay_with_words(reading: Reading, clips: [Clip]) -> Bool {
  every at, clip in clips {
    if reading.is_mark(clip) { at > 0 and reading.word(clips[at - 1]) == reading.word(clip) }
  }
}

// No word is made of marks alone.
spec fn words_have_letters(reading: Reading, clips: [Clip]) -> Bool {
  every clip in clips {
    clips.any(other => not reading.is_mark(other) and reading.word(other) == reading.word(clip))
  }
}
