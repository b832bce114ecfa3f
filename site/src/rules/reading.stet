// What the page makes of the lettering, and the one change of order that it offers to make.
import ./marks { Mark }
import ./stroke { Stroke }
import ./track { Clip, Track, every_stroke_has_a_clip }
import ./words

// Both lists have an entry for each stroke.
pub type Reading { pub readonly marks: List<Mark?>, pub readonly words: List<Size> }
  claim @marks.size == @words.size and marks.have_stems(@marks)
  claim every number, role in @marks {
    if role is some(mark) { @words[number] == @words[mark.stem] }
  }

pub fn Reading.new(strokes: [Stroke]) -> Reading {
  claim result.marks.size == strokes.size

  found = marks.find(strokes)
  Reading { words: words.group(strokes, found), marks: found }
}

pub fn Reading.is_mark(self, clip: Clip) -> Bool { @marks[clip.stroke] is not none }

pub fn Reading.word(self, clip: Clip) -> Size { @words[clip.stroke] }

// Whether a clip is a mark that comes before some of its stem, as a person is free to arrange.
pub fn Reading.is_ahead_of_stem(self, clips: [Clip], at: Int) -> Bool {
  mark = @marks[clips[at].stroke] else return false
  clips[at..].any(later => later.stroke == mark.stem)
}

// The dots and crossbars that aren't at the end of their word, as the numbers of their strokes.
pub fn Reading.marks_out_of_place(self, clips: [Clip]) -> List<Size> {
  var strays = List<Size>()
  for at, clip in clips {
    if not @is_mark(clip) { continue }
    end = clips.find_last_where(other => not @is_mark(other) and @word(other) == @word(clip))
      else continue
    if at < end or clips[end..at].any(other => @word(other) != @word(clip)) {
      strays.push_unique(clip.stroke)
    }
  }

  strays
}

// Moves each dot and crossbar to the end of its word.
pub fn Reading.save_marks_for_last(self, edit track: Track) {
  proved require @marks.size == track.strokes.size
  claim identical(track.strokes, old track.strokes) and is_permutation(track.clips, old track.clips)
  claim never panics

  // A mark waits for all of its word's letters, and no longer.
  claim marks_wait(self, track.clips) and marks_stay_with_words(self, track.clips)

  // Only dots and crossbars move. All the other clips keep their order.
  claim track.clips.filter(clip => not @is_mark(clip))
    == (old track.clips).filter(clip => not @is_mark(clip))

  // No part of a mark is ever put before any part of the stroke that it belongs to.
  claim every at, clip in track.clips {
    every later in at..track.clips.size { @marks[clip.stroke]?.stem != track.clips[later].stroke }
  }

  var arranged = track.clips.filter(clip => not @is_mark(clip))
  waiting = track.clips.filter(clip => @is_mark(clip))
  spec letters = arranged
  proof every_word_has_a_letter(self, track)
  for placed, mark in waiting {
    invariant is_permutation(arranged, letters + waiting[..placed])
    invariant arranged.all(clip => clip.stroke < @marks.size) and marks_wait(self, arranged)
    invariant marks_stay_with_words(self, arranged)
    invariant arranged.filter(clip => not @is_mark(clip)) == letters

    end = arranged.find_last_where(clip => @word(clip) == @word(mark)) else never
    arranged.insert(end + 1, mark)
  }

  track.rearrange(arranged)
}

// A mark's stem is a letter of its word, and is on the track.
proof fn every_word_has_a_letter(reading: Reading, track: Track) {
  require reading.marks.size == track.strokes.size
  claim every clip in track.clips {
    track.clips.any(
      other => not reading.is_mark(other) and reading.word(other) == reading.word(clip)
    )
  } by {
    if reading.marks[clip.stroke] is some(mark) { every_stroke_has_a_clip(track, mark.stem) }
  }
}

// Whatever follows a mark in its own word is another mark.
spec fn marks_wait(reading: Reading, clips: [Clip]) -> Bool {
  every later in 0..clips.size {
    every at in 0..later {
      if reading.is_mark(clips[at]) and reading.word(clips[at]) == reading.word(clips[later]) {
        reading.is_mark(clips[later])
      }
    }
  }
}

// Each mark comes straight after a clip of its own word.
spec fn marks_stay_with_words(reading: Reading, clips: [Clip]) -> Bool {
  every at, clip in clips {
    if reading.is_mark(clip) { at > 0 and reading.word(clips[at - 1]) == reading.word(clip) }
  }
}
