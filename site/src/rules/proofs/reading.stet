part of reading

// A mark's stem is a letter of its word, and is on the track.
proof fn every_word_has_a_letter(reading: Reading, track: Track) {
  require reading.marks.size == track.strokes.size
  claim words_have_letters(reading, track.clips)

  prove every clip in track.clips {
    track.clips.any(
      other => not reading.is_mark(other) and reading.word(other) == reading.word(clip)
    )
  } by {
    if reading.marks[clip.stroke] is some(mark) { every_stroke_has_a_clip(track, mark.stem) }
  }
}

// What `is_settled` asks of one clip.
spec fn is_in_place(reading: Reading, clips: [Clip], at: Int) -> Bool {
  if not reading.is_mark(clips[at]) { return true }
  word = reading.word(clips[at])
  at > 0 and reading.word(clips[at - 1]) == word and every later in at..clips.size {
    reading.is_mark(clips[later]) or reading.word(clips[later]) != word
  }
}

// If the marks after a word's last letter are in place, no other word comes between them.
proof fn marks_run_on(reading: Reading, clips: [Clip], end: Size, at: Size) {
  require end < clips.size and at < clips.size
  require every i in 0..at + 1 { clips[i].stroke < reading.marks.size }

  spec word = reading.word(clips[at])
  spec are_in_place = every i in end + 1..at + 1 {
    reading.word(clips[i]) != word or reading.word(clips[i - 1]) == word
  }

  claim if are_in_place {
    every i in end..at { reading.word(clips[i]) == word }
  }

  if at > end { marks_run_on(reading, clips, end, at - 1) }
}

// Whether `arranged` is `clips` without the marks from `at` on.
spec fn is_rebuilt_up_to(reading: Reading, clips: [Clip], at: Int, arranged: [Clip]) -> Bool {
  arranged == clips[..at] + clips[at..].filter(clip => not reading.is_mark(clip))
}

// On a settled track, a letter is in its old place already, and a mark goes back to its own.
proof fn settled_clip_stays(reading: Reading, clips: [Clip], at: Size, arranged: [Clip]) {
  require at < clips.size and clips.all(clip => clip.stroke < reading.marks.size)

  spec applies = is_settled(reading, clips) and is_rebuilt_up_to(reading, clips, at, arranged)
  claim if applies and not reading.is_mark(clips[at]) {
    is_rebuilt_up_to(reading, clips, at + 1, arranged)
  }

  claim if applies and reading.is_mark(clips[at]) {
    arranged.find_last_where(clip => reading.word(clip) == reading.word(clips[at])) == at - 1
  }

  claim if applies and reading.is_mark(clips[at]) {
    is_rebuilt_up_to(reading, clips, at + 1, arranged[..at] + [clips[at]] + arranged[at..])
  }
}
