part of reading

// A mark's stem is a letter of its word, and is on the track.
proof fn every_word_has_a_letter(reading: Reading, track: Track) {
  require reading.marks.size == track.strokes.size
  claim words_have_letters(reading, track.clips)

  prove every clip in track.clips {
    track.clips.any(
      other => not reading.is_mark(other) and reading.word(other) == reading.word(clip)
    )
  } by {
    if reading.marks[clip.stroke] is some(mark) { every_stroke_has_a_clip(track, mark.stem) }
  }
}

// What `is_settled` asks of one clip.
spec fn is_in_place(reading: Reading, clips: [Clip], at: Int) -> Bool {
  if not reading.is_mark(clips[at]) { return true }
  word = reading.word(clips[at])
  at > 0 and reading.word(clips[at - 1]) == word and every later in at..clips.size {
    reading.is_mark(clips[later]) or reading.word(clips[later]) != word
  }
}

// If the marks after a word's last letter are in place, no other word comes between them.
proof fn marks_run_on(reading: Reading, clips: [Clip], end: Size, at: Size) {
  require end < clips.size and at < clips.size
  require every i in 0..at + 1 { clips[i].stroke < reading.marks.size }

  spec word = reading.word(clips[at])
  spec are_in_place = every i in end + 1..at + 1 {
    reading.word(clips[i]) != word or reading.word(clips[i - 1]) == word
  }

  claim if are_in_place {
    every i in end..at { reading.word(clips[i]) == word }
  }

  if at > end { marks_run_on(reading, clips, end, at - 1) }
}

// Whether `arranged` is `clips` without the marks from `at` on.
spec fn is_rebuilt_up_to(reading: Reading, clips: [Clip], at: Int, arranged: [Clip]) -> Bool {
  arranged == clips[..at] + clips[at..].filter(clip => not reading.is_mark(clip))
}

// On a settled track, a letter is in its old place already, and a mark goes back to its own.
proof fn settled_clip_stays(reading: Reading, clips: [Clip], at: Size, arranged: [Clip]) {
  require at < clips.size and clips.all(clip => clip.stroke < reading.marks.size)

  spec applies = is_settled(reading, clips) and is_rebuilt_up_to(reading, clips, at, arranged)
  claim if applies and not reading.is_mark(clips[at]) {
    is_rebuilt_up_to(reading, clips, at + 1, arranged)
  }

  claim if applies and reading.is_mark(clips[at]) {
    arranged.find_last_where(clip => reading.word(clip) == reading.word(clips[at])) == at - 1
  }

  claim if applies and reading.is_mark(clips[at]) {
    is_rebuilt_up_to(reading, clips, at + 1, arranged[..at] + [clips[at]] + arranged[at..])
  }
}

proof fn letters_agree(reading: Reading, offered: Reading, clips: [Clip]) {
  require offered.marks.size == reading.marks.size
  require clips.all(clip => clip.stroke < reading.marks.size)
  require every number, role in reading.marks { (role is none) == (offered.marks[number] is none) }
  claim clips.filter(clip => not offered.is_mark(clip))
    == clips.filter(clip => not reading.is_mark(clip))

  if clips.size > 0 { letters_agree(reading, offered, clips[..clips.size - 1]) }
}

// Of the words that a mark could belong to, the one that it's saved for ends last. So a mark that
// waits for that one follows them all.
proof fn marks_follow_possible_stems(reading: Reading, clips: [Clip]) {
  require clips.all(clip => clip.stroke < reading.marks.size)

  spec offered = reading.for_offer(reading.letters(clips))
  claim if marks_wait(offered, clips) {
    every later in 0..clips.size {
      every at in 0..later { not is_awaited(reading, clips[at], clips[later]) }
    }
  }
}

spec fn is_awaited(reading: Reading, mark: Clip, letter: Clip) -> Bool {
  reading.is_mark(mark)
    and not reading.is_mark(letter)
    and reading.may_belong_to(mark.stroke, reading.word(letter))
}
