part of offering

// A mark's stem is a letter of its word, and is on the track. So the plan has a word for it.
proof fn every_word_has_a_letter(reading: Reading, track: Track) {
  require reading.marks.size == track.strokes.size

  spec plan = plan_for(letters_among(track.clips, reading), reading)
  claim words_have_letters(plan, track.clips)

  prove every clip in track.clips {
    track.clips.any(other => not plan.is_mark(other) and plan.word(other) == plan.word(clip))
  } by {
    if reading.marks[clip.stroke] is some(mark) { every_stroke_has_a_clip(track, mark.stem) }
  }
}

// What `is_settled` asks of one clip.
spec fn is_in_place(plan: Plan, clips: [Clip], at: Int) -> Bool {
  if not plan.is_mark(clips[at]) { return true }
  word = plan.word(clips[at])
  at > 0 and plan.word(clips[at - 1]) == word and every later in at..clips.size {
    plan.is_mark(clips[later]) or plan.word(clips[later]) != word
  }
}

// If the marks after a word's last letter are in place, no other word comes between them.
proof fn marks_run_on(plan: Plan, clips: [Clip], end: Size, at: Size) {
  require end < clips.size and at < clips.size
  require every i in 0..at + 1 { clips[i].stroke < plan.roles.size }

  spec word = plan.word(clips[at])
  spec are_in_place = every i in end + 1..at + 1 {
    plan.word(clips[i]) != word or plan.word(clips[i - 1]) == word
  }

  claim if are_in_place {
    every i in end..at { plan.word(clips[i]) == word }
  }

  if at > end { marks_run_on(plan, clips, end, at - 1) }
}

// Whether `arranged` is `clips` without the marks from `at` on.
spec fn is_rebuilt_up_to(plan: Plan, clips: [Clip], at: Int, arranged: [Clip]) -> Bool {
  arranged == clips[..at] + clips[at..].filter(clip => not plan.is_mark(clip))
}

// On a settled track, a letter is in its old place already, and a mark goes back to its own.
proof fn settled_clip_stays(plan: Plan, clips: [Clip], at: Size, arranged: [Clip]) {
  require at < clips.size and clips.all(clip => clip.stroke < plan.roles.size)

  spec applies = is_settled(plan, clips) and is_rebuilt_up_to(plan, clips, at, arranged)
  claim if applies and not plan.is_mark(clips[at]) {
    is_rebuilt_up_to(plan, clips, at + 1, arranged)
  }

  claim if applies and plan.is_mark(clips[at]) {
    arranged.find_last_where(clip => plan.word(clip) == plan.word(clips[at])) == at - 1
  }

  claim if applies and plan.is_mark(clips[at]) {
    is_rebuilt_up_to(plan, clips, at + 1, arranged[..at] + [clips[at]] + arranged[at..])
  }
}

proof fn letters_agree(reading: Reading, plan: Plan, clips: [Clip]) {
  require plan.roles.size == reading.marks.size
  require clips.all(clip => clip.stroke < reading.marks.size)
  require every number, mark in reading.marks { (mark is not none) == plan.roles[number].is_mark }
  claim clips.filter(clip => not plan.is_mark(clip))
    == clips.filter(clip => not reading.is_mark(clip))

  if clips.size > 0 { letters_agree(reading, plan, clips[..clips.size - 1]) }
}

// Of the words that a mark could belong to, the one that it's saved for ends last. So a mark that
// waits for that one follows them all.
proof fn marks_follow_possible_stems(reading: Reading, clips: [Clip]) {
  require clips.all(clip => clip.stroke < reading.marks.size)

  spec plan = plan_for(letters_among(clips, reading), reading)
  claim if marks_wait(plan, clips) {
    every later in 0..clips.size {
      every at in 0..later { not is_awaited(reading, clips[at], clips[later]) }
    }
  }
}

spec fn is_awaited(reading: Reading, mark: Clip, letter: Clip) -> Bool {
  reading.is_mark(mark)
    and not reading.is_mark(letter)
    and reading.may_belong_to(mark.stroke, reading.word(letter))
}
