// The offer to save each dot and crossbar for the end of its word.
import ./reading { Reading }
import ./track { Clip, Track, every_stroke_has_a_clip }

part proofs/offering

// `word` is the one that the offer writes a stroke with. For a mark, that may not be its stem's.
data Role { is_mark: Bool, word: Size }

// What the offer goes by, with a role for each stroke.
data Plan { roles: List<Role> }

fn Plan.is_mark(self, clip: Clip) -> Bool { @roles[clip.stroke].is_mark }

fn Plan.word(self, clip: Clip) -> Size { @roles[clip.stroke].word }

fn letters_among(clips: [Clip], reading: Reading) -> List<Clip> {
  require clips.all(clip => clip.stroke < reading.marks.size)
  claim never panics

  clips.filter(clip => not reading.is_mark(clip))
}

// A mark waits for each word that it may belong to. So it's written with the one that ends last
// among `letters`, which the offer doesn't move.
fn plan_for(letters: [Clip], reading: Reading) -> Plan {
  proved require letters.all(clip => clip.stroke < reading.marks.size and not reading.is_mark(clip))
  claim never panics
  claim result.roles.size == reading.marks.size
  claim every number, role in result.roles {
    if reading.marks[number] is none {
      not role.is_mark and role.word == reading.words[number]
    } else {
      role.is_mark and every at, letter in letters {
        if reading.may_belong_to(number, reading.word(letter)) {
          letters[at..].any(last => reading.word(last) == role.word)
        }
      }
    }
  }

  roles = List.filled_by(reading.marks.size, number => {
    own_word = reading.words[number]
    if reading.marks[number] is none { return Role { is_mark: false, word: own_word } }
    last = letters.last_where(clip => reading.may_belong_to(number, reading.word(clip)))
    Role { is_mark: true, word: last.map(clip => reading.word(clip)) else own_word }
  })

  Plan { roles }
}

// The dots and crossbars that aren't at the end of their word, as the numbers of their strokes.
pub fn marks_out_of_place(clips: [Clip], reading: Reading) -> List<Size> {
  require clips.all(clip => clip.stroke < reading.marks.size)
  claim never panics

  spec plan = plan_for(letters_among(clips, reading), reading)
  claim if words_have_letters(plan, clips) { result.is_empty() == is_settled(plan, clips) }

  plan_for(letters_among(clips, reading), reading).out_of_place(clips)
}

fn Plan.out_of_place(self, clips: [Clip]) -> List<Size> {
  require clips.all(clip => clip.stroke < @roles.size)
  claim if words_have_letters(self, clips) { result.is_empty() == is_settled(self, clips) }
  claim never panics

  var found = List<Size>()
  for at, clip in clips {
    invariant if words_have_letters(self, clips) {
      found.is_empty() == every earlier in 0..at { is_in_place(self, clips, earlier) }
    }

    if not @is_mark(clip) { continue }
    end = clips.find_last_where(other => not @is_mark(other) and @word(other) == @word(clip))
      else continue
    proof marks_run_on(self, clips, end, at)
    if at < end or clips[end..at].any(other => @word(other) != @word(clip)) {
      found.push_unique(clip.stroke)
    }
  }

  found
}

// Moves each dot and crossbar to the end of its word.
pub fn save_marks_for_last(edit track: Track, reading: Reading) {
  proved require reading.marks.size == track.strokes.size
  claim identical(track.strokes, old track.strokes) and is_permutation(track.clips, old track.clips)
  claim never panics
  claim is_settled(plan_for(letters_among(track.clips, reading), reading), track.clips)

  // The offer is made just when accepting it would change something, and then it goes.
  claim if marks_out_of_place(old track.clips, reading) returns found {
    found.is_empty() == (track.clips == old track.clips)
  }

  claim if marks_out_of_place(track.clips, reading) returns found { found.is_empty() }

  // Only dots and crossbars move. All the other clips keep their order.
  claim track.clips.filter(clip => not reading.is_mark(clip))
    == (old track.clips).filter(clip => not reading.is_mark(clip))

  // No part of a mark is ever put before any part of the stroke that it belongs to, or could.
  claim every at, clip in track.clips {
    every later in at..track.clips.size {
      spec stem = track.clips[later].stroke
      reading.marks[clip.stroke]?.stem != stem
        and not (reading.is_mark(clip) and reading.possible_stems[clip.stroke].has(stem))
    }
  }

  plan = plan_for(letters_among(track.clips, reading), reading)
  proof every_word_has_a_letter(reading, track)
  proof letters_agree(reading, plan, track.clips)
  track.rearrange(plan.with_marks_last(track.clips))
  proof every_word_has_a_letter(reading, track)
  proof letters_agree(reading, plan, track.clips)
  proof marks_follow_possible_stems(reading, track.clips)
}

fn Plan.with_marks_last(self, clips: [Clip]) -> List<Clip> {
  proved require clips.all(clip => clip.stroke < @roles.size) and words_have_letters(self, clips)
  claim is_permutation(result, clips) and is_settled(self, result)
  claim result.filter(clip => not @is_mark(clip)) == clips.filter(clip => not @is_mark(clip))
  claim if is_settled(self, clips) { result == clips }

  var arranged = clips.filter(clip => not @is_mark(clip))
  spec letters = arranged
  proof filter_all(letters, clip => not @is_mark(clip))
  for at, mark in clips {
    invariant is_permutation(arranged, letters + clips[..at].filter(clip => @is_mark(clip)))
    invariant arranged.all(clip => clip.stroke < @roles.size) and is_settled(self, arranged)
    invariant arranged.filter(clip => not @is_mark(clip)) == letters
    invariant if is_settled(self, clips) { is_rebuilt_up_to(self, clips, at, arranged) }

    proof settled_clip_stays(self, clips, at, arranged)
    if not @is_mark(mark) { continue }
    end = arranged.find_last_where(clip => @word(clip) == @word(mark)) else never
    arranged.insert(end + 1, mark)
  }

  arranged
}

// Each mark waits for all of its word's letters, and no longer.
spec fn is_settled(plan: Plan, clips: [Clip]) -> Bool {
  marks_wait(plan, clips) and marks_stay_with_words(plan, clips)
}

// Whatever follows a mark in its own word is another mark.
spec fn marks_wait(plan: Plan, clips: [Clip]) -> Bool {
  every later in 0..clips.size {
    every at in 0..later {
      if plan.is_mark(clips[at]) and plan.word(clips[at]) == plan.word(clips[later]) {
        plan.is_mark(clips[later])
      }
    }
  }
}

// Each mark comes straight after a clip of its own word.
spec fn marks_stay_with_words(plan: Plan, clips: [Clip]) -> Bool {
  every at, clip in clips {
    if plan.is_mark(clip) { at > 0 and plan.word(clips[at - 1]) == plan.word(clip) }
  }
}

// No word is made of marks alone.
spec fn words_have_letters(plan: Plan, clips: [Clip]) -> Bool {
  every clip in clips {
    clips.any(other => not plan.is_mark(other) and plan.word(other) == plan.word(clip))
  }
}
