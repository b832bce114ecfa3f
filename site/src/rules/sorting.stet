// Write words left to right, which brings each word's clips together and puts its letters in order.
import ./standing { Standing, are_consistent }
import ./track { Clip, Track }

part proofs/sorting

pub fn sort(edit track: Track, standings: [Standing]) {
  claim identical(track.strokes, old track.strokes)
  claim track.clips == sorted(old track.clips, standings)

  track.rearrange(sorted(track.clips, standings))
}

pub fn sorted(clips: [Clip], standings: [Standing]) -> List<Clip> {
  require clips.all(clip => clip.stroke < standings.size)
  claim is_permutation(result, clips)
  claim never panics

  // A stroke's parts come together, in the order that they had.
  claim are_parts_together(result)
  claim every stroke: Size { parts_of(stroke, result) == parts_of(stroke, clips) }

  // Groups keep their order, and their letters go from left to right, but for what has to wait.
  claim is_in_turn(result, clips, standings) and keeps_group_order(result, clips, standings)
  claim none_overtakes(result, clips, standings)

  // A track that's in order is left alone.
  claim if are_parts_together(clips) and is_in_turn(clips, clips, standings) { result == clips }

  turns = standings.map(standing => turn_of(standing, clips, standings))
  prove every one in 0..turns.size {
    every other in 0..turns.size {
      (turns[one] < turns[other]) == is_due_before(one, other, clips, standings)
    }
  }

  var arranged = List<Clip>()
  for at, clip in clips {
    invariant is_permutation(arranged, clips[..at])
    invariant arranged.all(each => each.stroke < standings.size)
    invariant are_parts_together(arranged)
    invariant every stroke: Size { parts_of(stroke, arranged) == parts_of(stroke, clips[..at]) }
    invariant is_in_turn(arranged, clips, standings)
    invariant keeps_group_order(arranged, clips, standings)
    invariant none_overtakes(arranged, clips, standings)
    invariant if are_parts_together(clips) and is_in_turn(clips, clips, standings) {
      arranged == clips[..at]
    }

    gap = gap_for(clip.stroke, arranged, turns, standings)
    proof parts_stay_together(clips, at, arranged, gap, standings)
    proof parts_keep_order(clips, at, arranged, gap, standings)
    proof turns_are_kept(clips, at, arranged, gap, standings)
    proof group_order_is_kept(clips, at, arranged, gap, standings)
    proof nothing_is_overtaken(clips, at, arranged, gap, standings)
    proof clip_in_order_goes_last(clips, at, arranged, gap, standings)
    arranged.insert(gap, clip)
  }

  arranged
}

// When a stroke is due, unless it has to wait for another.
data Turn { group_begins: Int, left: Int, is_mark: Bool }

Turn is Ordered

fn turn_of(standing: Standing, clips: [Clip], standings: [Standing]) -> Turn {
  first = clips.find_where(clip => standings[clip.stroke].group == standing.group)
  Turn {
    group_begins: first else clips.size,
    left: standing.left,
    is_mark: standing.stem is not none,
  }
}

// A clip joins the earlier parts of its stroke. The first part goes after all that it waits for,
// and then before the first clip that's due later.
fn gap_for(stroke: Size, arranged: [Clip], turns: [Turn], standings: [Standing]) -> Size {
  if arranged.find_last_where(clip => clip.stroke == stroke) is some(part) { return part + 1 }
  last_awaited = arranged.find_last_where(clip => waits_for(stroke, clip.stroke, standings))
  start = (last_awaited else -1) + 1
  later = arranged[start..].find_where(clip => turns[stroke] < turns[clip.stroke])
  start + (later else return arranged.size)
}

// Whether a stroke that comes after `other` now has to stay after it. A mark passes nothing in its
// group, so that sorting doesn't take back an offer that was accepted.
fn waits_for(stroke: Size, other: Size, standings: [Standing]) -> Bool {
  standings[stroke].awaited.has(other)
    or (standings[stroke].stem is not none and standings[stroke].group == standings[other].group)
}

spec fn parts_of(stroke: Size, clips: [Clip]) -> [Clip] {
  clips.filter(clip => clip.stroke == stroke)
}

spec fn are_parts_together(clips: [Clip]) -> Bool {
  every last in 0..clips.size {
    every first in 0..last {
      if clips[first].stroke == clips[last].stroke {
        every between in first..last { clips[between].stroke == clips[last].stroke }
      }
    }
  }
}

// The place of the first clip of a stroke's group.
spec fn group_start(stroke: Size, clips: [Clip], standings: [Standing]) -> Int {
  clips.find_where(clip => standings[clip.stroke].group == standings[stroke].group) else clips.size
}

// Strokes are due by the starts of their groups in `clips`, and then from left to right.
spec fn is_due_before(one: Size, other: Size, clips: [Clip], standings: [Standing]) -> Bool {
  (a, b) = (standings[one], standings[other])
  (a_start, b_start) = (group_start(one, clips, standings), group_start(other, clips, standings))
  if a_start != b_start { return a_start < b_start }
  a.left < b.left or (a.left == b.left and a.stem is none and b.stem is not none)
}

// A clip follows one that's due later only if it waits for that one, or for another between them.
spec fn is_in_turn(order: [Clip], clips: [Clip], standings: [Standing]) -> Bool {
  every later in 0..order.size {
    every at in 0..later {
      if is_due_before(order[later].stroke, order[at].stroke, clips, standings) {
        any between in at..later {
          waits_for(order[later].stroke, order[between].stroke, standings)
        }
      }
    }
  }
}

// No group is begun until all those that `clips` begins before it have been.
spec fn keeps_group_order(order: [Clip], clips: [Clip], standings: [Standing]) -> Bool {
  every at, clip in order {
    every earlier in 0..group_start(clip.stroke, clips, standings) {
      group_start(clips[earlier].stroke, order, standings) < at
    }
  }
}

spec fn stroke_start(stroke: Size, clips: [Clip]) -> Int {
  clips.find_where(clip => clip.stroke == stroke) else clips.size
}

// No part of a stroke passes a possible stem that it followed in `clips`, and no mark passes
// anything in its group.
spec fn none_overtakes(order: [Clip], clips: [Clip], standings: [Standing]) -> Bool {
  every later in 0..order.size {
    every at in 0..later {
      spec (ahead, behind) = (standings[order[at].stroke], standings[order[later].stroke])
      if ahead.awaited.has(order[later].stroke)
          or (ahead.stem is not none and ahead.group == behind.group) {
        stroke_start(order[at].stroke, clips) <= stroke_start(order[later].stroke, clips)
      }
    }
  }
}

// Nothing from a later group, or from further right in its own, comes before a plain letter.
pub proof fn letters_go_in_turn(clips: [Clip], standings: [Standing], at: Size, later: Size) {
  require clips.all(clip => clip.stroke < standings.size) and at < later < clips.size

  spec order = sorted(clips, standings)
  spec letter = standings[order[later].stroke]
  claim if letter.stem is none and letter.awaited.is_empty() {
    not is_due_before(order[later].stroke, order[at].stroke, clips, standings)
  }
}

// No part of a mark is left before any part of its stem, wherever the two were, unless that stem
// could be a mark itself, or the mark is alone.
pub proof fn marks_follow_stems(clips: [Clip], standings: [Standing], at: Size, later: Size) {
  require clips.all(clip => clip.stroke < standings.size) and are_consistent(standings)
  require at < later < clips.size

  spec order = sorted(clips, standings)
  spec (ahead, behind) = (standings[order[at].stroke], standings[order[later].stroke])
  claim if behind.awaited.is_empty() and ahead.group is :word(_) {
    ahead.stem != order[later].stroke
  }
}

pub proof fn second_press_changes_nothing(clips: [Clip], standings: [Standing]) {
  require clips.all(clip => clip.stroke < standings.size)

  spec once = sorted(clips, standings)
  claim sorted(once, standings) == once

  turns_stand(once, clips, standings)
}
