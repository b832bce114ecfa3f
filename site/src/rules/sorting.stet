// Write words left to right, which brings each word's clips together and puts its letters in order.
import ./standing { Standing }
import ./track { Clip, Track }

pub fn sort(edit track: Track, standings: [Standing]) {
  track.rearrange(sorted(track.clips, standings))
}

pub fn sorted(clips: [Clip], standings: [Standing]) -> List<Clip> {
  claim is_permutation(result, clips)

  turns = standings.map(standing => turn_of(standing, clips, standings))
  var arranged = List<Clip>()
  for clip in clips {
    arranged.insert(gap_for(clip.stroke, arranged, turns, standings), clip)
  }

  arranged
}

// When a stroke is due, unless it has to wait for another.
data Turn { word_begins: Int, left: Int, is_mark: Bool }

Turn is Ordered

fn turn_of(standing: Standing, clips: [Clip], standings: [Standing]) -> Turn {
  first = clips.find_where(clip => standings[clip.stroke].word == standing.word)
  Turn {
    word_begins: first else clips.size,
    left: standing.left,
    is_mark: standing.stem is not none,
  }
}

// A clip joins the earlier parts of its stroke. The first part goes after all that it waits for,
// and then before the first clip that's due later.
fn gap_for(stroke: Size, arranged: [Clip], turns: [Turn], standings: [Standing]) -> Size {
  if arranged.find_last_where(clip => clip.stroke == stroke) is some(part) { return part + 1 }
  awaited = arranged.find_last_where(clip => waits_for(stroke, clip.stroke, standings))
  start = (awaited else -1) + 1
  later = arranged[start..].find_where(clip => turns[stroke] < turns[clip.stroke])
  start + (later else return arranged.size)
}

// Whether a stroke that comes after `other` now has to stay after it. A mark passes nothing in its
// word, so that sorting doesn't take back an offer that was accepted.
fn waits_for(stroke: Size, other: Size, standings: [Standing]) -> Bool {
  standings[stroke].possible_stems.has(other)
    or (standings[stroke].stem is not none and standings[stroke].word == standings[other].word)
}
