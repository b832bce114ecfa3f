// Write earlier and Write later, which take a selection's clips along the track a word at a time.
import ./reading { Reading }
import ./selection { Selection }
import ./track { Clip, Track }

part proofs/gathering

pub type Way = earlier | later

pub fn gather(edit track: Track, selected: Selection, reading: Reading, way: Way) {
  claim identical(track.strokes, old track.strokes)
  claim track.clips == gathered(old track.clips, selected, reading, way)

  track.rearrange(gathered(track.clips, selected, reading, way))
}

pub fn gathered(clips: [Clip], selected: Selection, reading: Reading, way: Way) -> List<Clip> {
  claim is_permutation(result, clips)

  // The selection's clips keep their order, and so do the others.
  claim result.filter(clip => selected.has(clip.stroke))
    == clips.filter(clip => selected.has(clip.stroke))
  claim result.filter(clip => not selected.has(clip.stroke))
    == clips.filter(clip => not selected.has(clip.stroke))

  // No other clip is left among the selection's.
  claim every last in 0..result.size {
    every first in 0..last {
      if selected.has(result[first].stroke) and selected.has(result[last].stroke) {
        selected.has(result[first + 1].stroke)
      }
    }
  }

  first = clips.find_where(clip => selected.has(clip.stroke)) else return clips.list()
  last = clips.find_last_where(clip => selected.has(clip.stroke)) else never
  gap = match way {
    :earlier => start_of_run(clips, reading, first)
    :later => end_of_run(clips, reading, last + 1)
  }

  proof parts_keep_order(clips, selected, gap)
  outside(clips[..gap], selected) + inside(clips, selected) + outside(clips[gap..], selected)
}

fn inside(clips: [Clip], selected: Selection) -> List<Clip> {
  clips.filter(clip => selected.has(clip.stroke))
}

fn outside(clips: [Clip], selected: Selection) -> List<Clip> {
  clips.filter(clip => not selected.has(clip.stroke))
}

// Where the run of one word's clips that ends at `end` starts.
fn start_of_run(clips: [Clip], reading: Reading, end: Size) -> Size {
  claim result <= end

  word = reading.word(clips[..end].last() else return end)
  other = clips[..end].find_last_where(clip => reading.word(clip) != word) else return 0
  other + 1
}

fn end_of_run(clips: [Clip], reading: Reading, start: Size) -> Size {
  require start <= clips.size
  claim start <= result <= clips.size

  word = reading.word(clips.get(start) else return start)
  start + (clips[start..].find_where(clip => reading.word(clip) != word) else return clips.size)
}
