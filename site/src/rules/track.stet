// The track holds the strokes, and the clips that say in what order and at what pace they're
// written. Only this file can change one, so no handler can lose or repeat any ink.
import json { Json }
import ./stroke { Point, Stroke, are_same_drawings }

// A percentage of the pen's natural speed.
pub type Pace = Int where 25 <= it <= 400

// In milliseconds.
pub type Pause = Int where 0 <= it <= 3000

pub data Timing is Json { pace: Pace = 100, pause: Pause = 0, is_reversed: Bool = false }

// The part of a stroke that lies between two of its points.
pub data Clip is Json { stroke: Size, from: Size, to: Size, timing: Timing = Timing {} }
  where from < to

pub fn Clip.covers(self, stroke: Int, step: Int) -> Bool {
  @stroke == stroke and @from <= step < @to
}

// Whether the pen can go straight on from this clip into `next`, without leaving the paper.
pub fn Clip.runs_into(self, next: Clip) -> Bool {
  @stroke == next.stroke
    and @timing.is_reversed == next.timing.is_reversed
    and (if @timing.is_reversed { @from == next.to } else { @to == next.from })
}

pub type Track { pub readonly strokes: List<Stroke>, pub readonly clips: List<Clip> }
  // No clip has ink that wasn't drawn.
  claim every clip in @clips {
    clip.stroke < @strokes.size and clip.to <= @strokes[clip.stroke].steps()
  }
  // Every step of every stroke is in exactly one clip.
  // allow(slow-guard): A card is drawn by hand, so it has at most a few hundred clips.
  claim every number, stroke in @strokes {
    every step in 0..stroke.steps() { @clips.count(clip => clip.covers(number, step)) == 1 }
  }

pub Track is Json

pub proof fn every_stroke_has_a_clip(track: Track, stroke: Size) {
  require stroke < track.strokes.size
  claim track.clips.any(clip => clip.stroke == stroke)
}

pub fn Track.new() -> Track { Track { strokes: [], clips: [] } }

// A clip's points, in the order in which the pen visits them.
pub fn Track.points_of(self, clip: Clip) -> List<Point> {
  require clip.stroke < @strokes.size and clip.to <= @strokes[clip.stroke].steps()
  claim result.size == clip.to - clip.from + 1
  claim every i, point in result {
    spec place = if clip.timing.is_reversed { clip.to - i } else { clip.from + i }
    point == @strokes[clip.stroke].points[place]
  }

  points = @strokes[clip.stroke].points[clip.from..clip.to + 1]
  if clip.timing.is_reversed { points.reversed() } else { points.list() }
}

// A new stroke is one clip, at the end of the track.
pub fn Track.draw(edit self, take stroke: Stroke) {
  claim @strokes == old @strokes + [stroke]
  claim @clips == old @clips + [Clip { stroke: old @strokes.size, from: 0, to: stroke.steps() }]

  @clips.push(Clip { stroke: @strokes.size, from: 0, to: stroke.steps() })
  @strokes.push(stroke)
}

// Removes a stroke with all its clips. A clip can't be removed alone, as that would leave a gap.
pub fn Track.erase(edit self, stroke: Size) {
  require stroke < @strokes.size
  claim @strokes == old @strokes[..stroke] + old @strokes[stroke + 1..]

  // The other strokes' clips keep their order, their ink and their timing.
  spec kept = (old @clips).filter(clip => clip.stroke != stroke)
  claim @clips.size == kept.size
  claim every at, clip in @clips {
    spec number = if clip.stroke < stroke { clip.stroke } else { clip.stroke + 1 }
    kept[at] == Clip { ..clip, stroke: number } and @strokes[clip.stroke] == (old @strokes)[number]
  }

  @clips = @clips.filter(clip => clip.stroke != stroke).map(clip => renumbered(clip, stroke))
  @strokes.remove(stroke)
}

fn renumbered(clip: Clip, erased: Size) -> Clip {
  if clip.stroke > erased { Clip { ..clip, stroke: clip.stroke - 1 } } else { clip }
}

// Cuts a clip in two, after the pen has taken this many of its steps.
pub fn Track.split(edit self, at: Size, steps: Size) {
  require at < @clips.size and 0 < steps < @clips[at].to - @clips[at].from
  claim identical(@strokes, old @strokes)
  claim @clips.size == old @clips.size + 1 and @clips[at].runs_into(@clips[at + 1])

  // The other clips keep their order and their timing.
  claim @clips[..at] == old @clips[..at] and @clips[at + 2..] == old @clips[at + 1..]

  // The pen takes the same way at the same pace, and pauses only before the first part.
  spec whole = old @clips[at]
  claim are_parts_of(whole, @clips[at], @clips[at + 1]) and @clips[at].to - @clips[at].from == steps
  claim @clips[at].timing == whole.timing
  claim @clips[at + 1].timing == Timing { ..whole.timing, pause: 0 }

  clip = @clips[at]
  timing = Timing { ..clip.timing, pause: 0 }
  (first, second) = if timing.is_reversed {
    (Clip { ..clip, from: clip.to - steps }, Clip { ..clip, to: clip.to - steps, timing })
  } else {
    (Clip { ..clip, to: clip.from + steps }, Clip { ..clip, from: clip.from + steps, timing })
  }

  @clips[at] = first
  @clips.insert(at + 1, second)
}

// Whether writing `first` and then `second` takes the pen just where `whole` does.
spec fn are_parts_of(whole: Clip, first: Clip, second: Clip) -> Bool {
  (low, high) = if whole.timing.is_reversed { (second, first) } else { (first, second) }
  first.stroke == whole.stroke == second.stroke
    and (low.from, low.to, high.to) == (whole.from, high.from, whole.to)
}

// Whether the pen comes to this clip straight from the one before it.
pub fn Track.is_continuation(self, at: Int) -> Bool {
  0 < at < @clips.size and @clips[at - 1].runs_into(@clips[at])
}

// Makes a clip part of the one before it, whose timing it takes.
pub fn Track.join(edit self, at: Size) {
  require @is_continuation(at)
  claim identical(@strokes, old @strokes)
  claim @clips.size == old @clips.size - 1
  claim are_parts_of(@clips[at - 1], old @clips[at - 1], old @clips[at])
  claim @clips[at - 1].timing == old @clips[at - 1].timing

  // The other clips keep their order and their timing.
  claim @clips[..at - 1] == old @clips[..at - 1] and @clips[at..] == old @clips[at + 1..]

  (first, second) = (@clips[at - 1], @clips[at])
  @clips[at - 1] = Clip {
    ..first,
    from: min(first.from, second.from),
    to: max(first.to, second.to),
  }

  @clips.remove(at)
}

pub fn Track.move(edit self, from: Size, to: Size) {
  require from < @clips.size and to < @clips.size
  claim identical(@strokes, old @strokes)
  claim @clips.size == old @clips.size and @clips[to] == old @clips[from]

  // The other clips keep their order and their timing.
  claim @clips.without(to) == (old @clips).without(from)

  clip = @clips.remove(from)
  @clips.insert(to, clip)
}

pub fn Track.retime(edit self, at: Size, timing: Timing) {
  require at < @clips.size
  claim identical(@strokes, old @strokes)

  // Nothing changes but this clip's timing.
  claim @clips == (old @clips).with_item_at(at, Clip { ..old @clips[at], timing })

  @clips[at].timing = timing
}

pub fn Track.rearrange(edit self, take clips: List<Clip>) {
  proved require is_permutation(clips, @clips)
  claim identical(@strokes, old @strokes) and identical(@clips, clips)

  @clips = clips
}

// Puts the same drawings in other places, or at other sizes.
pub fn Track.lay_out(edit self, take strokes: List<Stroke>) {
  proved require are_same_drawings(strokes, @strokes)
  claim identical(@strokes, strokes) and identical(@clips, old @clips)

  @strokes = strokes
}
