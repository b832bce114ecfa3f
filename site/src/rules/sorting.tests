import ./printing { HandSize, Printed, any_card }
import ./sample
import ./shapes { Edit, edited, line, tap, through, track_of, uprights }
import ./stroke { Placement }

fn pressed(take track: Track) -> Track {
  sort(edit track, standings_of(track.strokes, Reading(track.strokes)))
  track
}

// These count from 1, as the track does.
fn order(track: Track) -> List<Int> { track.clips.map(clip => clip.stroke + 1) }

fn order_after(strokes: [Stroke]) -> List<Int> { order(pressed(track_of(strokes))) }

fn redrawn(take track: Track, number: Size) -> Track {
  stroke = copy track.strokes[number - 1]
  track.erase(number - 1)
  track.draw(stroke)
  track
}

expect pressed(Track()) == Track()

test "words keep their order, and their letters go from left to right" {
  expect order_after(uprights([1000, 1400, 3000, 3200, 1200])) == [1, 5, 2, 3, 4]
  expect order_after(uprights([3200, 3000, 1200, 1000])) == [2, 1, 4, 3]
}

test "letters that tie keep their order on the track, and not the order of drawing" {
  var track =
    track_of(uprights([1450, 1000]) + [through([(1250, 900), (1000, 1200), (1250, 1500)])])
  expect order(pressed(track)) == [2, 3, 1]
  track.move(2, 0)
  expect order(pressed(track)) == [3, 2, 1]
}

test "a letter goes by where it is now" {
  moved = uprights([1400])[0].placed(Placement { across: -600_000_000 })
  expect order_after(uprights([1000, 1200]) + [moved]) == [3, 1, 2]
}

test "a frame is a word of its own" {
  frame = through([(300, 400), (5700, 400), (5700, 3300), (300, 3300), (300, 400)])
  expect order_after(uprights([1200]) + [frame] + uprights([1000])) == [3, 1, 2]
}

// The word "til", with each mark drawn straight after its stem. Both reach further left than it.
fn til() -> List<Stroke> {
  [
    line(1000, 900, 1000, 1500),
    line(880, 1100, 1120, 1100),
    line(1250, 1150, 1250, 1500),
    tap(1240, 1000),
    line(1450, 900, 1450, 1500),
  ]
}

test "a mark that reaches further left than its stem still follows it" {
  expect order_after(til()) == [1, 2, 3, 4, 5]
}

test "a mark waits for a stem that has been redrawn" {
  expect order(pressed(redrawn(track_of(til()), 1))) == [5, 1, 2, 3, 4]
  expect order(pressed(redrawn(track_of(til()), 3))) == [1, 2, 5, 3, 4]
}

test "a word is begun by its first clip, even if that's a mark" {
  expect order_after([tap(1240, 1000)] + uprights([3000]) + [til()[2]]) == [3, 1, 2]
}

test "a late mark goes back to the end of its word" {
  expect order(pressed(redrawn(track_of(til() + uprights([3000])), 2))) == [1, 2, 3, 4, 6, 5]
}

test "marks that were saved for last stay last when a letter is put back" {
  var track = track_of(til())
  Reading(track.strokes).save_marks_for_last(edit track)
  expect pressed(track) == track
  expect order(pressed(redrawn(track, 3))) == [1, 5, 4, 2, 3]
}

test "the sample is in order, and any one of its strokes can be redrawn" {
  lettering = sample.lettering()
  expect pressed(lettering) == lettering
  number = each(3, 5, 7, 9, 15, 18)
  mended = pressed(redrawn(lettering, number))
  expect mended.clips.map(clip => mended.strokes[clip.stroke]) == lettering.strokes
}

// The ticket's rules for letters, word by word and stroke by stroke.
fn modeled(track: Track, reading: Reading) -> List<Clip> {
  var words = List<Size>(), strokes = List<Size>(), expected = List<Clip>()
  for clip in track.clips {
    words.push_unique(reading.words[clip.stroke])
    if reading.marks[clip.stroke] is none { strokes.push_unique(clip.stroke) }
  }

  for word in words {
    letters = strokes.filter(stroke => reading.words[stroke] == word)
    for stroke in letters.sorted_by(
      each => track.strokes[each].points.map(at => at.x).min() else 0
    ) {
      expected.extend(track.clips.filter(clip => clip.stroke == stroke))
    }
  }

  expected
}

fn shuffled(take card: List<Printed>, swaps: [(u8, u8)]) -> List<Printed> {
  for (a, b) in swaps { card.swap(a % card.size, b % card.size) }
  card
}

test "in any hand and order, after any edits, the letters go as a plain model has them" (
  size: HandSize,
  seed: u64,
  swaps: List<(u8, u8)>,
  edits: List<Edit>,
) {
  card = shuffled(any_card("adeghiklmnoprtvxyéôüAHKMPT", size, seed), swaps)
  before = edited(card.map(part => part.stroke), edits)
  reading = Reading(before.strokes)
  after = pressed(before)
  expect after.clips.filter(clip => not reading.is_mark(clip)) == modeled(before, reading)
  expect pressed(after) == after

  // Each word is in one run with its marks, and no mark is ahead of its stem.
  var runs = after.clips.map(clip => reading.word(clip))
  runs.dedup()
  expect runs.size == Set.of(runs).size
  for at in 0..after.clips.size { expect not reading.is_ahead_of_stem(after.clips, at) }
}
