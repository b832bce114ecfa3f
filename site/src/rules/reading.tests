import ./sample
import ./shapes { Edit, edited, line, tap, track_of }

// The words "it il", with each dot and crossbar drawn as soon as its stem, or before it.
fn two_words() -> List<Stroke> {
  [
    line(500, 1000, 500, 1400),
    tap(500, 850),
    line(600, 950, 850, 950),
    line(700, 700, 700, 1400),
    line(2000, 1000, 2000, 1400),
    tap(2000, 850),
    line(2200, 700, 2200, 1400),
  ]
}

fn tidied(take track: Track) -> Track {
  Reading(track.strokes).save_marks_for_last(edit track)
  track
}

fn order(track: Track) -> List<Int> { track.clips.map(clip => Int(clip.stroke)) }

expect tidied(Track()) == Track()

test "marks wait for the end of their own word, and no longer" {
  drawn = track_of(two_words())
  expect Reading(drawn.strokes).marks_out_of_place(drawn.clips) == [1, 2, 5]
  expect order(tidied(drawn)) == [0, 3, 1, 2, 4, 6, 5]
}

test "a dot that was remembered late goes back to its word" {
  var drawn = track_of(two_words())
  drawn.move(1, 6)
  expect order(tidied(drawn)) == [0, 3, 2, 1, 4, 6, 5]
}

test "a crossbar waits for a part of its stem that has been moved to the very end" {
  var drawn = track_of(two_words())
  drawn.split(3, 5)
  drawn.move(4, 7)
  expect order(tidied(drawn)) == [0, 3, 4, 6, 5, 3, 1, 2]
}

test "only the crossbar that was drawn first is ahead of its stem" {
  drawn = track_of(two_words())
  at = each(0..7)
  expect Reading(drawn.strokes).is_ahead_of_stem(drawn.clips, at) == (at == 2)
}

test "after any edits, the offer is made just when it would change something" (edits: List<Edit>) {
  before = edited(two_words(), edits)
  after = tidied(before)
  reading = Reading(before.strokes)
  expect reading.marks_out_of_place(before.clips).is_empty() == (after == before)
  expect reading.marks_out_of_place(after.clips).is_empty()
  expect after.clips.filter(clip => not reading.is_mark(clip))
    == before.clips.filter(clip => not reading.is_mark(clip))
}

// The claims take the page's word for which stem a mark has. Here a person says.
test "in whatever order the sample is drawn, its marks end up after their true stems" (
  swaps: List<(u8, u8)>,
) {
  lettering = sample.lettering().strokes
  var shuffled = copy lettering
  for (a, b) in swaps { shuffled.swap(a % shuffled.size, b % shuffled.size) }
  written = order(tidied(track_of(shuffled))).filter_map(number => lettering.find(shuffled[number]))
  for (mark, stem) in [(1, 0), (3, 2), (5, 4), (9, 8), (11, 10)] {
    expect written.filter(number => number == mark or number == stem) == [stem, mark]
  }
}

test "a bar across two stems waits for both" {
  strokes = [line(500, 700, 500, 1400), line(400, 950, 1200, 950), line(1100, 800, 1100, 1400)]
  expect order(tidied(track_of(strokes))) == [0, 2, 1]
}
