// When the offer is made, and the order that it gives. That it puts no mark ahead of its stem is
// in overtaking.tests.
import ./pressing { marks_among, order, order_after, pressed, rewritten }
import ./printing { HandSize, any_card, clear_letters, strokes_of }
import ./sample
import ./shapes { Edit, card_frame, edited, it_il, line, scaled, tap, through, track_of }
import ./stroke { Stroke }

fn out_of_place(track: Track) -> List<Int> {
  marks_out_of_place(track.clips, Reading(track.strokes)).map(number => number + 1)
}

expect pressed(Track(), :offer) == Track()

test "marks wait for the end of their own word, and no longer" {
  drawn = track_of(it_il())
  expect out_of_place(drawn) == [2, 3, 6]
  expect order(pressed(drawn, :offer)) == [1, 4, 2, 3, 5, 7, 6]
}

test "a dot that was remembered late goes back to its word" {
  var drawn = track_of(it_il())
  drawn.move(1, 6)
  expect order(pressed(drawn, :offer)) == [1, 4, 3, 2, 5, 7, 6]
}

test "a crossbar waits for a part of its stem that has been moved to the very end" {
  var drawn = track_of(it_il())
  drawn.split(3, 5)
  drawn.move(4, 7)
  expect order(pressed(drawn, :offer)) == [1, 4, 5, 7, 6, 4, 2, 3]
}

test "after any edits, the offer is made just when it would change something" (edits: List<Edit>) {
  before = edited(it_il(), edits)
  after = pressed(before, :offer)
  reading = Reading(before.strokes)
  expect out_of_place(before).is_empty() == (after == before)
  expect out_of_place(after).is_empty()
  expect after.clips.filter(clip => not reading.is_mark(clip))
    == before.clips.filter(clip => not reading.is_mark(clip))
}

// A plain model of the offer. After a word's last letter come its marks, in the order they had. One
// that could belong to several words waits for them all.
fn modeled(reading: Reading, clips: [Clip]) -> List<Clip> {
  var expected = List<Clip>()
  var waiting = clips.filter(clip => reading.marks[clip.stroke] is not none)
  for at, clip in clips {
    if reading.marks[clip.stroke] is not none { continue }
    expected.push(clip)
    unfinished = clips[at + 1..]
      .filter(other => reading.marks[other.stroke] is none)
      .map(other => reading.words[other.stroke])
    due = waiting.filter(mark => {
      stems = reading.possible_stems[mark.stroke] + [mark.stroke]
      not stems.any(stem => unfinished.has(reading.words[stem]))
    })

    expected.extend(due)
    waiting.retain(mark => not due.has(mark))
  }

  expected
}

test "on any card, after any edits, the offer and what it does agree with a plain model" (
  size: HandSize,
  seed: u64,
  edits: List<Edit>,
  was_accepted: Bool,
) {
  // Few cards are drawn with their marks last, so half of these start from an accepted offer.
  card = any_card(clear_letters, size, seed)
  drawn = if was_accepted { rewritten(card, :offer) } else { card }
  before = edited(strokes_of(drawn), edits)
  reading = Reading(before.strokes)
  expected = modeled(reading, before.clips)
  expect pressed(before, :offer).clips == expected
  expect out_of_place(before).is_empty() == (expected == before.clips)
}

test "a mark that's in two parts is counted once, and only if a part is out of place" {
  var drawn = pressed(track_of(it_il()), :offer)
  drawn.split(3, 5)
  expect out_of_place(drawn) == []
  drawn.move(4, 7)
  expect out_of_place(drawn) == [3]
  drawn.move(3, 0)
  expect out_of_place(drawn) == [3]
}

test "a bar across two stems waits for both" {
  strokes = [line(500, 700, 500, 1400), line(400, 950, 1200, 950), line(1100, 800, 1100, 1400)]
  expect order_after(strokes, :offer) == [1, 3, 2]
}

fn marks_and_order(strokes: [Stroke]) -> (List<Int>, List<Int>) {
  (marks_among(strokes), order_after(strokes, :offer))
}

fn ll_below() -> List<Stroke> { [line(1080, 1180, 1080, 1450), line(1160, 1180, 1160, 1450)] }

fn ivl() -> List<Stroke> {
  [
    line(940, 850, 940, 1000),
    tap(940, 780),
    through([(1020, 850), (1075, 1000), (1130, 850)]),
    line(1210, 730, 1210, 1000),
  ]
}

test "the stem of a slanted i isn't saved for the line below" {
  lil: List<Stroke> = [
    line(1080, 730, 1000, 1000),
    line(1125, 850, 1080, 1000),
    tap(1180, 770),
    line(1240, 730, 1160, 1000),
  ]
  strokes = scaled(lil + ll_below(), each(100, 200, 50, 25))
  expect marks_and_order(strokes) == ([3], [1, 2, 4, 3, 5, 6])
}

test "a small v isn't saved for the line below" {
  strokes = scaled(ivl() + ll_below(), each(100, 200, 50, 25))
  expect marks_and_order(strokes) == ([2], [1, 3, 4, 2, 5, 6])
}

test "a dot that was remembered a line late goes back to its small word" {
  var strokes = ivl() + ll_below()
  dot = strokes.remove(1)
  strokes.push(dot)
  expect marks_and_order(strokes) == ([6], [1, 2, 3, 6, 4, 5])
}

test "an accent that's level with a tall letter waits for its word" {
  v = through([(1000, 1150), (1120, 1500), (1240, 1150)])
  expect marks_and_order([v, line(1180, 920, 1080, 1050), line(1400, 900, 1400, 1500)])
    == ([2], [1, 3, 2])
}

test "an E is finished before the next letter is begun" {
  eil: List<Stroke> = [
    line(1000, 900, 1000, 1500),
    line(1000, 900, 1300, 900),
    line(1000, 1200, 1250, 1200),
    line(1000, 1500, 1300, 1500),
    line(1450, 1150, 1450, 1500),
    tap(1450, 1000),
    line(1620, 900, 1620, 1500),
  ]
  expect marks_and_order(scaled(eil, each(100, 200, 45, 20))) == ([6], [1, 2, 3, 4, 5, 7, 6])
}

test "the bars of an H and a t wait for their word" {
  hitl: List<Stroke> = [
    line(1000, 900, 1000, 1500),
    line(1350, 900, 1350, 1500),
    line(1000, 1200, 1350, 1200),
    line(1520, 1150, 1520, 1500),
    tap(1520, 1000),
    line(1750, 950, 1750, 1500),
    line(1640, 1150, 1860, 1150),
    line(1980, 900, 1980, 1500),
  ]
  expect marks_and_order(scaled(hitl, each(100, 200, 45, 25)))
    == ([3, 5, 7], [1, 2, 4, 6, 8, 3, 5, 7])
}

test "a frame round the card, or a swash under the names, doesn't keep their marks waiting" {
  ornament = each(card_frame(), through([(300, 1200), (250, 1600), (500, 1800), (5500, 1800)]))
  lettering = sample.lettering().strokes
  expect order_after(lettering + [ornament], :offer)
    == order_after(lettering, :offer) + [lettering.size + 1]
}
