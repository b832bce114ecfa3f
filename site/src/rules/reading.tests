import ./offering
import ./pressing { marks_among, order, order_after, pressed, rewritten }
import ./printing { HandSize, any_card, strokes_of }
import ./sample
import ./shapes { Edit, card_frame, edited, line, scaled, shuffled, tap, through, track_of }
import ./stroke { Placement, Point }
import ./track { Track }

// The words "it il", with each dot and crossbar drawn as soon as its stem, or before it.
fn it_il() -> List<Stroke> {
  [
    line(500, 1000, 500, 1400),
    tap(500, 850),
    line(600, 950, 850, 950),
    line(700, 700, 700, 1400),
    line(2000, 1000, 2000, 1400),
    tap(2000, 850),
    line(2200, 700, 2200, 1400),
  ]
}

fn out_of_place(track: Track) -> List<Int> {
  offering.marks_out_of_place(track.clips, Reading(track.strokes)).map(number => number + 1)
}

expect pressed(Track(), :offer) == Track()

test "marks wait for the end of their own word, and no longer" {
  drawn = track_of(it_il())
  expect out_of_place(drawn) == [2, 3, 6]
  expect order(pressed(drawn, :offer)) == [1, 4, 2, 3, 5, 7, 6]
}

test "a dot that was remembered late goes back to its word" {
  var drawn = track_of(it_il())
  drawn.move(1, 6)
  expect order(pressed(drawn, :offer)) == [1, 4, 3, 2, 5, 7, 6]
}

test "a crossbar waits for a part of its stem that has been moved to the very end" {
  var drawn = track_of(it_il())
  drawn.split(3, 5)
  drawn.move(4, 7)
  expect order(pressed(drawn, :offer)) == [1, 4, 5, 7, 6, 4, 2, 3]
}

test "only the crossbar that was drawn first is ahead of its stem" {
  drawn = track_of(it_il())
  number = each(1..=7)
  expect Reading(drawn.strokes).is_ahead_of_stem(drawn.clips, number - 1) == (number == 3)
}

test "after any edits, the offer is made just when it would change something" (edits: List<Edit>) {
  before = edited(it_il(), edits)
  after = pressed(before, :offer)
  reading = Reading(before.strokes)
  expect out_of_place(before).is_empty() == (after == before)
  expect out_of_place(after).is_empty()
  expect after.clips.filter(clip => not reading.is_mark(clip))
    == before.clips.filter(clip => not reading.is_mark(clip))
}

// A plain model of the offer. After a word's last letter come its marks, in the order they had. One
// that could belong to several words waits for them all.
fn modeled(reading: Reading, clips: [Clip]) -> List<Clip> {
  var expected = List<Clip>()
  var waiting = clips.filter(clip => reading.marks[clip.stroke] is not none)
  for at, clip in clips {
    if reading.marks[clip.stroke] is not none { continue }
    expected.push(clip)
    unfinished = clips[at + 1..]
      .filter(other => reading.marks[other.stroke] is none)
      .map(other => reading.words[other.stroke])
    due = waiting.filter(mark => {
      stems = reading.possible_stems[mark.stroke] + [mark.stroke]
      not stems.any(stem => unfinished.has(reading.words[stem]))
    })

    expected.extend(due)
    waiting.retain(mark => not due.has(mark))
  }

  expected
}

test "on any card, after any edits, the offer and what it does agree with a plain model" (
  size: HandSize,
  seed: u64,
  edits: List<Edit>,
  was_accepted: Bool,
) {
  // Few cards are drawn with their marks last, so half of these start from an accepted offer.
  card = any_card(alphabet, size, seed)
  drawn = if was_accepted { rewritten(card, :offer) } else { card }
  before = edited(strokes_of(drawn), edits)
  reading = Reading(before.strokes)
  expected = modeled(reading, before.clips)
  expect pressed(before, :offer).clips == expected
  expect out_of_place(before).is_empty() == (expected == before.clips)
}

test "a mark that's in two parts is counted once, and only if a part is out of place" {
  var drawn = pressed(track_of(it_il()), :offer)
  drawn.split(3, 5)
  expect out_of_place(drawn) == []
  drawn.move(4, 7)
  expect out_of_place(drawn) == [3]
  drawn.move(3, 0)
  expect out_of_place(drawn) == [3]
}

// The claims take the page's word for which stem a mark has. Here a person says.
test "in whatever order the sample is drawn, its marks end up after their true stems" (
  swaps: List<(u8, u8)>,
) {
  lettering = sample.lettering().strokes
  numbers = shuffled(List.filled_by(lettering.size, at => at + 1), swaps)
  drawn = numbers.map(number => lettering[number - 1])
  written = order_after(drawn, :offer).map(number => numbers[number - 1])
  for (mark, stem) in [(2, 1), (4, 3), (6, 5), (10, 9), (12, 11)] {
    expect written.filter(number => number == mark or number == stem) == [stem, mark]
  }
}

test "a bar across two stems waits for both" {
  strokes = [line(500, 700, 500, 1400), line(400, 950, 1200, 950), line(1100, 800, 1100, 1400)]
  expect order_after(strokes, :offer) == [1, 3, 2]
}

fn marks_and_order(strokes: [Stroke]) -> (List<Int>, List<Int>) {
  (marks_among(strokes), order_after(strokes, :offer))
}

fn ll_below() -> List<Stroke> { [line(1080, 1180, 1080, 1450), line(1160, 1180, 1160, 1450)] }

fn ivl() -> List<Stroke> {
  [
    line(940, 850, 940, 1000),
    tap(940, 780),
    through([(1020, 850), (1075, 1000), (1130, 850)]),
    line(1210, 730, 1210, 1000),
  ]
}

test "the stem of a slanted i isn't saved for the line below" {
  lil: List<Stroke> = [
    line(1080, 730, 1000, 1000),
    line(1125, 850, 1080, 1000),
    tap(1180, 770),
    line(1240, 730, 1160, 1000),
  ]
  strokes = scaled(lil + ll_below(), each(100, 200, 50, 25))
  expect marks_and_order(strokes) == ([3], [1, 2, 4, 3, 5, 6])
}

test "a small v isn't saved for the line below" {
  strokes = scaled(ivl() + ll_below(), each(100, 200, 50, 25))
  expect marks_and_order(strokes) == ([2], [1, 3, 4, 2, 5, 6])
}

test "a dot that was remembered a line late goes back to its small word" {
  var strokes = ivl() + ll_below()
  dot = strokes.remove(1)
  strokes.push(dot)
  expect marks_and_order(strokes) == ([6], [1, 2, 3, 6, 4, 5])
}

test "an accent that's level with a tall letter waits for its word" {
  v = through([(1000, 1150), (1120, 1500), (1240, 1150)])
  expect marks_and_order([v, line(1180, 920, 1080, 1050), line(1400, 900, 1400, 1500)])
    == ([2], [1, 3, 2])
}

const alphabet = "adeghiklmnoprtvxyéôüAEFHKLMPT5"

test "in any hand, the marks that are found are just those that the writer meant" (
  size: HandSize,
  seed: u64,
) {
  card = any_card(alphabet, size, seed)
  found = Reading(strokes_of(card)).marks
  expect found.map(mark => mark?.kind) == card.map(part => part.kind)
  for number, role in found {
    if role is some(mark) { expect card[mark.stem].row == card[number].row }
  }
}

test "in any hand and order, letters keep their order, and a mark follows its true letter" (
  size: HandSize,
  seed: u64,
  swaps: List<(u8, u8)>,
) {
  card = shuffled(any_card(alphabet, size, seed), swaps)
  written = rewritten(card, :offer)
  expect written.filter(part => part.kind is none) == card.filter(part => part.kind is none)
  for at, part in written {
    if part.kind is none { continue }
    expect not written[at..].any(later => later.letter == part.letter and later.kind is none)
  }
}

test "an E is finished before the next letter is begun" {
  eil: List<Stroke> = [
    line(1000, 900, 1000, 1500),
    line(1000, 900, 1300, 900),
    line(1000, 1200, 1250, 1200),
    line(1000, 1500, 1300, 1500),
    line(1450, 1150, 1450, 1500),
    tap(1450, 1000),
    line(1620, 900, 1620, 1500),
  ]
  expect marks_and_order(scaled(eil, each(100, 200, 45, 20))) == ([6], [1, 2, 3, 4, 5, 7, 6])
}

test "the bars of an H and a t wait for their word" {
  hitl: List<Stroke> = [
    line(1000, 900, 1000, 1500),
    line(1350, 900, 1350, 1500),
    line(1000, 1200, 1350, 1200),
    line(1520, 1150, 1520, 1500),
    tap(1520, 1000),
    line(1750, 950, 1750, 1500),
    line(1640, 1150, 1860, 1150),
    line(1980, 900, 1980, 1500),
  ]
  expect marks_and_order(scaled(hitl, each(100, 200, 45, 25)))
    == ([3, 5, 7], [1, 2, 4, 6, 8, 3, 5, 7])
}

test "a dot isn't taken back to the line above by a tail that loops round it" {
  tail = through([(1000, 500), (1000, 1450), (900, 1550), (800, 1400), (1200, 800)])
  strokes = scaled([tail, line(1060, 1480, 1060, 1830), tap(1030, 1300)], each(100, 50))
  expect order_after(strokes, :offer) == [1, 2, 3]
}

// The dot is level with the tip of a tail, so it passes for a full stop.
fn dotted_beside_a_tail(stem: Stroke) -> List<Stroke> {
  [line(1140, 700, 1140, 1150), stem, tap(1260, 1150)]
}

test "a small i isn't saved as an accent while its dot stays behind" {
  strokes = dotted_beside_a_tail(line(1260, 1230, 1260, 1380)) + [line(1260, 1430, 1260, 1700)]
  expect order_after(strokes, :offer) == [1, 2, 3, 4]
}

test "a wide i isn't saved as a crossbar while its dot stays behind" {
  i = dotted_beside_a_tail(through([(1000, 1480), (1260, 1300), (1520, 1480)]))
  strokes = i + [line(1000, 1200, 1000, 1600), line(1520, 1200, 1520, 1600)]
  expect order_after(strokes, :offer) == [1, 2, 3, 4, 5]
}

test "a tiny t isn't saved as a dot while its bar stays behind" {
  strokes = [line(1000, 952, 1000, 1000), line(989, 968, 1011, 968), line(1000, 1060, 1000, 1114)]
  expect order_after(strokes, :offer) == [1, 2, 3]
}

test "a tiny i's dot isn't given past it, to a line below that was written first" {
  strokes = [line(1000, 1100, 1000, 1300), line(1000, 950, 1000, 1000), tap(1000, 925)]
  expect Reading(strokes).marks == [none, none, none]
}

test "a frame round the card, or a swash under the names, doesn't keep their marks waiting" {
  ornament = each(card_frame(), through([(300, 1200), (250, 1600), (500, 1800), (5500, 1800)]))
  lettering = sample.lettering().strokes
  expect order_after(lettering + [ornament], :offer)
    == order_after(lettering, :offer) + [lettering.size + 1]
}

test "a mark that's taken for a frame's or a swash's still follows its own stem" {
  frame = through([(900, 900), (5000, 900), (5000, 3000), (900, 3000), (900, 900)])
  swash = through([(300, 1600), (300, 900), (3000, 900)])
  (ornament, stem, mark) = each(
    (frame, line(1100, 1000, 1100, 1500), line(820, 1150, 1300, 1150)),
    (frame, line(1500, 1000, 1500, 1400), tap(1500, 820)),
    (swash, line(1500, 1000, 1500, 1400), tap(1500, 820)),
  )
  written = order_after([ornament, stem, mark, line(2500, 1200, 2500, 1600)], :offer)
  expect written.filter(number => number == 2 or number == 3) == [2, 3]
}

// A quick hand leaves a point every 32 units, and so every 128 at four times the size.
test "an enlarged t keeps its crossbar, wherever the stem comes between the bar's points" {
  bar = Stroke([100, 132, 164, 196, 228].list().map(x => Point { x, y: 300 }))
  x = each(135..190)
  t = [line(x, 200, x, 500), bar].list().map(part => part.placed(Placement { scale: 4_000_000 }))
  expect Reading(t).marks.map(mark => mark?.kind) == [none, :crossbar]
}

test "lettering that's been resized is read as the writer meant, as if drawn at that size" (
  size: HandSize,
  seed: u64,
) {
  drawn_size = each(70, 240)
  card = any_card(alphabet, drawn_size, seed)
  resized = card.map(part => part.stroke.placed(Placement { scale: size * 1_000_000 / drawn_size }))
  expect Reading(resized).marks.map(mark => mark?.kind) == card.map(part => part.kind)
}
