import ./pressing { marks_among, order, order_after, pressed, redrawn }
import ./printing { HandSize, any_card, strokes_of }
import ./reading { Reading }
import ./sample
import ./shapes { Edit, card_frame, edited, line, shuffled, tap, through, track_of, uprights }
import ./standing { standings_of }
import ./stroke { Placement, Stroke }

expect pressed(Track(), :sort) == Track()

test "words keep their order, and their letters go from left to right" {
  expect order_after(uprights([1000, 1400, 3000, 3200, 1200]), :sort) == [1, 5, 2, 3, 4]
  expect order_after(uprights([3200, 3000, 1200, 1000]), :sort) == [2, 1, 4, 3]
}

test "letters that tie keep their order on the track, and not the order of drawing" {
  var track =
    track_of(uprights([1450, 1000]) + [through([(1250, 900), (1000, 1200), (1250, 1500)])])
  expect order(pressed(track, :sort)) == [2, 3, 1]
  track.move(2, 0)
  expect order(pressed(track, :sort)) == [3, 2, 1]
}

test "a letter goes by where it is now" {
  moved = uprights([1400])[0].placed(Placement { across: -600_000_000 })
  expect order_after(uprights([1000, 1200]) + [moved], :sort) == [3, 1, 2]
}

test "a frame is a word of its own" {
  expect order_after(uprights([1200]) + [card_frame()] + uprights([1000]), :sort) == [3, 1, 2]
}

// The word "til", with each mark drawn straight after its stem. Both reach further left than it.
fn til() -> List<Stroke> {
  [
    line(1000, 900, 1000, 1500),
    line(880, 1100, 1120, 1100),
    line(1250, 1150, 1250, 1500),
    tap(1240, 1000),
    line(1450, 900, 1450, 1500),
  ]
}

test "a mark that reaches further left than its stem still follows it" {
  expect order_after(til(), :sort) == [1, 2, 3, 4, 5]
}

test "a mark waits for a stem that has been redrawn" {
  expect order(pressed(redrawn(track_of(til()), 1), :sort)) == [5, 1, 2, 3, 4]
  expect order(pressed(redrawn(track_of(til()), 3), :sort)) == [1, 2, 5, 3, 4]
}

test "a word is begun by its first clip, even if that's a mark" {
  expect order_after([tap(1240, 1000)] + uprights([3000]) + [til()[2]], :sort) == [3, 1, 2]
}

test "a late mark goes back to the end of its word" {
  expect order(pressed(redrawn(track_of(til() + uprights([3000])), 2), :sort)) == [1, 2, 3, 4, 6, 5]
}

test "marks that were saved for last stay last when a letter is put back" {
  track = pressed(track_of(til()), :offer)
  expect pressed(track, :sort) == track
  expect order(pressed(redrawn(track, 3), :sort)) == [1, 5, 4, 2, 3]
}

test "the sample is in order, and a letter or a full stop of it can be redrawn" {
  lettering = sample.lettering()
  expect pressed(lettering, :sort) == lettering
  number = each(1, 3, 5, 7, 9, 11, 14, 15, 16, 17, 18, 19, 20, 21)
  mended = pressed(redrawn(lettering, number), :sort)
  expect mended.clips.map(clip => mended.strokes[clip.stroke]) == lettering.strokes
}

// It could be a mark of another word, as could all of its word that was drawn before it.
fn is_early_and_doubtful(stroke: Size, reading: Reading) -> Bool {
  word = reading.words[stroke]
  for number in 0..=stroke {
    is_at_home = reading.possible_stems[number].all(stem => reading.words[stem] == word)
    if reading.words[number] == word and is_at_home { return false }
  }

  true
}

// README.md's rules for letters, word by word and stroke by stroke.
fn modeled(track: Track, reading: Reading) -> List<Clip> {
  var words = List<Size>(), strokes = List<Size>(), expected = List<Clip>()
  for clip in track.clips {
    if is_early_and_doubtful(clip.stroke, reading) { continue }
    words.push_unique(reading.words[clip.stroke])
    if reading.marks[clip.stroke] is none { strokes.push_unique(clip.stroke) }
  }

  for word in words {
    letters = strokes.filter(stroke => reading.words[stroke] == word)
    for stroke in letters.sorted_by(
      each => track.strokes[each].points.map(at => at.x).min() else 0
    ) {
      expected.extend(track.clips.filter(clip => clip.stroke == stroke))
    }
  }

  expected
}

test "in any hand and order, after any edits, the letters go as a plain model has them" (
  size: HandSize,
  seed: u64,
  swaps: List<(u8, u8)>,
  edits: List<Edit>,
) {
  card = shuffled(any_card("adeghiklmnoprtvxyéôüAHKMPT", size, seed), swaps)
  before = edited(strokes_of(card), edits)
  reading = Reading(before.strokes)
  after = pressed(before, :sort)
  expect pressed(after, :sort) == after

  // The arm of a K may be a bar, and then it's left to follow its own upright.
  standings = standings_of(reading)
  is_sure = standings.map(standing => { standing.stem is none and standing.awaited.is_empty() })
  expect after.clips.filter(clip => is_sure[clip.stroke])
    == modeled(before, reading).filter(clip => is_sure[clip.stroke])

  // Each word is in one run with its marks, unless some of it could belong to another word. No mark
  // is ahead of its stem.
  var in_doubt = Set<Size>()
  for number, stems in reading.possible_stems {
    word = reading.words[number]
    if stems.any(stem => reading.words[stem] != word) { in_doubt.add(word) }
  }

  var runs = after.clips.map(clip => reading.word(clip)).filter(word => not in_doubt.has(word))
  runs.dedup()
  expect runs.size == Set.of(runs).size
  for at in 0..after.clips.size { expect not reading.is_ahead_of_stem(after.clips, at) }
}

test "a bar across two uprights waits for one that has been redrawn" {
  h = uprights([1000, 1350]) + [line(1000, 1200, 1350, 1200)] + uprights([1550])
  expect order(pressed(redrawn(track_of(h), each(1, 2)), :sort)).filter(number => number != 1)
    == [4, 2, 3]
}

test "a bar that's taken for a letter doesn't overtake its stem" {
  bar = each(
    line(970, 1100, 1200, 1100),  // It stands out as little as an arm.
    line(880, 1190, 1120, 1010),  // It's steep.
    through([(880, 1100), (940, 1040), (1060, 1160), (1120, 1100)]),  // It's wavy.
  )
  strokes = uprights([1350, 1000]) + [bar]
  expect not marks_among(strokes).has(3)
  expect order_after(strokes, :sort) == [2, 3, 1]
}

test "nor does one that's taken for the stem of the next letter's dot" {
  strokes = [
    line(1250, 1250, 1250, 1500),
    tap(1250, 1000),
    til()[0],
    through([(970, 1100), (1260, 1040)]),
  ]
  expect marks_among(strokes) == [2] and Reading(strokes).marks[1].map(dot => dot.stem + 1) == 4
  expect order_after(strokes, :sort) == [3, 4, 1, 2]
}

test "a dot that's taken for part of the line above isn't gathered there, ahead of its stem" {
  above: List<Stroke> = [line(1040, 700, 1040, 1000), line(1140, 700, 1140, 1150)]
  below = [line(1060, 1330, 1060, 1500), line(1200, 1250, 1200, 1500), tap(1200, 1150)]
  expect Reading(above + below).words == [0, 0, 1, 1, 0] and not marks_among(above + below).has(5)
  expect order_after(above + below, :sort) == [1, 2, 3, 4, 5]
  expect order(pressed(redrawn(track_of(above + below), 1), :sort)) == [5, 1, 2, 3, 4]
}

// So close an arm could be the next letter's bar. `size` is the height of a small letter.
fn all_but_touch(arm: Stroke, letter: Stroke, size: Int) -> Bool {
  arm.points.any(point => letter.points.any(other => point.distance(other) <= F64(size) / 4.0))
}

fn expect_no_needless_waiting(size: HandSize, seed: u64) {
  card = any_card("adeghiklmnoprtvxyéôüAEFHKLMPT5", size, seed)
  for number, stems in Reading(strokes_of(card)).possible_stems {
    part = card[number]

    // A hyphen could be a bar that stops short, and a line of nothing but rings could be dots.
    is_in_rings = card.all(other => other.row != part.row or other.char is 'o' | 'ô' | '-')
    if part.char == '-' or is_in_rings { continue }
    expect stems.all(stem => {
      card[stem].letter <= part.letter
        or (part.kind is not none and card[stem].word == part.word)
        or all_but_touch(part.stroke, card[stem].stroke, size)
    })
  }
}

test "on a card with room, no letter waits for a later one, and no mark for a later word" (
  size: HandSize,
  seed: u64,
) {
  expect_no_needless_waiting(size, seed)
}

test "nor does a small E, F or ü that's close to the letters beside it" {
  expect_no_needless_waiting(60, each(3571628239430141103, 13652238170139453006, 655421))
}
