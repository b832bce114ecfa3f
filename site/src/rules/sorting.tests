// The order that Write words left to right gives. That it puts no mark ahead of its stem is in
// overtaking.tests, and that it keeps lines apart is in guessing/lines.tests.
import ./pressing { Button, order, order_after, pressed, redrawn, rewritten }
import ./printing { AnySize, Hand, HandSize, Slant, any_card, middling, print, resized, strokes_of }
import ./reading { Reading }
import ./sample
import ./shapes {
  Edit, capital_p, card_frame, edited, line, moved, short_upright, shuffled, tap, through, track_of,
  uprights,
}
import ./standing { standings_of }
import ./stroke { Placement, Stroke }

expect pressed(Track(), :sort) == Track()

test "words keep their order, and their letters go from left to right" {
  expect order_after(uprights([1000, 1400, 3000, 3200, 1200]), :sort) == [1, 5, 2, 3, 4]
  expect order_after(uprights([3200, 3000, 1200, 1000]), :sort) == [2, 1, 4, 3]
}

test "letters that tie keep their order on the track, and not the order of drawing" {
  var track =
    track_of(uprights([1450, 1000]) + [through([(1250, 900), (1000, 1200), (1250, 1500)])])
  expect order(pressed(track, :sort)) == [2, 3, 1]
  track.move(2, 0)
  expect order(pressed(track, :sort)) == [3, 2, 1]
}

test "a letter goes by where it is now" {
  moved = uprights([1400])[0].placed(Placement { across: -600_000_000 })
  expect order_after(uprights([1000, 1200]) + [moved], :sort) == [3, 1, 2]
}

test "a frame is a word of its own" {
  expect order_after(uprights([1200]) + [card_frame()] + uprights([1000]), :sort) == [3, 1, 2]
}

// The word "til", with each mark drawn straight after its stem. Both reach further left than it.
fn til() -> List<Stroke> {
  [
    line(1000, 900, 1000, 1500),
    line(880, 1100, 1120, 1100),
    line(1250, 1150, 1250, 1500),
    tap(1240, 1000),
    line(1450, 900, 1450, 1500),
  ]
}

test "a mark that reaches further left than its stem still follows it" {
  expect order_after(til(), :sort) == [1, 2, 3, 4, 5]
}

test "a mark waits for a stem that has been redrawn" {
  expect order(pressed(redrawn(track_of(til()), 1), :sort)) == [5, 1, 2, 3, 4]
  expect order(pressed(redrawn(track_of(til()), 3), :sort)) == [1, 2, 5, 3, 4]
}

test "a word is begun by its first clip, even if that's a mark" {
  expect order_after([tap(1240, 1000)] + uprights([3000]) + [til()[2]], :sort) == [3, 1, 2]
}

test "a late mark goes back to the end of its word" {
  expect order(pressed(redrawn(track_of(til() + uprights([3000])), 2), :sort)) == [1, 2, 3, 4, 6, 5]
}

test "marks that were saved for last stay last when a letter is put back" {
  track = pressed(track_of(til()), :offer)
  expect pressed(track, :sort) == track
  expect order(pressed(redrawn(track, 3), :sort)) == [1, 5, 4, 2, 3]
}

test "the sample is in order, and a letter or a full stop of it can be redrawn" {
  lettering = sample.lettering()
  expect pressed(lettering, :sort) == lettering
  number = each(1, 3, 5, 7, 9, 11, 14, 15, 16, 17, 18, 19, 20, 21)
  mended = pressed(redrawn(lettering, number), :sort)
  expect mended.clips.map(clip => mended.strokes[clip.stroke]) == lettering.strokes
}

test "a bar across two uprights waits for one that has been redrawn" {
  h = uprights([1000, 1350]) + [line(1000, 1200, 1350, 1200)] + uprights([1550])
  expect order(pressed(redrawn(track_of(h), each(1, 2)), :sort)).filter(number => number != 1)
    == [4, 2, 3]
}

test "a redrawn letter goes back past a tail beside it, and a late dot goes back to its word" {
  redrawn =
    uprights([1000]) + [line(1400, 1150, 1400, 1750)] + uprights([3000]) + [short_upright(1200)]
  expect order_after(redrawn, :sort) == [1, 4, 2, 3]
  late = [short_upright(1000)].list() + uprights([1200, 3000]) + [tap(1000, 950)]
  expect order_after(late, each(Button.offer, Button.sort)) == [1, 2, 4, 3]
}

test "a redrawn letter and a late dot go back past a next line that's close below or much larger" {
  (top, height) = each((1600, 600), (1800, 600), (1700, 1500))
  below = [1000, 1200, 1400].list().map(x => line(x, top, x, top + height))
  n = through([(1330, 1150), (1330, 1500), (1330, 1250), (1450, 1150), (1550, 1250), (1550, 1500)])
  (i, dot, l) = (short_upright(1000), tap(1000, 950), short_upright(1170))
  expect order_after([i, n].list() + below + [l, dot], :sort) == [1, 6, 2, 7, 3, 4, 5]
  expect order_after([i, l, n].list() + below + [dot], :offer) == [1, 2, 3, 7, 4, 5, 6]
}

test "a slanted E's arms, and a tail that sweeps back, go by their leftmost points" {
  arms = [900, 1200, 1500].list().map(y => line(1000 + (1500 - y) / 4, y, 1300 + (1500 - y) / 4, y))
  expect order_after([line(1150, 900, 1000, 1500)] + arms, :sort) == [1, 4, 3, 2]
  tail = through([(1400, 1150), (1400, 1700), (800, 1650)])
  expect order_after(uprights([1000, 1200]) + [tail], :sort) == [3, 1, 2]
}

// It could be a mark of another word, as could all of its word that was drawn before it.
fn is_early_and_doubtful(stroke: Size, reading: Reading) -> Bool {
  word = reading.words[stroke]
  for number in 0..=stroke {
    is_at_home = reading.possible_stems[number].all(stem => reading.words[stem] == word)
    if reading.words[number] == word and is_at_home { return false }
  }

  true
}

// README.md's rules for letters, word by word and stroke by stroke.
fn modeled(track: Track, reading: Reading) -> List<Clip> {
  var words = List<Size>(), strokes = List<Size>(), expected = List<Clip>()
  for clip in track.clips {
    if is_early_and_doubtful(clip.stroke, reading) { continue }
    words.push_unique(reading.words[clip.stroke])
    if reading.marks[clip.stroke] is none { strokes.push_unique(clip.stroke) }
  }

  for word in words {
    letters = strokes.filter(stroke => reading.words[stroke] == word)
    for stroke in letters.sorted_by(
      each => track.strokes[each].points.map(at => at.x).min() else 0
    ) {
      expected.extend(track.clips.filter(clip => clip.stroke == stroke))
    }
  }

  expected
}

test "in any hand and order, after any edits, the letters go as a plain model has them" (
  size: HandSize,
  seed: u64,
  swaps: List<(u8, u8)>,
  edits: List<Edit>,
) {
  card = shuffled(any_card("adeghiklmnoprtvxyéôüAHKMPT", size, seed), swaps)
  before = edited(strokes_of(card), edits)
  reading = Reading(before.strokes)
  after = pressed(before, :sort)
  expect pressed(after, :sort) == after

  // The arm of a K may be a bar, and then it's left to follow its own upright.
  standings = standings_of(reading)
  is_sure = standings.map(standing => { standing.stem is none and standing.awaited.is_empty() })
  expect after.clips.filter(clip => is_sure[clip.stroke])
    == modeled(before, reading).filter(clip => is_sure[clip.stroke])

  // Each word is in one run with its marks, unless some of it could belong to another word. No mark
  // is ahead of its stem.
  var in_doubt = Set<Size>()
  for number, stems in reading.possible_stems {
    word = reading.words[number]
    if stems.any(stem => reading.words[stem] != word) { in_doubt.add(word) }
  }

  var runs = after.clips.map(clip => reading.word(clip)).filter(word => not in_doubt.has(word))
  runs.dedup()
  expect runs.size == Set.of(runs).size
  for at in 0..after.clips.size { expect not reading.is_ahead_of_stem(after.clips, at) }
}

fn om() -> List<Stroke> {
  o = [
    (1570, 1150), (1450, 1240), (1450, 1410), (1570, 1500), (1690, 1410), (1690, 1240),
    (1570, 1150),
  ]
  first_arch = [(1790, 1150), (1790, 1500), (1790, 1250), (1890, 1150), (1980, 1240), (1980, 1500)]
  second_arch = [(1980, 1250), (2090, 1150), (2170, 1240), (2170, 1500)]
  [through(o), through(first_arch.list() + second_arch)]
}

test "a T or a P belongs to the name that it begins" {
  t = uprights([1200]) + [line(950, 900, 1450, 900)]
  date = [1200, 1400].list().map(x => line(x, 2200, x, 2700))
  expect order_after(om() + date + t, :sort) == [5, 1, 2, 6, 3, 4]
  expect order_after(moved(om(), -120) + date + capital_p(), :sort) == [5, 6, 1, 2, 3, 4]
  expect order_after(t + om() + date, :offer) == [1, 3, 4, 2, 5, 6]
}

// Under this, a space can be too narrow to count.
type ClearSize = Int where 130 <= it <= 800

// Much more of this, or of a `Slant`, would leave a gap in "At" that counts as a space.
type Spacing = Int where 35 <= it <= 45

fn any_char(choices: Str, choice: u8) -> Char {
  var chars = List<Char>()
  for char in choices.chars { chars.push(char) }
  chars[choice % chars.size]
}

fn expect_whole_name(name: Str, size: AnySize, slant: Int, spacing: Int) {
  // In the largest hands there's no room for a second line's tails.
  lines: List<Text> = ["{name} an {name}", if size <= 500 { "Hall {name}" } else { "Hall" }]
  card = resized(print(lines, Hand { size: middling, slant, spacing }), size)
  words = Reading(strokes_of(card)).words
  for at, part in card {
    for other, word in words {
      expect (word == words[at]) == (card[other].word == part.word)
    }
  }

  letter = each(0, 1, 2)
  redrawn = card.filter(part => part.letter != letter) + card.filter(part => part.letter == letter)
  written = rewritten(redrawn, :sort)
  letters = written.filter(part => part.kind is none).map(part => part.letter)
  expect letters == letters.sorted()
    and written.map(part => part.word) == card.map(part => part.word)
}

test "any capital is in its name and no other word, and any letter of it goes back if it's redrawn" (
  size: ClearSize,
  slant: Slant,
  spacing: Spacing,
  choices: (u8, u8),
) {
  name = "{any_char("AEFHKLMPT", choices.0)}{any_char("aehilnoprty", choices.1)}ma"
  expect_whole_name(name, size, slant, spacing)
}

test "a name stays whole where a foot meets a bar, and where a large F's arms overshoot" {
  expect_whole_name("Ltma", 194, 12, 45)
  expect_whole_name("Fhma", 594, 1, 35)
}
