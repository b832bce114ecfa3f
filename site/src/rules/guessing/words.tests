import ../printing { Hand, print }
import ../reading { Reading }
import ../shapes { line, short_upright, tap, through }

fn words_of(strokes: [Stroke]) -> List<Size> { Reading(strokes).words }

fn stem(x: Int, height: Int = 400) -> Stroke { line(x, 1400 - height, x, 1400) }

expect words_of([]).is_empty()

test "a space is a gap that's wide for the size of the letters" {
  expect words_of([stem(100), stem(300), stem(700), stem(900)]) == [0, 0, 1, 1]
  expect words_of([100, 300, 700, 900].map(x => stem(x, height: 900))) == [0, 0, 0, 0]
}

test "a letter that's added later can join two words" {
  expect words_of([stem(100), stem(500), stem(2000), stem(300)]) == [0, 0, 1, 0]
}

test "a tail that hangs into the next line doesn't join the two" {
  expect words_of([line(100, 1000, 100, 1750), line(150, 1650, 150, 2100)]) == [0, 1]
}

test "a crossbar holds an H together" {
  expect words_of([stem(100), stem(500), line(100, 1200, 500, 1200)]) == [0, 0, 0]
}

test "a T's bar joins it to the next letter, even if it floats, but not across a space" {
  t = [line(1200, each(900, 1000), 1200, 1500), line(950, 900, 1450, 900)]
  expect words_of(t + [short_upright(1500)]) == [0, 0, 0]
  expect words_of(t + [short_upright(1750), short_upright(1900)]) == [0, 0, 1, 1]
}

test "a dot is in its stem's word, even if it was drawn first" {
  expect words_of([tap(900, 850), stem(100), stem(900)]) == [1, 0, 1]
}

test "a tall letter doesn't widen the spaces of joined-up writing" {
  joined = [0, 800].map(x => through([
    (x, 500),
    (x + 100, 1400),
    (x + 200, 1100),
    (x + 300, 1400),
    (x + 500, 1100),
  ]))
  expect words_of(joined) == [0, 1]
}

type LetterSize = Int where 100 <= it <= 200
type SteeperSlant = Int where 0 <= it <= 20
type Margin = Int where 150 <= it <= 300

type Ornament = frame | heart | swash

// The ornament keeps `margin` away from the lettering, except that a frame may be as close as 60.
fn ornament_round(kind: Ornament, lettering: Bounds, margin: Int) -> Stroke {
  Bounds { left, top, right, bottom } =
    lettering.grown(if kind == :frame { margin - 90 } else { margin })
  center = lettering.center()
  through(match kind {
    :frame => [(left, top), (right, top), (right, bottom), (left, bottom), (left, top)]
    :heart => [
      (center, top),
      (right, top - 100),
      (right, bottom),
      (center, bottom + 600),
      (left, bottom),
      (left, top - 100),
      (center, top),
    ]
    :swash => [(left, lettering.middle()), (left, bottom), (right, bottom)]
  })
}

test "in any hand, with or without an ornament, the words are those that the writer meant" (
  size: LetterSize,
  slant: SteeperSlant,
  kind: Ornament,
  margin: Margin,
) {
  lines: List<Text> = ["", "Emil Anita", "are in love", "at the mill"]
  card = print(lines.map(line => "   {line}"), Hand { size, slant, spacing: 35 })
  strokes = card.map(part => part.stroke)
  bare = words_of(strokes)
  for at, part in card {
    for other, word in bare {
      // In a hand under 120, a slanted space can be within `narrowest_space`.
      is_meant = card[other].word == part.word
      if is_meant or size >= 120 { expect (word == bare[at]) == is_meant }
    }
  }

  lettering = Bounds.around(strokes.flat_map(stroke => stroke.points))
  adorned = words_of(strokes + [ornament_round(kind, lettering, margin)])
  expect adorned[..card.size] == bare and not bare.has(adorned[card.size])
}

test "a letter with a swash stays in its own word, and doesn't join the word that it passes" {
  y = through([(1900, 1000), (1900, 1600), (100, 1600)])
  expect words_of([stem(300), stem(500), stem(1500), stem(1700), y]) == [0, 0, 1, 1, 1]
}
