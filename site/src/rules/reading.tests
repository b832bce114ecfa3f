// What the page takes each stroke for, before any button is pressed. Each guess has its own tests
// in guessing/.
import ./printing { HandSize, any_card, clear_letters, strokes_of }
import ./shapes { it_il, line, tap, track_of }
import ./stroke { Placement, Point }

test "only the crossbar that was drawn first is ahead of its stem" {
  drawn = track_of(it_il())
  number = each(1..=7)
  expect Reading(drawn.strokes).is_ahead_of_stem(drawn.clips, number - 1) == (number == 3)
}

test "in any hand, the marks that are found are just those that the writer meant" (
  size: HandSize,
  seed: u64,
) {
  card = any_card(clear_letters, size, seed)
  found = Reading(strokes_of(card)).marks
  expect found.map(mark => mark?.kind) == card.map(part => part.kind)
  for number, role in found {
    if role is some(mark) { expect card[mark.stem].row == card[number].row }
  }
}

test "a tiny i's dot isn't given past it, to a line below that was written first" {
  strokes = [line(1000, 1100, 1000, 1300), line(1000, 950, 1000, 1000), tap(1000, 925)]
  expect Reading(strokes).marks == [none, none, none]
}

// A quick hand leaves a point every 32 units, and so every 128 at four times the size.
test "an enlarged t keeps its crossbar, wherever the stem comes between the bar's points" {
  bar = Stroke([100, 132, 164, 196, 228].list().map(x => Point { x, y: 300 }))
  x = each(135..190)
  t = [line(x, 200, x, 500), bar].list().map(part => part.placed(Placement { scale: 4_000_000 }))
  expect Reading(t).marks.map(mark => mark?.kind) == [none, :crossbar]
}

test "lettering that's been resized is read as the writer meant, as if drawn at that size" (
  size: HandSize,
  seed: u64,
) {
  drawn_size = each(70, 240)
  card = any_card(clear_letters, drawn_size, seed)
  resized = card.map(part => part.stroke.placed(Placement { scale: size * 1_000_000 / drawn_size }))
  expect Reading(resized).marks.map(mark => mark?.kind) == card.map(part => part.kind)
}

// So close an arm could be the next letter's bar. `size` is the height of a small letter.
fn all_but_touch(arm: Stroke, letter: Stroke, size: Int) -> Bool {
  arm.points.any(point => letter.points.any(other => point.distance(other) <= F64(size) / 4.0))
}

fn expect_no_needless_waiting(size: HandSize, seed: u64) {
  card = any_card(clear_letters, size, seed)
  for number, stems in Reading(strokes_of(card)).possible_stems {
    part = card[number]

    // A hyphen could be a bar that stops short, and a line of nothing but rings could be dots.
    is_in_rings = card.all(other => other.row != part.row or other.char is 'o' | 'ô' | '-')
    if part.char == '-' or is_in_rings { continue }
    expect stems.all(stem => {
      card[stem].letter <= part.letter
        or (part.kind is not none and card[stem].word == part.word)
        or all_but_touch(part.stroke, card[stem].stroke, size)
    })
  }
}

test "on a card with room, no letter waits for a later one, and no mark for a later word" (
  size: HandSize,
  seed: u64,
) {
  expect_no_needless_waiting(size, seed)
}

test "a small E, F or ü doesn't wait for the letters that are close beside it" {
  expect_no_needless_waiting(60, each(3571628239430141103, 13652238170139453006, 655421))
}
