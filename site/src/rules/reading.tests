// What the page takes each stroke for, before any button is pressed. Each guess has its own tests
// in guessing/.
import ./printing { Hand, HandSize, Printed, Wobble, any_card, clear_letters, print, strokes_of }
import ./shapes { it_il, line, tap, track_of }
import ./stroke { Placement, Point }

test "only the crossbar that was drawn first is ahead of its stem" {
  drawn = track_of(it_il())
  number = each(1..=7)
  expect Reading(drawn.strokes).is_ahead_of_stem(drawn.clips, number - 1) == (number == 3)
}

test "in any hand, the marks that are found are just those that the writer meant" (
  size: HandSize,
  seed: u64,
) {
  card = any_card(clear_letters, size, seed)
  found = Reading(strokes_of(card)).marks
  expect found.map(mark => mark?.kind) == card.map(part => part.kind)
  for number, role in found {
    if role is some(mark) { expect card[mark.stem].row == card[number].row }
  }
}

test "a tiny i's dot isn't given past it, to a line below that was written first" {
  strokes = [line(1000, 1100, 1000, 1300), line(1000, 950, 1000, 1000), tap(1000, 925)]
  expect Reading(strokes).marks == [none, none, none]
}

// A quick hand leaves a point every 32 units, and so every 128 at four times the size.
test "an enlarged t keeps its crossbar, wherever the stem comes between the bar's points" {
  bar = Stroke([100, 132, 164, 196, 228].list().map(x => Point { x, y: 300 }))
  x = each(135..190)
  t = [line(x, 200, x, 500), bar].list().map(part => part.placed(Placement { scale: 4_000_000 }))
  expect Reading(t).marks.map(mark => mark?.kind) == [none, :crossbar]
}

test "lettering that's been resized is read as the writer meant, as if drawn at that size" (
  size: HandSize,
  seed: u64,
) {
  drawn_size = each(70, 240)
  card = any_card(clear_letters, drawn_size, seed)
  resized = card.map(part => part.stroke.placed(Placement { scale: size * 1_000_000 / drawn_size }))
  expect Reading(resized).marks.map(mark => mark?.kind) == card.map(part => part.kind)
}

// So close an arm could be the next letter's bar. `size` is the height of a small letter.
fn all_but_touch(arm: Stroke, letter: Stroke, size: Int) -> Bool {
  arm.points.any(point => letter.points.any(other => point.distance(other) <= F64(size) / 4.0))
}

fn expect_no_needless_waiting(card: [Printed], size: HandSize) {
  for number, stems in Reading(strokes_of(card)).possible_stems {
    part = card[number]

    // A hyphen could be a bar that stops short, and a line of nothing but rings could be dots.
    is_in_rings = card.all(other => other.row != part.row or other.char is 'o' | 'ô' | '-')
    if part.char == '-' or is_in_rings { continue }
    expect stems.all(stem => {
      card[stem].letter <= part.letter
        or (part.kind is not none and card[stem].word == part.word)
        or all_but_touch(part.stroke, card[stem].stroke, size)
    })
  }
}

test "on a card with room, no letter waits for a later one, and no mark for a later word" (
  size: HandSize,
  seed: u64,
) {
  expect_no_needless_waiting(any_card(clear_letters, size, seed), size)
}

fn slanted_e_and_f() -> List<Printed> {
  hand = Hand { size: 60, slant: 28, spacing: 35, leading: 313 }
  wobble = Wobble {
    drops: [2, 7, 8, 1, 1, 4, 4, 6, 5, 6, 8, 8, 6, 1, 0, 8],
    slips: [
      4, -4, 4, -3, 1, 4, 3, 4, -2, 0, 3, -2, 4, 4, -3, 4, 3, -4, -2, -4, -3, 4, -3, 4, -4, 1, 1, 2,
      2, 1,
    ],
  }

  print(["5 Pk 5", "gPxEl5F", "Pak"], hand, wobble: wobble)
}

fn slanted_u_and_f() -> List<Printed> {
  hand = Hand { size: 60, slant: 26, spacing: 35, leading: 362 }
  wobble = Wobble {
    drops: [9, 3, 0, 3, 9, 4, 2, 0, 8, 7, 3, 10, 2, 9, 9, 9, 2, 6, 9, 1, 4],
    slips: [
      2, 5, -2, 4, -4, 5, -5, 3, -1, -5, 3, 4, 1, -3, 5, 4, 2, -1, 1, -2, 3, -5, 5, 4, -5, 1, 4, -4,
      -5, 1, 0, -2, 1, 2,
    ],
  }

  print(["ünL-P-Hr H", "Mi FL", "réoleL"], hand, wobble: wobble)
}

fn capitals_side_by_side() -> List<Printed> {
  hand = Hand { size: 60, slant: 11, spacing: 35, leading: 305 }
  wobble = Wobble {
    drops: [3, 0, 2, 0, 1, 3, 1, 1, 4, 2, 4, 2, 1, 4, 0, 0, 2, 2, 3, 3],
    slips: [
      2, 1, -1, -2, 2, -1, 1, 2, -1, 0, -2, 1, 1, 2, -2, -1, 2, 1, 0, 1, -2, 2, -1, -2, 2, 2, 2, 1,
      1, -1, 2, 2, 1, 1,
    ],
  }

  print(["M üd oül", "lm EFéaM", "EEag"], hand, wobble: wobble)
}

test "a small E, F or ü doesn't wait for the letters that are close beside it" {
  expect_no_needless_waiting(
    each(slanted_e_and_f(), slanted_u_and_f(), capitals_side_by_side()),
    60,
  )
}
