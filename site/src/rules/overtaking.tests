// The brief's rule for both buttons: neither takes a dot or a bar ahead of its stem. It's judged by
// what the writer meant.
import ./pressing { Button, marks_among, order, order_after, pressed, redrawn, rewritten }
import ./printing {
  AnySize, Hand, HandSize, Printed, Wobble, any_card, clear_letters, every_letter, middling, print,
  resized, strokes_of, with_hasty_marks,
}
import ./reading { Reading }
import ./sample
import ./shapes {
  capital_p, card_frame, line, moved, ring, scaled, short_upright, shuffled, tap, through, track_of,
  uprights,
}
import ./stroke { Placement, Stroke }

test "the dot of Pia stays behind its i" {
  a = through([
    (1740, 1190),
    (1620, 1150),
    (1500, 1270),
    (1500, 1410),
    (1600, 1500),
    (1740, 1400),
    (1740, 1150),
    (1740, 1500),
  ])
  (stem, dot) = each((1400, 1370), (1360, 1360))
  pia = capital_p() + [short_upright(stem), tap(dot, 950)] + moved([a], stem - 1400)
  expect order_after(pia, :offer) == [1, 2, 3, 5, 4]
  expect order_after(pia, :sort) == [1, 2, 3, 4, 5]
}

test "a T's bar stays behind its stem, though a tail from above crosses it" {
  y: List<Stroke> = [line(1300, 700, 1450, 1050), line(1600, 700, 1300, 1450)]
  t = [line(1200, 1460, 1200, 2000), line(950, 1400, 1450, 1400)]
  expect order_after(y + t, each(Button.offer, Button.sort)) == [1, 2, 3, 4]
}

test "a bar that floats, is steep or stops short stays behind its stem" {
  floating = [line(1200, 960, 1200, 1500), line(1000, 900, 1400, 900), line(1500, 850, 1500, 1500)]
  expect order_after(floating, :sort) == [1, 2, 3]
  steep = uprights([1000]) + [line(880, 1250, 1120, 980)] + uprights([1300])
  expect order_after(steep, :sort) == [1, 2, 3]
  expect order_after(uprights([1000]) + [line(800, 1100, 940, 1100)], :sort) == [1, 2]
}

test "a dot stays behind its stem if it's a ring, or the lettering is large or enlarged" {
  large = [
    through([(1000, 600), (1000, 2600), (1700, 2600)]),
    line(2000, 1700, 2000, 2600),
    tap(1980, 1200),
  ]
  ringed = [
    through([(1000, 700), (1000, 1500), (1300, 1500)]),
    line(1480, 1200, 1480, 1500),
    ring(1480, 950, 90),
  ]
  small = [
    through([(2600, 1400), (2600, 2100), (2850, 2100)]),
    line(3000, 1780, 3000, 2100),
    tap(2985, 1560),
  ]
  larger_four_times = Placement { scale: 2_441_406, across: -4_036_000_000, down: -2_522_000_000 }
  li = each(large.list(), ringed.list(), small.map(part => part.placed(larger_four_times)))
  expect order_after(li, :sort) == [1, 2, 3]
}

test "at any size, a mark may be high above its stem" {
  (mark, neighbor) = each((line(900, 650, 1500, 650), 1780), (tap(1180, 80), 1000))
  strokes = [line(1200, 900, 1200, 1500), mark, line(neighbor, 0, neighbor, 1500)]
  order = order_after(scaled(strokes, each(20, 100, 240)), :sort)
  expect order.filter(number => number != 3) == [1, 2]
}

test "a mark that could belong to two words waits for both, and sorting leaves it there" {
  y: List<Stroke> = [line(1300, 700, 1450, 1050), line(1600, 700, 1300, 1450)]
  tl = [line(1200, 1460, 1200, 2000), line(950, 1400, 1450, 1400), line(1520, 1650, 1520, 2000)]
  offered = pressed(track_of(y + tl), :offer)
  expect order(offered) == [1, 2, 3, 5, 4]
  expect pressed(offered, :sort) == offered
}

test "a bar that's taken for a letter doesn't overtake its stem" {
  bar = each(
    line(970, 1100, 1200, 1100),  // It stands out as little as an arm.
    line(880, 1190, 1120, 1010),  // It's steep.
    through([(880, 1100), (940, 1040), (1060, 1160), (1120, 1100)]),  // It's wavy.
  )
  strokes = uprights([1350, 1000]) + [bar]
  expect not marks_among(strokes).has(3)
  expect order_after(strokes, :sort) == [2, 3, 1]
}

test "a bar that's taken for the stem of the next letter's dot doesn't overtake its own" {
  strokes = [
    line(1250, 1250, 1250, 1500),
    tap(1250, 1000),
    line(1000, 900, 1000, 1500),
    through([(970, 1100), (1260, 1040)]),
  ]
  expect marks_among(strokes) == [2] and Reading(strokes).marks[1].map(dot => dot.stem + 1) == 4
  expect order_after(strokes, :sort) == [3, 4, 1, 2]
}

test "a dot that's taken for part of the line above isn't gathered there, ahead of its stem" {
  above: List<Stroke> = [line(1040, 700, 1040, 1000), line(1140, 700, 1140, 1150)]
  below = [line(1060, 1330, 1060, 1500), line(1200, 1250, 1200, 1500), tap(1200, 1150)]
  expect Reading(above + below).words == [0, 0, 1, 1, 0] and not marks_among(above + below).has(5)
  expect order_after(above + below, :sort) == [1, 2, 3, 4, 5]
  expect order(pressed(redrawn(track_of(above + below), 1), :sort)) == [5, 1, 2, 3, 4]
}

// The claims take the page's word for which stem a mark has. Here a person says.
test "in whatever order the sample is drawn, its marks end up after their true stems" (
  swaps: List<(u8, u8)>,
) {
  lettering = sample.lettering().strokes
  numbers = shuffled(List.filled_by(lettering.size, at => at + 1), swaps)
  drawn = numbers.map(number => lettering[number - 1])
  written = order_after(drawn, :offer).map(number => numbers[number - 1])
  for (mark, stem) in [(2, 1), (4, 3), (6, 5), (10, 9), (12, 11)] {
    expect written.filter(number => number == mark or number == stem) == [stem, mark]
  }
}

test "in any hand and order, letters keep their order, and a mark follows its true letter" (
  size: HandSize,
  seed: u64,
  swaps: List<(u8, u8)>,
) {
  card = shuffled(any_card(clear_letters, size, seed), swaps)
  written = rewritten(card, :offer)
  expect written.filter(part => part.kind is none) == card.filter(part => part.kind is none)
  for at, part in written {
    if part.kind is none { continue }
    expect not written[at..].any(later => later.letter == part.letter and later.kind is none)
  }
}

test "a dot isn't taken back to the line above by a tail that loops round it" {
  tail = through([(1000, 500), (1000, 1450), (900, 1550), (800, 1400), (1200, 800)])
  strokes = scaled([tail, line(1060, 1480, 1060, 1830), tap(1030, 1300)], each(100, 50))
  expect order_after(strokes, :offer) == [1, 2, 3]
}

// The dot is level with the tip of a tail, so it passes for a full stop.
fn dotted_beside_a_tail(stem: Stroke) -> List<Stroke> {
  [line(1140, 700, 1140, 1150), stem, tap(1260, 1150)]
}

test "a small i isn't saved as an accent while its dot stays behind" {
  strokes = dotted_beside_a_tail(line(1260, 1230, 1260, 1380)) + [line(1260, 1430, 1260, 1700)]
  expect order_after(strokes, :offer) == [1, 2, 3, 4]
}

test "a wide i isn't saved as a crossbar while its dot stays behind" {
  i = dotted_beside_a_tail(through([(1000, 1480), (1260, 1300), (1520, 1480)]))
  strokes = i + [line(1000, 1200, 1000, 1600), line(1520, 1200, 1520, 1600)]
  expect order_after(strokes, :offer) == [1, 2, 3, 4, 5]
}

test "a tiny t isn't saved as a dot while its bar stays behind" {
  strokes = [line(1000, 952, 1000, 1000), line(989, 968, 1011, 968), line(1000, 1060, 1000, 1114)]
  expect order_after(strokes, :offer) == [1, 2, 3]
}

test "a mark that's taken for a frame's or a swash's still follows its own stem" {
  frame = through([(900, 900), (5000, 900), (5000, 3000), (900, 3000), (900, 900)])
  swash = through([(300, 1600), (300, 900), (3000, 900)])
  (ornament, stem, mark) = each(
    (frame, line(1100, 1000, 1100, 1500), line(820, 1150, 1300, 1150)),
    (frame, line(1500, 1000, 1500, 1400), tap(1500, 820)),
    (swash, line(1500, 1000, 1500, 1400), tap(1500, 820)),
  )
  written = order_after([ornament, stem, mark, line(2500, 1200, 2500, 1600)], :offer)
  expect written.filter(number => number == 2 or number == 3) == [2, 3]
}

// The claims take the page's word for what may be a mark. Here the writer says.
fn expect_no_overtaking(card: [Printed]) {
  for button in Button.all {
    after = pressed(track_of(strokes_of(card)), button)
    written = after.clips.map(clip => clip.stroke)
    for at, mark in written {
      if card[mark].kind is none { continue }
      overtaken = written[at..].filter(later => later < mark).map(number => card[number])
      expect not overtaken.any(part => part.letter == card[mark].letter and part.kind is none)
    }

    expect pressed(after, button) == after
  }
}

test "at any size, neither button takes a hasty mark ahead of a stroke of its letter" (
  size: AnySize,
  seed: u64,
  swaps: List<(u8, u8)>,
) {
  neat = any_card(every_letter, middling, seed, least_leading: each(200, 300))
  expect_no_overtaking(shuffled(resized(with_hasty_marks(neat, seed), size), swaps))
}

const crowding_letters = "iiijjzzgyptlhoôéüTA"

type TinyToLarge = Int where 25 <= it <= 250

// On such cards the page can't always tell a mark from a letter. However it errs, the harm that the
// brief names mustn't follow.
test "on a crowded card, neither button takes a mark ahead of a stroke of its letter" (
  size: TinyToLarge,
  seed: u64,
  swaps: List<(u8, u8)>,
) {
  card = any_card(crowding_letters, size, seed, least_leading: each(180, 220))
  expect_no_overtaking(shuffled(card, swaps))
}

fn accent_among_tails() -> List<Printed> {
  hand = Hand { size: 188, slant: 30, spacing: 40, leading: 237 }
  wobble = Wobble {
    drops: [10, 5, 4, 7, 8, 7, 4, 2, 6, 7, 8, 3, 0, 5, 2, 2, 10, 9, 8, 1, 9, 7],
    slips: [
      -4, 3, -3, 5, 1, -5, 0, -3, -1, 3, -4, -5, 0, -2, 5, -3, 3, 4, -4, 0, -3, 5, 3, 3, 2, -3, -4,
      -2, -2, -4, -5, 0, -1, -5, -4,
    ],
  }

  print(["ip glip g", "jiiôTj", "iip-Ajo"], hand, wobble: wobble)
}

test "no mark overtakes its letter where an accent among tails is taken for a dot's stem" {
  expect_no_overtaking(accent_among_tails())
}
