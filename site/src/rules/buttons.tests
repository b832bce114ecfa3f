// The offer and Write words left to right, judged by what the writer meant.
import ./bounds { Bounds }
import ./pressing { Button, order, order_after, pressed, rewritten }
import ./printing {
  AnySize, Hand, Printed, any_card, middling, print, resized, strokes_of, with_hasty_marks,
}
import ./reading { Reading }
import ./shapes {
  capital_p, line, moved, ring, scaled, short_upright, shuffled, tap, through, track_of, uprights,
}
import ./stroke { Placement, Stroke }

test "the dot of Pia stays behind its i" {
  a = through([
    (1740, 1190),
    (1620, 1150),
    (1500, 1270),
    (1500, 1410),
    (1600, 1500),
    (1740, 1400),
    (1740, 1150),
    (1740, 1500),
  ])
  (stem, dot) = each((1400, 1370), (1360, 1360))
  pia = capital_p() + [short_upright(stem), tap(dot, 950)] + moved([a], stem - 1400)
  expect order_after(pia, :offer) == [1, 2, 3, 5, 4]
  expect order_after(pia, :sort) == [1, 2, 3, 4, 5]
}

test "a T's bar stays behind its stem, though a tail from above crosses it" {
  y: List<Stroke> = [line(1300, 700, 1450, 1050), line(1600, 700, 1300, 1450)]
  t = [line(1200, 1460, 1200, 2000), line(950, 1400, 1450, 1400)]
  expect order_after(y + t, each(Button.offer, Button.sort)) == [1, 2, 3, 4]
}

test "a bar that floats, is steep or stops short stays behind its stem" {
  floating = [line(1200, 960, 1200, 1500), line(1000, 900, 1400, 900), line(1500, 850, 1500, 1500)]
  expect order_after(floating, :sort) == [1, 2, 3]
  steep = uprights([1000]) + [line(880, 1250, 1120, 980)] + uprights([1300])
  expect order_after(steep, :sort) == [1, 2, 3]
  expect order_after(uprights([1000]) + [line(800, 1100, 940, 1100)], :sort) == [1, 2]
}

test "a dot stays behind its stem if it's a ring, or the lettering is large or enlarged" {
  large = [
    through([(1000, 600), (1000, 2600), (1700, 2600)]),
    line(2000, 1700, 2000, 2600),
    tap(1980, 1200),
  ]
  ringed = [
    through([(1000, 700), (1000, 1500), (1300, 1500)]),
    line(1480, 1200, 1480, 1500),
    ring(1480, 950, 90),
  ]
  small = [
    through([(2600, 1400), (2600, 2100), (2850, 2100)]),
    line(3000, 1780, 3000, 2100),
    tap(2985, 1560),
  ]
  larger_four_times = Placement { scale: 2_441_406, across: -4_036_000_000, down: -2_522_000_000 }
  li = each(large.list(), ringed.list(), small.map(part => part.placed(larger_four_times)))
  expect order_after(li, :sort) == [1, 2, 3]
}

test "at any size, a mark may be high above its stem" {
  (mark, neighbor) = each((line(900, 650, 1500, 650), 1780), (tap(1180, 80), 1000))
  strokes = [line(1200, 900, 1200, 1500), mark, line(neighbor, 0, neighbor, 1500)]
  order = order_after(scaled(strokes, each(20, 100, 240)), :sort)
  expect order.filter(number => number != 3) == [1, 2]
}

test "a redrawn letter goes back past a tail beside it, and a late dot goes back to its word" {
  redrawn =
    uprights([1000]) + [line(1400, 1150, 1400, 1750)] + uprights([3000]) + [short_upright(1200)]
  expect order_after(redrawn, :sort) == [1, 4, 2, 3]
  late = [short_upright(1000)].list() + uprights([1200, 3000]) + [tap(1000, 950)]
  expect order_after(late, each(Button.offer, Button.sort)) == [1, 2, 4, 3]
}

test "so they do past the next line, if it's close below or much larger" {
  (top, height) = each((1600, 600), (1800, 600), (1700, 1500))
  below = [1000, 1200, 1400].list().map(x => line(x, top, x, top + height))
  n = through([(1330, 1150), (1330, 1500), (1330, 1250), (1450, 1150), (1550, 1250), (1550, 1500)])
  (i, dot, l) = (short_upright(1000), tap(1000, 950), short_upright(1170))
  expect order_after([i, n].list() + below + [l, dot], :sort) == [1, 6, 2, 7, 3, 4, 5]
  expect order_after([i, l, n].list() + below + [dot], :offer) == [1, 2, 3, 7, 4, 5, 6]
}

test "a mark that could belong to two words waits for both, and sorting leaves it there" {
  y: List<Stroke> = [line(1300, 700, 1450, 1050), line(1600, 700, 1300, 1450)]
  tl = [line(1200, 1460, 1200, 2000), line(950, 1400, 1450, 1400), line(1520, 1650, 1520, 2000)]
  offered = pressed(track_of(y + tl), :offer)
  expect order(offered) == [1, 2, 3, 5, 4]
  expect pressed(offered, :sort) == offered
}

fn join_over_emilie() -> List<Stroke> {
  [
    line(1000, 1150, 1000, 1750),
    short_upright(1200),
    short_upright(1400),
    line(1050, 1790, 1050, 2390),
    line(1050, 1790, 1350, 1790),
    line(1050, 2090, 1300, 2090),
    line(1050, 2390, 1350, 2390),
    line(1500, 2040, 1500, 2390),
  ]
}

fn lines_beside_a_tall_stroke() -> List<Stroke> {
  uprights([1000, 1200])
    + [line(1400, 800, 1400, 2600)]
    + moved(uprights([1000, 1200]), 0, down: 1100)
}

test "a redrawn letter goes back in a word that runs uphill, or has a ring for a dot" {
  uphill = List.filled_by(9, i => moved([short_upright(1000)], i * 200, down: i * -60)[0])
  expect order_after(uphill[1..] + [uphill[0]], :sort) == [9, 1, 2, 3, 4, 5, 6, 7, 8]
  ringed = [line(1480, 1200, 1480, 1500), ring(1480, 950, 90)]
  expect order_after(ringed.list() + uprights([1650, 1310]), :sort) == [4, 1, 2, 3]
}

test "so it does where a tall capital is followed by a tail" {
  lyd = [
    line(1000, 600, 1000, 1500), line(1200, 1150, 1200, 1800), short_upright(1400),
    short_upright(1600),
  ]
  expect order_after(lyd[1..] + [lyd[0]], :sort) == [4, 1, 2, 3]
}

test "a word on two lines doesn't pass the rest of the first, which is still sorted" {
  tangle = lines_beside_a_tall_stroke()
  strokes = tangle[..3] + uprights([3200]) + tangle[3..] + uprights([3000])
  expect order_after(strokes, :sort) == [1, 2, 3, 7, 4, 5, 6]
}

test "two lines aren't shuffled together, though a tall stroke is close to both" {
  expect order_after(lines_beside_a_tall_stroke(), :sort) == [1, 2, 3, 4, 5]
  expect order_after(join_over_emilie(), :sort) == [1, 2, 3, 4, 5, 6, 7, 8]
  longer_tail = line(1000, 1150, 1000, 2100)
  expect order_after([longer_tail] + join_over_emilie()[1..], :sort) == [1, 2, 3, 4, 5, 6, 7, 8]
}

fn om() -> List<Stroke> {
  o = [
    (1570, 1150), (1450, 1240), (1450, 1410), (1570, 1500), (1690, 1410), (1690, 1240),
    (1570, 1150),
  ]
  first_arch = [(1790, 1150), (1790, 1500), (1790, 1250), (1890, 1150), (1980, 1240), (1980, 1500)]
  second_arch = [(1980, 1250), (2090, 1150), (2170, 1240), (2170, 1500)]
  [through(o), through(first_arch.list() + second_arch)]
}

test "a T or a P belongs to the name that it begins" {
  t = uprights([1200]) + [line(950, 900, 1450, 900)]
  date = [1200, 1400].list().map(x => line(x, 2200, x, 2700))
  expect order_after(om() + date + t, :sort) == [5, 1, 2, 6, 3, 4]
  expect order_after(moved(om(), -120) + date + capital_p(), :sort) == [5, 6, 1, 2, 3, 4]
  expect order_after(t + om() + date, :offer) == [1, 3, 4, 2, 5, 6]
}

test "a slanted E's arms, and a tail that sweeps back, go by their leftmost points" {
  arms = [900, 1200, 1500].list().map(y => line(1000 + (1500 - y) / 4, y, 1300 + (1500 - y) / 4, y))
  expect order_after([line(1150, 900, 1000, 1500)] + arms, :sort) == [1, 4, 3, 2]
  tail = through([(1400, 1150), (1400, 1700), (800, 1650)])
  expect order_after(uprights([1000, 1200]) + [tail], :sort) == [3, 1, 2]
}

const alphabet = "aadeeghiiiijklmnooprttvxyzéôüAEFHKLMPPTT5"

// The claims take the page's word for what may be a mark. Here the writer says.
fn expect_no_overtaking(card: [Printed]) {
  for button in Button.all {
    after = pressed(track_of(strokes_of(card)), button)
    written = after.clips.map(clip => clip.stroke)
    for at, mark in written {
      if card[mark].kind is none { continue }
      overtaken = written[at..].filter(later => later < mark).map(number => card[number])
      expect not overtaken.any(part => part.letter == card[mark].letter and part.kind is none)
    }

    expect pressed(after, button) == after
  }
}

test "at any size, neither button takes a hasty mark ahead of a stroke of its letter" (
  size: AnySize,
  seed: u64,
  swaps: List<(u8, u8)>,
) {
  neat = any_card(alphabet, middling, seed, least_leading: each(200, 300))
  expect_no_overtaking(shuffled(resized(with_hasty_marks(neat, seed), size), swaps))
}

const crowding_letters = "iiijjzzgyptlhoôéüTA"

type TinyToLarge = Int where 25 <= it <= 250

// On such cards the page can't always tell a mark from a letter. However it errs, the harm that the
// brief names mustn't follow.
test "on a crowded card, neither button takes a mark ahead of a stroke of its letter" (
  size: TinyToLarge,
  seed: u64,
  swaps: List<(u8, u8)>,
) {
  card = any_card(crowding_letters, size, seed, least_leading: each(180, 220))
  expect_no_overtaking(shuffled(card, swaps))
}

test "nor where an accent among tails is taken for the stem of a dot beside it" {
  expect_no_overtaking(any_card(crowding_letters, 188, 5755530793863694740, least_leading: 220))
}

// Under this, a space can be too narrow to count.
type ClearSize = Int where 130 <= it <= 800

// Much more of either would leave a gap in "At" that counts as a space.
type Slant = Int where 0 <= it <= 12
type Spacing = Int where 35 <= it <= 45

fn any_char(choices: Str, choice: u8) -> Char {
  var chars = List<Char>()
  for char in choices.chars { chars.push(char) }
  chars[choice % chars.size]
}

fn expect_whole_name(name: Str, size: AnySize, slant: Int, spacing: Int) {
  // In the largest hands there's no room for a second line's tails.
  lines: List<Text> = ["{name} an {name}", if size <= 500 { "Hall {name}" } else { "Hall" }]
  card = resized(print(lines, Hand { size: middling, slant, spacing }), size)
  words = Reading(strokes_of(card)).words
  for at, part in card {
    for other, word in words {
      expect (word == words[at]) == (card[other].word == part.word)
    }
  }

  letter = each(0, 1, 2)
  redrawn = card.filter(part => part.letter != letter) + card.filter(part => part.letter == letter)
  written = rewritten(redrawn, :sort)
  letters = written.filter(part => part.kind is none).map(part => part.letter)
  expect letters == letters.sorted()
    and written.map(part => part.word) == card.map(part => part.word)
}

test "any capital is in its name and no other word, and any letter of it goes back if it's redrawn" (
  size: ClearSize,
  slant: Slant,
  spacing: Spacing,
  choices: (u8, u8),
) {
  name = "{any_char("AEFHKLMPT", choices.0)}{any_char("aehilnoprty", choices.1)}ma"
  expect_whole_name(name, size, slant, spacing)
}

test "so it is where a foot meets a bar, and where a large F's arms overshoot" {
  expect_whole_name("Ltma", 194, 12, 45)
  expect_whole_name("Fhma", 594, 1, 35)
}

// A large & is written after the first line, and stands before or after the first two.
fn with_ampersand(card: [Printed], is_before: Bool) -> List<Printed> {
  lines = Bounds.around(card.filter(part => part.row < 2).flat_map(part => part.stroke.points))
  x = if is_before { lines.left - 60 } else { lines.right + 60 }
  first = card.filter(part => part.row == 0)
  ampersand = Printed {
    ..card[0],
    stroke: line(x, lines.top, x, lines.bottom),
    kind: none,
    char: '&',
    letter: -1,
  }

  first + [ampersand] + card[first.size..]
}

fn expect_lines_to_stay(printed: [Printed], size: AnySize, is_upward: Bool) {
  card = resized(printed, size).sorted_by(part => if is_upward { -part.row } else { part.row })
  expect rows_of(rewritten(card, :sort)) == rows_of(card)
}

// An & is in neither line.
fn rows_of(card: [Printed]) -> List<Int> {
  card.filter(part => part.char != '&').map(part => part.row)
}

test "lines that were written one after the other stay so" (
  size: AnySize,
  seed: u64,
  is_upward: Bool,
) {
  expect_lines_to_stay(any_card(alphabet, middling, seed, least_leading: 260), size, is_upward)
}

test "so they do where a hyphen is taken for a dot of the next line" {
  card = any_card(alphabet, middling, 15717610353823747251, least_leading: 260)
  expect_lines_to_stay(card, 100, false)
}

type Leading = Int where 200 <= it <= 400

const phrases: List<Text> = [
  "join Emily",
  "Emilie Hall",
  "Peggy and Tim",
  "Max Lopez",
  "Frédérike",
  "Anna-Marie",
  "are marrying",
  "in Kyoto",
  "May Eliza",
]

test "so do names, however crowded they are, and beside a large &" (
  size: AnySize,
  slant: Slant,
  leading: Leading,
  choices: (u8, u8, u8),
  ampersand_is_before: Bool?,
  is_upward: Bool,
) {
  lines = [choices.0, choices.1, choices.2].list().map(choice => phrases[choice % phrases.size])
  bare = print(lines, Hand { size: middling, slant, leading })
  card = if ampersand_is_before is some(is_before) { with_ampersand(bare, is_before) } else { bare }
  expect_lines_to_stay(card, size, is_upward)
}
