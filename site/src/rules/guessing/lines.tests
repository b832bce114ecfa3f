// Which words are on two lines, as sorting shows it.
import ../bounds { Bounds }
import ../pressing { order_after, rewritten }
import ../printing {
  AnySize, Hand, Printed, Slant, any_card, every_letter, middling, print, resized,
}
import ../shapes { line, moved, ring, short_upright, uprights }
import ../stroke { Stroke }

fn join_over_emilie() -> List<Stroke> {
  [
    line(1000, 1150, 1000, 1750),
    short_upright(1200),
    short_upright(1400),
    line(1050, 1790, 1050, 2390),
    line(1050, 1790, 1350, 1790),
    line(1050, 2090, 1300, 2090),
    line(1050, 2390, 1350, 2390),
    line(1500, 2040, 1500, 2390),
  ]
}

fn lines_beside_a_tall_stroke() -> List<Stroke> {
  uprights([1000, 1200])
    + [line(1400, 800, 1400, 2600)]
    + moved(uprights([1000, 1200]), 0, down: 1100)
}

test "two lines aren't shuffled together, though a tall stroke is close to both" {
  expect order_after(lines_beside_a_tall_stroke(), :sort) == [1, 2, 3, 4, 5]
  expect order_after(join_over_emilie(), :sort) == [1, 2, 3, 4, 5, 6, 7, 8]
  longer_tail = line(1000, 1150, 1000, 2100)
  expect order_after([longer_tail] + join_over_emilie()[1..], :sort) == [1, 2, 3, 4, 5, 6, 7, 8]
}

test "a word on two lines doesn't pass the rest of the first, which is still sorted" {
  tangle = lines_beside_a_tall_stroke()
  strokes = tangle[..3] + uprights([3200]) + tangle[3..] + uprights([3000])
  expect order_after(strokes, :sort) == [1, 2, 3, 7, 4, 5, 6]
}

test "a redrawn letter goes back in a word that runs uphill, or has a ring for a dot" {
  uphill = List.filled_by(9, i => moved([short_upright(1000)], i * 200, down: i * -60)[0])
  expect order_after(uphill[1..] + [uphill[0]], :sort) == [9, 1, 2, 3, 4, 5, 6, 7, 8]
  ringed = [line(1480, 1200, 1480, 1500), ring(1480, 950, 90)]
  expect order_after(ringed.list() + uprights([1650, 1310]), :sort) == [4, 1, 2, 3]
}

test "a redrawn capital goes back, though it's tall and is followed by a tail" {
  lyd = [
    line(1000, 600, 1000, 1500), line(1200, 1150, 1200, 1800), short_upright(1400),
    short_upright(1600),
  ]
  expect order_after(lyd[1..] + [lyd[0]], :sort) == [4, 1, 2, 3]
}

// A large & is written after the first line, and stands before or after the first two.
fn with_ampersand(card: [Printed], is_before: Bool) -> List<Printed> {
  lines = Bounds.around(card.filter(part => part.row < 2).flat_map(part => part.stroke.points))
  x = if is_before { lines.left - 60 } else { lines.right + 60 }
  first = card.filter(part => part.row == 0)
  ampersand = Printed {
    ..card[0],
    stroke: line(x, lines.top, x, lines.bottom),
    kind: none,
    char: '&',
    letter: -1,
  }

  first + [ampersand] + card[first.size..]
}

fn expect_lines_to_stay(printed: [Printed], size: AnySize, is_upward: Bool) {
  card = resized(printed, size).sorted_by(part => if is_upward { -part.row } else { part.row })
  expect rows_of(rewritten(card, :sort)) == rows_of(card)
}

// An & is in neither line.
fn rows_of(card: [Printed]) -> List<Int> {
  card.filter(part => part.char != '&').map(part => part.row)
}

test "lines that were written one after the other stay so" (
  size: AnySize,
  seed: u64,
  is_upward: Bool,
) {
  expect_lines_to_stay(any_card(every_letter, middling, seed, least_leading: 260), size, is_upward)
}

test "lines stay apart where a hyphen is taken for a dot of the next line" {
  hand = Hand { size: middling, slant: 17, spacing: 43, leading: 286 }
  expect_lines_to_stay(print(["oKoH z-j", "zPt5A k", "FtH"], hand), 100, false)
}

type Leading = Int where 200 <= it <= 400

const phrases: List<Text> = [
  "join Emily",
  "Emilie Hall",
  "Peggy and Tim",
  "Max Lopez",
  "Frédérike",
  "Anna-Marie",
  "are marrying",
  "in Kyoto",
  "May Eliza",
]

test "lines of names stay apart, however crowded they are, and beside a large &" (
  size: AnySize,
  slant: Slant,
  leading: Leading,
  choices: (u8, u8, u8),
  ampersand_is_before: Bool?,
  is_upward: Bool,
) {
  lines = [choices.0, choices.1, choices.2].list().map(choice => phrases[choice % phrases.size])
  bare = print(lines, Hand { size: middling, slant, leading })
  card = if ampersand_is_before is some(is_before) { with_ampersand(bare, is_before) } else { bare }
  expect_lines_to_stay(card, size, is_upward)
}
