// Prints cards in a plain hand. Each stroke comes with what its writer meant it to be, so that
// tests can judge the page's guesses.
import random
import ./bounds { Bounds }
import ./guessing/marks { Kind }
import ./shapes { line, moved, ring, through }
import ./stroke { Placement, Stroke, card_height, card_width, fine }

// A letter's strokes are parted by commas, and each goes straight from corner to corner. Letters
// stand on y = 0, and a small one is 100 high. A mark follows the strokes that it belongs to.
table glyph(letter: Char) -> Str {
  'a'  => "70 90 35 100 0 65 0 25 30 0 70 30 70 100 70 0"
  'd'  => "70 90 35 100 0 65 0 25 30 0 70 20, 70 180 70 0"
  'e'  => "0 50 70 55 60 90 35 100 5 80 0 30 30 0 70 10"
  'g'  => "70 90 35 100 0 65 0 25 30 0 70 30 70 100 70 -55 40 -80 0 -65"
  'h'  => "0 180 0 0 0 70 35 100 70 75 70 0"
  'i'  => "0 100 0 0, dot 0 150 0 150"
  'j'  => "30 100 30 -80 0 -130 -50 -120, dot 30 150 30 150"
  'k'  => "0 180 0 0, 60 100 0 45, 0 45 65 0"
  'l'  => "0 180 0 0"
  'm'  => "0 100 0 0 0 70 30 100 55 75 55 0 55 70 85 100 110 75 110 0"
  'n'  => "0 100 0 0, 0 70 35 100 70 75 70 0"
  'o'  => "35 100 0 75 0 25 35 0 70 25 70 75 35 100"
  'p'  => "0 100 0 -80, 0 80 35 100 70 75 70 25 35 0 0 15"
  'r'  => "0 100 0 0 0 65 25 100 55 95"
  'v'  => "0 100 37 0 74 100"
  'x'  => "0 100 70 0, 70 100 0 0"
  'y'  => "0 100 37 0, 74 100 10 -80"
  'z'  => "0 100 65 100 20 10 70 -10 70 -110 40 -140 10 -110 30 -50 110 20"
  'é'  => "0 50 70 55 60 90 35 100 5 80 0 30 30 0 70 10, dot 55 165 25 128"
  'ô'  => "35 100 0 75 0 25 35 0 70 25 70 75 35 100, dot 10 125 35 158 60 125"
  'ü'  => "0 100 0 25 35 0 70 30 70 100 70 0, dot 15 160 15 132, dot 55 160 55 132"
  'K'  => "0 180 0 0, 90 180 0 85, 0 85 95 0"
  'M'  => "0 0 0 180 65 60 130 180 130 0"
  'P'  => "0 180 0 0, 0 180 55 178 85 155 85 115 55 92 0 90"
  't'  => "32 160 32 0, crossbar 0 105 72 105"
  'A'  => "0 0 60 180 120 0, crossbar 20 60 100 60"
  'H'  => "0 180 0 0, 100 180 100 0, crossbar 0 90 100 90"
  'T'  => "55 178 55 0, crossbar 0 180 110 180"
  'E'  => "0 180 0 0, 0 180 90 180, 0 90 75 90, 90 0 0 0"
  'F'  => "0 180 0 0, -8 180 90 186, -8 95 70 98"
  'L'  => "0 180 0 0, 0 0 85 0"
  '5'  => "15 180 8 100 45 112 80 80 80 30 45 0 0 15, 15 180 85 184"
  '-'  => "0 55 60 55"
  ' '  => ""
  else => panic("this hand has no such letter")
}

// `size` is the height of a small letter, in the card's units. The rest are percentages of that.
pub data Hand { size: Int, slant: Int = 0, spacing: Int = 45, leading: Int = 333 }

// How far each letter or space drops below its line, and how far each stroke slips to the right,
// in percent of a small letter's height.
pub data Wobble { drops: List<Int>, slips: List<Int> }

// `letter` and `word` count through the text, so the strokes of one have the same number.
pub data Printed { stroke: Stroke, kind: Kind?, char: Char, row: Int, letter: Int, word: Int }

pub fn strokes_of(card: [Printed]) -> List<Stroke> { card.map(part => part.stroke) }

pub fn print(lines: [Text], hand: Hand, wobble: Wobble? = none) -> List<Printed> {
  var printed = List<Printed>(), letter = 0, word = 0
  for row, text in lines {
    var left = 100
    for char in text.chars {
      baseline = 250 + row * hand.leading + (wobble?.drops[letter] else 0)
      var width = if char == ' ' { 60 } else { 0 }
      for part in glyph(char).split(',') {
        if part.is_empty() { continue }
        numbers = part.words().list().filter_map(each => each.to_int())
        slip = wobble?.slips[printed.size] else 0
        var corners = List<(Int, Int)>()
        for i in 0..numbers.size by 2 {
          (x, y) = (numbers[i], numbers[i + 1])
          across = left + slip + x + y * hand.slant / 100
          corners.push((across * hand.size / 100, (baseline - y) * hand.size / 100))
          width = max(width, x)
        }

        kind = Kind.all.first_where(each => part.contains(each.name))
        printed.push(Printed { stroke: through(corners), kind, char, row, letter, word })
      }

      left += width + hand.spacing
      letter += 1
      if char == ' ' { word += 1 }
    }

    word += 1
  }

  printed
}

// Three lines of the largest hand fill the card. In a hand under 60, the stem of an i is a speck.
pub type HandSize = Int where 60 <= it <= 280

pub type Slant = Int where 0 <= it <= 12

// These leave out the j and the z, whose long tails can hide the next line's marks.
pub const clear_letters = "adeghiklmnoprtvxyéôüAEFHKLMPT5"

// Some come more than once, so that they're chosen more often.
pub const every_letter = "aadeeghiiiijklmnooprttvxyzéôüAEFHKLMPPTT5"

// Three lines of these letters, with a few spaces and hyphens between them. With less than 260 for
// `least_leading`, even a short tail can reach the next line's tall letters.
pub fn any_card(letters: Str, size: Int, seed: u64, least_leading: Int = 300) -> List<Printed> {
  var chance = random.new(seed), choices = List<Char>(), lines = List.filled(3, Text(""))
  for char in letters.chars { choices.push(char) }
  for edit text in lines {
    for at in 0..3 + chance.below(5) {
      if at > 0 and chance.below(4) == 0 {
        text.add(if chance.below(3) == 0 { "-" } else { " " })
      }

      text.push_char(choices[chance.below(choices.size)])
    }
  }

  hand = Hand {
    size,
    slant: chance.below(31),
    spacing: 35 + chance.below(21),
    leading: least_leading + chance.below(101),
  }

  print(lines, hand, wobble: any_wobble(lines, chance.below(6), seed))
}

fn any_wobble(lines: [Text], widest_slip: Int, seed: u64) -> Wobble {
  var chance = random.new(seed), wobble = Wobble { drops: [], slips: [] }
  for char in lines.join("").chars {
    wobble.drops.push(chance.below(2 * widest_slip + 1))
    for part in glyph(char).split(',') {
      if not part.is_empty() {
        wobble.slips.push(chance.below(2 * widest_slip + 1) - widest_slip)
      }
    }
  }

  wobble
}

// A card that's printed with small letters of this height can be `resized` to any of `AnySize`.
pub const middling = 200

pub type AnySize = Int where 50 <= it <= 800

// It loses the letters that no longer fit.
pub fn resized(card: [Printed], size: AnySize) -> List<Printed> {
  lost = card.filter(part => {
    box = Bounds.around(part.stroke.points)
    box.right * size > card_width * middling or box.bottom * size > card_height * middling
  })

  card.filter(part => lost.all(other => other.letter != part.letter)).map(part => Printed {
    ..part,
    stroke: part.stroke.placed(Placement { scale: size * fine / middling }),
  })
}

// Draws the marks of a `middling` card again, in a hurry. Each is shifted by up to a fifth of a
// small letter. A dot may be a ring or a flick, and a bar may be steep or stop short of its stem.
pub fn with_hasty_marks(neat: [Printed], seed: u64) -> List<Printed> {
  var chance = random.new(seed)

  // The first line's marks need room above them.
  card = neat.map(part => Printed { ..part, stroke: moved([part.stroke], 0, down: 50)[0] })
  var hasty = copy card
  for at, part in card {
    kind = part.kind else continue
    box = Bounds.around(part.stroke.points)
    (x, y, half) = (box.center(), box.middle(), box.width() / 2)
    (across, up) = (chance.below(81) - 40, chance.below(41))
    radius = 10 + chance.below(51)
    is_on_stem = Bounds.around(card[at - 1].stroke.points).height() < middling * 9 / 5
    mark = match (kind, chance.below(3)) {
      (:dot, 0) if half == 0 => ring(x, y, radius)
      (:dot, 1) if half == 0 => line(x - radius / 2, y, x + radius / 2, y - chance.below(radius))
      (:crossbar, 0) if is_on_stem => line(x - half, y + 2 * radius, x + half, y - 2 * radius)
      (:crossbar, 1) if is_on_stem => line(x - 150 - across, y + up, x - 50 - across, y + up)
      else => copy part.stroke
    }

    hasty[at].stroke = moved([mark], across, down: -up)[0]
  }

  hasty
}
