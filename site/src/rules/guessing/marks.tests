import ../printing { Hand, Printed, print }
import ../shapes { line, ring, scaled, tap, through }
import ../stroke { Stroke }
import ./figures { figures_of }

fn stem() -> Stroke { line(1000, 1000, 1000, 1400) }

fn roles(strokes: [Stroke]) -> List<Text> {
  find(figures_of(strokes))
    .map(found => found.map(mark => "{mark.kind.name} of {mark.stem}") else "body")
}

test "a dot is found whether it's drawn before or after its stem" {
  expect roles([stem(), tap(1020, 850)]) == ["body", "dot of 0"]
  expect roles([tap(1020, 850), stem()]) == ["dot of 1", "body"]
}

test "a dot belongs to the stem under it, and not to a taller neighbor" {
  expect roles([line(1150, 600, 1150, 1400), stem(), tap(1020, 800)])
    == ["body", "body", "dot of 1"]
}

test "an accent and an umlaut count as dots" {
  expect roles([stem(), line(980, 900, 1080, 780)]) == ["body", "dot of 0"]
  expect roles([stem(), tap(940, 850), tap(1060, 850)]) == ["body", "dot of 0", "dot of 0"]
}

test "a full stop, a colon, a hyphen and an underline belong to nothing" {
  expect roles([stem(), tap(1120, 1390)]) == ["body", "body"]
  expect roles([tap(500, 500), tap(500, 700)]) == ["body", "body"]
  expect roles([stem(), line(1100, 1200, 1300, 1200)]) == ["body", "body"]
  expect roles([stem(), line(700, 1500, 1300, 1500)]) == ["body", "body"]
  expect roles([stem(), line(700, 1440, 1300, 1440)]) == ["body", "body"]
}

test "a full stop isn't the dot of something on the next line" {
  strokes = scaled([line(900, 400, 900, 800), tap(1000, 800), stem()], each(100, 30))
  expect roles(strokes) == ["body", "body", "body"]
}

test "a crossbar may cross its stem, slope, or sit on top of it" {
  expect roles([stem(), line(850, 1120, 1150, 1120)]) == ["body", "crossbar of 0"]
  expect roles([line(1150, 1080, 850, 1180), stem()]) == ["crossbar of 1", "body"]
  expect roles([stem(), line(800, 985, 1200, 985)]) == ["body", "crossbar of 0"]
}

test "neither stroke of an x is a crossbar" {
  expect roles([line(0, 0, 300, 350), line(300, 0, 0, 350)]) == ["body", "body"]
}

test "a dot isn't given to a crossbar that passes under it" {
  strokes = [line(750, 700, 750, 1400), line(600, 900, 1100, 900), stem(), tap(1000, 800)]
  expect roles(strokes) == ["body", "crossbar of 0", "body", "dot of 2"]
}

test "a tiny i above a tall letter isn't taken for its dot" {
  expect roles([line(1000, 700, 1000, 820), tap(1000, 640), stem()]) == ["body", "dot of 0", "body"]
}

// The letters that have a stroke which is misread, counted from 0 through the text.
fn misread(card: [Printed]) -> List<Int> {
  var letters = List<Int>()
  for number, mark in find(figures_of(card.map(part => part.stroke))) {
    if mark?.kind != card[number].kind { letters.push_unique(card[number].letter) }
  }

  letters
}

test "small letters make a line without the help of a tall one" {
  text: Text = each("are", "ii", "oo", "a v", "gry", "éé")
  expect misread(print([text, "lhlk"], Hand { size: each(60, 100, 150) })) == []
}

test "letters that are no larger than specks still make a line" {
  expect misread(print(["over", "hold"], Hand { size: each(30, 40, 50) })) == []
}

test "a small line isn't taken for the accents of a large one" {
  text: Text = each("are", "in", "a love", "marié")
  small = print([text], Hand { size: each(100, 150) })
  large = print(["", "Mlh"], Hand { size: 300, leading: 130 })
  expect misread(small + large) == []
}

test "the bowl of a small P and the arms of a K aren't the dots of their own uprights" {
  expect misread(print(["PéKi"], Hand { size: each(100, 150) })) == []
}

test "marks that stand side by side don't make a line of their own" {
  pair = each(
    [line(940, 800, 940, 910), line(1060, 800, 1060, 910)],
    [line(990, 790, 910, 920), line(1110, 790, 1030, 920)],
    [diamond(940), diamond(1060)],
    [ring(940, 845, 45), ring(1060, 845, 45)],
  )
  expect roles([stem(), pair[0], pair[1]]) == ["body", "dot of 0", "dot of 0"]
}

fn diamond(x: Int) -> Stroke {
  through([(x, 800), (x - 45, 845), (x, 890), (x + 45, 845), (x, 800)])
}

test "a dot stays a dot beside a tail from the line above" {
  tail = line(1100, 300, 1100, each(950, 1050))
  expect roles([tail, stem(), tap(1000, 850)]) == ["body", "body", "dot of 1"]
}

test "an accent may hang past the end of a joined-up word" {
  word = through([(900, 700), (700, 1400), (1100, 1100), (1050, 1400)])
  expect roles([word, line(1190, 900, 1110, 1010)]) == ["body", "dot of 0"]
}

type Height = Int where 120 <= it <= 1500
type Percent = Int where 0 <= it <= 100

// In percent of the stroke's length. It's negative where the stroke stops short of the upright.
type Overshoot = Int where -5 <= it <= 15

test "a level stroke is an arm on one side of any upright, and a crossbar on both" (
  height: Height,
  down: Percent,
  overshoot: Overshoot,
  is_slanted: Bool,
  goes_left: Bool,
  is_drawn_inward: Bool,
) {
  lean = if is_slanted { height * 3 / 10 } else { 0 }
  upright = line(3000, 500, 3000 - lean, 500 + height)
  (x, y) = (3000 - lean * down / 100, 500 + height * down / 100)
  length = if goes_left { -height / 2 } else { height / 2 }
  (root, tip) = (x - length * overshoot / 100, x + length)
  arm = if is_drawn_inward { line(tip, y, root, y) } else { line(root, y, tip, y) }
  expect roles([upright, arm]) == ["body", "body"]
  expect roles([upright, line(x - length / 2, y, tip, y)]) == ["body", "crossbar of 0"]
}

test "the top of a 5 may slope, and stop short" {
  five =
    through([(1050, 900), (1030, 1150), (1200, 1120), (1280, 1300), (1150, 1500), (1000, 1450)])
  top = each(line(1050, 900, 1300, 830), line(1085, 885, 1300, 885), line(1010, 900, 1300, 900))
  expect roles(scaled([five, top], each(100, 45))) == ["body", "body"]
}

fn capital_e() -> List<Stroke> {
  [stem(), line(1000, 1000, 1200, 1000), line(1000, 1200, 1160, 1200), line(1000, 1400, 1200, 1400)]
}

test "an E keeps its arms under an accent, and close to the next letter" {
  expect roles(capital_e() + [line(1140, 870, 1080, 970)])
    == ["body", "body", "body", "body", "dot of 0"]
  expect roles(capital_e() + [line(1220, 1000, 1220, 1400)]).all(role => role == "body")
}

test "the bar of an H may stop a little short of its sides, or run past one" {
  (from, to) = each((1030, 1270), (1000, 1420), (970, 1330))
  expect roles([stem(), line(1300, 1000, 1300, 1400), line(from, 1200, to, 1200)])
    == ["body", "body", "crossbar of 0"]
}

test "the bar of a t may end at the next letter" {
  expect roles([stem(), line(1120, 1020, 1120, 1400), line(880, 1130, 1120, 1130)])
    == ["body", "body", "crossbar of 0"]
}

test "a small hand's hyphen isn't the crossbar of the letter beside it" {
  expect misread(print(["d-l", "lhl"], Hand { size: each(85, 100, 150) })) == []
}

test "a small bar may be off center, at the top or the foot of its stem" {
  y = each(500, 605)
  expect roles([line(3000, 500, 3000, 620), line(2970, y, 3060, y)]) == ["body", "crossbar of 0"]
}

test "a small arm may overshoot by a full quarter, even on a slant" {
  expect roles([line(353, 269, 322, 379), line(327, 321, 375, 319)]) == ["body", "body"]
  expect roles([line(524, 70, 476, 250), line(488, 155, 567, 152)]) == ["body", "body"]
  expect roles([line(484, 345, 483, 489), line(468, 413, 531, 411)]) == ["body", "body"]
}

test "the bar of a small T isn't given to a tail from the line above" {
  strokes = [line(1000, 960, 1000, 815), line(1000, 1000, 1000, 1108), line(967, 1000, 1033, 1000)]
  expect roles(strokes) == ["body", "body", "crossbar of 1"]
}

test "a high hyphen isn't the dot of the p beside it" {
  expect roles([line(1053, 589, 1121, 589), line(1162, 549, 1162, 754)]) == ["body", "body"]
}

test "a dot isn't given to the accent beside it" {
  (i, o) = (line(243, 238, 203, 390), line(355, 237, 315, 389))
  circumflex = through([(322, 199), (373, 148), (398, 199)])
  expect roles([i, tap(273, 162), o, circumflex]) == ["body", "dot of 0", "body", "dot of 2"]
}

test "an accent that's wholly below the tip of a tail isn't a full stop" {
  strokes = [line(343, 151, 343, 322), line(460, 431, 460, 526), line(491, 369, 459, 404)]
  expect roles(strokes) == ["body", "body", "dot of 1"]
}

test "an arm under a tail doesn't bring the line above down to the next dot" {
  (tail, upright, arm) = (line(177, 273, 125, 381), line(71, 404, 57, 512), line(66, 404, 125, 400))
  expect roles([tail, upright, arm, line(150, 452, 142, 512), tap(157, 416)])
    == ["body", "body", "body", "body", "dot of 3"]
}
