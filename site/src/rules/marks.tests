import ./shapes { line, tap }

fn stem() -> Stroke { line(1000, 1000, 1000, 1400) }

fn roles(strokes: [Stroke]) -> List<Text> {
  find(strokes).map(found => found.map(mark => "{mark.kind.name} of {mark.stem}") else "body")
}

test "a dot is found whether it's drawn before or after its stem" {
  expect roles([stem(), tap(1020, 850)]) == ["body", "dot of 0"]
  expect roles([tap(1020, 850), stem()]) == ["dot of 1", "body"]
}

test "a dot belongs to the stem under it, and not to a taller neighbor" {
  expect roles([line(1150, 600, 1150, 1400), stem(), tap(1020, 800)])
    == ["body", "body", "dot of 1"]
}

test "an accent and an umlaut count as dots" {
  expect roles([stem(), line(980, 900, 1080, 780)]) == ["body", "dot of 0"]
  expect roles([stem(), tap(940, 850), tap(1060, 850)]) == ["body", "dot of 0", "dot of 0"]
}

test "a full stop, a colon, a hyphen and an underline belong to nothing" {
  expect roles([stem(), tap(1120, 1390)]) == ["body", "body"]
  expect roles([tap(500, 500), tap(500, 700)]) == ["body", "body"]
  expect roles([stem(), line(1100, 1200, 1300, 1200)]) == ["body", "body"]
  expect roles([stem(), line(700, 1500, 1300, 1500)]) == ["body", "body"]
}

test "a full stop isn't the dot of something on the next line" {
  expect roles([line(900, 400, 900, 800), tap(1000, 800), stem()]) == ["body", "body", "body"]
}

test "a crossbar may cross its stem, slope, or sit on top of it" {
  expect roles([stem(), line(850, 1120, 1150, 1120)]) == ["body", "crossbar of 0"]
  expect roles([line(1150, 1080, 850, 1180), stem()]) == ["crossbar of 1", "body"]
  expect roles([stem(), line(800, 985, 1200, 985)]) == ["body", "crossbar of 0"]
}

test "neither stroke of an x is a crossbar" {
  expect roles([line(0, 0, 300, 350), line(300, 0, 0, 350)]) == ["body", "body"]
}

test "a dot isn't given to a crossbar that passes under it" {
  strokes = [line(750, 700, 750, 1400), line(600, 900, 1100, 900), stem(), tap(1000, 800)]
  expect roles(strokes) == ["body", "crossbar of 0", "body", "dot of 2"]
}

test "a tiny i above a tall letter isn't taken for its dot" {
  expect roles([line(1000, 700, 1000, 820), tap(1000, 640), stem()]) == ["body", "dot of 0", "body"]
}
