import ./shapes { line, tap, through }

fn words_of(strokes: [Stroke]) -> List<Size> { group(strokes, marks.find(strokes)) }

fn stem(x: Int, height: Int = 400) -> Stroke { line(x, 1400 - height, x, 1400) }

expect words_of([]).is_empty()

test "a space is a gap that's wide for the size of the letters" {
  expect words_of([stem(100), stem(300), stem(700), stem(900)]) == [0, 0, 1, 1]
  expect words_of([100, 300, 700, 900].map(x => stem(x, height: 900))) == [0, 0, 0, 0]
}

test "a letter that's added later can join two words" {
  expect words_of([stem(100), stem(500), stem(2000), stem(300)]) == [0, 0, 1, 0]
}

test "a tail that hangs into the next line doesn't join the two" {
  expect words_of([line(100, 1000, 100, 1750), line(150, 1650, 150, 2100)]) == [0, 1]
}

test "a crossbar holds an H together" {
  expect words_of([stem(100), stem(500), line(100, 1200, 500, 1200)]) == [0, 0, 0]
}

test "a dot is in its stem's word, even if it was drawn first" {
  expect words_of([tap(900, 850), stem(100), stem(900)]) == [1, 0, 1]
}

test "a tall letter doesn't widen the spaces of joined-up writing" {
  joined = [0, 800].map(x => through([
    (x, 500),
    (x + 100, 1400),
    (x + 200, 1100),
    (x + 300, 1400),
    (x + 500, 1100),
  ]))
  expect words_of(joined) == [0, 1]
}
