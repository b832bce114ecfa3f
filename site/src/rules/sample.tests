import ./reading { Reading }

test "the sample is read as a person would read it" {
  found = Reading(lettering().strokes)
  expect found.words == [0, 0, 0, 0, 0, 0, 0, 1, 2, 2, 2, 2, 3, 3, 3, 3, 3, 3, 3, 3, 3, 4]
  var marks = List<Text>()
  for number, role in found.marks {
    if role is some(mark) { marks.push("{number}: {mark.kind.name} of {mark.stem}") }
  }

  expect marks
    == ["1: crossbar of 0", "3: dot of 2", "5: crossbar of 4", "9: dot of 8", "11: crossbar of 10"]
}
