import ./shapes { Edit, edited, line, two_words }
import ./stroke { Stroke }

// Strokes 0 to 2 are one word, 3 and 4 another, and 5 a third.
fn three_words() -> List<Stroke> { two_words() + [line(5000, 900, 5000, 1500)] }

fn after(strokes: [Int], selected: [Int], way: Way) -> List<Int> {
  clips = strokes.map(stroke => Clip { stroke, from: 0, to: 1 })
  gathered(clips, Set.of(selected), Reading(three_words()), way).map(clip => Int(clip.stroke))
}

test "a word passes one word at a time" {
  expect after([0, 1, 2, 3, 4, 5], [5], :earlier) == [0, 1, 2, 5, 3, 4]
  expect after([0, 1, 2, 3, 4, 5], [0, 1, 2], :later) == [3, 4, 0, 1, 2, 5]
}

test "it passes only the run that's next to it, of a word that's scattered" {
  expect after([0, 3, 1, 2, 5, 4], [5], :earlier) == [0, 3, 5, 1, 2, 4]
  expect after([5, 0, 1, 3, 2, 4], [5], :later) == [0, 1, 5, 3, 2, 4]
}

test "scattered clips gather in their own order, even with nothing to pass" {
  expect after([2, 3, 0, 4, 5, 1], [0, 1, 2], :earlier) == [2, 0, 1, 3, 4, 5]
  expect after([2, 3, 0, 4, 5, 1], [0, 1, 2], :later) == [3, 4, 5, 2, 0, 1]
}

test "a person may put a dot before its stem" {
  expect after([0, 1, 2, 3, 4, 5], [1], :earlier) == [1, 0, 2, 3, 4, 5]
}

test "it's the same as taking the clips out and counting back" (
  edits: List<Edit>,
  choice: u8,
  way: Way,
) {
  var track = edited(three_words(), edits)
  reading = Reading(track.strokes)
  selected = Set.of([0, 1, 2, 3, 4, 5].list().filter(number => (choice >> number) % 2 == 1))

  // Later is earlier in a mirror.
  clips = if way == :later { track.clips.reversed() } else { copy track.clips }
  var chosen = List<Clip>(), rest = List<Clip>(), place = 0
  for clip in clips {
    if not selected.has(clip.stroke) {
      rest.push(clip)
      continue
    }

    if chosen.is_empty() { place = rest.size }
    chosen.push(clip)
  }

  passed = rest[..place].last().map(clip => reading.word(clip))
  while place > 0 and reading.word(rest[place - 1]) == passed { place -= 1 }
  expected = rest[..place] + chosen + rest[place..]
  gather(edit track, selected, reading, way)
  expect track.clips == if way == :later { expected.reversed() } else { expected }
}
