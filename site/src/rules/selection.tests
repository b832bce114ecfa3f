import ./shapes { track_of, two_words }

test "the bounds are those of the selected strokes' paths" {
  expect bounds_of(Set.of([1, 3]), two_words())
    == Bounds { left: 1000, top: 900, right: 3000, bottom: 1500 }
  expect bounds_of(Set.of([1]), two_words())
    == Bounds { left: 1000, top: 1000, right: 1000, bottom: 1000 }
  expect bounds_of(Set(), two_words()) is none
}

test "erasing takes the selected strokes with all their clips, and leaves the others' order" {
  var track = track_of(two_words())
  track.split(2, 10)
  track.move(3, 5)
  track.move(4, 0)
  erase(Set.of([2, 0, 3]), edit track)
  expect track.strokes == [two_words()[1], two_words()[4]]
  expect track.clips.map(clip => Int(clip.stroke)) == [1, 0]
}
