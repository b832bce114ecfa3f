import ./shapes { line, tap, track_of }

fn parts(track: Track) -> List<(Int, Int, Int)> {
  track.clips.map(clip => (Int(clip.stroke), Int(clip.from), Int(clip.to)))
}

fn three_strokes() -> Track {
  track_of([line(0, 0, 200, 0), tap(50, 50), line(0, 90, 100, 90)])
}

test "each stroke becomes a clip" {
  expect parts(three_strokes()) == [(0, 0, 10), (1, 0, 1), (2, 0, 5)]
}

test "joining undoes a split" {
  var track = three_strokes()
  track.split(0, 3)
  expect parts(track) == [(0, 0, 3), (0, 3, 10), (1, 0, 1), (2, 0, 5)]
  track.join(1)
  expect track == three_strokes()
}

test "a reversed clip is split from its far end, and pauses only once" {
  var track = three_strokes()
  track.retime(0, Timing { pause: 500, is_reversed: true })
  track.split(0, 3)
  expect parts(track)[..2] == [(0, 7, 10), (0, 0, 7)]
  expect track.clips.map(clip => Int(clip.timing.pause)) == [500, 0, 0, 0]
}

test "parts that have changed places can't be joined" {
  var track = three_strokes()
  track.split(0, 3)
  track.move(0, 1)
  expect not track.is_continuation(1)
}

test "erasing a stroke takes all its clips, wherever they are" {
  var track = three_strokes()
  track.split(0, 3)
  track.move(1, 3)
  track.erase(0)
  expect track == track_of([tap(50, 50), line(0, 90, 100, 90)])
}

test "a saved track that skips or invents ink isn't read" {
  saved = json.encode(three_strokes())
  expect json.try_decode<Track>(saved) == three_strokes()
  expect json.try_decode<Track>(saved.replace(`"to":10`, `"to":9`)) is none
  expect json.try_decode<Track>(saved.replace(`"to":10`, `"to":11`)) is none
}
