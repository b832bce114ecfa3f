import ../rules/sample
import ../rules/shapes { edited, line, tap, through, track_of }
import ../rules/track { Timing }
import ./gif_reader { read_frames }

// What a viewer shows once it has painted all these frames.
fn played(all: [Frame]) -> List<u8> {
  var screen = List.filled(1200 * 720, u8(255))
  for patch in all.map(each => each.patch) {
    for i, pixel in patch.pixels {
      screen[(patch.top + i / patch.width) * 1200 + patch.left + i % patch.width] = pixel
    }
  }

  screen
}

test "the frames add up to the drawn strokes, however they were cut up and hurried" {
  strokes = [
    through([(0, 0), (700, 900), (1500, 200)]),
    tap(3000, 3000),
    line(5000, 3600, 6000, 3500),
  ]
  track = edited(strokes, [
    :split(0, 30),
    :move(0, 3),
    :retime(0, Timing { pace: 400, is_reversed: true }),
  ])
  var drawn = Bitmap(:sprigs)
  drawn.write(strokes.map(each => each.points), :italic)
  is_same =
    played(frames(Schedule(track, each(100, 400)), Look {})) == drawn.patch(whole_card).pixels
  expect is_same
}

test "the sample's saved file starts as a bare card, and ends with its strokes and its border" {
  set_time_limit(120s)
  lettering = sample.lettering()
  saved = read_frames(picture(Schedule(lettering, 100), Look {}, true))
  var card = Bitmap(:sprigs)
  starts_bare = played(saved[..1]) == card.patch(whole_card).pixels
  card.write(lettering.strokes.map(each => each.points), :italic)
  ends_whole = played(saved) == card.patch(whole_card).pixels
  expect starts_bare and ends_whole
}

test "the frames last as long as the writing, and then rest" {
  timed = Schedule(track_of([tap(0, 0), tap(600, 0), tap(3600, 0)]), 100)
  expect frames(timed, Look {}).map(each => Int(each.hundredths)) == List.filled(40, 3) + [300]
}
