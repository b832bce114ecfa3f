import ../rules/shapes { Edit, edited, line, tap, track_of }
import ../rules/stroke { Stroke }
import ../rules/track { Pace }

const plain = Look { nib: :fine, border: :plain }

// The values of an attribute among the lettering, in order.
fn values_of(name: Str, file: Str) -> List<Text> {
  lettering = file.cut_text("<g ").1 else panic("no lettering")
  lettering.split_text(" {name}=\"").list()[1..].map(piece => Text(piece.cut('"').0))
}

fn microseconds(value: Str) -> Int {
  value.replace("clock.begin+", "").replace(".", "").replace("s", "").to_int()
    else panic("not a time")
}

test "each clip is hidden until its turn, and then grows" {
  file = picture(Schedule(track_of([tap(0, 0), line(600, 0, 640, 0)]), 100), plain, "", false)
  expect values_of("d", file) == ["M0 0L0 0", "M600 0L620 0L640 0"]
  expect values_of("begin", file)
    == ["clock.begin", "clock.begin+0.120000s", "clock.begin", "clock.begin+0.420000s"]
  expect values_of("dur", file) == ["0.120000s", "0.080000s", "0.420000s", "0.080000s"]
  expect values_of("values", file)[1] == "0 1040;20 1040;40 1040"
  expect values_of("keyTimes", file)[1] == "0.00000;0.50000;1.00000"
}

test "the italic nib's dashes are as long as its stretched path" {
  file = picture(Schedule(track_of([line(0, 0, 10, 10)]), 100), Look {}, "", false)
  expect values_of("d", file) == ["M0 0L0 80"] and values_of("values", file) == ["0 1080;80 1080"]
}

test "the file has every clip, and no two overlap" (
  strokes: List<Stroke>,
  edits: List<Edit>,
  tempo: Pace,
) {
  track = edited(strokes, edits)
  file = picture(Schedule(track, tempo), plain, "", true)
  expect values_of("d", file) == track.clips.map(clip => look.plain_path(track.points_of(clip)))
  (begins, durations) = (values_of("begin", file), values_of("dur", file))
  var free_at = 0
  for at in 0..track.clips.size {
    start = microseconds(begins[2 * at + 1])
    expect start >= free_at and start == microseconds(durations[2 * at])
    free_at = start + microseconds(durations[2 * at + 1])
  }
}

test "a title can't add markup" {
  file = web_page(Schedule(track_of([tap(0, 0)]), 100), plain, "A & B</title><script>", false)
  expect file.contains("<title>A &amp; B&lt;/title&gt;") and not file.contains("<script")
}
