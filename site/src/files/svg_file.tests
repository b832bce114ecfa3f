import ../rules/frame { ink }
import ../rules/sample
import ../rules/shapes { Edit, edited, line, tap, track_of }
import ../rules/stroke { Point, Stroke }
import ../rules/track { Pace }
import ./svg_viewer { Place, shown }

const plain = Look { nib: :fine, border: :plain }

// The values of an attribute among the lettering, in order.
fn values_of(name: Str, file: Str) -> List<Text> {
  lettering = file.cut_text("<g ").1 else panic("no lettering")
  lettering.split_text(" {name}=\"").list()[1..].map(piece => Text(piece.cut('"').0))
}

fn microseconds(value: Str) -> Int {
  value.replace("clock.begin+", "").replace(".", "").replace("s", "").to_int()
    else panic("not a time")
}

test "each clip is hidden until its turn, and then grows" {
  file = picture(Schedule(track_of([tap(0, 0), line(600, 0, 640, 0)]), 100), plain, "", false)
  expect values_of("d", file) == ["M0 0L0 0", "M600 0L620 0L640 0"]
  expect values_of("begin", file)
    == ["clock.begin", "clock.begin+0.120000s", "clock.begin", "clock.begin+0.420000s"]
  expect values_of("dur", file) == ["0.120000s", "0.080000s", "0.420000s", "0.080000s"]
  expect values_of("values", file)[1] == "0 1040;20 1040;40 1040"
  expect values_of("keyTimes", file)[1] == "0.00000;0.50000;1.00000"
}

test "the italic nib's dashes are as long as its stretched path" {
  file = picture(Schedule(track_of([line(0, 0, 10, 10)]), 100), Look {}, "", false)
  expect values_of("d", file) == ["M0 0L0 80"] and values_of("values", file) == ["0 1080;80 1080"]
}

test "the file has every clip, and no two overlap" (
  strokes: List<Stroke>,
  edits: List<Edit>,
  tempo: Pace,
) {
  track = edited(strokes, edits)
  file = picture(Schedule(track, tempo), plain, "", true)
  expect values_of("d", file) == track.clips.map(clip => look.plain_path(track.points_of(clip)))
  (begins, durations) = (values_of("begin", file), values_of("dur", file))
  var free_at = 0
  for at in 0..track.clips.size {
    start = microseconds(begins[2 * at + 1])
    expect start >= free_at and start == microseconds(durations[2 * at])
    free_at = start + microseconds(durations[2 * at + 1])
  }
}

fn places(points: [Point]) -> List<Place> {
  points.map(point => Place { x: F64(point.x), y: F64(point.y) })
}

fn length_of(corners: [Place]) -> F64 {
  var length = 0.0
  for i in 1..corners.size {
    length += (corners[i].x - corners[i - 1].x).hypot(corners[i].y - corners[i - 1].y)
  }

  length
}

// The file shows the finished clips, as much of one more as the editor does, and nothing else.
fn expect_editors_frame(lines: [List<Place>], timed: Schedule, time: Int) {
  begun = timed.passes.filter(pass => pass.start() <= time)
  expect lines.size == begun.size
  for at, pass in begun {
    if time >= pass.end() {
      expect lines[at] == places(pass.points)
      continue
    }

    tip = lines[at].size - 1
    expect lines[at][..tip] == places(pass.points[..tip])

    // A key time is rounded to five places, and a dash to a unit.
    slack = (pass.end() - pass.start()) / 200_000 + 1
    (least, most) = (places(ink(pass, time - slack)), places(ink(pass, time + slack)))
    expect length_of(least) - 1.5 <= length_of(lines[at]) <= length_of(most) + 1.5
  }
}

type Strokes = List<Stroke> where 1 <= it.size <= 5
type Thousandths = Int where 0 <= it < 1000

test "any saved card plays as it does in the editor, and then stays or starts over" (
  strokes: Strokes,
  edits: List<Edit>,
  tempo: Pace,
  nib: Nib,
  repeats: Bool,
  clip: u8,
  gone: Thousandths,
) {
  timed = Schedule(edited(strokes, edits), tempo)
  file = web_page(timed, Look { ..plain, nib }, "", repeats)
  pass = timed.passes[clip % timed.passes.size]
  partway = pass.start() + (pass.end() - pass.start()) * gone / 1000
  round = timed.length + 3_000_000
  for time in [0, pass.start() - 1, pass.start(), partway, pass.end(), timed.length, round - 1] {
    expect_editors_frame(shown(file, time), timed, time)
  }

  expect_editors_frame(
    shown(file, round + partway),
    timed,
    if repeats { partway } else { timed.length },
  )
}

test "the saved sample ends with exactly its strokes, with any nib" {
  drawn = sample.lettering()
  timed = Schedule(drawn, 100)
  for nib in Nib.all {
    file = picture(timed, Look { nib }, "Anita & Elliot", false)
    expect shown(file, timed.length) == drawn.strokes.map(each => places(each.points))
  }
}

test "a control character in a title doesn't make the picture invalid XML" {
  file = picture(Schedule(track_of([tap(0, 0)]), 100), plain, "Ana\u{b}Bo", false)
  expect file.contains("<title>Ana\u{fffd}Bo</title>")
}

test "a title can't add markup" {
  file = web_page(Schedule(track_of([tap(0, 0)]), 100), plain, "A & B</title><script>", false)
  expect file.contains("<title>A &amp; B&lt;/title&gt;") and not file.contains("<script")
}
