// A plain viewer for the saved SVG, written from SVG's rules. It reads only the file's text, and
// panics at any lettering that it can't play.

pub data Place { x: F64, y: F64 }

data Tag { name: Text, attributes: Map<Text, Text> }

// The lines of ink that show this many microseconds after the file is opened, on the card.
pub fn shown(file: Str, time: Int) -> List<List<Place>> {
  tags = file.split('<').list()[1..].map(source => read_tag(source.cut('>').0))
  clock = tags.first_where(tag => tag.attributes.get("id") == "clock") else panic("no clock")
  now = match clock.get("begin") {
    "0s" => time
    "0s;clock.end" => time % microseconds(clock.get("dur"))
    else => panic("the clock has an unknown start")
  }

  group = tags.find_where(tag => tag.name == "g") else panic("no lettering")
  var lines = List<List<Place>>(), line = List<Place>()
  for tag in tags[group + 1..] {
    match tag.name {
      "path" => line = read_line(tag.get("d"))
      "set" | "animate" => animate(edit line, tag, now)
      "/path" => lines.push(line.map(place => transformed(place, tags[group].get("transform"))))
      "/g" | "/svg" => continue
      else => panic("an unknown element")
    }
  }

  lines.filter(each => not each.is_empty())
}

fn animate(edit line: List<Place>, tag: Tag, now: Int) {
  offset = tag.get("begin").strip_prefix("clock.begin") else panic("not timed by the clock")
  begin = if offset.is_empty() { 0 } else { microseconds(offset) }
  duration = microseconds(tag.get("dur"))
  if duration <= 0 { panic("an animation with no duration never ends") }
  if line.is_empty() or not (begin <= now < begin + duration) { return }
  match tag.get("attributeName") {
    "visibility" if tag.get("to") == "hidden" => line.clear()
    "stroke-dasharray" => line = dashed(line, value_at(tag, F64(now - begin) / F64(duration)))
    else => panic("an unknown animation")
  }
}

fn value_at(animation: Tag, share: F64) -> List<F64> {
  keys = numbers(animation.get("keyTimes").replace(";", " "))
  values = animation.get("values").split(';').list().map(each => numbers(each))
  is_valid = keys.size == values.size
    and keys[0] == 0.0
    and keys.last() == 1.0
    and every i in 1..keys.size { keys[i - 1] <= keys[i] }
  if not is_valid { panic("a viewer would drop this animation") }

  at = keys.count(key => key <= share) - 1
  part = (share - keys[at]) / (keys[at + 1] - keys[at])
  List.filled_by(values[at].size, i => values[at][i] + (values[at + 1][i] - values[at][i]) * part)
}

fn dashed(line: [Place], pattern: [F64]) -> List<Place> {
  [dash, gap] = pattern else panic("not one dash and one gap")
  var drawn: List<Place> = [line[0]], along = 0.0
  for i in 1..line.size {
    (from, to) = (line[i - 1], line[i])
    length = (to.x - from.x).hypot(to.y - from.y)
    part = if along + length <= dash { 1.0 } else { (dash - along) / length }
    if along <= dash {
      drawn.push(Place { x: from.x + (to.x - from.x) * part, y: from.y + (to.y - from.y) * part })
    }

    along += length
  }

  if dash + gap <= along { panic("a second dash shows") }
  drawn
}

fn transformed(place: Place, transform: Str) -> Place {
  if transform == "scale(1)" { return place }
  [a, b, c, d, e, f] =
    numbers(transform.replace("matrix(", "").replace(")", "")) else panic("an unknown transform")
  Place { x: a * place.x + c * place.y + e, y: b * place.x + d * place.y + f }
}

fn read_tag(source: Str) -> Tag {
  (name, rest) = source.cut(' ')
  pieces = (rest else "").split('"').list()
  var attributes = Map<Text, Text>()
  for i in 0..pieces.size - 1 by 2 {
    attributes[pieces[i].trim().replace("=", "")] = pieces[i + 1]
  }

  Tag { name, attributes }
}

fn Tag.get(self, name: Str) -> Str { @attributes.get(name) else panic("a missing attribute") }

fn read_line(path: Str) -> List<Place> {
  corners = path.strip_prefix("M") else panic("a path starts with a move")
  corners.split('L').list().map(corner => {
    [x, y] = numbers(corner) else panic("not a place")
    Place { x, y }
  })
}

fn numbers(text: Str) -> List<F64> {
  text.words().list().map(word => word.to_float() else panic("not a number"))
}

fn microseconds(text: Str) -> Int {
  seconds = text.strip_suffix("s")?.to_float() else panic("not a time")
  (seconds * 1e6).round().to_int_clamped()
}
