// What the page calls things.
import ./guessing/marks { Kind }
import ./reading { Reading }
import ./schedule
import ./track { Clip, Track }

// No two clips have the same name, and a move doesn't change one.
pub fn clip_name(clip: Clip, track: Track, reading: Reading) -> Text {
  kind = match reading.marks[clip.stroke]?.kind {
    none => "Stroke"
    some(:dot) => "Dot"
    some(:crossbar) => "Crossbar"
  }

  name = "{kind} {clip.stroke + 1}"
  parts = track.clips.filter(other => other.stroke == clip.stroke)
  if parts.size == 1 { return name }
  "{name}, part {parts.count(other => other.from <= clip.from)}"
}

pub fn seconds(time: Int) -> Text { schedule.in_seconds(time).to_fixed(2) }

// Says what these strokes are, as in "2 dots and 1 crossbar".
pub fn mark_count(strokes: [Size], reading: Reading) -> Text {
  var counts = List<Text>()
  for kind in Kind.all {
    count = strokes.count(stroke => reading.marks[stroke]?.kind == kind)
    if count > 0 { counts.push(count.with_noun(kind.name, "{kind.name}s")) }
  }

  counts.join(" and ")
}

// A title as the first part of a file's name.
pub fn file_stem(title: Str) -> Text {
  var spaced = ""
  for char in title.replace("&", " and ").chars {
    is_kept = char is 'a'..='z' | 'A'..='Z' | '0'..='9' or Int(char) > 127
    spaced.push_char(if is_kept { char } else { ' ' })
  }

  if spaced.is_blank() {
    "announcement"
  } else {
    spaced.words().list().map(word => Text(word)).join("-")
  }
}

expect file_stem("Zoë & Li: 12/6") == "Zoë-and-Li-12-6"
expect file_stem("../") == "announcement"
