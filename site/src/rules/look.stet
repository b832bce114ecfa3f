// The paper, the nib and the border. None of them changes a stroke or its timing.
import json { Json }
import ./stroke { Point }

pub table Paper | label: Str | color: Literal | ink: Literal | trim: Literal {
  ivory         | "Ivory"    | "#fffaf0"      | "#25283d"    | "#c2a05c"
  blush         | "Blush"    | "#fbe9e4"      | "#7a2339"    | "#d4958c"
  sage          | "Sage"     | "#e9eee0"      | "#27463a"    | "#8fa681"
  sky           | "Sky"      | "#e6eff7"      | "#1f3f6b"    | "#8ba7c4"
  midnight      | "Midnight" | "#171f38"      | "#efd596"    | "#7c7454"
  claret        | "Claret"   | "#531626"      | "#fdeede"    | "#b07d5f"
}

// A nib is an ellipse that's `flatness` times as wide as it's thick, held at 45 degrees.
pub table Nib | label: Str | width: F64 | flatness: Int {
  italic      | "Italic"   | 52.0       | 4
  fine        | "Fine"     | 18.0       | 1
  bold        | "Bold"     | 42.0       | 1
}

pub table Border | label: Str {
  sprigs         | "Sprigs"
  lines          | "Lines"
  plain          | "None"
}

pub data Look is Json { paper: Paper = :ivory, nib: Nib = :italic, border: Border = :sprigs }

// SVG has only round nibs. So a flat one draws on a stretched card, where it's round, and
// `transform` shrinks that back. The ink is then the same however a stroke is split or reversed.
pub fn Nib.stretch(self, point: Point) -> (Int, Int) {
  if @flatness == 1 {
    (point.x, point.y)
  } else {
    (point.x - point.y, (point.x + point.y) * @flatness)
  }
}

pub fn Nib.stretched_width(self) -> F64 {
  if @flatness == 1 { @width } else { (@width * 2.0.sqrt()).round() }
}

pub fn Nib.transform(self) -> Text {
  shrink = 0.5 / F64(@flatness)
  if @flatness == 1 { "scale(1)" } else { "matrix(0.5 -0.5 {shrink} {shrink} 0 0)" }
}

// The SVG path of a line of ink.
pub fn Nib.path(self, points: [Point]) -> Text {
  claim result == unbroken_line(points.map(point => @stretch(point)))

  path_through(points.map(point => @stretch(point)))
}

pub fn plain_path(points: [Point]) -> Text { Nib.fine.path(points) }

fn path_through(places: [(Int, Int)]) -> Text {
  claim result == unbroken_line(places)

  var path = ""
  for i, (x, y) in places { path.add("{if i == 0 { "M" } else { "L" }}{x} {y}") }
  path
}

// It moves to the first place, and draws on to each of the others.
spec fn unbroken_line(places: [(Int, Int)]) -> [u8] {
  first = places.first() else return []
  "M{first.0} {first.1}".bytes + places[1..].flat_map(place => "L{place.0} {place.1}".bytes)
}

expect Nib.bold.path([Point { x: 30, y: 10 }, Point { x: 5, y: 5 }]) == "M30 10L5 5"
expect Nib.italic.path([Point { x: 30, y: 10 }, Point { x: 5, y: 5 }]) == "M20 160L0 40"
expect Nib.italic.transform() == "matrix(0.5 -0.5 0.125 0.125 0 0)"
