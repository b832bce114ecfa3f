// The announcement that a first visit shows. It's lettered as a hesitant hand would do it, breaking
// off for each dot and crossbar.
import ./sketch { Sketch }
import ./stroke { Point, Stroke }
import ./track { Track }

// Each line is a stroke: a starting point, and then cubic curves as in an SVG path. The letters
// stand upright on y = 0, and a small one is 40 high.
const anita = """
  -10 26, -30 16 -14 -16 10 10, 28 32 48 90 64 112, 59 80 56 40 58 14, 59 -4 72 -4 80 16
  4 40, 26 52 50 40 78 54
  80 16, 84 26 88 40 94 40, 101 40 98 16 97 0, 99 20 106 40 116 40, 126 40 121 20 121 10, 121 -4 132 -2 138 12, 142 22 145 32 147 40, 146 30 144 18 145 10, 146 -4 157 -2 163 12
  148 57, 151 59 148 62 147 59
  163 12, 171 28 177 56 178 84, 176 56 173 28 174 12, 175 -4 189 -3 197 14
  163 60, 175 63 187 61 201 65
  225 33, 218 46 199 39 197 16, 196 -6 219 -6 226 40, 225 28 223 18 224 10, 225 -4 239 -2 249 16
  """

const ampersand = """
  56 2, 40 -10 10 42 12 62, 14 80 36 78 34 62, 32 46 0 38 0 16, 0 -8 42 -6 50 38
  """

const elliot = """
  40 90, 58 92 56 114 36 112, 8 108 8 66 38 62, 48 61 46 70 34 67, -4 58 -6 0 28 -1, 44 -2 56 6 64 18, 78 40 92 76 90 94, 88 108 76 104 75 76, 74 56 73 30 76 12, 79 -5 92 -2 100 18, 112 42 126 76 124 94, 122 108 110 104 109 76, 108 56 107 30 110 12, 113 -5 127 -2 136 18, 139 25 142 33 144 40, 143 30 141 18 142 10, 143 -4 156 -2 164 18
  145 57, 148 59 145 62 144 59
  180 40, 168 40 163 26 164 16, 166 -8 192 -4 192 22, 192 34 187 41 180 40, 172 36 186 22 204 31, 214 37 219 60 220 84, 218 56 215 28 216 12, 217 -6 238 -4 254 20
  198 59, 214 64 234 60 254 68
  """

const date = """
  2 40, 7 43 12 49 15 55, 14 36 14 18 13 0
  32 42, 34 60 60 60 58 40, 56 26 38 14 31 0, 40 7 50 -5 61 3
  76 0, 79 2 76 5 75 2
  122 52, 106 62 93 38 93 18, 93 -6 122 -6 122 17, 122 36 100 36 94 18
  137 0, 140 2 137 5 136 2
  155 42, 157 60 183 60 181 40, 179 26 161 14 154 0, 163 7 173 -5 184 3
  210 55, 190 55 190 0 209 0, 229 0 229 55 208 54
  236 42, 238 60 264 60 262 40, 260 26 242 14 235 0, 244 7 254 -5 265 3
  274 50, 280 60 292 49 305 55, 296 38 288 20 284 0
  """

const flourish = """
  -190 4, -130 34 -70 -30 -14 2, 10 16 30 34 24 48, 19 60 3 57 0 42, -3 57 -19 60 -24 48, -30 34 -10 16 14 2, 70 -30 130 34 190 4
  """

data Placing { x: F64, baseline: F64, scale: F64, slant: F64 = 0.3 }

pub fn lettering() -> Track {
  var sample = Track()
  write(edit sample, anita, Placing { x: 720.0, baseline: 1600.0, scale: 7.5 })
  write(edit sample, ampersand, Placing { x: 2820.0, baseline: 1600.0, scale: 7.0 })
  write(edit sample, elliot, Placing { x: 3460.0, baseline: 1600.0, scale: 7.5 })
  write(edit sample, date, Placing { x: 2130.0, baseline: 2400.0, scale: 5.5 })
  write(edit sample, flourish, Placing { x: 3000.0, baseline: 2980.0, scale: 5.5, slant: 0.0 })
  sample
}

fn write(edit sample: Track, curves: Str, placing: Placing) {
  for line in curves.lines() { sample.draw(traced(control_points(line, placing))) }
}

fn control_points(line: Str, placing: Placing) -> List<Point> {
  numbers = line.replace(",", "").words().list().filter_map(word => word.to_float())
  List.filled_by(numbers.size / 2, i => {
    (x, y) = (numbers[2 * i] * placing.scale, numbers[2 * i + 1] * placing.scale)
    Point.nearest(placing.x + x + y * placing.slant, placing.baseline - y)
  })
}

fn traced(controls: [Point]) -> Stroke {
  var line = Sketch(controls[0])
  for first in 0..controls.size - 1 by 3 {
    for step in 1..=100 {
      line.follow(on_curve(controls[first..first + 4], F64(step) / 100.0))
    }
  }

  line.finish(controls[controls.size - 1])
}

fn on_curve(controls: [Point], share: F64) -> Point {
  rest = 1.0 - share
  weights = [rest.powi(3), 3.0 * rest * rest * share, 3.0 * rest * share * share, share.powi(3)]
  var x = 0.0, y = 0.0
  for i, weight in weights {
    x += weight * F64(controls[i].x)
    y += weight * F64(controls[i].y)
  }

  Point.nearest(x, y)
}
