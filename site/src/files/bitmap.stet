// The card as pixels. Each pixel holds how much ink covers it, and how much of the border does.
import ../rules/border
import ../rules/bounds { Bounds }
import ../rules/look { Border, Nib, Paper }
import ../rules/stroke { Point, card_height, card_width }
import ./gif_format { Patch, palette_size }

const units_a_pixel = 5
const width = card_width / units_a_pixel
const height = card_height / units_a_pixel

const trim_shades = 8
const ink_shades = palette_size / trim_shades

pub type Bitmap { pixels: List<u8> }

pub fn Bitmap.new(style: Border) -> Bitmap {
  var pixels = List.filled(width * height, u8(0))
  cover(border.lines(style), Tip { width: border.line_width, flatness: 1.0 }, (at, share) => {
    pixels[at] = max(pixels[at], shade(share, trim_shades))
  })

  Bitmap { pixels }
}

pub fn Bitmap.write(edit self, lines: [List<Point>], nib: Nib) {
  cover(lines, Tip { width: nib.width, flatness: F64(nib.flatness) }, (at, share) => {
    @pixels[at] =
      max(@pixels[at], shade(share, ink_shades) * trim_shades + @pixels[at] % trim_shades)
  })
}

// The pixels of a part of the card.
pub fn Bitmap.patch(self, area: Bounds) -> Patch {
  box = in_pixels(area)
  var pixels = List<u8>()
  for y in box.top..box.bottom {
    pixels.extend(@pixels[y * width + box.left..y * width + box.right])
  }

  Patch {
    left: u16(box.left),
    top: u16(box.top),
    width: u16(box.width()),
    height: u16(box.height()),
    pixels,
  }
}

pub fn palette(paper: Paper) -> List<u8> {
  List.filled_by(3 * palette_size, i => {
    (pixel, part) = (i / 3, i % 3)
    trimmed =
      mix(channel(paper.color, part), channel(paper.trim, part), pixel % trim_shades, trim_shades)
    u8(mix(trimmed, channel(paper.ink, part), pixel / trim_shades, ink_shades))
  })
}

fn channel(color: Str, part: Int) -> Int {
  color[1 + 2 * part..3 + 2 * part].parse_digits(16) else panic("a paper's colors are in hex")
}

fn mix(under: Int, over: Int, level: Int, shades: Int) -> Int {
  under + (over - under) * level / (shades - 1)
}

fn shade(share: F64, shades: Int) -> u8 {
  u8((share * F64(shades - 1)).round().to_int_clamped(0, shades - 1))
}

fn in_pixels(area: Bounds) -> Bounds {
  Bounds {
    left: max(0, area.left / units_a_pixel),
    top: max(0, area.top / units_a_pixel),
    right: min(width, area.right / units_a_pixel + 1),
    bottom: min(height, area.bottom / units_a_pixel + 1),
  }
}

data Tip { width: F64, flatness: F64 }

// Calls `paint` with each pixel that a step of these lines touches, and the share that it covers.
fn cover(lines: [List<Point>], tip: Tip, paint: fn(Int, F64)) {
  reach = (tip.width / 2.0).to_int_clamped() + units_a_pixel
  for line in lines {
    for step in 0..line.size - 1 {
      box = in_pixels(Bounds.around(line[step..step + 2]).grown(reach))
      for y in box.top..box.bottom {
        for x in box.left..box.right {
          share = 0.5
            - tip.distance_outside(line[step], line[step + 1], middle(x), middle(y)) / F64(
              units_a_pixel
            )
          if share > 0.0 { paint(y * width + x, share) }
        }
      }
    }
  }
}

fn middle(pixel: Int) -> F64 { (F64(pixel) + 0.5) * F64(units_a_pixel) }

// How far a place is from the edge of one step's ink. It's negative inside the ink.
fn Tip.distance_outside(self, from: Point, to: Point, x: F64, y: F64) -> F64 {
  (step_u, step_v) = @stretch(F64(to.x - from.x), F64(to.y - from.y))
  (u, v) = @stretch(x - F64(from.x), y - F64(from.y))
  along = ((u * step_u + v * step_v) / max(0.1, step_u * step_u + step_v * step_v)).clamp(0.0, 1.0)
  (off_u, off_v) = (u - along * step_u, v - along * step_v)
  distance = off_u.hypot(off_v)
  if distance == 0.0 { return -@width }

  // The last factor undoes the stretch, in the direction of the edge.
  (distance - @width / 2.0) * (distance / off_u.hypot(off_v * @flatness))
}

// Turns and stretches the card so that the tip is round, and keeps its width.
fn Tip.stretch(self, x: F64, y: F64) -> (F64, F64) {
  ((x - y) / 2.0.sqrt(), (x + y) * @flatness / 2.0.sqrt())
}
