// The card as pixels. Each pixel holds how much ink covers it, and how much of the border does.
import ../rules/border
import ../rules/bounds { Bounds }
import ../rules/look { Border, Nib, Paper }
import ../rules/stroke { Point, card_height, card_width }
import ./gif_format { Patch, palette_size }

const units_a_pixel = 5
const width = card_width / units_a_pixel
const height = card_height / units_a_pixel

const trim_shades = 8
const ink_shades = palette_size / trim_shades

type Column = Int where 0 <= it < width
type Row = Int where 0 <= it < height

// The claims ask whether a pixel has ink of at least some shade.
pub data Spot { x: Column, y: Row, shade: Int } where shade >= 1

pub type Bitmap { pixels: List<u8> }
  claim @pixels.size == width * height

pub spec fn Bitmap.has_ink(self, spot: Spot) -> Bool {
  @pixels[spot.y * width + spot.x] / trim_shades >= spot.shade
}

pub fn Bitmap.new(style: Border) -> Bitmap {
  claim every spot: Spot { not result.has_ink(spot) }

  var bitmap = Bitmap { pixels: List.filled(width * height, u8(0)) }
  tip = Tip { width: border.line_width, flatness: 1.0 }
  for line in border.lines(style) { bitmap.paint_line(line, tip, :trim) }
  bitmap
}

pub fn Bitmap.write(edit self, lines: [List<Point>], nib: Nib) {
  // It adds the ink of every step of these lines, and no other, and takes none away.
  claim every spot: Spot {
    @has_ink(spot)
      == ((old self).has_ink(spot) or any line in lines { line_inks(line, Tip(nib), spot) })
  }

  for line in lines { @paint_line(line, Tip(nib), :ink) }
}

pub spec fn line_inks(line: [Point], tip: Tip, spot: Spot) -> Bool {
  any step in 0..line.size - 1 { step_inks(line[step], line[step + 1], tip, spot) }
}

// Which pixels one step inks is taken from the code, and is only tested.
pub spec fn step_inks(from: Point, to: Point, tip: Tip, spot: Spot) -> Bool {
  opaque

  share = tip.share_covered(from, to, spot.x, spot.y)
  is_within(spot.x, spot.y, tip.pixels_near(from, to))
    and share > 0.0
    and shade(share, ink_shades) >= spot.shade
}

// A block of the bitmap's pixels, which stops just short of `right` and `bottom`.
data PixelBox { left: Int, top: Int, right: Int, bottom: Int }

fn PixelBox.width(self) -> Int { @right - @left }

fn PixelBox.height(self) -> Int { @bottom - @top }

spec fn is_within(x: Int, y: Int, box: PixelBox) -> Bool {
  box.left <= x < box.right and box.top <= y < box.bottom
}

type Layer = trim | ink

fn Bitmap.paint_line(edit self, line: [Point], tip: Tip, layer: Layer) {
  claim every spot: Spot {
    @has_ink(spot) == ((old self).has_ink(spot) or (layer == :ink and line_inks(line, tip, spot)))
  }

  for step in 0..line.size - 1 { @paint_step(line[step], line[step + 1], tip, layer) }
}

fn Bitmap.paint_step(edit self, from: Point, to: Point, tip: Tip, layer: Layer) {
  claim every spot: Spot {
    @has_ink(spot)
      == ((old self).has_ink(spot) or (layer == :ink and step_inks(from, to, tip, spot)))
  }

  box = tip.pixels_near(from, to)
  for y in box.top..box.bottom {
    for x in box.left..box.right {
      invariant every spot: Spot {
        spec is_done = spot.y < y or (spot.y == y and spot.x < x)
        @has_ink(spot)
          == ((old self).has_ink(spot)
            or (is_done and layer == :ink and step_inks(from, to, tip, spot)))
      }

      share = tip.share_covered(from, to, x, y)
      if share > 0.0 { @paint_pixel(x, y, share, layer) }
    }
  }
}

fn Bitmap.paint_pixel(edit self, x: Column, y: Row, share: F64, layer: Layer) {
  claim every spot: Spot {
    spec is_inked =
      layer == :ink and spot.x == x and spot.y == y and shade(share, ink_shades) >= spot.shade
    @has_ink(spot) == ((old self).has_ink(spot) or is_inked)
  }

  pixel = @pixels[y * width + x]
  @pixels[y * width + x] = max(pixel, match layer {
    :trim => shade(share, trim_shades)
    :ink => shade(share, ink_shades) * trim_shades + pixel % trim_shades
  })
}

// The pixels of a part of the card.
pub fn Bitmap.patch(self, area: Bounds) -> Patch {
  claim result.pixels.size == Int(result.width) * result.height
  claim every spot: Spot {
    ink_in(result, spot) == if is_in(spot, area) { some(@has_ink(spot)) } else { none }
  }

  box = in_pixels(area)
  var pixels = List<u8>()
  for y in box.top..box.bottom {
    invariant pixels.size == (y - box.top) * box.width()
    invariant every spot: Spot {
      if spot.y < y and is_within(spot.x, spot.y, box) {
        pixels.get((spot.y - box.top) * box.width() + spot.x - box.left)
          == @pixels[spot.y * width + spot.x]
      }
    }

    pixels.extend(@pixels[y * width + box.left..y * width + box.right])
  }

  Patch {
    left: u16(box.left),
    top: u16(box.top),
    width: u16(box.width()),
    height: u16(box.height()),
    pixels,
  }
}

// Whether a patch has ink at a spot, or none if the spot is outside it.
pub spec fn ink_in(patch: Patch, spot: Spot) -> Bool? {
  (x, y) = (spot.x - patch.left, spot.y - patch.top)
  if not (0 <= x < patch.width and 0 <= y < patch.height) { return none }
  (try patch.pixels.get(y * patch.width + x)) / trim_shades >= spot.shade
}

pub spec fn is_in(spot: Spot, area: Bounds) -> Bool { is_within(spot.x, spot.y, in_pixels(area)) }

// A part of the card that takes in all the ink of these lines.
pub fn inked_area(lines: [List<Point>], nib: Nib) -> Bounds {
  claim every spot: Spot {
    every line in lines {
      if line_inks(line, Tip(nib), spot) { is_in(spot, result) }
    }
  }

  Bounds.around(lines.flatten()).grown(Tip(nib).reach())
}

pub fn palette(paper: Paper) -> List<u8> {
  List.filled_by(3 * palette_size, i => {
    (pixel, part) = (i / 3, i % 3)
    trimmed =
      mix(channel(paper.color, part), channel(paper.trim, part), pixel % trim_shades, trim_shades)
    u8(mix(trimmed, channel(paper.ink, part), pixel / trim_shades, ink_shades))
  })
}

fn channel(color: Str, part: Int) -> Int {
  color[1 + 2 * part..3 + 2 * part].parse_digits(16) else panic("a paper's colors are in hex")
}

fn mix(under: Int, over: Int, level: Int, shades: Int) -> Int {
  under + (over - under) * level / (shades - 1)
}

fn shade(share: F64, shades: Int) -> u8 {
  u8((share * F64(shades - 1)).round().to_int_clamped(0, shades - 1))
}

fn in_pixels(area: Bounds) -> PixelBox {
  PixelBox {
    left: max(0, area.left / units_a_pixel),
    top: max(0, area.top / units_a_pixel),
    right: min(width, area.right / units_a_pixel + 1),
    bottom: min(height, area.bottom / units_a_pixel + 1),
  }
}

pub type Tip { width: F64, flatness: F64 }

pub fn Tip.new(nib: Nib) -> Tip { Tip { width: nib.width, flatness: F64(nib.flatness) } }

fn Tip.reach(self) -> Int { (@width / 2.0).to_int_clamped(0, card_width) + units_a_pixel }

fn Tip.pixels_near(self, from: Point, to: Point) -> PixelBox {
  in_pixels(Bounds.around([from, to]).grown(@reach()))
}

// How much of a pixel one step's ink covers. It goes below 0 outside the ink, and above 1 inside.
fn Tip.share_covered(self, from: Point, to: Point, x: Int, y: Int) -> F64 {
  0.5 - @distance_outside(from, to, middle(x), middle(y)) / F64(units_a_pixel)
}

fn middle(pixel: Int) -> F64 { (F64(pixel) + 0.5) * F64(units_a_pixel) }

// How far a place is from the edge of one step's ink. It's negative inside the ink.
fn Tip.distance_outside(self, from: Point, to: Point, x: F64, y: F64) -> F64 {
  (step_u, step_v) = @stretch(F64(to.x - from.x), F64(to.y - from.y))
  (u, v) = @stretch(x - F64(from.x), y - F64(from.y))
  along = ((u * step_u + v * step_v) / max(0.1, step_u * step_u + step_v * step_v)).clamp(0.0, 1.0)
  (off_u, off_v) = (u - along * step_u, v - along * step_v)
  distance = off_u.hypot(off_v)
  if distance == 0.0 { return -@width }

  // The last factor undoes the stretch, in the direction of the edge.
  (distance - @width / 2.0) * (distance / off_u.hypot(off_v * @flatness))
}

// Turns and stretches the card so that the tip is round, and keeps its width.
fn Tip.stretch(self, x: F64, y: F64) -> (F64, F64) {
  ((x - y) / 2.0.sqrt(), (x + y) * @flatness / 2.0.sqrt())
}
