import ../rules/shapes { line, tap }

fn color_at(bitmap: Bitmap, x: Int, y: Int) -> Text {
  pixel = Int(bitmap.patch(Bounds.around([Point { x, y }])).pixels[0])
  "#" + palette(:ivory)[3 * pixel..3 * pixel + 3].map(part => Int(part).hex(2)).join("")
}

test "paper, border and ink have their own colors, with the ink on top" {
  var bitmap = Bitmap(:lines)
  bitmap.write([line(1000, 0, 1000, 400).points, tap(6000, 3600).points], :bold)
  expect color_at(bitmap, 1015, 300) == "#25283d" and color_at(bitmap, 1025, 300) == "#fffaf0"
  expect color_at(bitmap, 1000, 150) == "#25283d" and color_at(bitmap, 5995, 3595) == "#25283d"

  // The border's line covers nine tenths of this pixel, which rounds to six sevenths.
  expect color_at(bitmap, 2000, 150) == "#cbad72"
}

test "the italic nib is wide from bottom left to top right, as it is on the page" {
  var bitmap = Bitmap(:plain)
  bitmap.write([tap(1002, 1002).points], :italic)
  expect color_at(bitmap, 1012, 992) == "#25283d" and color_at(bitmap, 1012, 1012) == "#fffaf0"
}

// Whether a nib that's grown by `margin` passes over a place, on its way between two points.
fn is_swept(x: Int, y: Int, from: Point, to: Point, nib: Nib, margin: F64) -> Bool {
  (long, short) = (nib.width / 2.0 + margin, nib.width / 2.0 / F64(nib.flatness) + margin)
  any part in 0..=20 {
    right = F64(x - from.x) - F64((to.x - from.x) * part) / 20.0
    down = F64(y - from.y) - F64((to.y - from.y) * part) / 20.0
    ((right - down) / long).powi(2) + ((right + down) / short).powi(2) <= 2.0
  }
}

// A drawn step is never longer than 32.
type Offset = Int where -32 <= it <= 32

// The claims take the code's word for which pixels one step inks.
test "a step inks what the nib sweeps over and no more, anywhere on the card" (
  from: Point,
  across: Offset,
  down: Offset,
  nib: Nib,
) {
  to = Point.nearest(F64(from.x + across), F64(from.y + down))
  box = Tip(nib).pixels_near(from, to)
  for y in max(0, from.y / 5 - 14)..min(720, from.y / 5 + 15) {
    for x in max(0, from.x / 5 - 14)..min(1200, from.x / 5 + 15) {
      is_painted = box.left <= x < box.right and box.top <= y < box.bottom
      level = if is_painted { shade(Tip(nib).share_covered(from, to, x, y), 16) } else { 0 }
      if level < 15 {
        expect not is_swept(5 * x + 2, 5 * y + 2, from, to, nib, -5.0)
      }

      if level > 0 { expect is_swept(5 * x + 2, 5 * y + 2, from, to, nib, 5.0) }
    }
  }
}
