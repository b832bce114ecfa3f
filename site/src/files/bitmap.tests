import ../rules/shapes { line, tap }

fn color_at(bitmap: Bitmap, x: Int, y: Int) -> Text {
  pixel = Int(bitmap.patch(Bounds.around([Point { x, y }])).pixels[0])
  "#" + palette(:ivory)[3 * pixel..3 * pixel + 3].map(part => Int(part).hex(2)).join("")
}

test "paper, border and ink have their own colors, with the ink on top" {
  var bitmap = Bitmap(:lines)
  bitmap.write([line(1000, 0, 1000, 400).points, tap(6000, 3600).points], :bold)
  expect color_at(bitmap, 1015, 300) == "#25283d" and color_at(bitmap, 1025, 300) == "#fffaf0"
  expect color_at(bitmap, 1000, 150) == "#25283d" and color_at(bitmap, 5995, 3595) == "#25283d"

  // The border's line covers nine tenths of this pixel, which rounds to six sevenths.
  expect color_at(bitmap, 2000, 150) == "#cbad72"
}

test "the italic nib is wide from bottom left to top right, as it is on the page" {
  var bitmap = Bitmap(:plain)
  bitmap.write([tap(1002, 1002).points], :italic)
  expect color_at(bitmap, 1012, 992) == "#25283d" and color_at(bitmap, 1012, 1012) == "#fffaf0"
}
