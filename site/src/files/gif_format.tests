import random

// A plain decoder, written from the format's description.
fn expand(bytes: [u8]) -> List<u8> {
  var runs = List<List<u8>>(), previous = List<u8>(), pixels = List<u8>()
  var width = 8, position = 0
  loop {
    var code = 0
    for bit in 0..width {
      code += ((Int(bytes[(position + bit) / 8]) >> ((position + bit) % 8)) & 1) << bit
    }

    position += width
    if code == 129 { return pixels }
    if code == 128 {
      runs = List.filled_by(130, color => List.filled(1, u8(color)))
      previous.clear()
      width = 8
      continue
    }

    run: List<u8> = if code < runs.size { copy runs[code] } else { previous + [previous[0]] }
    if not previous.is_empty() and runs.size < 4096 { runs.push(previous + [run[0]]) }
    if runs.size == 1 << width and width < 12 { width += 1 }
    pixels.extend(run)
    previous = run
  }
}

fn noise(count: Int, colors: Int) -> List<u8> {
  var numbers = random.new(7)
  List.filled_by(count, _ => u8(numbers.below(colors)))
}

test "pixels read back, at each length round where the codes first widen" {
  pixels = noise(each(1..400), each(2, 128))
  expect expand(compress(pixels)) == pixels
}

test "pixels read back after the codes have run out and started over" {
  pixels = noise(15_000, 128)
  expect expand(compress(pixels)) == pixels
}

test "a picture of two pixels is laid out as the format says" {
  frame = Frame {
    patch: Patch { left: 0, top: 0, width: 2, height: 1, pixels: [5, 6] },
    hundredths: 300,
  }

  palette = List.filled(384, u8(9))
  file = encode(palette, [frame], false)
  expect file[..13] == concat(["GIF89a", [2, 0, 1, 0, 0xf6, 0, 0]])
  expect file[397..405] == [0x21, 0xf9, 4, 4, 44, 1, 0, 0]
  expect file[405..] == [0x2c, 0, 0, 0, 0, 2, 0, 1, 0, 0, 7, 4, 128, 5, 6, 129, 0, 0x3b]
  expect encode(palette, [frame], true).contains("NETSCAPE2.0")
}
