import random
import ./gif_reader { expand, read_frames }

fn noise(count: Int, colors: Int) -> List<u8> {
  var numbers = random.new(7)
  List.filled_by(count, _ => u8(numbers.below(colors)))
}

test "pixels read back, at each length round where the codes first widen" {
  pixels = noise(each(1..400), each(2, 128))
  expect expand(compress(pixels)) == pixels
}

test "pixels read back after the codes have run out and started over" {
  pixels = noise(15_000, 128)
  expect expand(compress(pixels)) == pixels
}

// No two pixels come next to each other twice, so each one takes a code of its own.
fn unrepeating(count: Int) -> List<u8> {
  List.filled_by(count, i => u8(i * (i / 128 * 2 + 1) % 128))
}

test "pixels read back if they end just where the codes widen, or run out" {
  pixels = unrepeating(each(512, 1024, 2048, 4096) - 130 + each(-2..4))
  is_same = expand(compress(pixels)) == pixels
  expect is_same
}

type Side = u16 where 1 <= it <= 40
type Colors = Int where 1 <= it <= 128

test "any frames read back from the file" (
  places: List<(u16, u16, Side, Side)>,
  colors: Colors,
  hundredths: u16,
  repeats: Bool,
) {
  if places.is_empty() { return }
  frames = places.map(((left, top, width, height)) => Frame {
    patch: Patch { left, top, width, height, pixels: noise(width * height, colors) },
    hundredths,
  })

  expect read_frames(encode(List.filled(384, u8(';')), frames, repeats)) == frames
}

test "a picture of two pixels is laid out as the format says" {
  frame = Frame {
    patch: Patch { left: 0, top: 0, width: 2, height: 1, pixels: [5, 6] },
    hundredths: 300,
  }

  palette = List.filled(384, u8(9))
  file = encode(palette, [frame], false)
  expect file[..13] == concat(["GIF89a", [2, 0, 1, 0, 0xf6, 0, 0]])
  expect file[397..405] == [0x21, 0xf9, 4, 4, 44, 1, 0, 0]
  expect file[405..] == [0x2c, 0, 0, 0, 0, 2, 0, 1, 0, 0, 7, 4, 128, 5, 6, 129, 0, 0x3b]
  expect encode(palette, [frame], true).contains("NETSCAPE2.0")
}
