// Writes an animated GIF that has one palette of 128 colors.

const color_bits = 7
const clear_code = 1 << color_bits
const end_code = clear_code + 1
const code_limit = 4096

pub const palette_size = 1 << color_bits

// A rectangle of the picture. Its pixels are places in the palette, a row at a time.
pub data Patch { left: u16, top: u16, width: u16, height: u16, pixels: List<u8> }

// A frame paints a patch over what's there, and stays for some hundredths of a second.
pub data Frame { patch: Patch, hundredths: u16 }

// The first frame has to fill the picture. The palette has a red, a green and a blue for each
// color.
pub fn encode(palette: [u8], frames: [Frame], repeats: Bool) -> List<u8> {
  require palette.size == 3 * palette_size and frames.size > 0

  var file = List<u8>()
  file.extend("GIF89a")
  file.put_le16(frames[0].patch.width)
  file.put_le16(frames[0].patch.height)
  file.extend([0xf0 | (color_bits - 1), 0, 0])  // A palette of this many bits follows.
  file.extend(palette)
  if repeats {
    file.extend(concat([[0x21, 0xff, 11], "NETSCAPE2.0", [3, 1, 0, 0, 0]]))
  }

  for frame in frames { write_frame(edit file, frame) }
  file.push(';')
  file
}

fn write_frame(edit file: List<u8>, frame: Frame) {
  file.extend([0x21, 0xf9, 4, 4])  // This frame stays under the next one.
  file.put_le16(frame.hundredths)
  file.extend([0, 0, ','])
  patch = frame.patch
  for number in [patch.left, patch.top, patch.width, patch.height] { file.put_le16(number) }
  file.extend([0, color_bits])
  for block in compress(patch.pixels).chunks(255) {
    file.push(u8(block.size))
    file.extend(block)
  }

  file.push(0)
}

// LZW gives each new run of pixels a code, which is a known run's code and one more pixel.
fn compress(pixels: [u8]) -> List<u8> {
  var codes = Map<Int, Int>(), packer = Packer {}, run = Int(pixels[0])
  packer.add(clear_code, end_code)
  for pixel in pixels[1..] {
    longer = run * 256 + pixel
    if codes.get(longer) is some(code) {
      run = code
      continue
    }

    newest = end_code + codes.size
    packer.add(run, newest)
    run = pixel
    if newest + 1 < code_limit {
      codes[longer] = newest + 1
    } else {
      packer.add(clear_code, newest)
      codes.clear()
    }
  }

  packer.add(run, end_code + codes.size)
  packer.add(end_code, min(end_code + codes.size + 1, code_limit - 1))
  packer.bytes
}

type Packer { bytes: List<u8> = [], bit_count: Int = 0 }

// Each code takes as many bits as the newest one needs, with its lowest bit first.
fn Packer.add(edit self, code: Int, newest: Int) {
  var bit = 0
  while newest >> bit > 0 {
    if @bit_count % 8 == 0 { @bytes.push(0) }
    @bytes[@bit_count / 8] |= u8(((code >> bit) & 1) << (@bit_count % 8))
    @bit_count += 1
    bit += 1
  }
}
