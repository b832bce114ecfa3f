// A plain decoder, written from the format's description.
import ./gif_format { Frame, Patch }

// It panics at a frame that wouldn't simply be painted over the one before it.
pub fn read_frames(file: [u8]) -> List<Frame> {
  var at = 13 + 3 * (2 << Int(file[10] & 7)), frames = List<Frame>(), hundredths = u16(0)
  while file[at] != ';' {
    if file[at] == '!' {
      label = file[at + 1]
      at += 2
      extension = read_blocks(file, edit at)
      if label != 0xf9 { continue }
      if extension[0] != 4 { panic("the frame is see-through, or doesn't stay") }
      hundredths = number_at(extension, 1)
    } else {
      header = file[at..at + 11]
      if (header[0], header[9], header[10]) != (',', 0, 7) { panic("not a plain picture") }
      at += 11
      patch = Patch {
        left: number_at(header, 1),
        top: number_at(header, 3),
        width: number_at(header, 5),
        height: number_at(header, 7),
        pixels: expand(read_blocks(file, edit at)),
      }

      frames.push(Frame { patch, hundredths })
    }
  }

  frames
}

fn number_at(bytes: [u8], at: Int) -> u16 { bytes.le16(at) else panic("the file is cut short") }

fn read_blocks(file: [u8], edit at: Int) -> List<u8> {
  var bytes = List<u8>()
  loop {
    size = Int(file[at])
    bytes.extend(file[at + 1..at + 1 + size])
    at += 1 + size
    if size == 0 { return bytes }
  }
}

pub fn expand(bytes: [u8]) -> List<u8> {
  var runs = List<List<u8>>(), previous = List<u8>(), pixels = List<u8>()
  var width = 8, position = 0
  loop {
    var code = 0
    for bit in 0..width {
      code += ((Int(bytes[(position + bit) / 8]) >> ((position + bit) % 8)) & 1) << bit
    }

    position += width
    if code == 129 { return pixels }
    if code == 128 {
      runs = List.filled_by(130, color => List.filled(1, u8(color)))
      previous.clear()
      width = 8
      continue
    }

    run: List<u8> = if code < runs.size { copy runs[code] } else { previous + [previous[0]] }
    if not previous.is_empty() and runs.size < 4096 { runs.push(previous + [run[0]]) }
    if runs.size == 1 << width and width < 12 { width += 1 }
    pixels.extend(run)
    previous = run
  }
}
