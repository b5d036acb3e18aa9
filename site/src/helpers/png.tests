// Reads the pixels of a saved picture. It only knows the kind of PNG that a canvas writes.
import gzip
import test_tabs { TestColor }

pub type Pixels { pub readonly width: Int, pub readonly height: Int, bytes: List<u8> }

const channels = 4

pub fn Pixels.at(self, x: Int, y: Int) -> TestColor {
  start = (y * @width + x) * channels
  TestColor { r: @bytes[start], g: @bytes[start + 1], b: @bytes[start + 2], a: @bytes[start + 3] }
}

pub fn decode(file: [u8]) -> Pixels {
  // Each channel has eight bits, there's an alpha channel, and the rows aren't interlaced.
  expect file[1..].starts_with("PNG") and file[24..29] == [8, 6, 0, 0, 0]
  (width, height) = (number_at(file, 16), number_at(file, 20))

  var packed = List<u8>(), chunk = 8
  while chunk < file.size {
    size = number_at(file, chunk)
    if file[chunk + 4..].starts_with("IDAT") { packed.extend(file[chunk + 8..chunk + 8 + size]) }
    chunk += size + 12
  }

  rows = gzip.decompress(packed, format: :zlib) catch e { panic("the PNG is damaged: {e}") }
  expect rows.size == height * (width * channels + 1)
  Pixels { width, height, bytes: unfiltered(rows, width * channels) }
}

fn number_at(file: [u8], at: Int) -> Int { file.be32(at) else panic("the PNG is cut short") }

// A row's first byte says how the others were guessed from their neighbors.
fn unfiltered(rows: [u8], row_size: Int) -> List<u8> {
  var bytes = List<u8>()
  for row in rows.chunks(row_size + 1) {
    for index, error in row[1..] {
      (has_left, has_above) = (index >= channels, bytes.size >= row_size)
      left: Int = if has_left { bytes[bytes.size - channels] } else { 0 }
      above: Int = if has_above { bytes[bytes.size - row_size] } else { 0 }
      corner: Int = if has_left and has_above { bytes[bytes.size - row_size - channels] } else { 0 }
      bytes.push(u8.wrap(guess(row[0], left, above, corner) + error))
    }
  }

  bytes
}

fn guess(filter: u8, left: Int, above: Int, corner: Int) -> Int {
  match filter {
    0 => 0
    1 => left
    2 => above
    3 => (left + above) / 2
    4 => [left, above, corner].min_by(near => (left + above - corner - near).abs()) else 0
    else => panic("a PNG has no filter {filter}")
  }
}
