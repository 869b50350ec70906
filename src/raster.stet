// What the readers of picture files share: their limit, their failures, and how colors become ink.
import cpu/simd512
import ./plane { Plane, Rect }

// This is more than an A3 sheet at 1,200 dpi. It stops a small file from asking for all of memory.
pub const max_side = 20_000

pub table Problem | message: LogLine {
  unknown_format  | "it isn't a PNG file, or a binary PBM, PGM or PPM file"
  truncated       | "it's cut short"
  damaged         | "it's damaged"
  trailing_data   | "it has more data after its picture, and each page needs a file of its own"
  bad_size        | "its sides have to be from 1 to 20,000 pixels"
}

pub fn area_of(width: Int, height: Int) -> Rect {
  if not (1 <= width <= max_side and 1 <= height <= max_side) { fail Problem.bad_size }
  Rect.sized(0, 0, width, height)
}

// A reader passes on the rows of darkness from the top down, each with the whole picture's area and
// its own number. It may start again from the top. This collects them.
pub type Canvas { pub readonly area: Rect, pub readonly pixels: List<u8> }

pub fn Canvas.new() -> Canvas { Canvas { area: Rect.sized(0, 0, 0, 0), pixels: [] } }

pub fn Canvas.add_row(edit self, area: Rect, y: Int, row: [u8]) {
  if y == 0 {
    @area = area
    @pixels.clear()
    @pixels.reserve(area.width() * area.height())
  }

  @pixels.extend(row)
}

pub fn Canvas.finish(take self) -> Plane { Plane { area: @area, pixels: take @pixels } }

// A color counts as its gray, as in a gray scan. The result has the same depth as the samples.
pub inline fn gray_of(red: u16, green: u16, blue: u16) -> u16 {
  claim -500 < 1000 * result - (299 * red + 587 * green + 114 * blue) <= 500

  // No color is darker than its darkest channel or paler than its palest, so a gray stays as it is.
  claim min(red, min(green, blue)) <= result <= max(red, max(green, blue))

  u16((299 * u32(red) + 587 * u32(green) + 114 * u32(blue) + 500) / 1000)
}

pub inline fn color_darkness(red: u8, green: u8, blue: u8) -> u8 {
  claim result == 255 - gray_of(red, green, blue)

  // The weighted sum is counted in eights, so that it fits in a vector's 16-bit lanes.
  eights = 37 * u16(red) + 73 * u16(green) + 14 * u16(blue)
  rest = 3 * u16(red) + 3 * u16(green) + 2 * u16(blue) + 500
  255 - u8((eights + rest / 8) / 125)
}

pub simd fn read_gray_row(samples: [u8], edit row: [u8]) {
  require samples.size == row.size

  simd512.enable()
  for x in 0..row.size { row[x] = 255 - samples[x] }
}

pub simd fn read_color_row(samples: [u8], edit row: [u8]) {
  require samples.size == 3 * row.size

  simd512.enable()
  for x in 0..row.size {
    row[x] = color_darkness(samples[3 * x], samples[3 * x + 1], samples[3 * x + 2])
  }
}

// For each depth below 8 and each byte, the samples in it, with the first in the lowest byte.
const spread_bytes: List<[u64; 256]> = [1, 2, 4].map(depth => {
  var spread = [u64(0); 256]
  for byte in 0..256 {
    for i in 0..8 / depth {
      spread[byte] |= u64(sample_at([u8(byte)], i, depth)) << (8 * i)
    }
  }

  spread
})

// Gives each sample a byte of its own.
pub fn spread_samples(samples: [u8], depth: Int, edit row: [u8]) {
  require depth is 1 | 2 | 4 | 8

  if depth == 8 { return row.copy_from(samples) }
  (spread, per_byte) = (spread_bytes[depth / 2], 8 / depth)
  var x = 0
  for byte in samples {
    if x + 8 > row.size { break }
    row.store_le64(x, spread[byte])
    x += per_byte
  }

  for last in x..row.size { row[last] = u8(sample_at(samples, last, depth)) }
}

// Replaces each sample with its shade.
pub simd fn look_up_shades(shades: [u8], edit row: [u8]) {
  require shades.size <= 256

  simd512.enable()
  var highest = u8(0), table = [u8(0); 256], small_table = [u8(0); 16]
  for sample in row { highest = max(highest, sample) }
  if highest >= shades.size { fail Problem.damaged }
  table[..shades.size].copy_from(shades)
  if highest >= 16 {
    for edit sample in row { sample = table[sample] }
    return
  }

  // A table this small is read in vectors.
  small_table.copy_from(table[..16])
  for edit sample in row { sample = small_table[sample & 15] }
}

// Returns a sample from a row in which each has `depth` bits, highest bit first.
pub inline fn sample_at(samples: [u8], index: Int, depth: Int) -> Int {
  if depth == 16 { return samples.load_be16(2 * index) }
  bit = index * depth
  (Int(samples[bit / 8]) >> (8 - depth - bit % 8)) & ((1 << depth) - 1)
}

// Rescales a sample, for which `white` is the brightest, to a byte.
pub inline fn to_byte(sample: Int, white: Int) -> u8 { u8((sample * 255 + white / 2) / white) }
