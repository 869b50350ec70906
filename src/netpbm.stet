// Reads binary PBM, PGM and PPM files, which scanimage and pdftoppm write by default.
import ./plane { Rect }
import ./raster { Problem }

pub fn is_netpbm(file: [u8]) -> Bool { file is ['P', '4'..='6', ..] }

pub fn each_row(file: [u8], use: fn(Rect, Int, [u8])) {
  if not is_netpbm(file) { fail Problem.unknown_format }
  is_bitmap = file[1] == '4'
  channels = if file[1] == '6' { 3 } else { 1 }

  var at = 2
  width = read_number(file, edit at)
  area = raster.area_of(width, read_number(file, edit at))
  white = if is_bitmap { 1 } else { read_number(file, edit at) }
  if not (1 <= white <= 65_535) { fail Problem.damaged }
  if not file[at].is_space() { fail Problem.damaged }

  depth = if is_bitmap { 1 } else if white < 256 { 8 } else { 16 }
  row_bytes = (width * channels * depth).ceil_div(8)
  body = file[at + 1..]
  if body.size < row_bytes * area.height() { fail Problem.truncated }
  if not body[row_bytes * area.height()..].trim().is_empty() { fail Problem.trailing_data }

  shades = List.filled_by(white + 1, sample => 255 - raster.to_byte(sample, white))
  var row = List.filled(width, u8(0))
  for y in 0..area.height() {
    samples = body.chunk(y, row_bytes)
    if is_bitmap {
      raster.spread_samples(samples, 1, edit row)
      raster.look_up_shades([0, 255], edit row)
    } else if white != 255 {
      read_scaled_row(samples, channels, depth, shades, edit row)
    } else if channels == 3 {
      raster.read_color_row(samples, edit row)
    } else {
      raster.read_gray_row(samples, edit row)
    }

    use(area, y, row)
  }
}

// `shades` has the darkness of each sample that's allowed.
fn read_scaled_row(samples: [u8], channels: Int, depth: Int, shades: [u8], edit row: [u8]) {
  for x in 0..row.size {
    var color = [u16(0); 3]
    for i in 0..channels {
      index = x * channels + i
      color[i] = if depth == 8 { u16(samples[index]) } else { samples.load_be16(2 * index) }
      if color[i] >= shades.size { fail Problem.damaged }
    }

    row[x] =
      shades[if channels == 1 { color[0] } else { raster.gray_of(color[0], color[1], color[2]) }]
  }
}

const blanks = ascii_set(" \t\r\n")
const digits = ascii_set("0123456789")
const line_ends = ascii_set("\r\n")

// Reads a number of the header, after any blanks and comments. At least one byte follows it.
fn read_number(file: [u8], edit at: Int) -> Int {
  at = file.skip(at, blanks)
  while file.get(at) == '#' {
    length = file[at..].find_in(line_ends) else fail Problem.truncated
    at = file.skip(at + length, blanks)
  }

  start = at
  at = file.skip(start, digits)
  if at == file.size { fail Problem.truncated }
  file[start..at].parse_digits(10) else fail Problem.damaged
}
