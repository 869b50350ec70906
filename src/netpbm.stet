// Reads binary PBM, PGM and PPM files, which scanimage and pdftoppm write by default.
import ./plane { Plane }
import ./raster { Problem }

pub fn is_netpbm(file: [u8]) -> Bool { file is ['P', '4'..='6', ..] }

pub fn decode(file: [u8]) -> Plane {
  if not is_netpbm(file) { fail Problem.unknown_format }
  is_bitmap = file[1] == '4'
  channels = if file[1] == '6' { 3 } else { 1 }

  var at = 2
  width = read_number(file, edit at)
  area = raster.area_of(width, read_number(file, edit at))
  white = if is_bitmap { 1 } else { read_number(file, edit at) }
  if not (1 <= white <= 65_535) { fail Problem.damaged }
  if not file[at].is_space() { fail Problem.damaged }

  depth = if is_bitmap { 1 } else if white < 256 { 8 } else { 16 }
  row_bytes = (width * channels * depth).ceil_div(8)
  body = file[at + 1..]
  if body.size < row_bytes * area.height() { fail Problem.truncated }
  if not body[row_bytes * area.height()..].trim().is_empty() { fail Problem.trailing_data }

  var picture = Plane.blank(area)
  picture.pixels.parallel_chunks(width, (start, edit row) => {
    samples = body.chunk(start / width, row_bytes)
    if is_bitmap {
      for x in 0..row.size { row[x] = u8(255 * raster.sample_at(samples, x, 1)) }
    } else if white != 255 {
      read_scaled_row(samples, channels, depth, white, edit row)
    } else if channels == 3 {
      raster.read_color_row(samples, edit row)
    } else {
      raster.read_gray_row(samples, edit row)
    }
  })

  picture
}

fn read_scaled_row(samples: [u8], channels: Int, depth: Int, white: Int, edit row: [u8]) {
  for x in 0..row.size {
    var darkest = white
    for index in x * channels..(x + 1) * channels {
      sample = raster.sample_at(samples, index, depth)
      if sample > white { fail Problem.damaged }
      darkest = min(darkest, sample)
    }

    row[x] = 255 - raster.to_byte(darkest, white)
  }
}

const blanks = ascii_set(" \t\r\n")
const digits = ascii_set("0123456789")

// Reads a number of the header, after any blanks and comments. At least one byte follows it.
fn read_number(file: [u8], edit at: Int) -> Int {
  at = file.skip(at, blanks)
  while file.get(at) == '#' { at = file.skip(at + file[at..].find_or_end('\n'), blanks) }
  start = at
  at = file.skip(start, digits)
  if at == file.size { fail Problem.truncated }
  file[start..at].parse_digits(10) else fail Problem.damaged
}
