// Reads PNG files of every color type and depth. Transparent pixels are taken to be on white paper.
// It also writes the one kind that crops need.
import crc
import cursor
import gzip
import ./plane { Plane, Rect }
import ./raster { Problem }
import ./unfilter { Band }

const signature: [u8; 8] = [0x89, 'P', 'N', 'G', '\r', '\n', 0x1a, '\n']

table ColorType | code: u8 | channels: Int | least_depth: Int | most_depth: Int {
  gray          | 0        | 1             | 1                | 16
  color         | 2        | 3             | 8                | 16
  indexed       | 3        | 1             | 1                | 8
  gray_alpha    | 4        | 2             | 8                | 16
  color_alpha   | 6        | 4             | 8                | 16
}

data Header { area: Rect, color_type: ColorType, depth: Int, is_interlaced: Bool }

// The chunks that bear on the pixels.
data Contents {
  header: Header,
  palette: [u8] = [],
  transparency: [u8] = [],
  compressed: List<u8> = [],
}

// The pixels that one pass of an interlaced file holds.
data Pass { left: Int, top: Int, x_step: Int, y_step: Int }

const whole_picture: List<Pass> = [Pass { left: 0, top: 0, x_step: 1, y_step: 1 }]

const adam7: List<Pass> = [
  Pass { left: 0, top: 0, x_step: 8, y_step: 8 },
  Pass { left: 4, top: 0, x_step: 8, y_step: 8 },
  Pass { left: 0, top: 4, x_step: 4, y_step: 8 },
  Pass { left: 2, top: 0, x_step: 4, y_step: 4 },
  Pass { left: 0, top: 2, x_step: 2, y_step: 4 },
  Pass { left: 1, top: 0, x_step: 2, y_step: 2 },
  Pass { left: 0, top: 1, x_step: 1, y_step: 2 },
]

fn Pass.width(self, area: Rect) -> Int { (area.right - @left).ceil_div(@x_step) }

// A pass that has no columns has no rows either.
fn Pass.height(self, area: Rect) -> Int {
  if @width(area) == 0 { 0 } else { (area.bottom - @top).ceil_div(@y_step) }
}

fn Header.row_bytes(self, width: Int) -> Int { (width * @color_type.channels * @depth).ceil_div(8) }

pub fn is_png(file: [u8]) -> Bool { file.starts_with(signature) }

pub fn decode(file: [u8]) -> Plane {
  if not is_png(file) { fail Problem.unknown_format }
  contents = read_chunks(file[signature.size..]) catch cursor.Error(_) { fail Problem.truncated }
  header = contents.header
  area = header.area
  passes = if header.is_interlaced { adam7[..] } else { whole_picture[..] }

  // Each row has a byte for its filter, and then its samples.
  size = passes.sum(pass => pass.height(area) * (1 + header.row_bytes(pass.width(area))))
  rows = gzip.decompress(contents.compressed, max_output: size, format: :zlib) catch _ {
    fail Problem.damaged
  }

  if rows.size != size { fail Problem.damaged }

  shades = shades_of(contents)
  var picture = Plane.blank(area), at = 0
  for pass in passes {
    var band = Band.new(header.row_bytes(1), header.row_bytes(pass.width(area)), pass.height(area))
    var darkness = List.filled(pass.width(area), u8(0)), y = pass.top
    at += band.add(rows[at..], samples => {
      read_row(contents, shades, samples, edit darkness)
      place_row(darkness, pass, y, edit picture)
      y += pass.y_step
    })
  }

  picture
}

fn read_chunks(chunks: [u8]) -> Contents {
  var input = cursor.new(chunks)
  (first_name, first_body) = read_chunk(edit input)
  if first_name != "IHDR".bytes { fail Problem.damaged }
  var contents = Contents { header: read_header(first_body) }
  loop {
    (name, body) = read_chunk(edit input)
    match name {
      ['I', 'E', 'N', 'D'] => break
      ['I', 'D', 'A', 'T'] => contents.compressed.extend(body)
      ['P', 'L', 'T', 'E'] => contents.palette = body
      ['t', 'R', 'N', 'S'] => contents.transparency = body
      ['a'..='z', ..] => {}  // A small first letter marks a chunk that may be skipped.
      else => fail Problem.damaged
    }
  }

  if not input.rest.trim().is_empty() { fail Problem.trailing_data }
  contents
}

// Returns a chunk's name and its body.
fn read_chunk(edit input: cursor.Cursor) -> ([u8], [u8]) {
  size = Int(input.be32())
  named = input.bytes(4 + size)
  if input.be32() != crc.crc32(0, named) { fail Problem.damaged }
  (named[..4], named[4..])
}

fn read_header(body: [u8]) -> Header {
  if body.size != 13 { fail Problem.damaged }
  [depth, code, 0, 0, interlace] = body[8..] else fail Problem.damaged
  color_type = ColorType.all.first_where(known => known.code == code) else fail Problem.damaged
  is_allowed = depth.is_power_of_two() and color_type.least_depth <= depth <= color_type.most_depth
  if not is_allowed or interlace > 1 { fail Problem.damaged }
  area = raster.area_of(body.load_be32(0), body.load_be32(4))
  Header { area, color_type, depth, is_interlaced: interlace == 1 }
}

// Returns the darkness of each possible sample, for the color types that have one to a pixel.
fn shades_of(contents: Contents) -> List<u8> {
  white = (1 << contents.header.depth) - 1
  match contents.header.color_type {
    :gray => List.filled_by(white + 1, sample => {
      if contents.transparency.be16(0) == u16(sample) {
        0
      } else {
        255 - raster.to_byte(sample, white)
      }
    })
    :indexed => List.filled_by(contents.palette.size / 3, index => {
      color = contents.palette.chunk(index, 3)
      opacity = contents.transparency.get(index) else 255  // The list may leave out opaque colors.
      on_paper(raster.color_darkness(color[0], color[1], color[2]), opacity)
    })
    :color | :gray_alpha | :color_alpha => []
  }
}

inline fn on_paper(darkness: u8, opacity: u8) -> u8 {
  u8((Int(darkness) * Int(opacity) + 127) / 255)
}

fn read_row(contents: Contents, shades: [u8], samples: [u8], edit row: [u8]) {
  Header { color_type, depth, .. } = contents.header
  is_plain = depth == 8 and contents.transparency.is_empty()

  // A 16-bit sample's high byte is enough.
  (channel, pixel) = (depth / 8, contents.header.row_bytes(1))
  match color_type {
    :gray if is_plain => raster.read_gray_row(samples, edit row)
    :color if is_plain => raster.read_color_row(samples, edit row)
    :gray | :indexed => for x in 0..row.size {
      row[x] = shades.get(raster.sample_at(samples, x, depth)) else fail Problem.damaged
    }
    :gray_alpha => for x in 0..row.size {
      row[x] = on_paper(255 - samples[x * pixel], samples[x * pixel + channel])
    }
    :color | :color_alpha => for x in 0..row.size {
      color = samples.chunk(x, pixel)
      opacity = if color_type == :color_alpha {
        color[3 * channel]
      } else if is_transparent(color, depth, contents.transparency) {
        0
      } else {
        255
      }

      row[x] =
        on_paper(raster.color_darkness(color[0], color[channel], color[2 * channel]), opacity)
    }
  }
}

fn is_transparent(color: [u8], depth: Int, transparent: [u8]) -> Bool {
  [0, 1, 2].all(i => transparent.be16(2 * i) == u16(raster.sample_at(color, i, depth)))
}

fn place_row(darkness: [u8], pass: Pass, y: Int, edit picture: Plane) {
  edit row = picture.pixels.chunk(y, picture.area.width())
  if pass.x_step == 1 { return row.copy_from(darkness) }
  for i, pixel in darkness { row[pass.left + i * pass.x_step] = pixel }
}

// Each pixel is an index into `palette`, which has three bytes for each color.
pub fn encode_indexed(picture: Plane, palette: [u8]) -> List<u8> {
  area = picture.area
  var rows = List<u8>()
  for y in area.top..area.bottom {
    rows.push(0)  // The row has no filter.
    rows.extend(picture.row(y))
  }

  layout: [u8; 5] = [8, ColorType.indexed.code, 0, 0, 0]
  concat([
    signature,
    chunk("IHDR", concat([u32(area.width()).be_bytes(), u32(area.height()).be_bytes(), layout])),
    chunk("PLTE", palette),
    chunk("IDAT", gzip.compress(rows, format: :zlib)),
    chunk("IEND", []),
  ])
}

fn chunk(name: Str, body: [u8]) -> List<u8> {
  named = concat([name, body])
  concat([u32(body.size).be_bytes(), named, crc.crc32(0, named).be_bytes()])
}
