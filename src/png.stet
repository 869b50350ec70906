// Reads PNG files of every color type and depth. Transparent pixels are taken to be on white paper.
// It also writes the one kind that crops need.
import crc
import gzip
import cpu/simd512
import ./plane { Plane, Rect }
import ./raster { Problem }
import ./unfilter { Band }

pub const signature: [u8; 8] = [0x89, 'P', 'N', 'G', '\r', '\n', 0x1a, '\n']

table ColorType | code: u8 | channels: Int | least_depth: Int | most_depth: Int {
  gray          | 0        | 1             | 1                | 16
  color         | 2        | 3             | 8                | 16
  indexed       | 3        | 1             | 1                | 8
  gray_alpha    | 4        | 2             | 8                | 16
  color_alpha   | 6        | 4             | 8                | 16
}

data Header { area: Rect, color_type: ColorType, depth: Int, is_interlaced: Bool }

// The chunks that say what the samples mean.
data Contents { header: Header, palette: List<u8> = [], transparency: List<u8> = [] }

// Those chunks have to come in this order. Viewers disagree about one that's out of place or
// doesn't fit, so a reader of the contract could see ink that this program doesn't.
type Stage = header | palette | transparency | pixels

// The pixels that one pass of an interlaced file holds.
data Pass { left: Int, top: Int, x_step: Int, y_step: Int }

const whole_picture: List<Pass> = [Pass { left: 0, top: 0, x_step: 1, y_step: 1 }]

const adam7: List<Pass> = [
  Pass { left: 0, top: 0, x_step: 8, y_step: 8 },
  Pass { left: 4, top: 0, x_step: 8, y_step: 8 },
  Pass { left: 0, top: 4, x_step: 4, y_step: 8 },
  Pass { left: 2, top: 0, x_step: 4, y_step: 4 },
  Pass { left: 0, top: 2, x_step: 2, y_step: 4 },
  Pass { left: 1, top: 0, x_step: 2, y_step: 2 },
  Pass { left: 0, top: 1, x_step: 1, y_step: 2 },
]

fn Pass.width(self, area: Rect) -> Int { (area.right - @left).ceil_div(@x_step) }

// A pass that has no columns has no rows either.
fn Pass.height(self, area: Rect) -> Int {
  if @width(area) == 0 { 0 } else { (area.bottom - @top).ceil_div(@y_step) }
}

fn Header.row_bytes(self, width: Int) -> Int { (width * @color_type.channels * @depth).ceil_div(8) }

pub fn is_png(file: [u8]) -> Bool { file.starts_with(signature) }

pub fn decode(file: [u8]) -> Plane {
  var canvas = raster.Canvas.new()
  each_row(file, (area, y, row) => canvas.add_row(area, y, row))
  canvas.finish()
}

pub fn each_row(file: [u8], use: fn(Rect, Int, [u8])) {
  if not is_png(file) { fail Problem.unknown_format }
  stream_rows(file.size, (at, edit into) => into.copy_from(file[at..at + into.size]), use)
}

// Reads a file of `size` bytes that begins with the signature. Neither it nor its samples are ever
// in memory whole. `read_at` fills its slice with the bytes from an offset.
pub fn stream_rows<E>(
  size: Size,
  read_at: fn(Int, edit [u8]) fails E | Problem,
  use: fn(Rect, Int, [u8]),
) {
  var input = Input.new(size, signature.size), body = List<u8>()
  first_name = input.read_chunk(read_at, (_, piece) => body.extend(piece))
  if first_name != "IHDR".bytes { fail Problem.damaged }

  var contents = Contents { header: read_header(body) }, painter: Painter? = none
  var stage = Stage.header
  loop {
    body.clear()
    name = input.read_chunk(read_at, (kind, piece) => match kind {
      ['I', 'D', 'A', 'T'] => {
        if painter is none { painter = Painter.new(contents, size) }
        if edit painter is some(started) { started.add(piece, use) }
      }
      ['P', 'L', 'T', 'E'] | ['t', 'R', 'N', 'S'] => body.extend(piece)
      else => {}
    })

    match name {
      ['I', 'E', 'N', 'D'] => break
      ['P', 'L', 'T', 'E'] => {
        if stage != :header { fail Problem.damaged }
        (stage, contents.palette) = (:palette, body)
      }
      ['t', 'R', 'N', 'S'] => {
        if stage is :transparency | :pixels or not contents.allows_transparency(body) {
          fail Problem.damaged
        }

        (stage, contents.transparency) = (:transparency, body)
      }
      ['I', 'D', 'A', 'T'] => stage = :pixels
      ['f', 'd', 'A', 'T'] => fail Problem.trailing_data  // It's another frame of an animation.
      ['a'..='z', ..] => {}  // A small first letter marks a chunk that may be skipped.
      else => fail Problem.damaged
    }
  }

  while input.at < size {
    if not input.next_piece(size, read_at).trim().is_empty() { fail Problem.trailing_data }
  }

  var finished = painter else fail Problem.damaged
  finished.finish(use)
}

fn Contents.allows_transparency(self, body: [u8]) -> Bool {
  Header { color_type, depth, .. } = @header
  match color_type {
    :gray | :color => body.size == 2 * color_type.channels
      and body.chunks(2).all(sample => Int(sample.load_be16(0)) < (1 << depth))
    :indexed => not @palette.is_empty() and body.size <= min(@palette.size / 3, 1 << depth)
    :gray_alpha | :color_alpha => true  // It has no effect on these.
  }
}

// How much is read, and how much is unpacked, at a time. These were the fastest sizes.
const piece_size = 1 << 16
const unpacked_piece_size = 1 << 15

// A file's bytes from `start` on are in the `window`, and `at` is the next to be read.
type Input { size: Size, at: Int, start: Int, window: List<u8> = [] }

fn Input.new(size: Size, at: Int) -> Input { Input { size, at, start: at } }

// Returns the next few bytes, and at least one.
fn Input.next_piece<E>(
  edit self,
  most: Int,
  read_at: fn(Int, edit [u8]) fails E | Problem,
) -> edit [u8] fails E | Problem {
  if @at >= @size { fail Problem.truncated }
  if @at == @start + @window.size {
    @start = @at
    @window.grow_to(min(piece_size, @size - @at), 0)
    @window.truncate(@size - @at)
    read_at(@at, edit @window)
  }

  from = @at - @start
  count = min(most, @window.size - from)
  @at += count
  @window[from..from + count]
}

fn Input.next_word<E>(edit self, read_at: fn(Int, edit [u8]) fails E | Problem) -> [u8; 4] {
  var word = [u8(0); 4]
  for edit byte in word { byte = @next_piece(1, read_at)[0] }
  word
}

// Passes a chunk's name to `use` with each piece of its body, and then returns the name.
fn Input.read_chunk<E>(
  edit self,
  read_at: fn(Int, edit [u8]) fails E | Problem,
  use: fn([u8; 4], [u8]),
) -> [u8; 4] {
  var left = Int(@next_word(read_at).load_be32(0))
  name = @next_word(read_at)
  var checksum = crc.crc32(0, name)
  while left > 0 {
    piece = @next_piece(left, read_at)
    checksum = crc.crc32(checksum, piece)
    use(name, piece)
    left -= piece.size
  }

  if @next_word(read_at).load_be32(0) != checksum { fail Problem.damaged }
  name
}

// Turns the compressed rows into pixels. It keeps any damage until `finish`, because a fault in
// the chunks, such as that the file was cut short, says more about what went wrong.
type Painter {
  contents: Contents,
  shades: List<u8>,
  unpacker: gzip.Decompressor,
  waiting: Size = 0,   // The bytes that it has been given since it last ran.
  passes: List<Pass>,  // Those that are left, with the current one last.
  band: Band,
  y: Int = 0,
  woven: List<u8> = [],  // The passes of an interlaced file, which has no whole row until its end.
  is_damaged: Bool = false,
}

// Deflate packs at most this many bytes into one.
const most_ratio = 1032

fn Painter.new(contents: Contents, file_size: Size) -> Painter {
  header = contents.header
  area = header.area
  all = if header.is_interlaced { adam7[..] } else { whole_picture[..] }
  passes = all.filter(pass => pass.height(area) > 0).reversed()

  // Each row has a byte for its filter, and then its samples.
  size = passes.sum(pass => pass.height(area) * (1 + header.row_bytes(pass.width(area))))
  Painter {
    contents,
    shades: shades_of(contents),
    unpacker: gzip.Decompressor.new(:zlib, size),
    passes,
    band: header.band_for(all[0]),

    // This keeps a file that's too small for its picture from asking for the memory to hold it.
    is_damaged: size / most_ratio > file_size,
  }
}

fn Header.band_for(self, pass: Pass) -> Band {
  Band.new(@row_bytes(1), @row_bytes(pass.width(@area)), pass.height(@area))
}

fn Painter.add(edit self, compressed: [u8], use: fn(Rect, Int, [u8])) {
  if @is_damaged { return }
  @unpacker.push(compressed)
  @waiting += compressed.size

  // It's fastest with a long stretch of input to work on.
  if @waiting >= piece_size { @unpack(use) }
}

fn Painter.unpack(edit self, use: fn(Rect, Int, [u8])) {
  @waiting = 0
  while not @is_damaged {
    rows = @unpacker.read(unpacked_piece_size) catch _ { break }
    if rows.is_empty() { return }
    @paint(rows, use) catch _ { break }
  }

  @is_damaged = true
}

fn Painter.paint(edit self, rows: [u8], use: fn(Rect, Int, [u8])) {
  area = @contents.header.area
  var at = 0
  while at < rows.size {
    pass = @passes.last() else fail Problem.damaged
    var darkness = List.filled(pass.width(area), u8(0))
    at += @band.add(rows[at..], samples => {
      read_row(@contents, @shades, samples, edit darkness)
      if @contents.header.is_interlaced {
        @woven.grow_to(area.width() * area.height(), 0)
        edit row = @woven.chunk(@y, area.width())
        for i, pixel in darkness { row[pass.left + i * pass.x_step] = pixel }
      } else {
        use(area, @y, darkness)
      }

      @y += pass.y_step
    })

    if not @band.is_finished() { continue }
    _ = @passes.pop()
    if @passes.last() is some(next) { (@band, @y) = (@contents.header.band_for(next), next.top) }
  }
}

fn Painter.finish(edit self, use: fn(Rect, Int, [u8])) {
  @unpack(use)
  @unpacker.finish() catch _ { fail Problem.damaged }
  if @is_damaged or not @passes.is_empty() { fail Problem.damaged }
  area = @contents.header.area
  for y in 0..@woven.size / area.width() { use(area, y, @woven.chunk(y, area.width())) }
}

fn read_header(body: [u8]) -> Header {
  if body.size != 13 { fail Problem.damaged }
  [depth, code, 0, 0, interlace] = body[8..] else fail Problem.damaged
  color_type = ColorType.all.first_where(known => known.code == code) else fail Problem.damaged
  is_allowed = depth.is_power_of_two() and color_type.least_depth <= depth <= color_type.most_depth
  if not is_allowed or interlace > 1 { fail Problem.damaged }
  area = raster.area_of(body.load_be32(0), body.load_be32(4))
  Header { area, color_type, depth, is_interlaced: interlace == 1 }
}

// Returns the darkness of each possible sample, for the color types that have one to a pixel.
fn shades_of(contents: Contents) -> List<u8> {
  white = (1 << contents.header.depth) - 1
  match contents.header.color_type {
    :gray => List.filled_by(white + 1, sample => {
      if contents.transparency.be16(0) == u16(sample) {
        0
      } else {
        255 - raster.to_byte(sample, white)
      }
    })
    :indexed => List.filled_by(contents.palette.size / 3, index => {
      color = contents.palette.chunk(index, 3)
      opacity = contents.transparency.get(index) else 255  // The list may leave out opaque colors.
      on_paper(raster.color_darkness(color[0], color[1], color[2]), opacity)
    })
    :color | :gray_alpha | :color_alpha => []
  }
}

inline fn on_paper(darkness: u8, opacity: u8) -> u8 {
  u8((u16(darkness) * u16(opacity) + 127) / 255)
}

fn read_row(contents: Contents, shades: [u8], samples: [u8], edit row: [u8]) {
  Header { color_type, depth, .. } = contents.header
  is_plain = depth == 8 and contents.transparency.is_empty()

  // A 16-bit opacity's high byte is enough.
  (channel, pixel) = (depth / 8, contents.header.row_bytes(1))
  match color_type {
    :gray if is_plain => raster.read_gray_row(samples, edit row)
    :color if is_plain => raster.read_color_row(samples, edit row)
    :gray | :indexed if depth <= 8 => {
      raster.spread_samples(samples, depth, edit row)
      raster.look_up_shades(shades.first_items(256), edit row)
    }
    :gray_alpha if depth == 8 => read_gray_alpha_row(samples, edit row)
    :color_alpha if depth == 8 => read_color_alpha_row(samples, edit row)
    :gray | :indexed => for x in 0..row.size {
      row[x] = shades.get(raster.sample_at(samples, x, depth)) else fail Problem.damaged
    }
    :gray_alpha => for x in 0..row.size {
      row[x] =
        on_paper(darkness_of(samples.load_be16(x * pixel), depth), samples[x * pixel + channel])
    }
    :color | :color_alpha => for x in 0..row.size {
      color = samples.chunk(x, pixel)
      opacity = if color_type == :color_alpha {
        color[3 * channel]
      } else if is_transparent(color, depth, contents.transparency) {
        0
      } else {
        255
      }

      gray = raster.gray_of(
        u16(raster.sample_at(color, 0, depth)),
        u16(raster.sample_at(color, 1, depth)),
        u16(raster.sample_at(color, 2, depth)),
      )

      row[x] = on_paper(darkness_of(gray, depth), opacity)
    }
  }
}

inline fn darkness_of(gray: u16, depth: Int) -> u8 {
  255 - if depth == 16 { raster.to_byte(gray, 65_535) } else { u8(gray) }
}

simd fn read_gray_alpha_row(samples: [u8], edit row: [u8]) {
  require samples.size == 2 * row.size

  simd512.enable()
  for x in 0..row.size { row[x] = on_paper(255 - samples[2 * x], samples[2 * x + 1]) }
}

simd fn read_color_alpha_row(samples: [u8], edit row: [u8]) {
  require samples.size == 4 * row.size

  simd512.enable()
  for x in 0..row.size {
    darkness = raster.color_darkness(samples[4 * x], samples[4 * x + 1], samples[4 * x + 2])
    row[x] = on_paper(darkness, samples[4 * x + 3])
  }
}

fn is_transparent(color: [u8], depth: Int, transparent: [u8]) -> Bool {
  [0, 1, 2].all(i => transparent.be16(2 * i) == u16(raster.sample_at(color, i, depth)))
}

// Each pixel is an index into `palette`, which has three bytes for each color.
pub fn encode_indexed(picture: Plane, palette: [u8]) -> List<u8> {
  area = picture.area
  var rows = List<u8>()
  for y in area.top..area.bottom {
    rows.push(0)  // The row has no filter.
    rows.extend(picture.row(y))
  }

  layout: [u8; 5] = [8, ColorType.indexed.code, 0, 0, 0]
  concat([
    signature,
    chunk("IHDR", concat([u32(area.width()).be_bytes(), u32(area.height()).be_bytes(), layout])),
    chunk("PLTE", palette),
    chunk("IDAT", gzip.compress(rows, format: :zlib)),
    chunk("IEND", []),
  ])
}

fn chunk(name: Str, body: [u8]) -> List<u8> {
  named = concat([name, body])
  concat([u32(body.size).be_bytes(), named, crc.crc32(0, named).be_bytes()])
}
