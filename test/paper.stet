// Prints, signs and scans pages for the tests. Sizes are in pixels at 300 dpi.
import math { tau }
import random
import /src/plane { Plane, Rect }
import /src/png

// The printable ASCII characters in DejaVu Serif, at a little under 10 points, in square cells.
const font_file: [u8] = embed "font.png"
const cell = 48

pub const line_height = 56

pub type Printer { font: Plane }

pub fn Printer.new() -> Printer {
  Printer { font: png.decode(font_file) catch _ { panic("font.png is damaged") } }
}

// Returns where the text ends.
pub fn Printer.write(self, edit page: Plane, left: Int, top: Int, text: Str) -> ignorable Int {
  require text.bytes.all(letter => letter is ' '..='~')

  var x = left
  for letter in text.bytes {
    var width = 0
    for row in 0..cell {
      for column, ink in @font.row(row).chunk(Int(letter - ' '), cell) {
        if ink == 0 { continue }
        stain(edit page, x + column, top + row, ink)
        width = max(width, column + 1)
      }
    }

    x += if letter == ' ' { 13 } else if letter.is_digit() { 25 } else { width }
  }

  x
}

fn Printer.width_of(self, text: Str) -> Int {
  var nowhere = Plane.blank(Rect.sized(0, 0, 0, 0))
  @write(edit nowhere, 0, 0, text)
}

const vocabulary = """
  the of and to in any party shall agreement under notice within days 30 buyer seller such by or
  not be goods payment, terms. written (a) liability 14.2 Supplier may this all for price
  """

// Fills the area with paragraphs of random words.
pub fn Printer.write_prose(self, edit page: Plane, area: Rect, seed: Int) {
  var rng = random.new(seed)
  words = vocabulary.words().list()
  for top in area.top..=area.bottom - cell by line_height {
    right = area.right - if rng.chance(0.2) { rng.below(area.width()) } else { 0 }
    var x = area.left
    loop {
      word = words[rng.below(words.size)]
      if x + @width_of(word) > right { break }
      x = @write(edit page, x, top, word) + 13
    }
  }
}

fn stain(edit page: Plane, x: Int, y: Int, ink: u8) {
  if page.area.has(x, y) { page.set(x, y, max(page.at(x, y), ink)) }
}

pub fn paint(edit page: Plane, area: Rect, darkness: u8) {
  page.paste(Plane { area, pixels: List.filled(area.width() * area.height(), darkness) })
}

// Punches holes down the left margin. On a letter page each is about a quarter of an inch across.
pub fn punch(edit page: Plane, count: Size) {
  radius = page.area.short_side() / 64
  for i in 0..count {
    (x, y) = (4 * radius, page.area.height() * (2 * i + 1) / (2 * count))
    for v in -radius..=radius {
      half = (radius * radius - v * v).isqrt()
      paint(edit page, Rect.sized(x - half, y + v, 2 * half + 1, 1), 255)
    }
  }
}

// Draws a looping stroke of a pen, which stays inside the area.
pub fn sign(edit page: Plane, area: Rect) {
  (width, height) = (F64(area.width() - 3), F64(area.height() - 3))
  steps = 20 * area.long_side()
  for step in 0..steps {
    t = F64(step) / F64(steps)
    x = width * (0.06 + 0.88 * t + 0.06 * (41.0 * t).cos())
    y = height * (0.5 + 0.5 * (41.0 * t).sin() * (0.6 + 0.4 * (11.0 * t).cos()))
    for i in 0..9 {
      stain(edit page, area.left + floor(x) + i % 3, area.top + floor(y) + i / 3, 200)
    }
  }
}

// Draws loops of any number and slant with any pen. They reach the area's edges, and stay inside.
pub fn scribble(edit page: Plane, area: Rect, edit rng: random.Rng) {
  (pen, ink) = (rng.between(2, 7), u8(rng.between(150, 255)))
  (width, height) = (F64(area.width() - pen), F64(area.height() - pen))
  (turns, slant, swell) =
    (10.0 + 70.0 * rng.float().powi(2), 0.08 * rng.float(), 15.0 * rng.float())
  phase = tau * rng.float()
  steps = 20 * area.long_side()
  for step in 0..=steps {
    t = F64(step) / F64(steps)
    angle = turns * t + phase
    x = floor(0.5 + width * (slant + (1.0 - 2.0 * slant) * t + slant * angle.cos()))
    y = floor(0.5 + height * (0.5 + 0.5 * angle.sin() * (0.7 + 0.3 * (swell * t).cos())))
    for i in 0..pen * pen {
      stain(edit page, area.left + x + i % pen, area.top + y + i / pen, ink)
    }
  }
}

fn floor(number: F64) -> Int { number.floor().to_int() else panic("not a number") }

// A feeder moves each row of the paper by up to `height`, with `length` rows from crest to crest.
pub data Wave { height: F64 = 0.0, length: F64 = 1.0, phase: F64 = 0.0 }

fn Wave.at(self, y: F64) -> F64 { @height * (tau * y / @length + @phase).sin() }

pub data Scanner {
  degrees: F64 = 0.0,
  shift: (F64, F64) = (0.0, 0.0),
  resolution: F64 = 1.0,      // the scan's, as a multiple of the page's
  zoom: F64 = 1.0,            // how the printer scaled the page
  stretch: F64 = 1.0,         // down the page, as when a feeder runs slow
  wobble: F64 = 0.0,          // the farthest that the paper's waves move its ink
  sway: Wave = Wave {},       // the feeder's waves from side to side
  surge: Wave = Wave {},      // and up and down
  blur: F64 = 0.5,            // how far the sensor sees to each side
  noise: Int = 10,            // the most that a pixel's darkness is off by
  paper: F64 = 20.0,          // the darkness of paper
  ink: F64 = 225.0,           // the darkness of black ink
  threshold: Int? = none,     // for a scan in black and white
  is_sideways: Bool = false,  // swaps the scan's width and height
  seed: Int = 1,
}

// A scanner with every fault, each of a size that an office could meet.
pub fn Scanner.any(seed: Int) -> Scanner {
  var rng = random.new(seed)
  Scanner {
    degrees: spread(edit rng, 2.5),
    shift: (spread(edit rng, 12.0), spread(edit rng, 12.0)),
    zoom: 1.0 + spread(edit rng, 0.02),
    stretch: 1.0 + spread(edit rng, 0.005),
    wobble: 1.5 + spread(edit rng, 1.5),
    blur: 0.6 + spread(edit rng, 0.3),
    paper: 20.0 + spread(edit rng, 15.0),
    ink: 225.0 + spread(edit rng, 20.0),
    seed,
  }
}

// The same, with waves as high as README.md allows, which are often as short as it allows too.
pub fn Scanner.wavy(seed: Int) -> Scanner {
  var rng = random.stream(seed, 1)
  Scanner { ..Scanner.any(seed), wobble: 0.0, sway: any_wave(edit rng), surge: any_wave(edit rng) }
}

fn any_wave(edit rng: random.Rng) -> Wave {
  Wave { height: 2.0, length: 600.0 + 1800.0 * rng.float().powi(2), phase: tau * rng.float() }
}

fn spread(edit rng: random.Rng, most: F64) -> F64 { most * (2.0 * rng.float() - 1.0) }

// This shares no geometry with the program.
pub fn Scanner.scan(self, page: Plane) -> Plane {
  (page_width, page_height) = (F64(page.area.width()), F64(page.area.height()))
  var width = floor(page_width * @resolution), height = floor(page_height * @resolution)
  if @is_sideways { (width, height) = (height, width) }
  (sin, cos) = (@degrees.to_radians().sin(), @degrees.to_radians().cos())
  (scale, phase) = (1.0 / (@resolution * @zoom), F64(@seed % 1000))
  reach = @blur / @resolution

  var scan = Plane.blank(Rect.sized(0, 0, width, height))
  scan.pixels.parallel_chunks(width, (start, edit row) => {
    var rng = random.stream(@seed, start)
    fed = (F64(start / width) + 0.5 - F64(height) / 2.0 - @shift.1) * scale
    (sway, down) = (@sway.at(fed), fed + @surge.at(fed))
    for column in 0..row.size {
      across = (F64(column) + 0.5 - F64(width) / 2.0 - @shift.0) * scale + sway
      (flat_x, flat_y) = (across * cos + down * sin, (down * cos - across * sin) / @stretch)
      x = page_width / 2.0 + flat_x + @wobble * (flat_y / 260.0 + flat_x / 900.0 + phase).sin()
      y = page_height / 2.0
        + flat_y
        + @wobble * (flat_y / 330.0 - flat_x / 500.0 + 2.0 * phase).sin()
      seen = shade(page, x - reach, y - reach)
        + shade(page, x + reach, y - reach)
        + shade(page, x - reach, y + reach)
        + shade(page, x + reach, y + reach)
      darkness = floor(@paper + (@ink - @paper) * seen / 1020.0) + rng.between(-@noise, @noise)
      row[column] = if @threshold is some(level) {
        if darkness >= level { 255 } else { 0 }
      } else {
        u8(darkness.clamp(0, 255))
      }
    }
  })

  scan
}

fn shade(page: Plane, x: F64, y: F64) -> F64 {
  (left, top) = (floor(x - 0.5), floor(y - 0.5))
  (right, down) = (x - 0.5 - F64(left), y - 0.5 - F64(top))
  above = F64(page.at(left, top)) * (1.0 - right) + F64(page.at(left + 1, top)) * right
  below = F64(page.at(left, top + 1)) * (1.0 - right) + F64(page.at(left + 1, top + 1)) * right
  above * (1.0 - down) + below * down
}

// A plain version of what the program does to each picture that it reads.
pub fn whiten(edit picture: Plane) {
  var counts = [0; 256]
  for i in 0..picture.pixels.size by 13 { counts[picture.pixels[i]] += 1 }
  var tint = 0
  while 4 * counts[..=tint].sum() < counts.sum() { tint += 1 }
  white = min(tint, 80) + 8
  gain = (255 * 256).ceil_div(255 - white)
  for edit pixel in picture.pixels { pixel = u8(max(Int(pixel) - white, 0) * gain / 256) }
}

// What a gray scanner makes of a color, whose red, green and blue are samples of any depth.
pub fn gray_of(color: [Int]) -> Int {
  thousandths = 299 * color[0] + 587 * color[1] + 114 * color[2]
  thousandths / 1000 + Int(thousandths % 1000 >= 500)
}

// Stores each sample in one byte, or in two.
pub fn sample_bytes(samples: [Int], white: Int) -> List<u8> {
  samples.flat_map(sample => u16(sample).be_bytes().last_items(1 + Int(white > 255)).list())
}

pub fn to_pgm(page: Plane) -> List<u8> {
  concat(["P5 {page.area.width()} {page.area.height()} 255\n", page.pixels.map(ink => 255 - ink)])
}
