// Finds the ink in each of two aligned pictures that the other can't explain.
//
// Each picture is thickened, so that a pixel holds the darkest ink within a few pixels of it. A
// stroke that only wobbled is then still covered by the other picture's thickened stroke. Its paper
// is thickened in the same way, or a change to white letters on black would be lost in the ink.
import ./plane { Plane, Rect }

pub const max_tolerance = 16

// How many pixels ink may stray.
pub type Tolerance = Int where 0 <= it <= max_tolerance

// The values in a plane of differences, which is 0 wherever the pictures agree.
pub const added: u8 = 1
pub const removed: u8 = 2

// The least contrast that's ink, and not the grain of the paper.
const least_ink = 56

// The least contrast that's a hole in ink. It's higher because blur grays the gaps inside letters.
const least_hole = 112

// The rows that a thread takes at a time.
const band_height = 32

// Whether a pixel of one picture can't be the other's, whose pixels near it go from `lightest` to
// `darkest`. Scanners turn a thin stroke gray, which is allowed for in two ways. The pixel has to
// stand out even when it's `blurred`, and the range is widened by a part of its own contrast. Even
// shading has no contrast, so it doesn't explain what's written on it.
inline fn is_unexplained(pixel: u8, blurred: u8, lightest: u8, darkest: u8) -> Bool {
  // A shade that the other picture has nearby is always explained.
  claim if lightest <= pixel <= darkest { not result }

  // Ink where the other picture has only paper never is, and nor is paper where it has only black.
  claim if darkest == 0 and pixel >= 56 and blurred >= 56 { result }
  claim if lightest == 255 and pixel <= 100 and blurred <= 100 { result }

  leeway = u16(max(darkest, lightest) - lightest) * 3 / 4
  is_ink = u16(min(pixel, blurred)) >= unfaded(darkest) + leeway + least_ink
  is_hole = u16(lightest) >= unfaded(max(pixel, blurred)) + leeway + least_hole
  is_ink | is_hole
}

// Scanners also fade ink, so it may have been a quarter darker.
inline fn unfaded(darkness: u8) -> u16 { u16(darkness) + u16(darkness / 4) }

// How far from a pixel `find` looks to judge it.
pub fn reach(tolerance: Tolerance) -> Size { max(tolerance, 1) }

pub fn find(approved: Plane, scan: Plane, tolerance: Tolerance) -> Plane {
  require approved.area == scan.area

  var differences = Plane.blank(approved.area)
  width = approved.area.width()
  if width == 0 { return differences }
  differences.pixels.parallel_chunks(band_height * width, (start, edit band) => {
    area =
      Rect.sized(approved.area.left, approved.area.top + start / width, width, band.size / width)
    padded = area.grown(reach(tolerance))
    (approved_band, scan_band) = (approved.crop(padded), scan.crop(padded))
    var columns = Ranges.new(padded.width())
    var approved_row = Row.new(width), scan_row = Row.new(width)
    for y in area.top..area.bottom {
      approved_row.load(approved_band, y, tolerance, edit columns)
      scan_row.load(scan_band, y, tolerance, edit columns)
      compare_rows(approved_row, scan_row, edit band.chunk(y - area.top, width))
    }
  })

  differences
}

// The lightest and the darkest shade near each pixel of a row.
type Ranges { lightest: List<u8>, darkest: List<u8> }

fn Ranges.new(size: Size) -> Ranges {
  Ranges { lightest: List.filled(size, u8(0)), darkest: List.filled(size, u8(0)) }
}

fn Ranges.clear(edit self) {
  @lightest.fill(255)
  @darkest.fill(0)
}

simd fn Ranges.widen(edit self, lightest: [u8], darkest: [u8]) {
  for x in 0..@lightest.size { @lightest[x] = min(@lightest[x], lightest[x]) }
  for x in 0..@darkest.size { @darkest[x] = max(@darkest[x], darkest[x]) }
}

// All that's needed of one row of a picture. Its lists are reused from row to row.
type Row { pixels: List<u8>, blurred: List<u8>, near: Ranges }

fn Row.new(width: Size) -> Row {
  Row {
    pixels: List.filled(width, u8(0)),
    blurred: List.filled(width, u8(0)),
    near: Ranges.new(width),
  }
}

// `band` reaches beyond the row on every side. `columns` is scratch space of the band's width.
fn Row.load(edit self, band: Plane, y: Int, tolerance: Tolerance, edit columns: Ranges) {
  (margin, width) = (reach(tolerance), @pixels.size)
  @pixels.copy_from(band.row(y)[margin..margin + width])
  (from, to) = (margin - 1, margin + width + 1)
  plane.blur_row(
    band.row(y - 1)[from..to],
    band.row(y)[from..to],
    band.row(y + 1)[from..to],
    edit @blurred,
  )

  // Ink is thickened by a disk, since a square's corners would fill the gap that tells a 6 from an
  // 8. The disk's columns get taller toward its middle, so each builds on the one before.
  columns.clear()
  @near.clear()
  var down = 0
  for across in reverse 0..=tolerance {
    while across * across + down * down <= tolerance * tolerance + tolerance / 2 {
      columns.widen(band.row(y - down), band.row(y - down))
      if down > 0 { columns.widen(band.row(y + down), band.row(y + down)) }
      down += 1
    }

    @near.widen(columns.lightest[margin - across..], columns.darkest[margin - across..])
    if across > 0 {
      @near.widen(columns.lightest[margin + across..], columns.darkest[margin + across..])
    }
  }
}

inline fn Row.is_unexplained_by(self, other: Row, x: Int) -> Bool {
  is_unexplained(@pixels[x], @blurred[x], other.near.lightest[x], other.near.darkest[x])
}

simd fn compare_rows(approved: Row, scan: Row, edit out: [u8]) {
  for x in 0..out.size {
    differs = scan.is_unexplained_by(approved, x) | approved.is_unexplained_by(scan, x)
    kind = if scan.pixels[x] > approved.pixels[x] { added } else { removed }
    out[x] = if differs { kind } else { 0 }
  }
}
