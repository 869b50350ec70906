// Finds the ink in each of two aligned pictures that the other can't explain.
//
// Each picture is thickened, so that a pixel holds the darkest ink within a few pixels of it. A
// stroke that only wobbled is then still covered by the other picture's thickened stroke. Its paper
// is thickened in the same way, or a change to white letters on black would be lost in the ink.
part difference_rule, proofs/difference

import masks
import cpu/simd512
import ./plane { Plane, Rect }
import ./sparse { SparsePlane }

pub const max_tolerance = 16

// How many pixels ink may stray.
pub type Tolerance = Int where 0 <= it <= max_tolerance

// The values in a plane of differences, which is 0 wherever the pictures agree.
pub const added: u8 = 1
pub const removed: u8 = 2

// The least contrast that's ink, and not the grain of the paper. Two pictures never differ where
// both are paler than this.
pub const least_ink = 56

// A gap in ink, such as white print on a band, has to be under half as dark as the other picture,
// with this much to spare.
const gap_margin = 27

// Whether a pixel of one picture can't be the other's, whose pixels near it go from `lightest` to
// `darkest`. Scanners turn a thin stroke gray, which is allowed for in two ways. The pixel has to
// stand out even when it's `blurred`, and the range is widened by a part of its own contrast. Even
// shading has no contrast, so it doesn't explain what's written on it. Blur also grays the gaps
// inside letters, by a part of the darkest ink `around` the pixel in its own picture.
inline fn is_unexplained(pixel: u8, blurred: u8, around: u8, lightest: u8, darkest: u8) -> Bool {
  claim result == is_beyond(pixel, blurred, around, Shades { lightest, darkest })

  // A shade that the other picture has nearby is always explained.
  claim if lightest <= pixel <= darkest { not result }

  // Ink where the other picture has only paper never is, and nor is paper where it has only black.
  claim if darkest == 0 and pixel >= 56 and blurred >= 56 { result }
  claim if lightest == 255 and pixel <= 100 and blurred <= 100 { result }

  leeway = u16(max(darkest, lightest) - lightest) * 3 / 4
  is_ink = u16(min(pixel, blurred)) >= unfaded(darkest) + leeway + least_ink
  gap = max(pixel, blurred)
  grayed = unfaded(gap) + u16((around / 2).saturating_sub(15))
  is_gap = u16(lightest) >= max(max(grayed, 2 * u16(gap) + gap_margin) + leeway, least_ink)
  is_ink | is_gap
}

// Scanners also fade ink, so it may have been a quarter darker.
inline fn unfaded(darkness: u8) -> u16 { u16(darkness) + u16(darkness / 4) }

// How far from a pixel `find` looks to judge it.
pub fn reach(tolerance: Tolerance) -> Size { max(tolerance, 1) }

// A quick look clears most of a page, in blocks of this size.
const block_width = 64
const block_height = 8

// Returns the differences in a `part` of two pictures.
pub fn find(approved: Plane, scan: Plane, part: Rect, tolerance: Tolerance) -> SparsePlane {
  require approved.area == scan.area, approved.area.covers(part.grown(reach(tolerance)))

  // Every pixel of the part gets the rule's answer, however many blocks are skipped.
  claim result.area == part and result.is_tidy()
  claim every x: Int, y: Int {
    if part.has(x, y) { result.at(x, y) == kind_at(approved, scan, x, y, tolerance) }
  }

  var differences = SparsePlane.blank(part)
  for top in part.top..part.bottom by block_height {
    invariant every x: Int, y: Int {
      if part.has(x, y) and y < top {
        differences.at(x, y) == kind_at(approved, scan, x, y, tolerance)
      }
    }

    strip = Rect { ..part, top, bottom: min(top + block_height, part.bottom) }
    suspects = suspects_in(approved, scan, strip, tolerance)
    for at, suspect in suspects {
      invariant differences.area == part
        and has_only_differences(differences, approved, scan, tolerance)
      invariant every x: Int, y: Int {
        if (part.has(x, y) and y < top) or suspects[..at].any(done => done.has(x, y)) {
          differences.at(x, y) == kind_at(approved, scan, x, y, tolerance)
        }
      }

      examine(approved, scan, suspect, tolerance, edit differences)
    }
  }

  differences
}

// Returns the parts of a strip that may have differences, going only by each pixel and, if there's
// any tolerance, the four that touch it.
simd fn suspects_in(approved: Plane, scan: Plane, strip: Rect, tolerance: Tolerance) -> List<Rect> {
  proved require approved.area == scan.area
  claim every x: Int, y: Int {
    if strip.has(x, y) and kind_at(approved, scan, x, y, tolerance) != 0 {
      result.any(suspect => suspect.has(x, y))
    }
  }

  simd512.enable()
  distance = min(tolerance, 1)
  if strip.width() < block_width { return [strip] }
  (ours, theirs) = (approved.from(strip.grown(distance)), scan.from(strip.grown(distance)))
  stride = approved.area.width()
  var suspects = List<Rect>()
  for next in 0..strip.width() by block_width {
    invariant every suspect in suspects {
      suspect.top == strip.top and suspect.bottom == strip.bottom
    }

    invariant every u: Int, v: Int {
      if strip.has(u, v)
          and u < strip.left + next
          and kind_at(approved, scan, u, v, tolerance) != 0 {
        suspects.any(suspect => suspect.has(u, v))
      }
    }

    x = min(next, strip.width() - block_width)
    if is_block_clear(ours[x..], theirs[x..], stride, strip.height(), distance) {
      proof clear_block_has_no_difference(
        approved,
        scan,
        strip.left + x,
        strip.top,
        strip.height(),
        tolerance,
        ours[x..],
        theirs[x..],
      )
      continue
    }

    (left, right) = (strip.left + next, strip.left + x + block_width)
    if edit suspects.last() is some(last) and last.right == left {
      last = Rect { ..last, right }
    } else {
      suspects.push(Rect { ..strip, left, right })
    }
  }

  suspects
}

// The pictures begin `distance` above the block, and as far to its left.
inline fn is_block_clear(
  ours: [u8],
  theirs: [u8],
  stride: Size,
  height: Size,
  distance: Size,
) -> Bool {
  require distance <= 1, height <= block_height, stride <= 1 << 40
  require (height + 2 * distance - 1) * stride + 2 * distance + block_width <= ours.size
  require ours.size == theirs.size
  claim if result {
    every y in 0..height {
      every k in 0..block_width { is_cleared(ours, theirs, stride, distance, k, y) }
    }
  }

  var most_ink = [u8(0); block_width], most_gap = [u8(0); block_width]
  for y in 0..height {
    invariant every k in 0..block_width {
      every row in 0..y {
        if is_slight(most_ink[k], most_gap[k]) {
          is_cleared(ours, theirs, stride, distance, k, row)
        }
      }
    }

    at = (y + distance) * stride + distance
    (above, below) = (at - distance * stride, at + distance * stride)
    for k in 0..block_width {
      invariant every j in 0..k {
        if is_slight(most_ink[j], most_gap[j]) { is_cleared(ours, theirs, stride, distance, j, y) }
      }

      (our_pixel, their_pixel) = (ours[at + k], theirs[at + k])
      (our_lightest, our_darkest) = range_of(
        our_pixel,
        ours[above + k],
        ours[below + k],
        ours[at - distance + k],
        ours[at + distance + k],
      )
      (their_lightest, their_darkest) = range_of(
        their_pixel,
        theirs[above + k],
        theirs[below + k],
        theirs[at - distance + k],
        theirs[at + distance + k],
      )

      ink = max(
        excess_ink(our_pixel, their_lightest, their_darkest),
        excess_ink(their_pixel, our_lightest, our_darkest),
      )
      gap = max(
        excess_gap(our_pixel, their_lightest, their_darkest),
        excess_gap(their_pixel, our_lightest, our_darkest),
      )
      (most_ink[k], most_gap[k]) = (max(most_ink[k], ink), max(most_gap[k], gap))
    }
  }

  masks.bitmask_x64(k => (most_ink[k] >= least_ink - 1) | (most_gap[k] >= gap_margin)) == 0
}

inline fn range_of(a: u8, b: u8, c: u8, d: u8, e: u8) -> (u8, u8) {
  (min(min(min(a, b), min(c, d)), e), max(max(max(a, b), max(c, d)), e))
}

// How far a pixel is beyond what a range explains, or a little more than that.
inline fn excess_ink(pixel: u8, lightest: u8, darkest: u8) -> u8 {
  pixel
    .saturating_sub(darkest)
    .saturating_sub(darkest.saturating_sub(lightest))
    .saturating_sub(lightest / 4)
}

// The same for a pixel that's paler than the range.
inline fn excess_gap(pixel: u8, lightest: u8, darkest: u8) -> u8 {
  lightest
    .saturating_sub(pixel)
    .saturating_sub(pixel)
    .saturating_sub(darkest.saturating_sub(lightest) / 2)
}

// Whatever the quick look clears is explained, however much wider the whole disk makes the range.
claim every pixel: u8, blurred: u8, around: u8, low: u8, high: u8, lightest: u8, darkest: u8 {
  if lightest <= low <= high <= darkest
      and excess_ink(pixel, low, high) < least_ink - 1
      and excess_gap(pixel, low, high) < gap_margin {
    not is_unexplained(pixel, blurred, around, lightest, darkest)
  }
}

// Judges each pixel of an area.
fn examine(
  approved: Plane,
  scan: Plane,
  area: Rect,
  tolerance: Tolerance,
  edit differences: SparsePlane,
) {
  proved require has_only_differences(differences, approved, scan, tolerance)
  claim differences.area == old differences.area and differences.is_tidy()
  claim every x: Int, y: Int {
    differences.at(x, y)
      == if area.has(x, y) {
        kind_at(approved, scan, x, y, tolerance)
      } else {
        (old differences).at(x, y)
      }
  }

  (padded, width) = (area.grown(reach(tolerance)), area.width())
  (approved_band, scan_band) = (approved.crop(padded), scan.crop(padded))
  var columns = Ranges.new(padded.width()), kinds = List.filled(width, u8(0))
  var approved_row = Row.new(width), scan_row = Row.new(width)
  for y in area.top..area.bottom {
    invariant every x: Int, row: Int {
      differences.at(x, row)
        == if area.has(x, row) and row < y {
          kind_at(approved, scan, x, row, tolerance)
        } else {
          (old differences).at(x, row)
        }
    }

    approved_row.load(approved_band, y, tolerance, edit columns)
    scan_row.load(scan_band, y, tolerance, edit columns)
    compare_rows(approved_row, scan_row, edit kinds)
    prove every x in area.left..area.right {
      kinds[x - area.left] == kind_at(approved, scan, x, y, tolerance)
    } by {
      prove kinds[x - area.left] == kind_at(approved_band, scan_band, x, y, tolerance)
      only_nearby_pixels_count(approved, scan, approved_band, scan_band, x, y, tolerance)
    }

    (start, end) = sparse.extent(kinds, 1)
    if start < end { differences.write(area.left + start, y, kinds[start..end]) }
  }
}

// The lightest and the darkest shade near each pixel of a row.
type Ranges { lightest: List<u8>, darkest: List<u8> }

fn Ranges.new(size: Size) -> Ranges {
  Ranges { lightest: List.filled(size, u8(0)), darkest: List.filled(size, u8(0)) }
}

fn Ranges.clear(edit self) {
  @lightest.fill(255)
  @darkest.fill(0)
}

simd fn Ranges.widen(edit self, lightest: [u8], darkest: [u8]) {
  claim @lightest.size == old @lightest.size and @darkest.size == old @darkest.size
  claim @lightest.size <= lightest.size and @darkest.size <= darkest.size
  claim every x in 0..@lightest.size { @lightest[x] == min((old @lightest)[x], lightest[x]) }
  claim every x in 0..@darkest.size { @darkest[x] == max((old @darkest)[x], darkest[x]) }

  for x in 0..@lightest.size { @lightest[x] = min(@lightest[x], lightest[x]) }
  for x in 0..@darkest.size { @darkest[x] = max(@darkest[x], darkest[x]) }
}

// All that's needed of one row of a picture. Its lists are reused from row to row.
type Row { pixels: List<u8>, blurred: List<u8>, near: Ranges }

fn Row.new(width: Size) -> Row {
  Row {
    pixels: List.filled(width, u8(0)),
    blurred: List.filled(width, u8(0)),
    near: Ranges.new(width),
  }
}

// `band` reaches beyond the row on every side. `columns` is scratch space of the band's width.
fn Row.load(edit self, band: Plane, y: Int, tolerance: Tolerance, edit columns: Ranges) {
  spec left = band.area.left + reach(tolerance)
  spec size = band.area.right - reach(tolerance) - left
  proved require @has_size(size), columns.has_size(band.area.right - band.area.left)
  claim @has_size(size) and columns.has_size(band.area.right - band.area.left)
  claim every i in 0..size { @pixels[i] == band.shade(left + i, y) }
  claim every i in 0..size { @blurred[i] == blurred_at(band, left + i, y) }
  claim every i in 0..size { @near.holds(i, shades_near(band, left + i, y, tolerance)) }

  (margin, width) = (reach(tolerance), @pixels.size)
  @pixels.copy_from(band.row(y)[margin..margin + width])
  (from, to) = (margin - 1, margin + width + 1)
  plane.blur_row(
    band.row(y - 1)[from..to],
    band.row(y)[from..to],
    band.row(y + 1)[from..to],
    edit @blurred,
  )

  @near.thicken(band, y, tolerance, edit columns)
}

// Ink is thickened by a disk, since a square's corners would fill the gap that tells a 6 from an 8.
// The disk's columns get taller toward its middle, so each builds on the one before.
fn Ranges.thicken(edit self, band: Plane, y: Int, tolerance: Tolerance, edit columns: Ranges) {
  spec left = band.area.left + reach(tolerance)
  spec size = band.area.right - reach(tolerance) - left
  spec width = band.area.right - band.area.left
  proved require @has_size(size), columns.has_size(width)
  claim @has_size(size) and columns.has_size(width)
  claim every i in 0..size { @holds(i, wings(band, left + i, y, tolerance, 0)) }

  margin = reach(tolerance)
  columns.clear()
  @clear()
  var down = 0
  for across in reverse 0..tolerance + 1 {
    invariant down == column_height(across, tolerance)
    invariant every i in 0..size { @holds(i, wings(band, left + i, y, tolerance, across)) }

    while is_in_disk(across, down, tolerance) {
      invariant columns.has_size(width) and 0 <= down <= column_height(across, tolerance)
      invariant every i in 0..width { columns.holds(i, column(band, band.area.left + i, y, down)) }

      columns.widen(band.row(y - down), band.row(y - down))
      if down > 0 { columns.widen(band.row(y + down), band.row(y + down)) }
      down += 1
    }

    prove every i in 0..size {
      columns.holds(margin - across + i, column(band, left + i - across, y, down))
    }

    prove every i in 0..size {
      columns.holds(margin + across + i, column(band, left + i + across, y, down))
    }

    @widen(columns.lightest[margin - across..], columns.darkest[margin - across..])
    if across > 0 {
      @widen(columns.lightest[margin + across..], columns.darkest[margin + across..])
    }
  }
}

inline fn is_in_disk(across: Int, down: Int, tolerance: Tolerance) -> Bool {
  claim result == is_near(across, down, tolerance)

  across * across + down * down <= tolerance * tolerance + tolerance / 2
}

inline fn Row.is_unexplained_by(self, other: Row, x: Int) -> Bool {
  is_unexplained(
    @pixels[x],
    @blurred[x],
    @near.darkest[x],
    other.near.lightest[x],
    other.near.darkest[x],
  )
}

simd fn compare_rows(approved: Row, scan: Row, edit out: [u8]) {
  proved require approved.has_size(out.size), scan.has_size(out.size)
  claim every x in 0..out.size { out[x] == kind_in_rows(approved, scan, x) }

  for x in 0..out.size {
    differs = scan.is_unexplained_by(approved, x) | approved.is_unexplained_by(scan, x)
    kind = if scan.pixels[x] > approved.pixels[x] { added } else { removed }
    out[x] = if differs { kind } else { 0 }
  }
}
