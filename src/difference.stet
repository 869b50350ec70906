// Finds the ink in each of two aligned pictures that the other can't explain.
//
// Each picture is thickened, so that a pixel holds the darkest ink within a few pixels of it. A
// stroke that only wobbled is then still covered by the other picture's thickened stroke.
import ./plane { Plane }

// How many pixels ink may stray, across and down.
pub type Tolerance = Int where 0 <= it <= 16

// The values in a plane of differences, which is 0 wherever the pictures agree.
pub const added: u8 = 1
pub const removed: u8 = 2

// Anything paler than this is taken for the grain of the paper.
const faintest_ink = 56

// The rows that a thread takes at a time.
const band_height = 32

// Scanners blur thin strokes into gray, so ink is explained by ink that's somewhat paler. But light
// shading doesn't explain what's written on it.
inline fn is_unexplained(ink: u8, darkest_nearby: u8) -> Bool {
  u16(ink) >= 2 * u16(darkest_nearby) + faintest_ink
}

pub fn find(approved: Plane, scan: Plane, tolerance: Tolerance) -> Plane {
  require approved.area == scan.area

  var differences = Plane.blank(approved.area)
  width = approved.area.width()
  if width == 0 { return differences }
  differences.pixels.parallel_chunks(band_height * width, (start, edit band) => {
    var columns = List.filled(width + 2 * tolerance, u8(0))
    var thick_approved = List.filled(width, u8(0)), thick_scan = List.filled(width, u8(0))
    for i in 0..band.size / width {
      y = approved.area.top + start / width + i
      thicken_row(approved, y, tolerance, edit columns, edit thick_approved)
      thicken_row(scan, y, tolerance, edit columns, edit thick_scan)
      compare_rows(
        approved.row(y),
        scan.row(y),
        thick_approved,
        thick_scan,
        edit band.chunk(i, width),
      )
    }
  })

  differences
}

// Takes the darkest pixel of each column, and then of each run of columns. `columns` is scratch
// space, with `tolerance` zeros at each end.
fn thicken_row(picture: Plane, y: Int, tolerance: Tolerance, edit columns: [u8], edit thick: [u8]) {
  edit inside = columns[tolerance..tolerance + thick.size]
  inside.fill(0)
  for near in max(y - tolerance, picture.area.top)..min(y + tolerance + 1, picture.area.bottom) {
    darken(edit inside, picture.row(near))
  }

  thick.fill(0)
  for shift in 0..=2 * tolerance { darken(edit thick, columns[shift..shift + thick.size]) }
}

simd fn darken(edit row: [u8], other: [u8]) {
  require other.size == row.size

  for x in 0..row.size { row[x] = max(row[x], other[x]) }
}

simd fn compare_rows(
  approved: [u8],
  scan: [u8],
  thick_approved: [u8],
  thick_scan: [u8],
  edit out: [u8],
) {
  require approved.size == out.size, thick_approved.size == out.size
  require scan.size == out.size, thick_scan.size == out.size

  for x in 0..out.size {
    is_added = is_unexplained(scan[x], thick_approved[x])
    is_removed = is_unexplained(approved[x], thick_scan[x])
    out[x] = if is_added { added } else if is_removed { removed } else { 0 }
  }
}
