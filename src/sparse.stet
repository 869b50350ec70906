// A picture that's mostly blank. It keeps only the stretch of each row that has something in it.
import masks
import cpu/simd512
import ./plane { Plane, Rect }

// Some pixels of a row, from the column `left` on.
pub data Run { left: Int = 0, pixels: List<u8> = [] }

pub fn Run.right(self) -> Int { @left + @pixels.size }

pub fn Run.at(self, x: Int) -> u8 {
  if x.checked_sub(@left) is some(i) and 0 <= i < @pixels.size { @pixels[i] } else { 0 }
}

// Whether it has the pixels of a row that begins at the column `left`.
fn Run.matches(self, left: Int, row: [u8]) -> Bool {
  claim result == every x in left..left + row.size { @at(x) == row[x - left] }

  (start, end) = (max(@left, left), min(@right(), left + row.size))
  if start >= end { return are_all_zero(row) }
  are_all_zero(row[..start - left])
    and are_all_zero(row[end - left..])
    and row[start - left..end - left] == @pixels[start - @left..end - @left]
}

simd fn are_all_zero(pixels: [u8]) -> Bool { pixels.all(pixel => pixel == 0) }

// Trims a row that begins at the column `left`.
pub fn Run.of(left: Int, row: [u8]) -> Run {
  claim every x: Int {
    result.at(x) == if left <= x < left + row.size { row[x - left] } else { 0 }
  }

  (start, end) = extent(row, 1)
  Run { left: left + start, pixels: copy row[start..end] }
}

// Returns the stretch of the row from its first pixel that's as dark as `least` to its last.
pub simd fn extent(row: [u8], least: u8) -> (Int, Int) {
  claim 0 <= result.0 <= result.1 <= row.size
  claim every i, pixel in row {
    if pixel >= least { result.0 <= i < result.1 }
  }

  simd512.enable()
  var start = 0, end = row.size
  while start + 64 <= end {
    found = masks.bitmask_x64(k => row[start + k] >= least)
    if found != 0 {
      start += found.trailing_zeros()
      break
    }

    start += 64
  }

  while start + 64 <= end {
    found = masks.bitmask_x64(k => row[end - 64 + k] >= least)
    if found != 0 {
      end -= found.leading_zeros()
      break
    }

    end -= 64
  }

  while start < end and row[start] < least { start += 1 }
  while start < end and row[end - 1] < least { end -= 1 }
  (start, end)
}

// There's a run for each row of the area. Like a plane, it's 0 everywhere else.
pub data SparsePlane { area: Rect, runs: List<Run> } where runs.size == area.height()

pub fn SparsePlane.blank(area: Rect) -> SparsePlane {
  SparsePlane { area, runs: List.filled(area.height(), Run {}) }
}

pub fn SparsePlane.of(picture: Plane) -> SparsePlane {
  area = picture.area
  SparsePlane {
    area,
    runs: List.filled_by(area.height(), i => Run.of(area.left, picture.row(area.top + i))),
  }
}

// Collects the rows from a reader, as a `raster.Canvas` does.
pub fn SparsePlane.add_row(edit self, area: Rect, y: Int, row: [u8]) {
  if y == 0 { self = SparsePlane.blank(area) }
  @runs[y] = Run.of(0, row)
}

pub fn SparsePlane.at(self, x: Int, y: Int) -> u8 {
  if @area.has(x, y) { @runs[y - @area.top].at(x) } else { 0 }
}

// The same for claims, whose coordinates have no limit.
pub spec fn SparsePlane.shade(self, x: Int, y: Int) -> u8 {
  if @area.left <= x < @area.right and @area.top <= y < @area.bottom { @at(x, y) } else { 0 }
}

pub spec fn SparsePlane.is_all_zero(self) -> Bool {
  every x: Int, y: Int { @at(x, y) == 0 }
}

// Whether no run has ink to the left or the right of the area.
pub spec fn SparsePlane.is_tidy(self) -> Bool {
  every run in @runs {
    every x: Int { run.at(x) == 0 or @area.left <= x < @area.right }
  }
}

// Writes pixels along a row, from (`left`, `y`) on.
pub fn SparsePlane.write(edit self, left: Int, y: Int, pixels: [u8]) {
  require @area.covers(Rect.sized(left, y, pixels.size, 1))
  claim @area == old @area
  claim if (old self).is_tidy() { @is_tidy() }
  claim every x: Int, row: Int {
    @at(x, row)
      == if row == y and left <= x < left + pixels.size {
        pixels[x - left]
      } else {
        (old self).at(x, row)
      }
  }

  edit run = @runs[y - @area.top]
  if run.pixels.is_empty() { run.left = left }
  if left < run.left {
    run = Run { left, pixels: concat([List.filled(run.left - left, u8(0)), run.pixels]) }
  }

  run.pixels.grow_to(left + pixels.size - run.left, 0)
  run.pixels[left - run.left..][..pixels.size].copy_from(pixels)
}

// Copies in the pixels of one shade.
pub fn SparsePlane.copy_shade(edit self, from: SparsePlane, shade: u8) {
  require shade != 0
  claim @area == old @area
  claim every x: Int, y: Int {
    @at(x, y) == if from.at(x, y) == shade { shade } else { (old self).at(x, y) }
  }

  for row in from.area.top..from.area.bottom {
    run = from.runs[row - from.area.top]
    for column in run.left..run.right() {
      invariant every x: Int, y: Int {
        is_done = y < row or (y == row and x < column)
        @at(x, y) == if is_done and from.at(x, y) == shade { shade } else { (old self).at(x, y) }
      }

      if from.at(column, row) == shade { @write(column, row, [shade]) }
    }
  }
}

// Returns the smallest rectangle that covers the runs in these rows, if they have any pixels.
pub fn SparsePlane.bounds_in(self, top: Int, bottom: Int) -> Rect? {
  claim every x: Int, y: Int {
    if top <= y < bottom and @at(x, y) != 0 { result is some(bounds) and bounds.has(x, y) }
  }

  var bounds: Rect? = none
  for y in max(top, @area.top)..min(bottom, @area.bottom) {
    run = @runs[y - @area.top]
    if run.pixels.is_empty() { continue }
    bounds = Rect.sized(run.left, y, run.pixels.size, 1).joined(bounds)
  }

  bounds
}

// The new area may reach beyond the old one.
pub fn SparsePlane.crop(self, area: Rect) -> Plane {
  claim result.area == area
  claim every x: Int, y: Int {
    result.at(x, y) == if area.has(x, y) { @at(x, y) } else { 0 }
  }

  var cropped = Plane.blank(area)
  both = area.overlap(@area) else return cropped
  for y in both.top..both.bottom {
    invariant every x: Int, row: Int {
      cropped.at(x, row) == if area.has(x, row) and row < y { @at(x, row) } else { 0 }
    }

    run = @runs[y - @area.top]
    (left, right) = (max(run.left, both.left), min(run.right(), both.right))
    if left >= right { continue }
    cropped.write(left, y, run.pixels[left - run.left..right - run.left])
  }

  cropped
}

pub fn SparsePlane.has_same_pixels(self, picture: Plane) -> Bool {
  claim result == (@area == picture.area and every x: Int, y: Int { @at(x, y) == picture.at(x, y) })

  if @area != picture.area { return false }
  for row in @area.top..@area.bottom {
    if not @runs[row - @area.top].matches(@area.left, picture.row(row)) { return false }
  }

  true
}
