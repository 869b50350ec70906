part of prepare

spec fn is_whitened(run: Run, original: Run, paper: Paper) -> Bool {
  run.left == original.left
    and run.pixels.size == original.pixels.size
    and every i, pixel in run.pixels { pixel == whitened(original.pixels[i], paper) }
}

proof fn bands_cover(count: Int, band_height: Int, height: Int, width: Int) {
  require count * band_height >= height, width >= 0
  claim count * (band_height * width) >= width * height
}

spec fn encloses(bounds: Rect?, x: Int, y: Int) -> Bool {
  bounds is some(area) and area.left <= x < area.right and area.top <= y < area.bottom
}

spec fn is_ink(rows: [u8], width: Int, x: Int, y: Int) -> Bool {
  0 <= y * width + x < rows.size and rows[y * width + x] >= difference.least_ink
}

spec fn has_ink_in(bounds: Rect?, rows: [u8], area: Rect, row_count: Int) -> Bool {
  every y in 0..row_count {
    every x in 0..area.right - area.left {
      if is_ink(rows, area.right - area.left, x, y) {
        encloses(bounds, area.left + x, area.top + y)
      }
    }
  }
}

spec fn has_ink_of_rows(bounds: Rect?, scan: Plane, paper: Paper, top: Int, height: Int) -> Bool {
  opaque

  every x: Int, y: Int {
    if top <= y < top + height and whitened(scan.at(x, y), paper) >= difference.least_ink {
      encloses(bounds, x, y)
    }
  }
}

proof fn band_is_listed(bounds: Rect?, rows: [u8], scan: Plane, paper: Paper, k: Int, height: Int) {
  spec (area, width) = (scan.area, scan.area.right - scan.area.left)
  spec (start, top) = (k * (height * width), area.top + k * height)

  require width >= 1,
    height >= 1,
    k >= 0,
    rows.size == min(height * width, scan.pixels.size - start)
  require every i, pixel in rows { pixel == whitened(scan.pixels[start + i], paper) }
  require every y in 0..rows.size / width {
    every x in 0..width {
      if is_ink(rows, width, x, y) { encloses(bounds, area.left + x, top + y) }
    }
  }

  claim has_ink_of_rows(bounds, scan, paper, top, height)
}

proof fn all_ink_is_listed(inked: [Rect?], scan: Plane, paper: Paper, height: Int) {
  spec area = scan.area

  require height >= 1, inked.size * height >= area.bottom - area.top
  require every k, bounds in inked {
    has_ink_of_rows(bounds, scan, paper, area.top + k * height, height)
  }

  claim every x: Int, y: Int {
    if whitened(scan.at(x, y), paper) >= difference.least_ink {
      inked.any(bounds => encloses(bounds, x, y))
    }
  } by {
    k = (y - area.top) / height
    prove has_ink_of_rows(inked[k], scan, paper, area.top + k * height, height)
  }
}
