part of overlay

proof fn crops_are_judged_alike(
  page: Plane,
  scan: Plane,
  printed: Plane,
  seen: Plane,
  part: Rect,
  tolerance: Tolerance,
) {
  spec (area, margin) = (printed.area, max(tolerance, 1))

  require printed.is_crop_of(page), seen.is_crop_of(scan), seen.area == area
  require area.left <= part.left - margin, part.right + margin <= area.right
  require area.top <= part.top - margin, part.bottom + margin <= area.bottom

  claim every x: Int, y: Int {
    if part.has(x, y) {
      difference.kind_at(printed, seen, x, y, tolerance)
        == difference.kind_at(page, scan, x, y, tolerance)
    }
  } by {
    difference.only_nearby_pixels_count(page, scan, printed, seen, x, y, tolerance)
  }
}

proof fn bands_are_stacked(bands: [List<Run>], height: Int) {
  require band_height * (bands.size - 1) < height <= band_height * bands.size, height >= 0
  require every i, band in bands { band.size == min(band_height, height - i * band_height) }

  spec runs = bands.flat_map(band => band)
  claim runs.size == height
  claim every row in 0..height { runs[row] == bands[row / band_height][row % band_height] }

  if bands.size > 0 {
    bands_are_stacked(bands[..bands.size - 1], band_height * (bands.size - 1))
  }
}

spec fn is_band_judged(runs: [Run], band: Rect, whole: Whole, tolerance: Tolerance) -> Bool {
  runs.size == band.bottom - band.top and every x: Int, y: Int {
    if band.has(x, y) {
      runs[y - band.top].at(x) == difference.kind_at(whole.page, whole.unsigned, x, y, tolerance)
    }
  }
}
