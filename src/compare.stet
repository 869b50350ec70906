// Compares one scan with its approved page.
import ./align
import ./difference { Tolerance }
import ./marks { Mark }
import ./plane { Plane, Rect }

// A setting that's left out is chosen by the page's size.
pub data Settings { tolerance: Tolerance? = none, speck_size: Size? = none }

// The distances for one page, in its own pixels. A mark of at most `speck_size` pixels is dust.
data Limits { tolerance: Tolerance, speck_size: Size, cell_side: Int }

// Letter and A4 pages are a little wider than this at 150 dpi.
const small_page_width = 1200

fn limits_for(page: Rect, settings: Settings) -> Limits {
  scale = max(1, page.short_side() / small_page_width)
  tolerance = settings.tolerance else min(scale, difference.max_tolerance)

  // More tolerance leaves wider gaps between the pieces of one altered letter.
  cell_side = 8 * max(scale, tolerance)
  Limits { tolerance, speck_size: settings.speck_size else scale * scale, cell_side }
}

pub data Comparison { changes: List<Mark>, speck_count: Size }

// Returns none if the scan can't be aligned with the page.
pub fn compare(page: Plane, scan: Plane, settings: Settings) -> Comparison? {
  // Identical pages give exactly zero differences.
  claim if page == scan {
    result is some(found) and found.changes.is_empty() and found.speck_count == 0
  }

  // These need no search, which may find nothing to hold on to in a pattern or a faint page.
  if page == scan { return Comparison { changes: [], speck_count: 0 } }

  aligned = try align.align(page, scan)
  compare_aligned(page.crop(aligned.area), aligned, limits_for(page.area, settings))
}

fn compare_aligned(page: Plane, scan: Plane, limits: Limits) -> Comparison {
  all = marks.group(difference.find(page, scan, limits.tolerance), limits.cell_side)
  changes = all.filter(mark => mark.pixel_count() > limits.speck_size)
  Comparison { changes, speck_count: all.size - changes.size }
}
