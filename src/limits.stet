// The user's settings, and the distances that they come to on one page.
import ./difference { Tolerance }
import ./plane { Rect }

// A setting that's left out is chosen by the page's size.
pub data Settings {
  tolerance: Tolerance? = none,
  speck_size: Size? = none,
  ignores_holes: Bool = false,
  draws_crops: Bool = false,
}

// The distances for one page, in its own pixels. A mark of at most `speck_size` pixels is dust.
pub data Limits {
  tolerance: Tolerance,
  speck_size: Size,
  cell_side: Int,
  ignores_holes: Bool = false,
}

// A picture's size can't tell its resolution, so any page that's wider than this is taken to be at
// 300 dpi. It's the width of letter paper at 200 dpi.
const small_page_width = 1700

pub fn limits_for(page: Rect, settings: Settings) -> Limits {
  // The user's settings are kept, and a page of any size gets the defaults in README.md.
  claim if settings.tolerance is some(pixels) { result.tolerance == pixels }
  claim if settings.speck_size is some(pixels) { result.speck_size == pixels }
  claim result.ignores_holes == settings.ignores_holes
  claim if page.short_side() > 1700 {
    result.tolerance == (settings.tolerance else 2)
      and result.speck_size == (settings.speck_size else 4)
      and result.cell_side >= 16
  } else {
    result.tolerance == (settings.tolerance else 1)
      and result.speck_size == (settings.speck_size else 1)
  }

  claim result.cell_side >= 8

  scale = if page.short_side() > small_page_width { 2 } else { 1 }
  tolerance = settings.tolerance else scale

  // More tolerance leaves wider gaps between the pieces of one altered letter.
  cell_side = 8 * max(scale, tolerance)
  speck_size = settings.speck_size else scale * scale
  Limits { tolerance, speck_size, cell_side, ignores_holes: settings.ignores_holes }
}
