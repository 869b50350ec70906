// Tells whether a picture has no mark larger than a speck.
import ./compare { Settings }
import ./plane { Rect }
import ./prepare { Page, RawScan }
import ./raster
import ./sheet { Sheet }

// A speck is measured in an approved page's pixels, so this goes by the page of the nearest width.
pub fn is_blank(scan: RawScan, page_widths: [Int], settings: Settings) -> Bool {
  own = scan.picture.area
  width = page_widths.min_by(width => (width - own.short_side()).abs()) else own.short_side()
  (across, down) = (own.width() * width / own.short_side(), own.height() * width / own.short_side())
  if max(across, down) <= raster.max_side
      and has_no_marks(scan, Rect.sized(0, 0, across, down), settings) is some(answer) {
    return answer
  }

  has_no_marks(scan, own, settings) else panic("a blank page fits any scan of its own size")
}

// Returns none if the scan's resolution is too far from the area's.
fn has_no_marks(scan: RawScan, area: Rect, settings: Settings) -> Bool? {
  paper = Page.of(Sheet.blank(area))
  (try compare.compare(paper, scan, [], Settings {
    ..settings,
    draws_crops: false,
  })).changes.is_empty()
}
