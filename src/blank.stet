// Tells whether a picture has no mark larger than a speck, apart from holes that are ignored.
import ./compare
import ./limits { Settings }
import ./plane { Rect }
import ./prepare { Page, RawScan }
import ./raster

// What a picture has besides specks. Holes count as marks unless the settings ignore them.
pub type Content = nothing | only_holes | marks

pub fn is_blank(scan: RawScan, page_widths: [Int], settings: Settings) -> Bool {
  content_of(scan, page_widths, settings) != :marks
}

// A speck is measured in an approved page's pixels, so this goes by the page of the nearest width.
pub fn content_of(scan: RawScan, page_widths: [Int], settings: Settings) -> Content {
  own = scan.picture.area
  width = page_widths.min_by(width => (width - own.short_side()).abs()) else own.short_side()
  (across, down) = (own.width() * width / own.short_side(), own.height() * width / own.short_side())
  if max(across, down) <= raster.max_side
      and content_in(scan, Rect.sized(0, 0, across, down), settings) is some(answer) {
    return answer
  }

  content_in(scan, own, settings) else panic("a blank page fits any scan of its own size")
}

// Returns none if the scan's resolution is too far from the area's.
fn content_in(scan: RawScan, area: Rect, settings: Settings) -> Content? {
  paper = Page.blank(area)
  found = try compare.compare(paper, scan, [], Settings { ..settings, draws_crops: false })
  if not found.changes.is_empty() { return :marks }
  if found.holes.is_empty() { :nothing } else { :only_holes }
}
