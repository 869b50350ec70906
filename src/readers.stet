// Collects the rows of an approved page and of its scan, and judges their paper on the way. The two
// are kept in different forms, and have to come out alike if their rows are.
import ./picture { Tints }
import ./plane { Rect }
import ./prepare { Page, RawScan }
import ./raster { Canvas }
import ./sheet { Sheet }

pub type PageReader { sheet: Sheet, tints: Tints }

pub fn PageReader.new(boxes: [Rect]) -> PageReader {
  PageReader { sheet: Sheet.blank(Rect.sized(0, 0, 0, 0)), tints: Tints.new(boxes) }
}

pub fn PageReader.add_row(edit self, area: Rect, y: Int, row: [u8]) {
  @tints.add_row(area, y, row)
  @sheet.add_row(area, y, row)
}

pub fn PageReader.finish(take self) -> Page { Page.of(take @sheet, @tints.paper()) }

pub type ScanReader { canvas: Canvas, tints: Tints }

// Until the scan is aligned, its boxes are taken to be where the page's are.
pub fn ScanReader.new(boxes: [Rect]) -> ScanReader {
  ScanReader { canvas: Canvas.new(), tints: Tints.new(boxes) }
}

pub fn ScanReader.add_row(edit self, area: Rect, y: Int, row: [u8]) {
  @tints.add_row(area, y, row)
  @canvas.add_row(area, y, row)
}

pub fn ScanReader.finish(take self) -> RawScan {
  RawScan { picture: (take @canvas).finish(), paper: @tints.paper() }
}
