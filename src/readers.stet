// Collects the rows of an approved page and of its scan, and judges their paper on the way. The two
// are kept in different forms, and have to come out alike if their rows are.
import ./compare { Comparison }
import ./limits { Settings, limits_for }
import ./picture { Tints }
import ./plane { Plane, Rect }
import ./prepare { Page, RawScan }
import ./raster { Canvas }
import ./sparse { SparsePlane }

pub type PageReader { picture: SparsePlane, tints: Tints }
pub type ScanReader { canvas: Canvas, tints: Tints }

pub fn PageReader.new(boxes: [Rect]) -> PageReader {
  PageReader { picture: SparsePlane.blank(Rect.sized(0, 0, 0, 0)), tints: Tints.new(boxes) }
}

pub fn PageReader.add_row(edit self, area: Rect, y: Int, row: [u8]) {
  @tints.add_row(area, y, row)
  @picture.add_row(area, y, row)
}

pub fn PageReader.finish(take self, settings: Settings) -> Page {
  tolerance = limits_for(@picture.area, settings).tolerance
  Page.of(take @picture, @tints.paper(), tolerance)
}

// Until the scan is aligned, its boxes are taken to be where the page's are.
pub fn ScanReader.new(boxes: [Rect]) -> ScanReader {
  ScanReader { canvas: Canvas.new(), tints: Tints.new(boxes) }
}

pub fn ScanReader.add_row(edit self, area: Rect, y: Int, row: [u8]) {
  @tints.add_row(area, y, row)
  @canvas.add_row(area, y, row)
}

pub fn ScanReader.finish(take self) -> RawScan {
  RawScan { picture: (take @canvas).finish(), paper: @tints.paper() }
}

// Gives a picture to both readers, as main does with two identical files. It's here for its claim.
pub fn compare_with_itself(picture: Plane, boxes: [Rect], settings: Settings) -> Comparison? {
  require picture.area.left == 0, picture.area.top == 0, not picture.pixels.is_empty()

  // Identical pages give exactly zero differences.
  claim result is some(found) and found.is_clean()

  area = picture.area
  var page = PageReader.new(boxes), scan = ScanReader.new(boxes)
  for row in 0..area.bottom {
    invariant identical(page.tints, scan.tints)
    invariant if row > 0 {
      scan.canvas.area == area and scan.canvas.pixels == picture.pixels[..row * area.right]
    }

    invariant if row > 0 {
      page.picture.area == area and every x: Int, y: Int {
        if y < row { page.picture.at(x, y) == picture.at(x, y) }
      }
    }

    page.add_row(area, row, picture.row(row))
    scan.add_row(area, row, picture.row(row))
  }

  raw = scan.finish()

  // Both readers now hold the picture itself.
  prove raw.picture == picture and raw.paper == page.tints.paper()
  prove page.picture.area == area
    and every x: Int, y: Int { page.picture.at(x, y) == picture.at(x, y) }

  compare.compare(page.finish(settings), raw, boxes, settings)
}
