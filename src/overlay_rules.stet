// The terms in which the claims on an overlay are stated.
part of overlay

// The whole pictures, which the program never draws: the page, the scan as it's laid over it, and
// that scan with its boxes as they were approved.
pub data Whole { page: Plane, scan: Plane, unsigned: Plane }

// Whether each part of the scan is drawn as in the whole, and its ink is where `places_of` says.
// The claims start from this. That there always is such a whole is only tested.
pub spec fn Overlay.shows(self, whole: Whole) -> Bool {
  (every x: Int, y: Int { whole.page.at(x, y) == @page.at(x, y) })
    and (every part: Rect {
      if @view.cover(@scan.source, part) returns drawn { drawn.is_crop_of(whole.scan) }
    })
    and if @view.places_of(@scan.inked) returns places {
      whole.scan.is_inked_only_in(places, difference.least_ink)
    }
}

spec fn Whole.has_boxes(self, boxes: [Rect]) -> Bool {
  every x: Int, y: Int {
    @unsigned.at(x, y)
      == if boxes.any(box => box.has(x, y)) { @page.at(x, y) } else { @scan.at(x, y) }
  }
}

// In a box only removals count. Outside the boxes, nothing depends on what the scan has in them.
spec fn Whole.kind_at(self, x: Int, y: Int, is_boxed: Bool, tolerance: Tolerance) -> u8 {
  if not is_boxed { return difference.kind_at(@page, @unsigned, x, y, tolerance) }
  kind = difference.kind_at(@page, @scan, x, y, tolerance)
  if kind == difference.removed { kind } else { 0 }
}

spec fn is_judged(found: SparsePlane, page: Plane, scan: Plane, tolerance: Tolerance) -> Bool {
  every x: Int, y: Int {
    if found.area.has(x, y) {
      found.at(x, y) == difference.kind_at(page, scan, x, y, tolerance)
    }
  }
}
