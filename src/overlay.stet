// Finds the pixels in which a scan differs from its page, once it's aligned, a band at a time.
part overlay_rules, proofs/overlay

import parallel
import ./difference { Tolerance }
import ./plane { Plane, Rect }
import ./prepare { Scan }
import ./sparse { Run, SparsePlane }
import ./view { View }

// A scan that's laid over its page. It's never redrawn whole, but only where it's looked at.
pub data Overlay { page: read SparsePlane, scan: read Scan, view: read View }

// Returns the same area of both pictures, which covers `part` and what's needed to judge it.
fn Overlay.around(self, part: Rect, tolerance: Tolerance) -> (Plane, Plane) {
  claim every whole: Whole {
    if @shows(whole) {
      result.0.is_crop_of(whole.page) and result.1.is_crop_of(whole.scan)
    }
  }

  seen = @view.cover(@scan.source, part.grown(difference.reach(tolerance)))
  (@page.crop(seen.area), seen)
}

// The same, with the scan's boxes as they were approved.
pub fn Overlay.unsigned_around(
  self,
  part: Rect,
  boxes: [Rect],
  tolerance: Tolerance,
) -> (Plane, Plane) {
  (printed, seen) = @around(part, tolerance)
  restored = unsigned(printed, seen, boxes)
  (printed, restored)
}

pub fn Overlay.differences_in(self, box: Rect, tolerance: Tolerance) -> SparsePlane {
  claim result.area == box
  claim every whole: Whole {
    if @shows(whole) { is_judged(result, whole.page, whole.scan, tolerance) }
  }

  (printed, seen) = @around(box, tolerance)
  judge_crops(printed, seen, box, tolerance)
}

fn judge_crops(printed: Plane, seen: Plane, part: Rect, tolerance: Tolerance) -> SparsePlane {
  claim result.area == part and result.is_tidy()
  claim every page: Plane, scan: Plane {
    if printed.is_crop_of(page) and seen.is_crop_of(scan) {
      is_judged(result, page, scan, tolerance)
    }
  } by {
    crops_are_judged_alike(page, scan, printed, seen, part, tolerance)
  }

  difference.find(printed, seen, part, tolerance)
}

// The rows that are judged at a time, which stay in a core's cache from drawing to judging.
const band_height = 96

// Returns the differences that the scan would have if its boxes were as they were approved.
fn Overlay.unsigned_differences(self, boxes: [Rect], tolerance: Tolerance) -> SparsePlane {
  claim result.area == @view.area
  claim every whole: Whole {
    if @shows(whole) and whole.has_boxes(boxes) {
      is_judged(result, whole.page, whole.unsigned, tolerance)
    }
  }

  (area, scanned_ink) = (@view.area, @view.places_of(@scan.inked))
  bands = parallel.filled_by(area.height().ceil_div(band_height), i => {
    @judge_band(band_of(area, i), scanned_ink, boxes, tolerance)
  })

  proof bands_are_stacked(bands, area.height())
  found = SparsePlane { area, runs: bands.flatten() }
  prove every whole: Whole, x: Int, y: Int {
    if @shows(whole) and whole.has_boxes(boxes) and area.has(x, y) {
      found.at(x, y) == difference.kind_at(whole.page, whole.unsigned, x, y, tolerance)
    }
  } by {
    i = (y - area.top) / band_height
    prove whole.scan.is_inked_only_in(scanned_ink, difference.least_ink)
    prove is_band_judged(bands[i], band_of(area, i), whole, tolerance)
    prove found.runs[y - area.top] == bands[i][y - band_of(area, i).top]
  }

  found
}

fn band_of(area: Rect, index: Int) -> Rect {
  top = area.top + index * band_height
  Rect { ..area, top, bottom: min(top + band_height, area.bottom) }
}

fn Overlay.judge_band(
  self,
  band: Rect,
  scanned_ink: [Rect],
  boxes: [Rect],
  tolerance: Tolerance,
) -> List<Run> {
  claim result.size == band.bottom - band.top
  claim every whole: Whole {
    if @shows(whole)
        and whole.has_boxes(boxes)
        and whole.scan.is_inked_only_in(scanned_ink, difference.least_ink) {
      is_band_judged(result, band, whole, tolerance)
    }
  }

  // Nothing can differ where neither picture has ink.
  prove every whole: Whole, x: Int, y: Int {
    if whole.page.at(x, y) == 0 and whole.unsigned.at(x, y) < difference.least_ink {
      difference.kind_at(whole.page, whole.unsigned, x, y, tolerance) == 0
    }
  } by {
    difference.same_or_pale_pixels_agree(whole.page, whole.unsigned, x, y, tolerance)
  }

  columns = inked_part(band, @page, scanned_ink) else return SparsePlane.blank(band).runs
  part = Rect { ..band, left: columns.left, right: columns.right }
  (printed, seen) = @around(part, tolerance)
  restored = unsigned(printed, seen, boxes)
  prove every whole: Whole {
    if @shows(whole) and whole.has_boxes(boxes) { restored.is_crop_of(whole.unsigned) }
  }

  found = judge_crops(printed, restored, part, tolerance)
  prove every x: Int, y: Int {
    if band.has(x, y) { found.runs[y - band.top].at(x) == found.at(x, y) }
  }

  found.runs
}

fn inked_part(band: Rect, page: SparsePlane, scanned_ink: [Rect]) -> Rect? {
  claim every x: Int, y: Int {
    if band.has(x, y) and (page.at(x, y) != 0 or scanned_ink.any(place => place.has(x, y))) {
      result is some(part) and part.has(x, y)
    }
  }

  var inked = page.bounds_in(band.top, band.bottom)
  for place in scanned_ink {
    if place.overlap(band) is some(both) { inked = both.joined(inked) }
  }

  inked
}

// The differences that count against the page, and all those inside each of its boxes.
pub data Differences { counted: SparsePlane, insides: List<SparsePlane> }

pub fn Overlay.differences(self, boxes: [Rect], tolerance: Tolerance) -> Differences {
  // Each pixel is judged as it would be in the whole pictures, though most are skipped.
  claim result.counted.area == @view.area
  claim every whole: Whole, x: Int, y: Int {
    if @shows(whole) and whole.has_boxes(boxes) and @view.area.has(x, y) {
      result.counted.at(x, y) == whole.kind_at(x, y, boxes.any(box => box.has(x, y)), tolerance)
    }
  } by {
    difference.same_or_pale_pixels_agree(whole.page, whole.unsigned, x, y, tolerance)
  }

  claim result.insides.size == boxes.size
  claim every i, inside in result.insides {
    inside.area == boxes[i] and every whole: Whole {
      if @shows(whole) { is_judged(inside, whole.page, whole.scan, tolerance) }
    }
  }

  var counted = @unsigned_differences(boxes, tolerance)
  insides = boxes.map(box => @differences_in(box, tolerance))

  // Ink may be added to a box, but what's removed from it is still a change.
  copy_removals(insides, edit counted)
  Differences { counted, insides }
}

// Returns the scan with its boxes as they were approved. The rest of the page is judged from this,
// because a signature's thickened ink would reach over its box's edge, and could stand in for a
// stroke that was erased there.
fn unsigned(page: Plane, take scan: Plane, boxes: [Rect]) -> Plane {
  require page.area == scan.area

  // Nothing that's in a box on the scan gets through, and nothing outside the boxes is hidden.
  claim result.area == scan.area
  claim every x: Int, y: Int {
    result.at(x, y) == if boxes.any(box => box.has(x, y)) { page.at(x, y) } else { scan.at(x, y) }
  }

  var restored = scan
  for box in boxes {
    if box.overlap(page.area) is some(both) { restored.paste(page.crop(both)) }
  }

  restored
}

fn copy_removals(insides: [SparsePlane], edit to: SparsePlane) {
  claim to.area == old to.area
  claim every x: Int, y: Int {
    to.at(x, y)
      == if insides.any(inside => inside.at(x, y) == difference.removed) {
        difference.removed
      } else {
        (old to).at(x, y)
      }
  }

  for inside in insides { to.copy_shade(inside, difference.removed) }
}
