// Chooses how a scan lies on its page, so that nothing that's written in the boxes has a say.
import ./align
import ./difference { Tolerance }
import ./frames { Frame }
import ./overlay { Overlay }
import ./picture
import ./plane { Rect }
import ./prepare { Page, RawScan, Scan }
import ./sparse { SparsePlane }
import ./view { View }
import ./warp { Affine }

// Lays the scan over its page, which shows where its boxes really are. If the paper outside them
// isn't what it was taken to be, the `original` is whitened and aligned again.
pub fn settle(
  page: Page,
  take scan: Scan,
  take original: RawScan?,
  boxes: [Rect],
  tolerance: Tolerance,
) -> (Scan, View)? {
  // It gives up exactly when the scan can't be aligned, the first time or the second.
  claim if lay_over(page, scan, boxes, tolerance) is some(view) {
    last = rewhitened(original, page, places_in(scan, view, boxes, tolerance)) else scan
    identical(result?.1, lay_over(page, last, boxes, tolerance))
      and (result is none or identical(result?.0, some(last)))
  } else {
    result is none
  }

  view = try lay_over(page, scan, boxes, tolerance)
  again =
    rewhitened(original, page, places_in(scan, view, boxes, tolerance)) else return (scan, view)
  better = try lay_over(page, again, boxes, tolerance)
  (again, better)
}

// Returns where handwriting may be in the scan as it was read, before it was shrunk.
fn places_in(scan: Scan, view: View, boxes: [Rect], tolerance: Tolerance) -> List<Rect> {
  enlarge = Affine.scaling(F64(scan.factor))
  boxes.map(box => enlarge.bounds(view.source_of(box.grown(tolerance))))
}

// Returns none if the paper outside the `places` was judged rightly.
fn rewhitened(take original: RawScan?, page: Page, places: [Rect]) -> Scan? {
  claim if original is some(first) {
    tint = picture.paper_outside(first.picture, places)
    identical(result, if tint == first.paper { none } else { Scan.of(first.picture, page, tint) })
  }

  raw = try take original
  paper = picture.paper_outside(raw.picture, places)
  if paper == raw.paper { return none }
  Scan.of(take raw.picture, page, paper) else panic("its resolution hasn't changed")
}

// Aligns the scan without looking in or beside its boxes. That leaves the print there out of place
// only if it was altered, or if too little is printed around it, and only then is it followed.
fn lay_over(page: Page, scan: Scan, boxes: [Rect], tolerance: Tolerance) -> View? {
  claim identical(result, align.align(page, scan, boxes, :ignored))
    or identical(result, align.align(page, scan, boxes, :followed))

  // The boxes are followed only if the page isn't found without them, or doesn't fit them.
  claim if align.align(page, scan, boxes, :ignored) is some(first) {
    if fits_boxes(page, scan, first, boxes, tolerance) { identical(result, some(first)) }
  }

  // Nor are they followed if that takes a frame farther than a wave could.
  claim identical(result, align.align(page, scan, boxes, :ignored))
    or (result is some(view) and every frame in align.frames_of(page, boxes) {
      frame.could_have_wobbled(view, align.align(page, scan, boxes, :ignored), tolerance)
    })

  by_the_rest = align.align(page, scan, boxes, :ignored)
  if by_the_rest is some(view) and fits_boxes(page, scan, view, boxes, tolerance) {
    return by_the_rest
  }

  // If all the print but the frames is exactly in place, they didn't wobble, and were changed.
  all_frames = align.frames_of(page, boxes)
  if by_the_rest is not none
      and not is_in_place(page.picture, scan, boxes)
      and is_in_place(page.picture, scan, boxes.list() + all_frames.map(frame => frame.area())) {
    return by_the_rest
  }

  followed = align.align(page, scan, boxes, :followed) else return by_the_rest
  is_wobble = all_frames.all(frame => frame.could_have_wobbled(followed, by_the_rest, tolerance))
  if is_wobble { followed } else { by_the_rest }
}

// Whether a view has the print in the boxes, and beside them, in place.
fn fits_boxes(page: Page, scan: Scan, view: View, boxes: [Rect], tolerance: Tolerance) -> Bool {
  laid = Overlay { page: page.picture, scan, view }
  boxes.all(box => holds_print(laid, box, tolerance))
    and align.frames_of(page, boxes).all(frame => holds_frame(laid, frame, boxes, tolerance))
}

// Whether the scan has all that was printed in the box, well within the tolerance. It looks only
// for missing ink, so that handwriting doesn't count against it.
fn holds_print(laid: Overlay, box: Rect, tolerance: Tolerance) -> Bool {
  laid.differences_in(box, tolerance / 2).runs.all(run => not run.pixels.has(difference.removed))
}

// Whether nothing differs around a box, well within the tolerance.
fn holds_frame(laid: Overlay, frame: Frame, boxes: [Rect], tolerance: Tolerance) -> Bool {
  (printed, seen) = laid.unsigned_around(frame.area(), boxes, tolerance)
  found = difference.find(printed, seen, frame.area(), tolerance / 2)
  found.runs.all(run => run.pixels.is_empty())
}

// Whether all the print outside the boxes is exactly where it was, so that nothing has wobbled.
pub fn is_in_place(page: SparsePlane, scan: Scan, boxes: [Rect]) -> Bool {
  claim result == has_all_print(page, scan, boxes)

  if page.area != scan.area or page.area != scan.source.area { return false }
  for row, run in page.runs {
    invariant every x: Int, v: Int {
      if v < page.area.top + row { has_print_at(page, scan, boxes, x, v) }
    }

    y = page.area.top + row
    scanned = scan.source.row(y)[run.left - page.area.left..]
    for i, ink in run.pixels {
      invariant every x: Int {
        if x < run.left + i { has_print_at(page, scan, boxes, x, y) }
      }

      if scanned[i] < ink and not boxes.any(box => box.has(run.left + i, y)) {
        prove not has_print_at(page, scan, boxes, run.left + i, y)
        return false
      }
    }
  }

  true
}

// Whether the scan is at least as dark as the page, everywhere outside the boxes.
pub spec fn has_all_print(page: SparsePlane, scan: Scan, boxes: [Rect]) -> Bool {
  page.area == scan.area
    and page.area == scan.source.area
    and every x: Int, y: Int { has_print_at(page, scan, boxes, x, y) }
}

spec fn has_print_at(page: SparsePlane, scan: Scan, boxes: [Rect], x: Int, y: Int) -> Bool {
  scan.source.at(x, y) >= page.at(x, y) or boxes.any(box => box.has(x, y))
}
