// Compares one scan with its approved page.
part compare_rules

import parallel
import ./align
import ./coverage { Coverage }
import ./crop
import ./difference
import ./holes
import ./limits { Limits, Settings, limits_for }
import ./marks { Mark }
import ./overlay { Differences, Overlay, Whole }
import ./picture
import ./placing { has_all_print, is_in_place, settle }
import ./plane { Rect }
import ./prepare { Page, RawScan, Scan }
import ./sparse { SparsePlane }
import ./view { View }
import ./warp { Affine }

pub data Comparison {
  changes: List<Mark>,
  holes: List<Mark> = [],
  speck_count: Size,
  box_ink: List<Int>,                  // the pixels of new ink in each signature box
  crops: Map<Rect, List<u8>> = Map(),  // a PNG file for the area of each change and box
  is_cut_short: Bool = false,
  cut_boxes: List<Rect> = [],  // if so, the boxes that aren't wholly in the scan
}

// Returns none if the scan can't be aligned with the page.
pub fn compare(page: Page, take raw: RawScan, boxes: [Rect], settings: Settings) -> Comparison? {
  // Identical pages give exactly zero differences.
  claim if is_same_once_whitened(page, raw) { result is some(found) and found.is_clean() }

  // No scan is judged in any other way.
  claim if Scan.of(raw.picture, page, raw.paper) is some(ready) {
    identical(
      result,
      compare_whitened(
        page,
        ready,
        if boxes.is_empty() { none } else { some(raw) },
        boxes,
        settings,
      ),
    )
  } else {
    result is none
  }

  // Only a scan that has boxes may have to be whitened again.
  original = if boxes.is_empty() { none } else { some(raw) }
  scan = try Scan.of(take raw.picture, page, raw.paper)
  compare_whitened(page, scan, original, boxes, settings)
}

fn compare_whitened(
  page: Page,
  take scan: Scan,
  take original: RawScan?,
  boxes: [Rect],
  settings: Settings,
) -> Comparison? {
  // Identical pages give exactly zero differences.
  claim if are_identical(page, scan) { result is some(found) and found.is_clean() }

  // Any others are compared only if they can be aligned.
  claim if not are_identical(page, scan) {
    (result is none)
      == (settle(page, scan, original, boxes, limits_for(page.picture.area, settings).tolerance)
        is none)
  }

  // Their changes are reported, and a box excuses nothing that's beyond the tolerance from it. If
  // the print is in place, it excuses nothing outside it at all.
  claim if not are_identical(page, scan) {
    allowed = limits_for(page.picture.area, settings)
    if settle(page, scan, original, boxes, allowed.tolerance) is some((settled, view)) {
      differences =
        Overlay { page: page.picture, scan: settled, view }.differences(boxes, allowed.tolerance)
      rim = if has_all_print(page.picture, scan, boxes) { 0 } else { allowed.tolerance }
      result is some(found)
        and reports_changes(found, differences.counted, boxes, allowed, rim)
        and may_pass_over(found.holes, page.picture, differences.counted, allowed)
        and reports_box_ink(found.box_ink, differences.insides, boxes, allowed, rim)
    }
  }

  // What the scan lacks is judged by the same alignment.
  claim if not are_identical(page, scan) {
    tolerance = limits_for(page.picture.area, settings).tolerance
    if settle(page, scan, original, boxes, tolerance) is some((settled, view)) {
      result is some(found) and reports_cut(found, coverage_of(settled, view), page, boxes)
    }
  }

  // These need no search, which may find nothing to hold on to in a pattern or a faint page.
  if scan.factor == 1 and page.picture.has_same_pixels(scan.source) {
    return Comparison { changes: [], speck_count: 0, box_ink: List.filled(boxes.size, 0) }
  }

  limits = limits_for(page.picture.area, settings)
  spill = if boxes.is_empty() or is_in_place(page.picture, scan, boxes) {
    0
  } else {
    limits.tolerance
  }

  (settled, view) = try settle(page, scan, original, boxes, limits.tolerance)
  laid = Overlay { page: page.picture, scan: settled, view }
  found = compare_overlay(laid, boxes, limits, spill, settings.draws_crops)

  found.with_cut(coverage_of(settled, view), page, boxes)
}

fn Comparison.with_cut(take self, covered: Coverage, page: Page, boxes: [Rect]) -> Comparison {
  claim reports_cut(result, covered, page, boxes)
  claim result.changes == old @changes and result.box_ink == old @box_ink

  area = page.picture.area
  is_cut_short = covered.cuts_short(area, align.is_featureless(page.fine.picture))
  cut_boxes = boxes.filter(box => is_cut_short and not covered.shows(box))
  Comparison { ..self, is_cut_short, cut_boxes }
}

fn coverage_of(scan: Scan, view: View) -> Coverage {
  Coverage { map: Affine.scaling(F64(scan.factor)).after(view.map), scan: scan.area }
}

// Handwriting may have wobbled out of its box by up to `spill` pixels.
fn compare_overlay(
  laid: Overlay,
  boxes: [Rect],
  limits: Limits,
  spill: Size = 0,
  draws_crops: Bool = false,
) -> Comparison {
  claim may_pass_over(
    result.holes,
    laid.page,
    laid.differences(boxes, limits.tolerance).counted,
    limits,
  )
  claim reports_changes(
    result,
    laid.differences(boxes, limits.tolerance).counted,
    boxes,
    limits,
    spill,
  )
  claim reports_box_ink(
    result.box_ink,
    laid.differences(boxes, limits.tolerance).insides,
    boxes,
    limits,
    spill,
  )

  // Each mark is listed or counted.
  claim result.changes.size + result.holes.size + result.speck_count
    == marks.group(laid.differences(boxes, limits.tolerance).counted, limits.cell_side).size

  // Even without the shortcut, a scan that's redrawn just as its page is gives no differences.
  claim every whole: Whole {
    if laid.shows(whole) and whole.scan == whole.page and whole.unsigned == whole.page {
      result.is_clean()
    }
  }

  Differences { counted: differences, insides } = laid.differences(boxes, limits.tolerance)
  prove every whole: Whole {
    if laid.shows(whole) and whole.scan == whole.page and whole.unsigned == whole.page {
      differences.is_all_zero() and every inside in insides { inside.is_all_zero() }
    }
  } by {
    prove every x: Int, y: Int {
      difference.kind_at(whole.page, whole.page, x, y, limits.tolerance) == 0
    } by {
      difference.same_or_pale_pixels_agree(whole.page, whole.page, x, y, limits.tolerance)
    }
  }

  (candidates, speck_count) = changes_in(differences, boxes, limits, spill)
  (changes, punched) = set_holes_aside(laid, candidates, differences, boxes, limits, spill)
  box_ink = insides.map(inside => new_ink_in(inside, apart_from(inside.area, boxes), limits, spill))
  var found = Comparison { changes, holes: punched, speck_count, box_ink }
  if draws_crops {
    places = changes.map(mark => mark.area) + boxes.list()
    found.crops = Map.of_pairs(
      parallel.map(
        places,
        place => (place, draw(laid, place, differences, insides, 4 * limits.cell_side)),
      )
    )
  }

  found
}

// Returns the marks that are changes or holes, and how many others there are.
fn changes_in(
  differences: SparsePlane,
  boxes: [Rect],
  limits: Limits,
  spill: Size,
) -> (List<Mark>, Size) {
  claim takes_in_changes(result.0, differences, boxes, limits, spill)
  claim every change in result.0 { change.added + change.removed > limits.speck_size }
  claim result.0.size + result.1 == marks.group(differences, limits.cell_side).size

  all = marks.group(differences, limits.cell_side)
  changes = all.filter(
    mark => mark.pixel_count() > limits.speck_size
      and not is_spilled(mark, differences, boxes, spill)
  )

  (changes, all.size - changes.size)
}

// Returns the changes that are left, and the holes.
fn set_holes_aside(
  laid: Overlay,
  candidates: [Mark],
  differences: SparsePlane,
  boxes: [Rect],
  limits: Limits,
  spill: Size,
) -> (List<Mark>, List<Mark>) {
  claim may_pass_over(result.1, laid.page, differences, limits)
  claim result.0.size + result.1.size == candidates.size
  claim every mark in candidates { result.0.has(mark) or result.1.has(mark) }
  claim if not limits.ignores_holes { result.0 == candidates }

  var changes = List<Mark>(), punched = List<Mark>()
  for mark in candidates {
    if limits.ignores_holes
        and holes.is_hole(mark, laid.page, differences, limits.tolerance)
        and not has_mark_beside_hole(laid, mark, differences, boxes, limits, spill) {
      punched.push(mark)
    } else {
      changes.push(mark)
    }
  }

  (changes, punched)
}

// A comma that's close to a hole makes one change with it, which may still have a hole's measures.
fn has_mark_beside_hole(
  laid: Overlay,
  change: Mark,
  differences: SparsePlane,
  boxes: [Rect],
  limits: Limits,
  spill: Size,
) -> Bool {
  (_, seen) = laid.unsigned_around(change.area, boxes, limits.tolerance)
  pieces = holes.pieces_in(seen.crop(change.area), differences).filter(
    piece => piece.added > limits.speck_size and not is_spilled(piece, differences, boxes, spill)
  )

  pieces.size > 1 and pieces.any(piece => holes.measures_like_hole(piece, laid.page.area))
}

fn apart_from(box: Rect, boxes: [Rect]) -> List<Rect> {
  // A box isn't apart from itself, or its own rim would excuse its signature.
  claim every other in result {
    every x: Int, y: Int { not (box.has(x, y) and other.has(x, y)) }
  }

  boxes.filter(other => other.overlap(box) is none)
}

// Leaves out handwriting that may have wobbled in from the `others`.
fn new_ink_in(inside: SparsePlane, others: [Rect], limits: Limits, spill: Size) -> Int {
  claim is_new_ink(result, inside, others, limits, spill)

  box_marks = marks.group(inside, limits.cell_side)
  box_marks.sum(mark => {
    is_own = mark.added > limits.speck_size and not is_spilled(mark, inside, others, spill)
    if is_own { mark.added } else { 0 }
  })
}

// In a crop, each box shows the differences that are `inside` it.
fn draw(
  laid: Overlay,
  place: Rect,
  differences: SparsePlane,
  insides: [SparsePlane],
  margin: Size,
) -> List<u8> {
  shown = crop.surroundings(place, margin)
  var marked = differences.crop(shown)
  for inside in insides {
    if inside.area.overlap(shown) is some(both) { marked.paste(inside.crop(both)) }
  }

  crop.draw(laid.page.crop(shown), laid.view.cover(laid.scan.source, shown), marked, place, margin)
}

// Whether the mark is only new ink on the rims of boxes. What's written in the boxes has no say in
// this, or it could excuse a mark beside it.
fn is_spilled(mark: Mark, differences: SparsePlane, boxes: [Rect], spill: Size) -> Bool {
  claim result == (mark.removed == 0 and not is_beyond_rims(differences, mark.area, boxes, spill))

  if mark.removed > 0 { return false }
  for y in mark.area.top..mark.area.bottom {
    invariant not is_beyond_rims(differences, Rect { ..mark.area, bottom: y }, boxes, spill)

    for x in mark.area.left..mark.area.right {
      if differences.at(x, y) != 0 and not boxes.any(box => box.grown(spill).has(x, y)) {
        return false
      }
    }
  }

  true
}
