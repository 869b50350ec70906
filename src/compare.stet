// Compares one scan with its approved page.
part compare_rules

import ./align
import ./allowance { Allowance }
import ./coverage { Coverage }
import ./crop
import ./difference
import ./holes
import ./limits { Settings, limits_for }
import ./marks { Mark }
import ./overlay { Overlay, Whole }
import ./picture
import ./placing { has_all_print, is_in_place, settle }
import ./plane { Rect }
import ./prepare { Page, RawScan, Scan }
import ./view { View }
import ./warp { Affine }

pub data Comparison {
  changes: List<Mark>,
  holes: List<Mark> = [],
  speck_count: Size,
  box_ink: List<Int>,                  // the pixels of new ink in each signature box
  crops: Map<Rect, List<u8>> = Map(),  // a PNG file for the area of each change and box
  is_cut_short: Bool = false,
  cut_boxes: List<Rect> = [],  // if so, the boxes that aren't wholly in the scan
}

// Returns none if the scan can't be aligned with the page.
pub fn compare(page: Page, take raw: RawScan, boxes: [Rect], settings: Settings) -> Comparison? {
  // Identical pages give exactly zero differences.
  claim if is_same_once_whitened(page, raw) { result is some(found) and found.is_clean() }

  // No scan is judged in any other way.
  claim if Scan.of(raw.picture, page, raw.paper) is some(ready) {
    identical(
      result,
      compare_whitened(
        page,
        ready,
        if boxes.is_empty() { none } else { some(raw) },
        boxes,
        settings,
      ),
    )
  } else {
    result is none
  }

  // Only a scan that has boxes may have to be whitened again.
  original = if boxes.is_empty() { none } else { some(raw) }
  scan = try Scan.of(take raw.picture, page, raw.paper)
  compare_whitened(page, scan, original, boxes, settings)
}

fn compare_whitened(
  page: Page,
  take scan: Scan,
  take original: RawScan?,
  boxes: [Rect],
  settings: Settings,
) -> Comparison? {
  // Identical pages give exactly zero differences.
  claim if are_identical(page, scan) { result is some(found) and found.is_clean() }

  // Any others are compared only if they can be aligned.
  claim if not are_identical(page, scan) {
    (result is none)
      == (settle(page, scan, original, boxes, limits_for(page.picture.area, settings).tolerance)
        is none)
  }

  // Their changes are reported, and a box excuses nothing that's beyond the tolerance from it. If
  // the print is in place, it excuses nothing outside it at all.
  claim if not are_identical(page, scan) {
    limits = limits_for(page.picture.area, settings)
    if settle(page, scan, original, boxes, limits.tolerance) is some((settled, view)) {
      differences =
        Overlay { page: page.picture, scan: settled, view }.differences(boxes, limits.tolerance)
      rim = if has_all_print(page.picture, scan, boxes) { 0 } else { limits.tolerance }
      allowed = Allowance { boxes, limits, rim }
      result is some(found)
        and allowed.takes_in_changes(found.changes + found.holes, differences.counted)
        and holes.may_pass_over(found.holes, page.picture, differences.counted, limits)
        and allowed.reports_box_ink(found.box_ink, differences.insides)
    }
  }

  // What the scan lacks is judged by the same alignment.
  claim if not are_identical(page, scan) {
    tolerance = limits_for(page.picture.area, settings).tolerance
    if settle(page, scan, original, boxes, tolerance) is some((settled, view)) {
      result is some(found) and reports_cut(found, coverage_of(settled, view), page, boxes)
    }
  }

  // These need no search, which may find nothing to hold on to in a pattern or a faint page.
  if scan.factor == 1 and page.picture.has_same_pixels(scan.source) {
    return Comparison { changes: [], speck_count: 0, box_ink: List.filled(boxes.size, 0) }
  }

  limits = limits_for(page.picture.area, settings)
  rim = if boxes.is_empty() or is_in_place(page.picture, scan, boxes) {
    0
  } else {
    limits.tolerance
  }

  (settled, view) = try settle(page, scan, original, boxes, limits.tolerance)
  laid = Overlay { page: page.picture, scan: settled, view }
  found = compare_overlay(laid, Allowance { boxes, limits, rim }, settings.draws_crops)

  found.with_cut(coverage_of(settled, view), page, boxes)
}

fn compare_overlay(laid: Overlay, allowed: Allowance, draws_crops: Bool = false) -> Comparison {
  spec all = laid.differences(allowed.boxes, allowed.limits.tolerance)

  // Each change is either listed, or counted as a hole.
  claim allowed.takes_in_changes(result.changes + result.holes, all.counted)
  claim holes.may_pass_over(result.holes, laid.page, all.counted, allowed.limits)
  claim allowed.reports_box_ink(result.box_ink, all.insides)

  // Each mark is listed or counted.
  claim result.changes.size + result.holes.size + result.speck_count
    == marks.group(all.counted, allowed.limits.cell_side).size

  // Even without the shortcut, a scan that's redrawn just as its page is gives no differences.
  claim every whole: Whole {
    if laid.shows(whole) and whole.scan == whole.page and whole.unsigned == whole.page {
      result.is_clean()
    }
  }

  tolerance = allowed.limits.tolerance
  differences = laid.differences(allowed.boxes, tolerance)
  prove every whole: Whole {
    if laid.shows(whole) and whole.scan == whole.page and whole.unsigned == whole.page {
      differences.counted.is_all_zero()
        and every inside in differences.insides { inside.is_all_zero() }
    }
  } by {
    prove every x: Int, y: Int {
      difference.kind_at(whole.page, whole.page, x, y, tolerance) == 0
    } by {
      difference.same_or_pale_pixels_agree(whole.page, whole.page, x, y, tolerance)
    }
  }

  (candidates, speck_count) = allowed.changes_in(differences.counted)
  (changes, punched) = holes.set_aside(candidates, laid, differences.counted, allowed)
  box_ink = allowed.box_ink(differences.insides)
  var found = Comparison { changes, holes: punched, speck_count, box_ink }
  if draws_crops {
    places = changes.map(mark => mark.area) + allowed.boxes.list()
    found.crops = crop.draw_all(places, laid, differences, 4 * allowed.limits.cell_side)
  }

  found
}

fn Comparison.with_cut(take self, covered: Coverage, page: Page, boxes: [Rect]) -> Comparison {
  claim reports_cut(result, covered, page, boxes)
  claim result.changes == old @changes and result.box_ink == old @box_ink

  area = page.picture.area
  is_cut_short = covered.cuts_short(area, align.is_featureless(page.fine.picture))
  cut_boxes = boxes.filter(box => is_cut_short and not covered.shows(box))
  Comparison { ..self, is_cut_short, cut_boxes }
}

fn coverage_of(scan: Scan, view: View) -> Coverage {
  Coverage { map: Affine.scaling(F64(scan.factor)).after(view.map), scan: scan.area }
}
