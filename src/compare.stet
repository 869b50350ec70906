// Compares one scan with its approved page.
part compare_rules, proofs/compare

import parallel
import ./align
import ./coverage { Coverage }
import ./crop
import ./difference { Tolerance }
import ./frames { Frame }
import ./holes
import ./marks { Mark }
import ./picture
import ./plane { Plane, Rect }
import ./prepare { Page, RawScan, Scan }
import ./sparse { Run, SparsePlane }
import ./view { View }
import ./warp { Affine }

// A setting that's left out is chosen by the page's size.
pub data Settings {
  tolerance: Tolerance? = none,
  speck_size: Size? = none,
  ignores_holes: Bool = false,
  draws_crops: Bool = false,
}

// The distances for one page, in its own pixels. A mark of at most `speck_size` pixels is dust.
pub data Limits {
  tolerance: Tolerance,
  speck_size: Size,
  cell_side: Int,
  ignores_holes: Bool = false,
}

// A picture's size can't tell its resolution, so any page that's wider than this is taken to be at
// 300 dpi. It's the width of letter paper at 200 dpi.
const small_page_width = 1700

pub fn limits_for(page: Rect, settings: Settings) -> Limits {
  // The user's settings are kept, and a page of any size gets the defaults in README.md.
  claim if settings.tolerance is some(pixels) { result.tolerance == pixels }
  claim if settings.speck_size is some(pixels) { result.speck_size == pixels }
  claim result.ignores_holes == settings.ignores_holes
  claim if page.short_side() > 1700 {
    result.tolerance == (settings.tolerance else 2)
      and result.speck_size == (settings.speck_size else 4)
      and result.cell_side >= 16
  } else {
    result.tolerance == (settings.tolerance else 1)
      and result.speck_size == (settings.speck_size else 1)
  }

  claim result.cell_side >= 8

  scale = if page.short_side() > small_page_width { 2 } else { 1 }
  tolerance = settings.tolerance else scale

  // More tolerance leaves wider gaps between the pieces of one altered letter.
  cell_side = 8 * max(scale, tolerance)
  speck_size = settings.speck_size else scale * scale
  Limits { tolerance, speck_size, cell_side, ignores_holes: settings.ignores_holes }
}

pub data Comparison {
  changes: List<Mark>,
  holes: List<Mark> = [],
  speck_count: Size,
  box_ink: List<Int>,                  // the pixels of new ink in each signature box
  crops: Map<Rect, List<u8>> = Map(),  // a PNG file for the area of each change and box
  is_cut_short: Bool = false,
  cut_boxes: List<Rect> = [],  // if so, the boxes that aren't wholly in the scan
}

// Returns none if the scan can't be aligned with the page.
pub fn compare(page: Page, take raw: RawScan, boxes: [Rect], settings: Settings) -> Comparison? {
  // Identical pages give exactly zero differences.
  claim if is_same_once_whitened(page, raw) { result is some(found) and found.is_clean() }

  // No scan is judged in any other way.
  claim if Scan.of(raw.picture, page, raw.paper) is some(ready) {
    identical(
      result,
      compare_whitened(
        page,
        ready,
        if boxes.is_empty() { none } else { some(raw) },
        boxes,
        settings,
      ),
    )
  } else {
    result is none
  }

  // Only a scan that has boxes may have to be whitened again.
  original = if boxes.is_empty() { none } else { some(raw) }
  scan = try Scan.of(take raw.picture, page, raw.paper)
  compare_whitened(page, scan, original, boxes, settings)
}

fn compare_whitened(
  page: Page,
  take scan: Scan,
  take original: RawScan?,
  boxes: [Rect],
  settings: Settings,
) -> Comparison? {
  // Identical pages give exactly zero differences.
  claim if are_identical(page, scan) { result is some(found) and found.is_clean() }

  // Any others are compared only if they can be aligned.
  claim if not are_identical(page, scan) {
    (result is none)
      == (settle(page, scan, original, boxes, limits_for(page.picture.area, settings).tolerance)
        is none)
  }

  // Their changes are reported, and a box excuses nothing that's beyond the tolerance from it. If
  // the print is in place, it excuses nothing outside it at all.
  claim if not are_identical(page, scan) {
    allowed = limits_for(page.picture.area, settings)
    if settle(page, scan, original, boxes, allowed.tolerance) is some((settled, view)) {
      differences =
        Overlay { page: page.picture, scan: settled, view }.differences(boxes, allowed.tolerance)
      rim = if has_all_print(page.picture, scan, boxes) { 0 } else { allowed.tolerance }
      result is some(found)
        and reports_changes(found, differences.counted, boxes, allowed, rim)
        and may_pass_over(found.holes, page.picture, differences.counted, allowed)
        and reports_box_ink(found.box_ink, differences.insides, boxes, allowed, rim)
    }
  }

  // What the scan lacks is judged by the same alignment.
  claim if not are_identical(page, scan) {
    tolerance = limits_for(page.picture.area, settings).tolerance
    if settle(page, scan, original, boxes, tolerance) is some((settled, view)) {
      result is some(found) and reports_cut(found, coverage_of(settled, view), page, boxes)
    }
  }

  // These need no search, which may find nothing to hold on to in a pattern or a faint page.
  if scan.factor == 1 and page.picture.has_same_pixels(scan.source) {
    return Comparison { changes: [], speck_count: 0, box_ink: List.filled(boxes.size, 0) }
  }

  limits = limits_for(page.picture.area, settings)
  spill = if boxes.is_empty() or is_in_place(page.picture, scan, boxes) {
    0
  } else {
    limits.tolerance
  }

  (settled, view) = try settle(page, scan, original, boxes, limits.tolerance)
  found = Overlay { page: page.picture, scan: settled, view }.compare(
    boxes, limits, spill, settings.draws_crops,
  )

  found.with_cut(coverage_of(settled, view), page, boxes)
}

fn Comparison.with_cut(take self, covered: Coverage, page: Page, boxes: [Rect]) -> Comparison {
  claim reports_cut(result, covered, page, boxes)
  claim result.changes == old @changes and result.box_ink == old @box_ink

  area = page.picture.area
  is_cut_short = covered.cuts_short(area, align.is_featureless(page.fine.picture))
  cut_boxes = boxes.filter(box => is_cut_short and not covered.shows(box))
  Comparison { ..self, is_cut_short, cut_boxes }
}

fn coverage_of(scan: Scan, view: View) -> Coverage {
  Coverage { map: Affine.scaling(F64(scan.factor)).after(view.map), scan: scan.area }
}

// Lays the scan over its page, which shows where its boxes really are. If the paper outside them
// isn't what it was taken to be, the `original` is whitened and aligned again.
fn settle(
  page: Page,
  take scan: Scan,
  take original: RawScan?,
  boxes: [Rect],
  tolerance: Tolerance,
) -> (Scan, View)? {
  // It gives up exactly when the scan can't be aligned, the first time or the second.
  claim if lay_over(page, scan, boxes, tolerance) is some(view) {
    last = rewhitened(original, page, places_in(scan, view, boxes, tolerance)) else scan
    identical(result?.1, lay_over(page, last, boxes, tolerance))
      and (result is none or identical(result?.0, some(last)))
  } else {
    result is none
  }

  view = try lay_over(page, scan, boxes, tolerance)
  again =
    rewhitened(original, page, places_in(scan, view, boxes, tolerance)) else return (scan, view)
  better = try lay_over(page, again, boxes, tolerance)
  (again, better)
}

// Returns where handwriting may be in the scan as it was read, before it was shrunk.
fn places_in(scan: Scan, view: View, boxes: [Rect], tolerance: Tolerance) -> List<Rect> {
  enlarge = Affine.scaling(F64(scan.factor))
  boxes.map(box => enlarge.bounds(view.source_of(box.grown(tolerance))))
}

// Returns none if the paper outside the `places` was judged rightly.
fn rewhitened(take original: RawScan?, page: Page, places: [Rect]) -> Scan? {
  claim if original is some(first) {
    tint = picture.paper_outside(first.picture, places)
    identical(result, if tint == first.paper { none } else { Scan.of(first.picture, page, tint) })
  }

  raw = try take original
  paper = picture.paper_outside(raw.picture, places)
  if paper == raw.paper { return none }
  Scan.of(take raw.picture, page, paper) else panic("its resolution hasn't changed")
}

// Whether all the print outside the boxes is exactly where it was, so that nothing has wobbled.
fn is_in_place(page: SparsePlane, scan: Scan, boxes: [Rect]) -> Bool {
  claim result == has_all_print(page, scan, boxes)

  if page.area != scan.area or page.area != scan.source.area { return false }
  for row, run in page.runs {
    invariant every x: Int, v: Int {
      if v < page.area.top + row { has_print_at(page, scan, boxes, x, v) }
    }

    y = page.area.top + row
    scanned = scan.source.row(y)[run.left - page.area.left..]
    for i, ink in run.pixels {
      invariant every x: Int {
        if x < run.left + i { has_print_at(page, scan, boxes, x, y) }
      }

      if scanned[i] < ink and not boxes.any(box => box.has(run.left + i, y)) {
        prove not has_print_at(page, scan, boxes, run.left + i, y)
        return false
      }
    }
  }

  true
}

// Aligns the scan without looking in or beside its boxes. That leaves the print there out of place
// only if it was altered, or if too little is printed around it, and only then is it followed.
fn lay_over(page: Page, scan: Scan, boxes: [Rect], tolerance: Tolerance) -> View? {
  claim identical(result, align.align(page, scan, boxes, :ignored))
    or identical(result, align.align(page, scan, boxes, :followed))

  // The boxes are followed only if the page isn't found without them, or doesn't fit them.
  claim if align.align(page, scan, boxes, :ignored) is some(first) {
    if fits_boxes(page, scan, first, boxes, tolerance) { identical(result, some(first)) }
  }

  // Nor are they followed if that takes a frame farther than a wave could.
  claim identical(result, align.align(page, scan, boxes, :ignored))
    or (result is some(view) and every frame in align.frames_of(page, boxes) {
      frame.could_have_wobbled(view, align.align(page, scan, boxes, :ignored), tolerance)
    })

  by_the_rest = align.align(page, scan, boxes, :ignored)
  if by_the_rest is some(view) and fits_boxes(page, scan, view, boxes, tolerance) {
    return by_the_rest
  }

  // If all the print but the frames is exactly in place, they didn't wobble, and were changed.
  all_frames = align.frames_of(page, boxes)
  if by_the_rest is not none
      and not is_in_place(page.picture, scan, boxes)
      and is_in_place(page.picture, scan, boxes.list() + all_frames.map(frame => frame.area())) {
    return by_the_rest
  }

  followed = align.align(page, scan, boxes, :followed) else return by_the_rest
  is_wobble = all_frames.all(frame => frame.could_have_wobbled(followed, by_the_rest, tolerance))
  if is_wobble { followed } else { by_the_rest }
}

// Whether a view has the print in the boxes, and beside them, in place.
fn fits_boxes(page: Page, scan: Scan, view: View, boxes: [Rect], tolerance: Tolerance) -> Bool {
  overlay = Overlay { page: page.picture, scan, view }
  boxes.all(box => overlay.holds_print(box, tolerance))
    and align.frames_of(page, boxes).all(frame => overlay.holds_frame(frame, boxes, tolerance))
}

// A scan that's laid over its page. It's never redrawn whole, but only where it's looked at.
data Overlay { page: read SparsePlane, scan: read Scan, view: read View }

// Returns the same area of both pictures, which covers `part` and what's needed to judge it.
fn Overlay.around(self, part: Rect, tolerance: Tolerance) -> (Plane, Plane) {
  claim every whole: Whole {
    if @shows(whole) {
      result.0.is_crop_of(whole.page) and result.1.is_crop_of(whole.scan)
    }
  }

  seen = @view.cover(@scan.source, part.grown(difference.reach(tolerance)))
  (@page.crop(seen.area), seen)
}

fn Overlay.differences_in(self, box: Rect, tolerance: Tolerance) -> SparsePlane {
  claim result.area == box
  claim every whole: Whole {
    if @shows(whole) { is_judged(result, whole.page, whole.scan, tolerance) }
  }

  (printed, seen) = @around(box, tolerance)
  judge_crops(printed, seen, box, tolerance)
}

fn judge_crops(printed: Plane, seen: Plane, part: Rect, tolerance: Tolerance) -> SparsePlane {
  claim result.area == part and result.is_tidy()
  claim every page: Plane, scan: Plane {
    if printed.is_crop_of(page) and seen.is_crop_of(scan) {
      is_judged(result, page, scan, tolerance)
    }
  } by {
    crops_are_judged_alike(page, scan, printed, seen, part, tolerance)
  }

  difference.find(printed, seen, part, tolerance)
}

// Whether the scan has all that was printed in the box, well within the tolerance. It looks only
// for missing ink, so that handwriting doesn't count against it.
fn Overlay.holds_print(self, box: Rect, tolerance: Tolerance) -> Bool {
  @differences_in(box, tolerance / 2).runs.all(run => not run.pixels.has(difference.removed))
}

// Whether nothing differs around a box, well within the tolerance.
fn Overlay.holds_frame(self, frame: Frame, boxes: [Rect], tolerance: Tolerance) -> Bool {
  (printed, seen) = @around(frame.area(), tolerance)
  found = difference.find(printed, unsigned(printed, seen, boxes), frame.area(), tolerance / 2)
  found.runs.all(run => run.pixels.is_empty())
}

// The rows that are judged at a time, which stay in a core's cache from drawing to judging.
const band_height = 96

// Returns the differences that the scan would have if its boxes were as they were approved.
fn Overlay.unsigned_differences(self, boxes: [Rect], tolerance: Tolerance) -> SparsePlane {
  claim result.area == @view.area
  claim every whole: Whole {
    if @shows(whole) and whole.has_boxes(boxes) {
      is_judged(result, whole.page, whole.unsigned, tolerance)
    }
  }

  (area, scanned_ink) = (@view.area, @view.places_of(@scan.inked))
  bands = parallel.filled_by(area.height().ceil_div(band_height), i => {
    @judge_band(band_of(area, i), scanned_ink, boxes, tolerance)
  })

  proof bands_are_stacked(bands, area.height())
  found = SparsePlane { area, runs: bands.flatten() }
  prove every whole: Whole, x: Int, y: Int {
    if @shows(whole) and whole.has_boxes(boxes) and area.has(x, y) {
      found.at(x, y) == difference.kind_at(whole.page, whole.unsigned, x, y, tolerance)
    }
  } by {
    i = (y - area.top) / band_height
    prove whole.scan.is_inked_only_in(scanned_ink, difference.least_ink)
    prove is_band_judged(bands[i], band_of(area, i), whole, tolerance)
    prove found.runs[y - area.top] == bands[i][y - band_of(area, i).top]
  }

  found
}

fn band_of(area: Rect, index: Int) -> Rect {
  top = area.top + index * band_height
  Rect { ..area, top, bottom: min(top + band_height, area.bottom) }
}

fn Overlay.judge_band(
  self,
  band: Rect,
  scanned_ink: [Rect],
  boxes: [Rect],
  tolerance: Tolerance,
) -> List<Run> {
  claim result.size == band.bottom - band.top
  claim every whole: Whole {
    if @shows(whole)
        and whole.has_boxes(boxes)
        and whole.scan.is_inked_only_in(scanned_ink, difference.least_ink) {
      is_band_judged(result, band, whole, tolerance)
    }
  }

  // Nothing can differ where neither picture has ink.
  prove every whole: Whole, x: Int, y: Int {
    if whole.page.at(x, y) == 0 and whole.unsigned.at(x, y) < difference.least_ink {
      difference.kind_at(whole.page, whole.unsigned, x, y, tolerance) == 0
    }
  } by {
    difference.same_or_pale_pixels_agree(whole.page, whole.unsigned, x, y, tolerance)
  }

  columns = inked_part(band, @page, scanned_ink) else return SparsePlane.blank(band).runs
  part = Rect { ..band, left: columns.left, right: columns.right }
  (printed, seen) = @around(part, tolerance)
  restored = unsigned(printed, seen, boxes)
  prove every whole: Whole {
    if @shows(whole) and whole.has_boxes(boxes) { restored.is_crop_of(whole.unsigned) }
  }

  found = judge_crops(printed, restored, part, tolerance)
  prove every x: Int, y: Int {
    if band.has(x, y) { found.runs[y - band.top].at(x) == found.at(x, y) }
  }

  found.runs
}

fn inked_part(band: Rect, page: SparsePlane, scanned_ink: [Rect]) -> Rect? {
  claim every x: Int, y: Int {
    if band.has(x, y) and (page.at(x, y) != 0 or scanned_ink.any(place => place.has(x, y))) {
      result is some(part) and part.has(x, y)
    }
  }

  var inked = page.bounds_in(band.top, band.bottom)
  for at, place in scanned_ink {
    invariant every x: Int, y: Int {
      if band.has(x, y) and (page.at(x, y) != 0 or scanned_ink[..at].any(done => done.has(x, y))) {
        inked is some(part) and part.has(x, y)
      }
    }

    if place.overlap(band) is some(both) { inked = both.joined(inked) }
  }

  inked
}

// The differences that count against the page, and all those inside each of its boxes.
data Differences { counted: SparsePlane, insides: List<SparsePlane> }

fn Overlay.differences(self, boxes: [Rect], tolerance: Tolerance) -> Differences {
  // Each pixel is judged as it would be in the whole pictures, though most are skipped.
  claim result.counted.area == @view.area
  claim every whole: Whole, x: Int, y: Int {
    if @shows(whole) and whole.has_boxes(boxes) and @view.area.has(x, y) {
      result.counted.at(x, y) == whole.kind_at(x, y, boxes.any(box => box.has(x, y)), tolerance)
    }
  } by {
    difference.same_or_pale_pixels_agree(whole.page, whole.unsigned, x, y, tolerance)
  }

  claim result.insides.size == boxes.size
  claim every i, inside in result.insides {
    inside.area == boxes[i] and every whole: Whole {
      if @shows(whole) { is_judged(inside, whole.page, whole.scan, tolerance) }
    }
  }

  var counted = @unsigned_differences(boxes, tolerance)
  insides = boxes.map(box => @differences_in(box, tolerance))

  // Ink may be added to a box, but what's removed from it is still a change.
  copy_removals(insides, edit counted)
  Differences { counted, insides }
}

// Handwriting may have wobbled out of its box by up to `spill` pixels.
fn Overlay.compare(
  self,
  boxes: [Rect],
  limits: Limits,
  spill: Size = 0,
  draws_crops: Bool = false,
) -> Comparison {
  claim may_pass_over(result.holes, @page, @differences(boxes, limits.tolerance).counted, limits)
  claim reports_changes(result, @differences(boxes, limits.tolerance).counted, boxes, limits, spill)
  claim reports_box_ink(
    result.box_ink,
    @differences(boxes, limits.tolerance).insides,
    boxes,
    limits,
    spill,
  )

  // Each mark is listed or counted.
  claim result.changes.size + result.holes.size + result.speck_count
    == marks.group(@differences(boxes, limits.tolerance).counted, limits.cell_side).size

  // Even without the shortcut, a scan that's redrawn just as its page is gives no differences.
  claim every whole: Whole {
    if @shows(whole) and whole.scan == whole.page and whole.unsigned == whole.page {
      result.is_clean()
    }
  }

  Differences { counted: differences, insides } = @differences(boxes, limits.tolerance)
  prove every whole: Whole {
    if @shows(whole) and whole.scan == whole.page and whole.unsigned == whole.page {
      differences.is_all_zero() and every inside in insides { inside.is_all_zero() }
    }
  } by {
    prove every x: Int, y: Int {
      difference.kind_at(whole.page, whole.page, x, y, limits.tolerance) == 0
    } by {
      difference.same_or_pale_pixels_agree(whole.page, whole.page, x, y, limits.tolerance)
    }
  }

  (candidates, speck_count) = changes_in(differences, boxes, limits, spill)
  (changes, punched) = @set_holes_aside(candidates, differences, boxes, limits, spill)
  box_ink = insides.map(inside => new_ink_in(inside, apart_from(inside.area, boxes), limits, spill))
  var found = Comparison { changes, holes: punched, speck_count, box_ink }
  if draws_crops {
    places = changes.map(mark => mark.area) + boxes.list()
    found.crops = Map.of_pairs(
      parallel.map(
        places,
        place => (place, @draw(place, differences, insides, 4 * limits.cell_side)),
      )
    )
  }

  found
}

// Returns the marks that are changes or holes, and how many others there are.
fn changes_in(
  differences: SparsePlane,
  boxes: [Rect],
  limits: Limits,
  spill: Size,
) -> (List<Mark>, Size) {
  claim takes_in_changes(result.0, differences, boxes, limits, spill)
  claim every change in result.0 { change.added + change.removed > limits.speck_size }
  claim result.0.size + result.1 == marks.group(differences, limits.cell_side).size

  all = marks.group(differences, limits.cell_side)
  changes = all.filter(
    mark => mark.pixel_count() > limits.speck_size
      and not is_spilled(mark, differences, boxes, spill)
  )

  (changes, all.size - changes.size)
}

// Returns the changes that are left, and the holes.
fn Overlay.set_holes_aside(
  self,
  candidates: [Mark],
  differences: SparsePlane,
  boxes: [Rect],
  limits: Limits,
  spill: Size,
) -> (List<Mark>, List<Mark>) {
  claim may_pass_over(result.1, @page, differences, limits)
  claim result.0.size + result.1.size == candidates.size
  claim every mark in candidates { result.0.has(mark) or result.1.has(mark) }
  claim if not limits.ignores_holes { result.0 == candidates }

  var changes = List<Mark>(), punched = List<Mark>()
  for mark in candidates {
    if limits.ignores_holes
        and holes.is_hole(mark, @page, differences, limits.tolerance)
        and not @has_mark_beside_hole(mark, differences, boxes, limits, spill) {
      punched.push(mark)
    } else {
      changes.push(mark)
    }
  }

  (changes, punched)
}

// A comma that's close to a hole makes one change with it, which may still have a hole's measures.
fn Overlay.has_mark_beside_hole(
  self,
  change: Mark,
  differences: SparsePlane,
  boxes: [Rect],
  limits: Limits,
  spill: Size,
) -> Bool {
  (printed, seen) = @around(change.area, limits.tolerance)
  pieces = holes.pieces_in(unsigned(printed, seen, boxes).crop(change.area), differences).filter(
    piece => piece.added > limits.speck_size and not is_spilled(piece, differences, boxes, spill)
  )

  pieces.size > 1 and pieces.any(piece => holes.measures_like_hole(piece, @page.area))
}

fn apart_from(box: Rect, boxes: [Rect]) -> List<Rect> {
  // A box isn't apart from itself, or its own rim would excuse its signature.
  claim every other in result {
    every x: Int, y: Int { not (box.has(x, y) and other.has(x, y)) }
  }

  boxes.filter(other => other.overlap(box) is none)
}

// Leaves out handwriting that may have wobbled in from the `others`.
fn new_ink_in(inside: SparsePlane, others: [Rect], limits: Limits, spill: Size) -> Int {
  claim is_new_ink(result, inside, others, limits, spill)

  box_marks = marks.group(inside, limits.cell_side)
  box_marks.sum(mark => {
    is_own = mark.added > limits.speck_size and not is_spilled(mark, inside, others, spill)
    if is_own { mark.added } else { 0 }
  })
}

// In a crop, each box shows the differences that are `inside` it.
fn Overlay.draw(
  self,
  place: Rect,
  differences: SparsePlane,
  insides: [SparsePlane],
  margin: Size,
) -> List<u8> {
  shown = crop.surroundings(place, margin)
  var marked = differences.crop(shown)
  for inside in insides {
    if inside.area.overlap(shown) is some(both) { marked.paste(inside.crop(both)) }
  }

  crop.draw(@page.crop(shown), @view.cover(@scan.source, shown), marked, place, margin)
}

// Whether the mark is only new ink on the rims of boxes. What's written in the boxes has no say in
// this, or it could excuse a mark beside it.
fn is_spilled(mark: Mark, differences: SparsePlane, boxes: [Rect], spill: Size) -> Bool {
  claim result == (mark.removed == 0 and not is_beyond_rims(differences, mark.area, boxes, spill))

  if mark.removed > 0 { return false }
  for y in mark.area.top..mark.area.bottom {
    invariant not is_beyond_rims(differences, Rect { ..mark.area, bottom: y }, boxes, spill)

    for x in mark.area.left..mark.area.right {
      if differences.at(x, y) != 0 and not boxes.any(box => box.grown(spill).has(x, y)) {
        return false
      }
    }
  }

  true
}

// Returns the scan with its boxes as they were approved. The rest of the page is judged from this,
// because a signature's thickened ink would reach over its box's edge, and could stand in for a
// stroke that was erased there.
fn unsigned(page: Plane, take scan: Plane, boxes: [Rect]) -> Plane {
  require page.area == scan.area

  // Nothing that's in a box on the scan gets through, and nothing outside the boxes is hidden.
  claim result.area == scan.area
  claim every x: Int, y: Int {
    result.at(x, y) == if boxes.any(box => box.has(x, y)) { page.at(x, y) } else { scan.at(x, y) }
  }

  var restored = scan
  for box in boxes {
    if box.overlap(page.area) is some(both) { restored.paste(page.crop(both)) }
  }

  restored
}

fn copy_removals(insides: [SparsePlane], edit to: SparsePlane) {
  claim to.area == old to.area
  claim every x: Int, y: Int {
    to.at(x, y)
      == if insides.any(inside => inside.at(x, y) == difference.removed) {
        difference.removed
      } else {
        (old to).at(x, y)
      }
  }

  for inside in insides { to.copy_shade(inside, difference.removed) }
}
