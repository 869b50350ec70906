// The terms in which the claims on a comparison are stated.
part of compare

spec fn are_identical(page: Page, scan: Scan) -> Bool {
  scan.factor == 1
    and page.picture.area == scan.source.area
    and every x: Int, y: Int { page.picture.at(x, y) == scan.source.at(x, y) }
}

spec fn is_same_once_whitened(page: Page, raw: RawScan) -> Bool {
  page.picture.area == raw.picture.area
    and not raw.picture.pixels.is_empty()
    and every x: Int, y: Int {
      page.picture.at(x, y) == picture.whitened(raw.picture.at(x, y), raw.paper)
    }
}

pub spec fn Comparison.is_clean(self) -> Bool {
  @changes.is_empty()
    and @holes.is_empty()
    and @speck_count == 0
    and @box_ink.all(pixels => pixels == 0)
    and not @is_cut_short
    and @cut_boxes.is_empty()
}

spec fn reports_cut(found: Comparison, covered: Coverage, page: Page, boxes: [Rect]) -> Bool {
  area = page.picture.area
  found.is_cut_short == covered.cuts_short(area, align.is_featureless(page.fine.picture))
    and every box in boxes {
      found.cut_boxes.has(box) == (found.is_cut_short and not covered.shows(box))
    }
}

// Marks are passed over only if the user asked for that. Each has a hole's measures, hides none of
// the page's print, and is solid in the middle, as few letters are.
spec fn may_pass_over(
  punched: [Mark],
  page: SparsePlane,
  differences: SparsePlane,
  limits: Limits,
) -> Bool {
  (limits.ignores_holes or punched.is_empty()) and every mark in punched {
    holes.has_hole_measures(mark, page.area)
      and holes.has_no_print_near(mark.area, page, 2 * limits.tolerance)
      and holes.has_added_middle(mark.area, differences)
  }
}

// Each change is either listed, or counted as a hole.
spec fn reports_changes(
  found: Comparison,
  differences: SparsePlane,
  boxes: [Rect],
  limits: Limits,
  rim: Int,
) -> Bool {
  takes_in_changes(found.changes + found.holes, differences, boxes, limits, rim)
}

// Wherever a small patch has more differing pixels than a speck, one change takes them all in. The
// only exception is new ink that's wholly within `rim` pixels of the boxes.
spec fn takes_in_changes(
  changes: [Mark],
  differences: SparsePlane,
  boxes: [Rect],
  limits: Limits,
  rim: Int,
) -> Bool {
  every patch: Rect {
    added = marks.count_in(differences, patch, difference.added)
    removed = marks.count_in(differences, patch, difference.removed)
    if marks.is_small(patch, limits.cell_side)
        and added + removed > limits.speck_size
        and (removed > 0 or is_beyond_rims(differences, patch, boxes, rim)) {
      changes.any(change => change.takes_in(differences, patch))
    }
  }
}

spec fn is_beyond_rims(differences: SparsePlane, area: Rect, boxes: [Rect], rim: Int) -> Bool {
  any x: Int, y: Int {
    area.has(x, y) and differences.at(x, y) != 0 and every box in boxes {
      not (box.left - rim <= x < box.right + rim and box.top - rim <= y < box.bottom + rim)
    }
  }
}

spec fn reports_box_ink(
  box_ink: [Int],
  insides: [SparsePlane],
  boxes: [Rect],
  limits: Limits,
  rim: Int,
) -> Bool {
  box_ink.size == insides.size and every i, inside in insides {
    is_new_ink(box_ink[i], inside, apart_from(inside.area, boxes), limits, rim)
  }
}

// A box has new ink if a small patch has more than a speck of it, and never more than was added.
// What's wholly on the rims of the `others` is theirs, so a box that has nothing else is empty.
spec fn is_new_ink(
  pixels: Int,
  inside: SparsePlane,
  others: [Rect],
  limits: Limits,
  rim: Int,
) -> Bool {
  0 <= pixels <= marks.count_in(inside, inside.area, difference.added)
    and (pixels == 0
      or is_beyond_rims(inside, inside.area, others, rim)
      or marks.count_in(inside, inside.area, difference.removed) > 0)
    and every patch: Rect {
      if marks.is_small(patch, limits.cell_side)
          and marks.count_in(inside, patch, difference.added) > limits.speck_size
          and is_beyond_rims(inside, patch, others, rim) {
        pixels > 0
      }
    }
}
