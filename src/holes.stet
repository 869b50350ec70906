// Tells a punched hole, which scans as a dark spot in the margin, from other changes.
import ./allowance { Allowance }
import ./difference { Tolerance }
import ./limits { Limits }
import ./marks { Mark }
import ./overlay { Overlay }
import ./plane { Plane, Rect }
import ./sparse { SparsePlane }

// A hole's sides, and the margin that it lies in, are these parts of the page's shorter side.
const least_side_divisor = 50
const most_side_divisor = 25
pub const margin_divisor = 10

// Anything this dark on an approved page is print. It's lower than the least ink that can differ,
// since a blot hides pale print too.
const least_print = 16

// The rule in README.md, stated for claims in three parts.
spec fn has_hole_measures(change: Mark, page: Rect) -> Bool {
  side = min(page.right - page.left, page.bottom - page.top)
  Rect { left, top, right, bottom } = change.area
  change.removed == 0
    and side <= 50 * (right - left) <= 2 * side
    and side <= 50 * (bottom - top) <= 2 * side
    and 5 * change.added >= 3 * ((right - left) * (bottom - top))
    and (10 * (right - page.left) <= side
      or 10 * (page.right - left) <= side
      or 10 * (bottom - page.top) <= side
      or 10 * (page.bottom - top) <= side)
}

// Whether the page has nothing but paper and its grain within `margin` of the area.
spec fn has_no_print_near(area: Rect, page: SparsePlane, margin: Int) -> Bool {
  every x: Int, y: Int {
    if area.left - margin <= x < area.right + margin
        and area.top - margin <= y < area.bottom + margin {
      page.at(x, y) < 16
    }
  }
}

// Whether each pixel was added that has any part in the area's middle, half as wide and half as
// high.
spec fn has_added_middle(area: Rect, differences: SparsePlane) -> Bool {
  Rect { left, top, right, bottom } = area
  every x: Int, y: Int {
    if 3 * left + right < 4 * (x + 1)
        and 4 * x < left + 3 * right
        and 3 * top + bottom < 4 * (y + 1)
        and 4 * y < top + 3 * bottom {
      differences.at(x, y) == difference.added
    }
  }
}

// Marks are passed over only if the user asked for that. Each has a hole's measures, hides none of
// the page's print, and is solid in the middle, as few letters are.
pub spec fn may_pass_over(
  punched: [Mark],
  page: SparsePlane,
  differences: SparsePlane,
  limits: Limits,
) -> Bool {
  (limits.ignores_holes or punched.is_empty()) and every mark in punched {
    has_hole_measures(mark, page.area)
      and has_no_print_near(mark.area, page, 2 * limits.tolerance)
      and has_added_middle(mark.area, differences)
  }
}

// Returns the changes that are left, and the holes.
pub fn set_aside(
  candidates: [Mark],
  laid: Overlay,
  differences: SparsePlane,
  allowed: Allowance,
) -> (List<Mark>, List<Mark>) {
  claim may_pass_over(result.1, laid.page, differences, allowed.limits)
  claim result.0.size + result.1.size == candidates.size
  claim every mark in candidates { result.0.has(mark) or result.1.has(mark) }
  claim if not allowed.limits.ignores_holes { result.0 == candidates }

  var changes = List<Mark>(), punched = List<Mark>()
  for mark in candidates {
    if allowed.limits.ignores_holes
        and is_hole(mark, laid.page, differences, allowed.limits.tolerance)
        and not has_mark_beside_hole(mark, laid, differences, allowed) {
      punched.push(mark)
    } else {
      changes.push(mark)
    }
  }

  (changes, punched)
}

fn is_hole(
  change: Mark,
  page: SparsePlane,
  differences: SparsePlane,
  tolerance: Tolerance,
) -> Bool {
  spec margin = max(2 * tolerance, 1)
  claim result
    == (has_hole_measures(change, page.area)
      and has_no_print_near(change.area, page, margin)
      and has_added_middle(change.area, differences))

  // Even with no tolerance, a spot that touches print may go on over it.
  area = change.area
  measures_like_hole(change, page.area)
    and is_all(page, area.grown(max(2 * tolerance, 1)), shade => shade < least_print)
    and is_all(differences, middle_of(area), kind => kind == difference.added)
}

fn middle_of(area: Rect) -> Rect {
  (across, down) = (area.width() / 4, area.height() / 4)
  Rect {
    left: area.left + across,
    top: area.top + down,
    right: area.right - across,
    bottom: area.bottom - down,
  }
}

fn is_all(picture: SparsePlane, area: Rect, is_wanted: fn(u8) -> Bool) -> Bool {
  claim result == every x: Int, y: Int {
    if area.has(x, y) { is_wanted(picture.at(x, y)) }
  }

  for y in area.top..area.bottom {
    for x in area.left..area.right {
      if not is_wanted(picture.at(x, y)) { return false }
    }
  }

  true
}

fn measures_like_hole(change: Mark, page: Rect) -> Bool {
  claim result == has_hole_measures(change, page)

  // On a letter page at 300 dpi, nothing passes that touches the text within one-inch margins, or
  // is as small as a comma or as long as a word.
  claim if result and page == Rect.sized(0, 0, 2550, 3300) {
    change.area.overlap(Rect.sized(300, 300, 1950, 2700)) is none
      and change.added > 1000
      and change.area.long_side() < 120
  }

  (area, side) = (change.area, page.short_side())
  reach_across = min(area.right - page.left, page.right - area.left)
  reach_down = min(area.bottom - page.top, page.bottom - area.top)
  change.kind() == :added
    and least_side_divisor * area.short_side() >= side
    and most_side_divisor * area.long_side() <= side
    and 5 * change.pixel_count() >= 3 * (area.width() * area.height())
    and margin_divisor * min(reach_across, reach_down) <= side
}

// A comma that's close to a hole makes one change with it, which may still have a hole's measures.
fn has_mark_beside_hole(
  change: Mark,
  laid: Overlay,
  differences: SparsePlane,
  allowed: Allowance,
) -> Bool {
  (_, seen) = laid.unsigned_around(change.area, allowed.boxes, allowed.limits.tolerance)
  pieces = pieces_in(seen.crop(change.area), differences)
    .filter(piece => not allowed.excuses(piece, differences))
  pieces.size > 1 and pieces.any(piece => measures_like_hole(piece, laid.page.area))
}

// Splits what was added in a part of the scan into the pieces that no ink joins.
fn pieces_in(take scan: Plane, differences: SparsePlane) -> List<Mark> {
  area = scan.area
  var pieces = List<Mark>()
  for y in area.top..area.bottom {
    for x in area.left..area.right {
      if scan.at(x, y) != 0 and differences.at(x, y) == difference.added {
        pieces.push(lift_piece(edit scan, differences, x, y))
      }
    }
  }

  pieces
}

// Erases an added pixel and all the ink that's joined to it, and returns the part that was added.
fn lift_piece(edit scan: Plane, differences: SparsePlane, left: Int, top: Int) -> Mark {
  var piece = Mark { area: Rect.sized(left, top, 1, 1), added: 0, removed: 0 }
  var to_visit: List<(Int, Int)> = [(left, top)]
  scan.set(left, top, 0)
  loop {
    (x, y) = to_visit.pop() else return piece
    if differences.at(x, y) == difference.added {
      piece.area = piece.area.union(Rect.sized(x, y, 1, 1))
      piece.added += 1
    }

    for v in y - 1..=y + 1 {
      for u in x - 1..=x + 1 {
        if scan.at(u, v) < difference.least_ink { continue }
        scan.set(u, v, 0)
        to_visit.push((u, v))
      }
    }
  }
}
