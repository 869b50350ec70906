// The terms in which the claims on changes and new ink are stated.
part of allowance

// Wherever a small patch has more differing pixels than a speck, one change takes them all in. The
// only exception is new ink that's wholly on the rims of the boxes.
pub spec fn Allowance.takes_in_changes(self, changes: [Mark], differences: SparsePlane) -> Bool {
  every patch: Rect {
    added = marks.count_in(differences, patch, difference.added)
    removed = marks.count_in(differences, patch, difference.removed)
    if marks.is_small(patch, @limits.cell_side)
        and added + removed > @limits.speck_size
        and (removed > 0 or @is_beyond_rims(differences, patch)) {
      changes.any(change => change.takes_in(differences, patch))
    }
  }
}

spec fn Allowance.is_beyond_rims(self, differences: SparsePlane, area: Rect) -> Bool {
  any x: Int, y: Int {
    area.has(x, y) and differences.at(x, y) != 0 and every box in @boxes {
      not (box.left - @rim <= x < box.right + @rim and box.top - @rim <= y < box.bottom + @rim)
    }
  }
}

pub spec fn Allowance.reports_box_ink(self, box_ink: [Int], insides: [SparsePlane]) -> Bool {
  box_ink.size == insides.size and every i, inside in insides {
    others = apart_from(inside.area, @boxes)
    Allowance { ..self, boxes: others }.is_new_ink(box_ink[i], inside)
  }
}

// A box has new ink if a small patch has more than a speck of it, and never more than was added.
// What's wholly on the rims of other boxes is theirs, so a box that has nothing else is empty.
spec fn Allowance.is_new_ink(self, pixels: Int, inside: SparsePlane) -> Bool {
  0 <= pixels <= marks.count_in(inside, inside.area, difference.added)
    and (pixels == 0
      or @is_beyond_rims(inside, inside.area)
      or marks.count_in(inside, inside.area, difference.removed) > 0)
    and every patch: Rect {
      if marks.is_small(patch, @limits.cell_side)
          and marks.count_in(inside, patch, difference.added) > @limits.speck_size
          and @is_beyond_rims(inside, patch) {
        pixels > 0
      }
    }
}
