// Sorts a page's differences into changes, specks and new ink in its boxes.
part allowance_rules

import ./difference
import ./limits { Limits }
import ./marks { Mark }
import ./plane { Rect }
import ./sparse { SparsePlane }

// What may differ on a page without being a change. Handwriting may have wobbled out of its box
// onto a rim, which is the strip of `rim` pixels around it.
pub data Allowance { boxes: [Rect], limits: Limits, rim: Size }

// Returns the marks that are changes or holes, and how many others there are.
pub fn Allowance.changes_in(self, differences: SparsePlane) -> (List<Mark>, Size) {
  claim @takes_in_changes(result.0, differences)
  claim every change in result.0 { change.added + change.removed > @limits.speck_size }
  claim result.0.size + result.1 == marks.group(differences, @limits.cell_side).size

  all = marks.group(differences, @limits.cell_side)
  changes = all.filter(mark => not @excuses(mark, differences))
  (changes, all.size - changes.size)
}

pub fn Allowance.excuses(self, mark: Mark, differences: SparsePlane) -> Bool {
  mark.pixel_count() <= @limits.speck_size or @is_on_rims(mark, differences)
}

// Whether the mark is only new ink on the rims of boxes. What's written in the boxes has no say in
// this, or it could excuse a mark beside it.
fn Allowance.is_on_rims(self, mark: Mark, differences: SparsePlane) -> Bool {
  claim result == (mark.removed == 0 and not @is_beyond_rims(differences, mark.area))

  if mark.removed > 0 { return false }
  for y in mark.area.top..mark.area.bottom {
    invariant not @is_beyond_rims(differences, Rect { ..mark.area, bottom: y })

    for x in mark.area.left..mark.area.right {
      if differences.at(x, y) != 0 and not @boxes.any(box => box.grown(@rim).has(x, y)) {
        return false
      }
    }
  }

  true
}

// Returns the pixels of new ink in each box, given the differences that are inside it.
pub fn Allowance.box_ink(self, insides: [SparsePlane]) -> List<Int> {
  claim @reports_box_ink(result, insides)

  insides.map(inside => {
    others = apart_from(inside.area, @boxes)
    Allowance { ..self, boxes: others }.new_ink_in(inside)
  })
}

fn apart_from(box: Rect, boxes: [Rect]) -> List<Rect> {
  // A box isn't apart from itself, or its own rim would excuse its signature.
  claim every other in result {
    every x: Int, y: Int { not (box.has(x, y) and other.has(x, y)) }
  }

  boxes.filter(other => other.overlap(box) is none)
}

// Leaves out handwriting that may have wobbled in from this allowance's boxes.
fn Allowance.new_ink_in(self, inside: SparsePlane) -> Int {
  claim @is_new_ink(result, inside)

  box_marks = marks.group(inside, @limits.cell_side)
  box_marks.sum(mark => {
    is_own = mark.added > @limits.speck_size and not @is_on_rims(mark, inside)
    if is_own { mark.added } else { 0 }
  })
}
