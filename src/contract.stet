// Judges a whole contract by what became of each of its pages.
import ./boxes { SignatureBox }
import ./compare { Comparison }
import ./marks { Mark }
import ./plane { Rect }

pub type Outcome =
  | compared(Comparison)
  | unaligned
  | missing  // It was approved, and has no scan.
  | extra    // It was scanned, and wasn't approved.

pub table Verdict | exit_code: u8 | sentence: Str {
  unchanged       | 0             | "UNCHANGED: no changes were found"
  changed         | 1             | "CHANGED: the scan differs from what was approved"
  not_verified    | 3             | "NOT VERIFIED: a page couldn't be aligned"
  cut_short       | 3             | "NOT VERIFIED: a scan was cut short"
}

pub fn Outcome.verdict(self) -> Verdict {
  match self {
    :compared(found) if not found.changes.is_empty() => :changed
    :compared(found) => if found.is_cut_short { :cut_short } else { :unchanged }
    :unaligned => :not_verified
    :missing | :extra => :changed
  }
}

pub fn verdict(pages: [Outcome]) -> Verdict {
  // A contract passes exactly when every page was compared, and none has a change or is cut short.
  claim (result.exit_code == 0) == every page in pages {
    page is :compared(found) and found.changes.size == 0 and not found.is_cut_short
  }

  // A page that can't be aligned, or is cut short, never hides a change.
  claim every page in pages {
    if page is :compared(found) and found.changes.size > 0 { result == :changed }
  }

  if pages.any(page => page.verdict() == :changed) { return :changed }
  if pages.any(page => page.verdict() == :not_verified) { return :not_verified }
  if pages.any(page => page.verdict() == :cut_short) { :cut_short } else { :unchanged }
}

// Pages are numbered from 1.
pub data Change { page: Int, mark: Mark }

spec fn times_found(change: Change, pages: [Outcome]) -> Int {
  if 1 <= change.page <= pages.size and pages[change.page - 1] is :compared(found) {
    found.changes.count_of(change.mark)
  } else {
    0
  }
}

// Returns the changes on all pages, largest first. Equal ones stay in the order of the pages.
pub fn ranked_changes(pages: [Outcome]) -> List<Change> {
  claim every i in 1..result.size {
    result[i - 1].mark.pixel_count() >= result[i].mark.pixel_count()
  }

  // No change is left off the list.
  claim result.size
    == pages.sum(page => if page is :compared(found) { found.changes.size } else { 0 })

  // Each is listed under its own page, as often as it was found there.
  claim every change: Change { result.count_of(change) == times_found(change, pages) }

  var changes = List<Change>()
  for index, outcome in pages {
    :compared(found) = outcome else continue
    spec earlier = changes
    for at, mark in found.changes {
      invariant every change: Change {
        changes.count_of(change)
          == earlier.count_of(change)
            + if change.page == index + 1 { found.changes[..at].count_of(change.mark) } else { 0 }
      }

      changes.push(Change { page: index + 1, mark })
    }
  }

  changes.sort_by(change => -change.mark.pixel_count())
  changes
}

pub type BoxState = new_ink(Int) | empty | not_checked

// Whether the state is that of the page's box with this index and area.
spec fn describes(state: BoxState, page: Outcome, index: Int, area: Rect) -> Bool {
  :compared(found) = page else return state is :not_checked
  0 <= index < found.box_ink.size
    and state
      == if found.box_ink[index] > 0 {
        :new_ink(found.box_ink[index])
      } else if found.cut_boxes.has(area) {
        :not_checked
      } else {
        :empty
      }
}

// Returns the state of each box. A page's boxes were given to `compare` in this same order.
pub fn box_states(pages: [Outcome], all_boxes: [SignatureBox]) -> List<BoxState> {
  require every box in all_boxes { 1 <= box.page <= pages.size }

  // Each box gets the ink that was found in it, and never another box's.
  claim result.size == all_boxes.size
  claim every i, box in all_boxes {
    describes(
      result[i],
      pages[box.page - 1],
      all_boxes[..i].count(other => other.page == box.page),
      box.area,
    )
  }

  var seen_on_page = List.filled(pages.size, 0), states = List<BoxState>()
  for at, box in all_boxes {
    invariant every index, count in seen_on_page {
      count == all_boxes[..at].count(other => other.page == index + 1)
    }

    edit seen = seen_on_page[box.page - 1]
    states.push(match pages[box.page - 1] {
      :compared(found) => if found.box_ink[seen] > 0 {
        :new_ink(found.box_ink[seen])
      } else if found.cut_boxes.has(box.area) {
        :not_checked
      } else {
        :empty
      }
      :unaligned | :missing | :extra => :not_checked
    })

    seen += 1
  }

  states
}
