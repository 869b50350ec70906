// Judges a whole contract by what became of each of its pages.
import ./compare { Comparison }
import ./marks { Mark }

pub type Outcome = compared(Comparison) | unaligned

pub table Verdict | exit_code: u8 | sentence: Str {
  unchanged       | 0             | "UNCHANGED: no changes were found"
  changed         | 1             | "CHANGED: the scan differs from what was approved"
  not_verified    | 3             | "NOT VERIFIED: a page couldn't be aligned"
}

pub fn Outcome.verdict(self) -> Verdict {
  match self {
    :compared(found) => if found.changes.is_empty() { :unchanged } else { :changed }
    :unaligned => :not_verified
  }
}

pub fn verdict(pages: [Outcome]) -> Verdict {
  // A contract passes exactly when every page was compared, and none has a change.
  claim (result.exit_code == 0)
    == every page in pages { page is :compared(found) and found.changes.size == 0 }

  // One page that can't be aligned never hides a change on another.
  claim every page in pages {
    if page is :compared(found) and found.changes.size > 0 { result == :changed }
  }

  if pages.any(page => page.verdict() == :changed) { return :changed }
  if pages.any(page => page.verdict() == :not_verified) { :not_verified } else { :unchanged }
}

// Pages are numbered from 1.
pub data Change { page: Int, mark: Mark }

// Returns the changes on all pages, largest first. Equal ones stay in the order of the pages.
pub fn ranked_changes(pages: [Outcome]) -> List<Change> {
  var changes = List<Change>()
  for index, outcome in pages {
    :compared(found) = outcome else continue
    for mark in found.changes { changes.push(Change { page: index + 1, mark }) }
  }

  changes.sort_by(change => -change.mark.pixel_count())
  changes
}
