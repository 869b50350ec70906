// Judges a contract whose sheets came in any order, by what became of each sheet.
import ./boxes { SignatureBox }
import ./compare { Comparison }
import ./contract { Verdict }
import ./marks { Mark }

// The page that a sheet stands for, numbered from 1, and how the two differ.
pub data Pairing { page: Int, found: Comparison }

pub data Scanned { name: Text, is_blank: Bool, pairing: Pairing? }

// The sheets are in the order of their names.
pub data Pile { page_count: Size, sheets: List<Scanned> }

pub fn Scanned.is_unmatched(self) -> Bool { not @is_blank and @pairing is none }

fn Scanned.is_of(self, page: Int) -> Bool { @pairing is some(pairing) and pairing.page == page }

fn Scanned.has_changes(self) -> Bool {
  @pairing is some(pairing) and not pairing.found.changes.is_empty()
}

fn Scanned.is_cut_short(self) -> Bool { @pairing is some(pairing) and pairing.found.is_cut_short }

pub fn Pile.pages_not_found(self) -> List<Int> {
  claim every page: Int {
    result.has(page) == (1 <= page <= @page_count and not @sheets.any(sheet => sheet.is_of(page)))
  }

  var pages = List<Int>()
  for page in 1..@page_count + 1 {
    if not @sheets.any(sheet => sheet.is_of(page)) { pages.push(page) }
  }

  pages
}

// Whether every page has a sheet, and every sheet is blank or was compared and found unchanged.
pub spec fn Pile.is_whole_and_clean(self) -> Bool {
  (every page in 1..@page_count + 1 {
    any sheet in @sheets { sheet.pairing is some(pairing) and pairing.page == page }
  })
    and every sheet in @sheets {
      if sheet.pairing is some(pairing) {
        pairing.found.changes.size == 0 and not pairing.found.is_cut_short
      } else {
        sheet.is_blank
      }
    }
}

pub fn Pile.verdict(self) -> Verdict {
  claim (result.exit_code == 0) == @is_whole_and_clean()

  // Nothing excuses an altered sheet, not even a clean copy of its page.
  claim every sheet in @sheets {
    if sheet.pairing is some(pairing) and pairing.found.changes.size > 0 { result == :changed }
  }

  // If there's an unmatched sheet for each page that wasn't found, they may be poor scans of them.
  (unmatched, not_found) = (@sheets.count(sheet => sheet.is_unmatched()), @pages_not_found())
  if @sheets.any(sheet => sheet.has_changes()) or unmatched != not_found.size { return :changed }
  if unmatched > 0 { return :not_verified }
  if @sheets.any(sheet => sheet.is_cut_short()) { :cut_short } else { :unchanged }
}

// A sheet goes by its index, and a page by its number.
pub type Entry = sheet(Int) | not_found(Int)

// Lists the pages with their sheets, and then the sheets that are left over.
pub fn Pile.entries(self) -> List<Entry> {
  // Every sheet is listed exactly once.
  claim every index in 0..@sheets.size { result.count_of(Entry.sheet(index)) == 1 }

  var entries = List<Entry>()
  for index in 0..@sheets.size {
    invariant every other: Int {
      entries.count_of(Entry.sheet(other)) == Int(0 <= other < index)
    }

    entries.push(:sheet(index))
  }

  for page in @pages_not_found() { entries.push(:not_found(page)) }
  entries.sort_by(entry => match entry {
    :sheet(index) => @sheets[index].pairing?.page else @page_count + 1
    :not_found(page) => page
  })

  entries
}

pub fn Pile.is_out_of_order(self) -> Bool {
  not @sheets
    .filter_map(sheet => if sheet.is_blank { none } else { sheet.pairing?.page })
    .is_sorted()
}

pub data Change { page: Int, sheet: Int, mark: Mark }

// Returns the changes on all sheets, largest first. Equal ones go by page, and then by sheet.
pub fn Pile.ranked_changes(self) -> List<Change> {
  // No change is left off the list.
  claim result.size == @sheets.sum(sheet => if sheet.pairing is some(pairing) {
    pairing.found.changes.size
  } else {
    0
  })

  claim every i in 1..result.size {
    result[i - 1].mark.pixel_count() >= result[i].mark.pixel_count()
  }

  var changes = List<Change>()
  for sheet, scanned in @sheets {
    pairing = scanned.pairing else continue
    for mark in pairing.found.changes { changes.push(Change { page: pairing.page, sheet, mark }) }
  }

  changes.sort_by(change => (-change.mark.pixel_count(), change.page))
  changes
}

// Returns the indexes of a page's sheets.
pub fn Pile.sheets_of(self, page: Int) -> List<Int> {
  List.filled_by(@sheets.size, index => index).filter(index => @sheets[index].is_of(page))
}

// If a box has new ink, `sheet` is the first of those that have the most.
pub data BoxFinding { state: contract.BoxState, sheet: Int? = none }

// A page's boxes were given to `compare` in the same order as in `all_boxes`.
pub fn Pile.box_finding(self, all_boxes: [SignatureBox], index: Int) -> BoxFinding {
  box = all_boxes[index]
  position = all_boxes[..index].count(other => other.page == box.page)
  var most_ink = 0, signed: Int? = none, is_seen = false, is_cut = false
  for sheet, scanned in @sheets {
    pairing = scanned.pairing else continue
    if pairing.page != box.page { continue }
    ink = pairing.found.box_ink[position]
    if ink > most_ink { (most_ink, signed) = (ink, sheet) }
    is_seen = true
    is_cut = is_cut or pairing.found.cut_boxes.has(box.area)
  }

  if signed is not none {
    return BoxFinding { state: :new_ink(most_ink), sheet: signed }
  }

  BoxFinding { state: if is_seen and not is_cut { :empty } else { :not_checked } }
}
