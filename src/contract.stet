// Judges a whole contract by what became of each of its scanned sheets. The rules are the same
// however the sheets were paired with the pages, and only the listing differs.
import ./boxes { SignatureBox }
import ./compare { Comparison }
import ./marks { Mark }

// Whether the sheets were paired with the pages by their names, or by what's on them.
pub type Order = by_name | any_order

// The page that a sheet stands for, numbered from 1, and how the two differ.
pub data Pairing { page: Int, found: Comparison }

// In name order, no sheet is shown by its name or let off as blank.
pub data Sheet { name: Text = "", is_blank: Bool = false, pairing: Pairing? }

// The sheets are in the order of their names.
pub data Contract { order: Order, page_count: Size, sheets: List<Sheet> }

// Takes each sheet's comparison with the page of the same number. There's none if the two couldn't
// be aligned, or if the sheet is beyond the last page.
pub fn Contract.in_name_order(page_count: Size, take comparisons: List<Comparison?>) -> Contract {
  spec given = old comparisons
  claim result.page_count == page_count and result.sheets.size == given.size
  claim every i, sheet in result.sheets { sheet.stands_for(i + 1, given[i]) }

  // It passes exactly when every page was compared, and none has a change or is cut short.
  claim result.is_whole_and_clean()
    == (given.size >= page_count and every compared in given {
      compared is some(found) and found.changes.size == 0 and not found.is_cut_short
    })

  var sheets = List<Sheet>()
  for index, compared in take comparisons {
    // Each comparison so far has made one sheet, which stands for the page of its own number.
    invariant sheets.size == index
    invariant every i, sheet in sheets { sheet.stands_for(i + 1, given[i]) }

    sheets.push(Sheet {
      pairing: match take compared {
        some(found) => Pairing { page: index + 1, found }
        none => none
      },
    })
  }

  prove every page in 1..given.size + 1 { sheets[page - 1].stands_for(page, given[page - 1]) }

  Contract { order: :by_name, page_count, sheets }
}

spec fn Sheet.stands_for(self, page: Int, compared: Comparison?) -> Bool {
  not @is_blank
    and if @pairing is some(pairing) {
      pairing.page == page and identical(compared, some(pairing.found))
    } else {
      compared is none
    }
}

pub fn Sheet.is_unmatched(self) -> Bool { not @is_blank and @pairing is none }

fn Sheet.is_of(self, page: Int) -> Bool { @pairing is some(pairing) and pairing.page == page }

fn Sheet.has_changes(self) -> Bool {
  @pairing is some(pairing) and not pairing.found.changes.is_empty()
}

fn Sheet.is_cut_short(self) -> Bool { @pairing is some(pairing) and pairing.found.is_cut_short }

fn Contract.pages_not_found(self) -> List<Int> {
  claim every page: Int {
    result.has(page) == (1 <= page <= @page_count and not @sheets.any(sheet => sheet.is_of(page)))
  }

  found = Set.of(@sheets.filter_map(sheet => sheet.pairing?.page))
  var pages = List<Int>()
  for page in 1..@page_count + 1 {
    if not found.has(page) { pages.push(page) }
  }

  pages
}

pub table Verdict | exit_code: u8 | sentence: Str {
  unchanged       | 0             | "UNCHANGED: no changes were found"
  changed         | 1             | "CHANGED: the scan differs from what was approved"
  not_verified    | 3             | "NOT VERIFIED: a page couldn't be aligned"
  cut_short       | 3             | "NOT VERIFIED: a scan was cut short"
}

// Whether every page has a sheet, and every sheet is blank or was compared and found unchanged.
pub spec fn Contract.is_whole_and_clean(self) -> Bool {
  (every page in 1..@page_count + 1 {
    any sheet in @sheets { sheet.pairing is some(pairing) and pairing.page == page }
  })
    and every sheet in @sheets {
      if sheet.pairing is some(pairing) {
        pairing.found.changes.size == 0 and not pairing.found.is_cut_short
      } else {
        sheet.is_blank
      }
    }
}

pub fn Contract.verdict(self) -> Verdict {
  claim (result.exit_code == 0) == @is_whole_and_clean()

  // Nothing excuses an altered sheet, not even a clean copy of its page.
  claim every sheet in @sheets {
    if sheet.pairing is some(pairing) and pairing.found.changes.size > 0 { result == :changed }
  }

  // If there's an unmatched sheet for each page that wasn't found, they may be poor scans of them.
  // In name order, a page that can't be aligned makes one of each, and a missing or extra page
  // doesn't.
  (unmatched, not_found) = (@sheets.count(sheet => sheet.is_unmatched()), @pages_not_found())
  if @sheets.any(sheet => sheet.has_changes()) or unmatched != not_found.size { return :changed }
  if unmatched > 0 { return :not_verified }
  if @sheets.any(sheet => sheet.is_cut_short()) { :cut_short } else { :unchanged }
}

// A sheet goes by its index, and a page by its number.
pub type Entry = sheet(Int) | not_found(Int)

// Lists the pages with their sheets, and then the sheets that are left over.
pub fn Contract.entries(self) -> List<Entry> {
  // Every sheet is listed exactly once.
  claim every index in 0..@sheets.size { result.count_of(Entry.sheet(index)) == 1 }

  var entries = List<Entry>()
  for index in 0..@sheets.size {
    invariant every other: Int {
      entries.count_of(Entry.sheet(other)) == Int(0 <= other < index)
    }

    entries.push(:sheet(index))
  }

  // In name order, a sheet stands in its page's place even if the two couldn't be aligned.
  if @order == :by_name {
    for page in @sheets.size + 1..@page_count + 1 { entries.push(:not_found(page)) }
    return entries
  }

  for page in @pages_not_found() { entries.push(:not_found(page)) }
  entries.sort_by(entry => match entry {
    :sheet(index) => @sheets[index].pairing?.page else @page_count + 1
    :not_found(page) => page
  })

  entries
}

pub fn Contract.is_out_of_order(self) -> Bool {
  not @sheets
    .filter_map(sheet => if sheet.is_blank { none } else { sheet.pairing?.page })
    .is_sorted()
}

pub data Change { page: Int, sheet: Int, mark: Mark }

spec fn Contract.times_found(self, change: Change) -> Int {
  if 0 <= change.sheet < @sheets.size
      and @sheets[change.sheet].pairing is some(pairing)
      and pairing.page == change.page {
    pairing.found.changes.count_of(change.mark)
  } else {
    0
  }
}

// Returns the changes on all sheets, largest first. Equal ones go by page, and then by sheet.
pub fn Contract.ranked_changes(self) -> List<Change> {
  // No change is left off the list.
  claim result.size == @sheets.sum(sheet => if sheet.pairing is some(pairing) {
    pairing.found.changes.size
  } else {
    0
  })

  claim every i in 1..result.size {
    result[i - 1].mark.pixel_count() >= result[i].mark.pixel_count()
  }

  // Each is listed under its own page and sheet, as often as it was found there.
  claim every change: Change { result.count_of(change) == @times_found(change) }

  var changes = List<Change>()
  for sheet, scanned in @sheets {
    pairing = scanned.pairing else continue
    spec earlier = changes
    for at, mark in pairing.found.changes {
      invariant every change: Change {
        is_here = change.sheet == sheet and change.page == pairing.page
        changes.count_of(change)
          == earlier.count_of(change)
            + if is_here { pairing.found.changes[..at].count_of(change.mark) } else { 0 }
      }

      changes.push(Change { page: pairing.page, sheet, mark })
    }
  }

  changes.sort_by(change => (-change.mark.pixel_count(), change.page))
  changes
}

// Returns the indexes of a page's sheets.
pub fn Contract.sheets_of(self, page: Int) -> List<Int> {
  List.filled_by(@sheets.size, index => index).filter(index => @sheets[index].is_of(page))
}

// The `sheet` is the first of those that have the most new ink in the box.
pub type BoxState = new_ink(pixels: Int, sheet: Int) | empty | not_checked

// Returns the state of each box. A page's boxes were given to `compare` in this same order.
pub fn Contract.box_states(self, all_boxes: [SignatureBox]) -> List<BoxState> {
  require every box in all_boxes { 1 <= box.page <= @page_count }

  // Each box gets the ink that was found in it, and never another box's.
  claim result.size == all_boxes.size
  claim every i, box in all_boxes {
    @describes(result[i], box, all_boxes[..i].count(other => other.page == box.page))
  }

  var seen_on_page = List.filled(@page_count, 0), states = List<BoxState>()
  for at, box in all_boxes {
    invariant every index, count in seen_on_page {
      count == all_boxes[..at].count(other => other.page == index + 1)
    }

    edit seen = seen_on_page[box.page - 1]
    states.push(@box_state(box, seen))
    seen += 1
  }

  states
}

// The `position` is the box's among those on its page.
fn Contract.box_state(self, box: SignatureBox, position: Int) -> BoxState {
  claim @describes(result, box, position)

  var most_ink = 0, signed = 0, is_seen = false, is_cut = false
  for at, sheet in @sheets {
    invariant most_ink >= 0 and @has_at_most(most_ink, box, position, at)
    invariant if most_ink > 0 {
      0 <= signed < at
        and @sheets[signed].ink_in(box, position) == most_ink
        and @has_at_most(most_ink - 1, box, position, signed)
    }

    // The two flags sum up the sheets so far.
    invariant is_seen == @sheets[..at].any(done => done.is_of(box.page))
    invariant is_cut == @sheets[..at].any(done => done.cuts(box))

    pairing = sheet.pairing else continue
    if pairing.page != box.page { continue }
    ink = pairing.found.box_ink[position]
    if ink > most_ink { (most_ink, signed) = (ink, at) }
    is_seen = true
    is_cut = is_cut or pairing.found.cut_boxes.has(box.area)
  }

  if most_ink > 0 { return :new_ink(most_ink, signed) }
  if is_seen and not is_cut { :empty } else { :not_checked }
}

// A box is called empty only if its page has a sheet, and none has new ink in the box or cuts it.
spec fn Contract.describes(self, state: BoxState, box: SignatureBox, position: Int) -> Bool {
  if state is :new_ink(pixels, sheet) {
    return pixels > 0
      and 0 <= sheet < @sheets.size
      and @sheets[sheet].ink_in(box, position) == pixels
      and @has_at_most(pixels - 1, box, position, sheet)
      and @has_at_most(pixels, box, position, @sheets.size)
  }

  is_checked =
    @sheets.any(sheet => sheet.is_of(box.page)) and not @sheets.any(sheet => sheet.cuts(box))
  @has_at_most(0, box, position, @sheets.size) and (state is :empty) == is_checked
}

// Whether each sheet before the `end` has a count for the box, of no more than these `pixels`.
spec fn Contract.has_at_most(
  self,
  pixels: Int,
  box: SignatureBox,
  position: Int,
  end: Int,
) -> Bool {
  every i, sheet in @sheets {
    if i < end { sheet.ink_in(box, position) is some(ink) and ink <= pixels }
  }
}

spec fn Sheet.ink_in(self, box: SignatureBox, position: Int) -> Int? {
  if @pairing is some(pairing) and pairing.page == box.page {
    pairing.found.box_ink.get(position)
  } else {
    0
  }
}

spec fn Sheet.cuts(self, box: SignatureBox) -> Bool {
  @pairing is some(pairing) and pairing.page == box.page and pairing.found.cut_boxes.has(box.area)
}
