import ./plane { Rect }

const box_area = Rect.sized(0, 0, 9, 9)

fn sheet_of(page: Int, sizes: [Size] = [], box_ink: List<Int> = [], is_cut: Bool = false) -> Sheet {
  changes = sizes.map(added => Mark { area: box_area, added, removed: 0 })
  cut_boxes = [box_area].filter(_ => is_cut)
  found = Comparison { changes, speck_count: 0, box_ink, is_cut_short: is_cut, cut_boxes }
  Sheet { pairing: Pairing { page, found } }
}

fn left_over(is_blank: Bool) -> Sheet { Sheet { is_blank, pairing: none } }

fn two_pages(take sheets: List<Sheet>) -> Contract {
  Contract { order: :any_order, page_count: 2, sheets }
}

test "blank sheets, copies and the order don't affect the verdict, but an altered copy does" {
  expect two_pages([sheet_of(2), left_over(true), sheet_of(1), sheet_of(2)]).verdict() == :unchanged
  expect two_pages([sheet_of(1), sheet_of(2), sheet_of(2, [7])]).verdict() == :changed
}

test "unmatched sheets may be poor scans, if there's one for each page that wasn't found" {
  (unmatched, cut) = (left_over(false), sheet_of(1, is_cut: true))
  expect two_pages([cut, unmatched]).verdict() == :not_verified
  expect two_pages([cut, sheet_of(2)]).verdict() == :cut_short
  expect two_pages([sheet_of(1, [7]), unmatched]).verdict() == :changed
  expect two_pages([cut, unmatched, unmatched]).verdict() == :changed
  expect two_pages([sheet_of(1), sheet_of(1), left_over(true)]).verdict() == :changed
}

test "pages are listed with their sheets, and then the sheets that are left over" {
  sheets = [left_over(false), sheet_of(3), left_over(true), sheet_of(1), sheet_of(3)]
  expect Contract { order: :any_order, page_count: 4, sheets }.entries()
    == [:sheet(3), :not_found(2), :sheet(1), :sheet(4), :not_found(4), :sheet(0), :sheet(2)]
}

test "only matched sheets that aren't blank can be out of order" {
  blank_first_page = Sheet { ..sheet_of(1), is_blank: true }
  expect not two_pages([sheet_of(2), left_over(false), sheet_of(2), blank_first_page])
    .is_out_of_order()
  expect two_pages([sheet_of(1), sheet_of(2), left_over(true), sheet_of(1)]).is_out_of_order()
}

test "equal changes rank by page, and then by sheet" {
  ranked = two_pages([sheet_of(2, [7, 30]), sheet_of(1, [7]), sheet_of(2, [7])]).ranked_changes()
  expect ranked.map(change => (change.page, change.sheet, change.mark.added))
    == [(2, 0, 30), (1, 1, 7), (2, 0, 7), (2, 2, 7)]
}

const listed_boxes: List<SignatureBox> =
  [2, 1, 2].map(page => SignatureBox { page, area: box_area, name: "A" })

test "a box names the earliest sheet with the most new ink in it" {
  inks: List<List<Int>> = [[0, 20], [0, 90], [0, 90]]
  expect two_pages(inks.map(box_ink => sheet_of(2, [], box_ink))).box_states(listed_boxes)
    == [:empty, :not_checked, :new_ink(90, 1)]
}

test "a box with no new ink isn't checked if any of its page's sheets cuts it" {
  sheets = [sheet_of(2, [], [0, 0], is_cut: true), sheet_of(2, [], [0, 9]), sheet_of(1, [], [0])]
  expect two_pages(sheets).box_states(listed_boxes) == [:not_checked, :empty, :new_ink(9, 1)]
}

fn page_with(sizes: [Size], box_ink: List<Int> = []) -> Comparison? {
  changes = sizes.map(added => Mark { area: box_area, added, removed: 0 })
  Comparison { changes, speck_count: 2, box_ink }
}

test "in name order, the worst page decides" {
  clean = page_with([])
  expect Contract.in_name_order(2, [clean, clean]).verdict() == :unchanged
  expect Contract.in_name_order(2, [clean, none]).verdict() == :not_verified
  expect Contract.in_name_order(2, [none, page_with([7])]).verdict() == :changed
}

test "in name order, a missing or extra page is a change, even if another can't be aligned" {
  first = each(page_with([]), none)
  expect Contract.in_name_order(2, [first]).verdict() == :changed
  expect Contract.in_name_order(1, [first, none]).verdict() == :changed
}

test "in name order, each page or extra sheet is listed once, in its place" {
  expect Contract.in_name_order(3, [none, page_with([])]).entries()
    == [:sheet(0), :sheet(1), :not_found(3)]
  expect Contract.in_name_order(1, [none, none]).entries() == [:sheet(0), :sheet(1)]
}

test "changes are ranked across pages, and a tie goes to the earlier page" {
  checked = Contract.in_name_order(3, [page_with([7, 30]), none, page_with([30, 50])])
  expect checked.ranked_changes().map(change => (change.page, change.mark.added))
    == [(3, 50), (1, 30), (3, 30), (1, 7)]
}

test "boxes may be listed in any order" {
  expect Contract.in_name_order(2, [none, page_with([], [0, 90])]).box_states(listed_boxes)
    == [:empty, :not_checked, :new_ink(90, 1)]
}
