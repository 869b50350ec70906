import ./plane { Rect }

const box_area = Rect.sized(0, 0, 9, 9)

fn sheet_of(
  page: Int,
  sizes: [Size] = [],
  box_ink: List<Int> = [],
  is_cut: Bool = false,
) -> Scanned {
  changes = sizes.map(added => Mark { area: box_area, added, removed: 0 })
  cut_boxes = [box_area].filter(_ => is_cut)
  found = Comparison { changes, speck_count: 0, box_ink, is_cut_short: is_cut, cut_boxes }
  Scanned { name: "", is_blank: false, pairing: Pairing { page, found } }
}

fn left_over(is_blank: Bool) -> Scanned { Scanned { name: "", is_blank, pairing: none } }

fn two_pages(take sheets: List<Scanned>) -> Pile { Pile { page_count: 2, sheets } }

test "blank sheets, copies and the order don't affect the verdict, but an altered copy does" {
  expect two_pages([sheet_of(2), left_over(true), sheet_of(1), sheet_of(2)]).verdict() == :unchanged
  expect two_pages([sheet_of(1), sheet_of(2), sheet_of(2, [7])]).verdict() == :changed
}

test "unmatched sheets may be poor scans, if there's one for each page that wasn't found" {
  (unmatched, cut) = (left_over(false), sheet_of(1, is_cut: true))
  expect two_pages([cut, unmatched]).verdict() == :not_verified
  expect two_pages([cut, sheet_of(2)]).verdict() == :cut_short
  expect two_pages([sheet_of(1, [7]), unmatched]).verdict() == :changed
  expect two_pages([cut, unmatched, unmatched]).verdict() == :changed
  expect two_pages([sheet_of(1), sheet_of(1), left_over(true)]).verdict() == :changed
}

test "pages are listed with their sheets, and then the sheets that are left over" {
  sheets = [left_over(false), sheet_of(3), left_over(true), sheet_of(1), sheet_of(3)]
  expect Pile { page_count: 4, sheets }.entries()
    == [:sheet(3), :not_found(2), :sheet(1), :sheet(4), :not_found(4), :sheet(0), :sheet(2)]
}

test "only matched sheets that aren't blank can be out of order" {
  blank_first_page = Scanned { ..sheet_of(1), is_blank: true }
  expect not two_pages([sheet_of(2), left_over(false), sheet_of(2), blank_first_page])
    .is_out_of_order()
  expect two_pages([sheet_of(1), sheet_of(2), left_over(true), sheet_of(1)]).is_out_of_order()
}

test "equal changes rank by page, and then by sheet" {
  ranked = two_pages([sheet_of(2, [7, 30]), sheet_of(1, [7]), sheet_of(2, [7])]).ranked_changes()
  expect ranked.map(change => (change.page, change.sheet, change.mark.added))
    == [(2, 0, 30), (1, 1, 7), (2, 0, 7), (2, 2, 7)]
}

fn findings(pile: Pile) -> List<BoxFinding> {
  listed = [2, 1, 2].map(page => SignatureBox { page, area: box_area, name: "A" })
  List.filled_by(listed.size, index => pile.box_finding(listed, index))
}

test "a box names the earliest sheet with the most new ink in it" {
  inks: List<List<Int>> = [[0, 20], [0, 90], [0, 90]]
  expect findings(two_pages(inks.map(box_ink => sheet_of(2, [], box_ink)))) == [
    BoxFinding { state: :empty },
    BoxFinding { state: :not_checked },
    BoxFinding { state: :new_ink(90), sheet: 1 },
  ]
}

test "a box with no new ink isn't checked if any of its page's sheets cuts it" {
  sheets = [sheet_of(2, [], [0, 0], is_cut: true), sheet_of(2, [], [0, 9]), sheet_of(1, [], [0])]
  expect findings(two_pages(sheets)).map(box => box.state) == [:not_checked, :empty, :new_ink(9)]
}
