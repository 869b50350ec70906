fn best_of(totals: [Int?], blank_pages: [Int] = []) -> List<Int> {
  best_pages(List.filled_by(totals.size, page => blank_pages.has(page)), page => totals[page])
}

test "a sheet fits the aligned pages with the fewest changed pixels" {
  expect best_of([90, none, 40, 41, 40]) == [2, 4]
  expect best_of([none, none]) == []
}

test "a blank page takes only a sheet that shows no change against it" {
  expect best_of([5, 900], blank_pages: [0]) == [1]
  expect best_of([5, none], blank_pages: [0]) == []
  expect best_of([0, 900, 0], blank_pages: [0]) == [0, 2]
}

fn placed(fits: [Fit], is_page_blank: [Bool] = [false, false, false]) -> List<Int?> {
  place(fits, is_page_blank, (_, _) => true)
}

test "a page may get several sheets, or none" {
  expect placed([:best([2]), :best([]), :blank, :best([2]), :best([0])]) == [2, none, none, 2, 0]
}

test "sheets that tie wait for the rest, and then take the emptiest and earliest page" {
  expect placed([:best([0, 1]), :best([0])]) == [1, 0]
  expect placed(List.filled(4, Fit.best([2, 0, 1]))) == [0, 1, 2, 0]
  expect placed([:best([0, 1]), :best([1, 2]), :best([0]), :best([0]), :best([1])])
    == [1, 2, 0, 0, 1]
}

test "blank pages that have no sheet take a blank one each, in order" {
  expect placed([:blank, :best([1]), :blank, :blank], [true, false, true]) == [0, 1, 2, none]
  expect placed([:blank, :best([0])], [true, true, true]) == [1, 0]
}

test "a blank page passes over a blank sheet that it can't be compared with" {
  expect place([:blank, :blank], [true, true, true], (page, sheet) => page + sheet == 1) == [1, 0]
  expect place([:blank], [true], (_, _) => false) == [none]
}
