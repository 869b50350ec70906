fn best_of(totals: [Int?], blank_pages: [Int] = []) -> List<Int> {
  is_page_blank = List.filled_by(totals.size, page => blank_pages.has(page))
  best_pages(is_page_blank, totals.map(_ => Hint {}), page => totals[page])
}

test "a sheet fits the aligned pages with the fewest changed pixels" {
  expect best_of([90, none, 40, 41, 40]) == [2, 4]
  expect best_of([none, none]) == []
}

test "a blank page takes only a sheet that shows no change against it" {
  expect best_of([5, 900], blank_pages: [0]) == [1]
  expect best_of([5, none], blank_pages: [0]) == []
  expect best_of([0, 900, 0], blank_pages: [0]) == [0, 2]
}

// Returns the best pages, and those that were tried.
fn search(totals: [Int?], hints: [Hint]) -> (List<Int>, List<Int>) {
  var tried = List<Int>()
  best = best_pages(totals.map(_ => false), hints, page => {
    tried.push(page)
    totals[page]
  })

  (best, tried)
}

test "the likeliest page goes first, and one that can't even tie with it isn't tried" {
  hints = [
    Hint { likeness: 70, removed: 40 },
    Hint { likeness: 50, removed: 41 },
    Hint { added: 41 },
    Hint {},
  ]
  expect search([40, 900, 900, 40], hints) == ([0, 3], [3, 0])
}

test "a hint isn't trusted if the sheet's own page wasn't seen clearly" {
  hints = [Hint { doubt: 300 }, Hint { likeness: 50, removed: 600 }]
  expect search([9, 0], hints).0 == [1]
}

test "unlike pages are given up on only once the sheet has a page" {
  (unlike, failures) = (Hint { likeness: 40, seems_unlike: true }, List<Int?>.filled(20, none))
  expect search(failures + [some(900)], List.filled(21, unlike)).0 == [20]
  expect search([some(900)] + failures, List.filled(21, unlike)).1.size == 1 + most_failures
}

test "hints that are true never change the answer" (pages: List<(u8?, Bool, u8, u8, u8)>) {
  totals: List<Int?> = pages.map(page => page.0.map(pixels => Int(pixels % 4)))
  hints = List.filled_by(pages.size, i => {
    (_, _, likeness, added, removed) = pages[i]
    most = totals[i] else 9
    Hint {
      likeness,
      seems_unlike: totals[i] is none,
      added: min(Int(added % 4), most),
      removed: min(Int(removed % 4), most),
    }
  })

  allowed = List
    .filled_by(pages.size, i => i)
    .filter(i => totals[i] is some(pixels) and (pixels == 0 or not pages[i].1))
  fewest = allowed.filter_map(i => totals[i]).min()
  expect best_pages(pages.map(page => page.1), hints, page => totals[page])
    == allowed.filter(i => totals[i] == fewest)
}

fn placed(fits: [Fit], is_page_blank: [Bool] = [false, false, false]) -> List<Int?> {
  place(fits, is_page_blank, (_, _) => true)
}

test "a page may get several sheets, or none" {
  expect placed([:best([2]), :best([]), :blank, :best([2]), :best([0])]) == [2, none, none, 2, 0]
}

test "sheets that tie wait for the rest, and then take the emptiest and earliest page" {
  expect placed([:best([0, 1]), :best([0])]) == [1, 0]
  expect placed(List.filled(4, Fit.best([2, 0, 1]))) == [0, 1, 2, 0]
  expect placed([:best([0, 1]), :best([1, 2]), :best([0]), :best([0]), :best([1])])
    == [1, 2, 0, 0, 1]
}

test "blank pages that have no sheet take a blank one each, in order" {
  expect placed([:blank, :best([1]), :blank, :blank], [true, false, true]) == [0, 1, 2, none]
  expect placed([:blank, :best([0])], [true, true, true]) == [1, 0]
}

test "a blank page passes over a blank sheet that it can't be compared with" {
  expect place([:blank, :blank], [true, true, true], (page, sheet) => page + sheet == 1) == [1, 0]
  expect place([:blank], [true], (_, _) => false) == [none]
}
