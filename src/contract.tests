import ./plane { Rect }

fn page_with(sizes: [Size]) -> Outcome {
  changes = sizes.map(added => Mark { area: Rect.sized(0, 0, 9, 9), added, removed: 0 })
  :compared(Comparison { changes, speck_count: 2 })
}

test "the worst page decides" {
  expect verdict([page_with([]), page_with([])]) == :unchanged
  expect verdict([page_with([]), :unaligned]) == :not_verified
  expect verdict([:unaligned, page_with([7])]) == :changed
}

test "changes are ranked across pages, and a tie goes to the earlier page" {
  ranked = ranked_changes([page_with([7, 30]), :unaligned, page_with([30, 50])])
  expect ranked.map(change => (change.page, change.mark.added))
    == [(3, 50), (1, 30), (3, 30), (1, 7)]
}
