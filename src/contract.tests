import ./plane { Rect }

fn page_with(sizes: [Size]) -> Outcome {
  changes = sizes.map(added => Mark { area: Rect.sized(0, 0, 9, 9), added, removed: 0 })
  :compared(Comparison { changes, speck_count: 2, box_ink: [] })
}

test "the worst page decides" {
  expect verdict([page_with([]), page_with([])]) == :unchanged
  expect verdict([page_with([]), :unaligned]) == :not_verified
  expect verdict([:unaligned, page_with([7])]) == :changed
  expect verdict([page_with([]), each(Outcome.missing, :extra)]) == :changed
}

test "changes are ranked across pages, and a tie goes to the earlier page" {
  ranked = ranked_changes([page_with([7, 30]), :unaligned, page_with([30, 50])])
  expect ranked.map(change => (change.page, change.mark.added))
    == [(3, 50), (1, 30), (3, 30), (1, 7)]
}

test "boxes may be listed in any order" {
  signed = Outcome.compared(Comparison { changes: [], speck_count: 0, box_ink: [0, 90] })
  listed = [2, 1, 2].map(page => SignatureBox { page, area: Rect.sized(0, 0, 9, 9), name: "A" })
  expect box_states([:unaligned, signed], listed) == [:empty, :not_checked, :new_ink(90)]
}
