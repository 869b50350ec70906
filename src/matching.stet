// Decides which approved page each scanned sheet stands for, when they may be in any order. Pages
// and sheets go by their indexes here, which follow the order of their names.

// A sheet that isn't blank has the pages that it fits best, which are several if they tie.
pub type Fit = blank | best(List<Int>)

// What a quick look says of a sheet and a page. By default it rules nothing out.
pub data Hint {
  likeness: Int = 100,
  seems_unlike: Bool = false,
  added: Size = 0,    // a low estimate of the pixels that would be added
  removed: Size = 0,  // and of those that would be removed
  doubt: Size = 0,    // the same for all the print that wasn't clearly seen
}

// How many pages that seem unlike a sheet may fail to align before the rest are passed over.
const most_failures = 8

// Returns the pages against which a sheet's changes total the fewest pixels. `changed_pixels` gives
// none for a page that the sheet can't be aligned with. It's slow, so the likeliest pages go first,
// and once the sheet has one, those that the hints rule out aren't tried.
pub fn best_pages<E>(
  is_page_blank: [Bool],
  hints: [Hint],
  changed_pixels: fn(Int) -> Int? fails E,
) -> List<Int> {
  require hints.size == is_page_blank.size

  // Whatever the hints say, a sheet is unmatched only if no page with print can be aligned with it.
  claim if succeeds and result.is_empty() {
    every page, is_blank in is_page_blank { is_blank or changed_pixels(page) is none }
  }

  // A blank page never takes a sheet that has a change.
  claim if succeeds {
    every page in result {
      changed_pixels(page) is some(pixels) and (pixels <= 0 or not is_page_blank[page])
    }
  }

  var order = List.filled_by(hints.size, page => page)
  order.sort_by(page => (hints[page].added > 0, -hints[page].likeness))
  prove every page in 0..hints.size { order.has(page) }
  prove every page in order { 0 <= page < hints.size }

  var best = List<Int>(), fewest = Int.max_value(), failures = 0
  for at, page in order {
    invariant if best.is_empty() {
      fewest == Int.max_value()
        and every done in order[..at] { is_page_blank[done] or changed_pixels(done) is none }
    }

    invariant every kept in best {
      0 <= kept < hints.size
        and changed_pixels(kept) is some(pixels)
        and (pixels <= 0 or not is_page_blank[kept])
    }

    // Anything can be aligned with a blank page.
    (hint, most) = (hints[page], if is_page_blank[page] { 0 } else { fewest })
    if hint.added > most { continue }
    if best.first() is some(leader) {
      // If the quick look did badly on the sheet's own page, it may have on this one.
      if hint.removed - 2 * hints[leader].doubt > most { continue }
      if hint.seems_unlike and failures >= most_failures { continue }
    }

    pixels = changed_pixels(page) else {
      if hint.seems_unlike { failures += 1 }
      continue
    }

    if pixels > most { continue }
    if pixels < fewest { best.clear() }
    fewest = pixels
    best.push(page)
  }

  best.sorted()
}

// Returns each sheet's page, if it gets one. `is_unchanged` takes a blank page and a blank sheet.
pub fn place<E>(
  fits: [Fit],
  is_page_blank: [Bool],
  is_unchanged: fn(Int, Int) -> Bool fails E,
) -> List<Int?> {
  // A sheet that fits any page gets one of its best, and a blank sheet gets only a blank page.
  claim if succeeds {
    result.size == fits.size
      and every sheet, fit in fits { is_allowed(result[sheet], fit, is_page_blank) }
  }

  var places = place_marked(fits)
  for page, is_blank in is_page_blank {
    if not is_blank or places.has(page) { continue }
    for sheet, fit in fits {
      if fit is :blank and places[sheet] is none and is_unchanged(page, sheet) {
        places[sheet] = page
        break
      }
    }
  }

  places
}

spec fn is_allowed(place: Int?, fit: Fit, is_page_blank: [Bool]) -> Bool {
  :best(pages) = fit else {
    page = place else return true
    return 0 <= page < is_page_blank.size and is_page_blank[page]
  }

  if place is some(page) { pages.has(page) } else { pages.is_empty() }
}

// Sheets that tie wait for the rest, so that they fill the pages that those leave without a sheet.
fn place_marked(fits: [Fit]) -> List<Int?> {
  claim result.size == fits.size and every sheet, fit in fits { is_allowed(result[sheet], fit, []) }

  var places: List<Int?> = fits.map(fit => if fit is :best([only]) { some(only) } else { none })
  for sheet, fit in fits {
    :best(pages) = fit else continue
    if pages.size > 1 {
      places[sheet] = pages.min_by(page => (places.count(place => place == page), page))
    }
  }

  places
}
