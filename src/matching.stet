// Decides which approved page each scanned sheet stands for, when they may be in any order. Pages
// and sheets go by their indexes here, which follow the order of their names.

// A sheet that isn't blank has the pages that it fits best, which are several if they tie.
pub type Fit = blank | best(List<Int>)

// Returns the pages against which a sheet's changes total the fewest pixels. `changed_pixels` gives
// none for a page that the sheet can't be aligned with.
pub fn best_pages<E>(is_page_blank: [Bool], changed_pixels: fn(Int) -> Int? fails E) -> List<Int> {
  var best = List<Int>(), fewest = Int.max_value()
  for page, is_blank in is_page_blank {
    pixels = changed_pixels(page) else continue

    // Anything can be aligned with a blank page.
    if pixels > if is_blank { 0 } else { fewest } { continue }
    if pixels < fewest { best.clear() }
    fewest = pixels
    best.push(page)
  }

  best
}

// Returns each sheet's page, if it gets one. `is_unchanged` takes a blank page and a blank sheet.
pub fn place<E>(
  fits: [Fit],
  is_page_blank: [Bool],
  is_unchanged: fn(Int, Int) -> Bool fails E,
) -> List<Int?> {
  // A sheet that fits any page gets one of its best, and a blank sheet gets only a blank page.
  claim if succeeds {
    result.size == fits.size
      and every sheet, fit in fits { is_allowed(result[sheet], fit, is_page_blank) }
  }

  var places = place_marked(fits)
  for page, is_blank in is_page_blank {
    invariant places.size == fits.size
      and every sheet, fit in fits { is_allowed(places[sheet], fit, is_page_blank) }

    if not is_blank or places.has(page) { continue }
    for sheet, fit in fits {
      if fit is :blank and places[sheet] is none and is_unchanged(page, sheet) {
        places[sheet] = page
        break
      }
    }
  }

  places
}

spec fn is_allowed(place: Int?, fit: Fit, is_page_blank: [Bool]) -> Bool {
  :best(pages) = fit else {
    page = place else return true
    return 0 <= page < is_page_blank.size and is_page_blank[page]
  }

  if place is some(page) { pages.has(page) } else { pages.is_empty() }
}

// Sheets that tie wait for the rest, so that they fill the pages that those leave without a sheet.
fn place_marked(fits: [Fit]) -> List<Int?> {
  claim result.size == fits.size and every sheet, fit in fits { is_allowed(result[sheet], fit, []) }

  var places: List<Int?> = fits.map(fit => if fit is :best([only]) { some(only) } else { none })
  for sheet, fit in fits {
    :best(pages) = fit else continue
    if pages.size > 1 {
      places[sheet] = pages.min_by(page => (places.count(place => place == page), page))
    }
  }

  places
}
