// Reads and compares the files for --any-order. A long contract doesn't fit in memory, so a file is
// read again each time that it's needed.
part of main

// What's kept of an approved page while the sheets are matched.
data Approved {
  input: Input,
  boxes: List<SignatureBox>,
  width: Int,
  content: blank.Content,
  outline: Frozen<Outline>?,
}

fn Approved.of(input: Input, page_boxes: [SignatureBox], settings: Settings) -> Approved {
  areas = page_boxes.map(box => box.area)
  page = input.open().read_page(areas, settings)
  refuse_boxes_beyond(page.picture.area, page_boxes)
  content = if align.is_featureless(page.fine.picture) {
    blank.Content.nothing
  } else {
    blank.content_of(input.open().read_scan([]), [], settings)
  }

  outline = Outline.of(page, areas, settings).map(made => Frozen.of(made))
  Approved { input, boxes: page_boxes, width: page.picture.area.short_side(), content, outline }
}

fn Approved.is_blank(self) -> Bool { @content == :nothing }

fn Approved.compare(self, sheet: Input, settings: Settings) -> Comparison? {
  compare_inputs(@input, sheet, @boxes, settings)
}

// The same for a sheet that has been read. Its paper is judged again, outside this page's boxes.
fn Approved.changed_pixels(self, scan: RawScan, settings: Settings) -> Int? {
  areas = @boxes.map(box => box.area)
  raw = RawScan { ..scan, paper: picture.paper_outside(scan.picture, areas) }
  found = try compare.compare(@input.open().read_page(areas, settings), raw, areas, settings)
  found.changes.sum(mark => mark.pixel_count())
}

fn find_fit(sheet: Input, pages: [Approved], settings: Settings) -> Fit {
  scan = sheet.open().read_scan([])
  if blank.is_blank(scan, pages.map(page => page.width), settings) {
    // What look like holes may be all of a page's print.
    own_pages = indexes_below(pages.size).filter(index => {
      pages[index].content == :only_holes and pages[index].changed_pixels(scan, settings) == 0
    })

    return if own_pages.is_empty() { :blank } else { :best(own_pages) }
  }

  is_page_blank = pages.map(page => page.is_blank())
  hints = if Thumbnail.of_scan(scan) is some(small) {
    glance.hints(pages.map(page => page.outline), small)
  } else {
    List.filled(pages.size, Hint {})
  }

  :best(
    matching.best_pages(is_page_blank, hints, page => pages[page].changed_pixels(scan, settings))
  )
}

fn check_in_any_order(
  approved: [Input],
  sheets: [Input],
  all_boxes: [SignatureBox],
  settings: Settings,
) -> Contract {
  // No approved page, and no sheet, is passed over.
  claim if succeeds {
    result.page_count == approved.size and result.sheets.size == sheets.size
  }

  trial = Settings { ..settings, draws_crops: false }
  pages = cores.map(indexes_below(approved.size), index => {
    Approved.of(approved[index], all_boxes.filter(box => box.page == index + 1), trial)
  })

  fits = cores.map(sheets, sheet => find_fit(sheet, pages, trial))
  places = matching.place(fits, pages.map(page => page.is_blank()), (page, sheet) => {
    pages[page].compare(sheets[sheet], trial)?.changes.size == 0
  })

  scanned = cores.map(indexes_below(sheets.size), index => {
    pairing = places[index].map(page => pair_up(sheets[index], pages, page, settings))
    Sheet { name: sheets[index].name, is_blank: fits[index] is :blank, pairing }
  })

  Contract { order: :any_order, page_count: approved.size, sheets: scanned }
}

// What's reported of a sheet comes from this comparison alone, whatever else it was tried with.
fn pair_up(sheet: Input, pages: [Approved], index: Int, settings: Settings) -> Pairing {
  claim before compare_inputs(page, scanned, given, used) {
    identical(page, pages[index].input)
      and identical(scanned, sheet)
      and given == pages[index].boxes
      and used == settings
  }

  claim if succeeds {
    result.page == index + 1
      and last compare_inputs returned made
      and identical(made, some(result.found))
  }

  found = pages[index].compare(sheet, settings) else fail BadInput {
    message: "{sheet.path}: it or its page changed while they were being read",
  }

  Pairing { page: index + 1, found }
}

// Draws each unmatched sheet, and each page that wasn't found. In name order, their numbers are
// enough to find them by.
fn draw_miniatures(checked: Contract, approved: [Input], sheets: [Input]) -> Map<Entry, List<u8>> {
  if checked.order == :by_name { return Map() }
  shown = checked.entries().filter(entry => match entry {
    :sheet(index) => checked.sheets[index].is_unmatched()
    :not_found(_) => true
  })

  Map.of_pairs(cores.map(shown, entry => {
    input = match entry {
      :sheet(index) => sheets[index]
      :not_found(page) => approved[page - 1]
    }

    (entry, crop.miniature(input.open().read_scan([]).picture))
  }))
}
