// The terms in which the claims on a comparison are stated.
part of compare

spec fn are_identical(page: Page, scan: Scan) -> Bool {
  scan.factor == 1
    and page.picture.area == scan.source.area
    and every x: Int, y: Int { page.picture.at(x, y) == scan.source.at(x, y) }
}

spec fn is_same_once_whitened(page: Page, raw: RawScan) -> Bool {
  page.picture.area == raw.picture.area
    and not raw.picture.pixels.is_empty()
    and every x: Int, y: Int {
      page.picture.at(x, y) == picture.whitened(raw.picture.at(x, y), raw.paper)
    }
}

pub spec fn Comparison.is_clean(self) -> Bool {
  @changes.is_empty()
    and @holes.is_empty()
    and @speck_count == 0
    and @box_ink.all(pixels => pixels == 0)
    and not @is_cut_short
    and @cut_boxes.is_empty()
}

spec fn reports_cut(found: Comparison, covered: Coverage, page: Page, boxes: [Rect]) -> Bool {
  area = page.picture.area
  found.is_cut_short == covered.cuts_short(area, align.is_featureless(page.fine.picture))
    and every box in boxes {
      found.cut_boxes.has(box) == (found.is_cut_short and not covered.shows(box))
    }
}
