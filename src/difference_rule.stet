// The rule for one pixel, stated for claims. It shares no code with the loops that apply it.
part of difference

// Returns `added`, `removed`, or 0 if the pictures agree at the pixel.
pub spec fn kind_at(approved: Plane, scan: Plane, x: Int, y: Int, tolerance: Tolerance) -> u8 {
  opaque

  claim result == 0 or result == added or result == removed

  if not stands_out(scan, approved, x, y, tolerance)
      and not stands_out(approved, scan, x, y, tolerance) {
    return 0
  }

  if scan.shade(x, y) > approved.shade(x, y) { added } else { removed }
}

spec fn stands_out(picture: Plane, other: Plane, x: Int, y: Int, tolerance: Tolerance) -> Bool {
  around = shades_near(picture, x, y, tolerance).darkest
  is_beyond(
    picture.shade(x, y),
    blurred_at(picture, x, y),
    around,
    shades_near(other, x, y, tolerance),
  )
}

spec data Shades { lightest: u8, darkest: u8 }

spec fn is_beyond(pixel: Int, blurred: Int, around: Int, near: Shades) -> Bool {
  leeway = max(near.darkest - near.lightest, 0) * 3 / 4
  min(pixel, blurred) - near.darkest * 5 / 4 - leeway >= 56
    or (near.lightest >= 56
      and near.lightest - max(pixel, blurred) * 2 - leeway >= 27
      and near.lightest - max(pixel, blurred) * 5 / 4 - leeway >= around / 2 - 15)
}

spec fn blurred_at(picture: Plane, x: Int, y: Int) -> Int {
  (weighed(picture, x, y - 1) + 2 * weighed(picture, x, y) + weighed(picture, x, y + 1) + 8) / 16
}

spec fn weighed(picture: Plane, x: Int, y: Int) -> Int {
  picture.shade(x - 1, y) + 2 * picture.shade(x, y) + picture.shade(x + 1, y)
}

// Whether a step is no longer than the tolerance and a quarter of a pixel.
spec fn is_near(across: Int, down: Int, tolerance: Tolerance) -> Bool {
  16 * (across * across + down * down) <= (4 * tolerance + 1) * (4 * tolerance + 1)
}

spec fn is_nearby(shade: u8, picture: Plane, x: Int, y: Int, tolerance: Tolerance) -> Bool {
  any v in y - tolerance..y + tolerance + 1 {
    any u in x - tolerance..x + tolerance + 1 {
      is_near(u - x, v - y, tolerance) and picture.shade(u, v) == shade
    }
  }
}

// The lightest and the darkest shade near a pixel. Its claims say so, and `wings` needn't be read.
spec fn shades_near(picture: Plane, x: Int, y: Int, tolerance: Tolerance) -> Shades {
  opaque

  claim every v in y - tolerance..y + tolerance + 1 {
    every u in x - tolerance..x + tolerance + 1 {
      if is_near(u - x, v - y, tolerance) {
        result.lightest <= picture.shade(u, v) <= result.darkest
      }
    }
  } by {
    wings_span_the_disk(picture, x, y, tolerance)
  }

  claim is_nearby(result.lightest, picture, x, y, tolerance)
      and is_nearby(result.darkest, picture, x, y, tolerance) by {
    wings_are_in_the_disk(picture, x, y, tolerance, 0)
  }

  wings(picture, x, y, tolerance, 0)
}

// Dark ink where the other picture has only paper nearby is found, whichever picture it's in.
pub proof fn ink_on_paper_differs(
  inked: Plane,
  other: Plane,
  x: Int,
  y: Int,
  tolerance: Tolerance,
) {
  require inked.shade(x, y) >= 224
  require every v in y - tolerance..y + tolerance + 1 {
    every u in x - tolerance..x + tolerance + 1 { other.shade(u, v) == 0 }
  }

  claim kind_at(other, inked, x, y, tolerance) == added
  claim kind_at(inked, other, x, y, tolerance) == removed
}

// So is white print where the other picture has only an even band nearby. Once they're whitened,
// 40% gray is 97, and a scan may fade it to 70.
pub proof fn white_on_band_differs(
  printed: Plane,
  other: Plane,
  x: Int,
  y: Int,
  tolerance: Tolerance,
  band: u8,
) {
  require band >= 70
  require every v in y - 1..y + 2 {
    every u in x - 1..x + 2 { printed.shade(u, v) <= band / 4 }
  }

  require every v in y - tolerance..y + tolerance + 1 {
    every u in x - tolerance..x + tolerance + 1 {
      other.shade(u, v) == band and printed.shade(u, v) <= band
    }
  }

  claim kind_at(other, printed, x, y, tolerance) == removed
  claim kind_at(printed, other, x, y, tolerance) == added
}

pub proof fn same_or_pale_pixels_agree(
  approved: Plane,
  scan: Plane,
  x: Int,
  y: Int,
  tolerance: Tolerance,
) {
  spec (ours, theirs) = (approved.shade(x, y), scan.shade(x, y))
  claim if ours == theirs or max(ours, theirs) < least_ink {
    kind_at(approved, scan, x, y, tolerance) == 0
  }
}

pub spec fn agree_around(a: Plane, b: Plane, x: Int, y: Int, tolerance: Tolerance) -> Bool {
  margin = max(tolerance, 1)
  every v in y - margin..y + margin + 1 {
    every u in x - margin..x + margin + 1 { a.shade(u, v) == b.shade(u, v) }
  }
}

// So a part of a page can be judged from crops of it.
pub proof fn only_nearby_pixels_count(
  approved: Plane,
  scan: Plane,
  approved_crop: Plane,
  scan_crop: Plane,
  x: Int,
  y: Int,
  tolerance: Tolerance,
) {
  require agree_around(approved, approved_crop, x, y, tolerance)
  require agree_around(scan, scan_crop, x, y, tolerance)
  claim kind_at(approved, scan, x, y, tolerance)
    == kind_at(approved_crop, scan_crop, x, y, tolerance)

  agreeing_pictures_look_alike(approved, approved_crop, x, y, tolerance)
  agreeing_pictures_look_alike(scan, scan_crop, x, y, tolerance)
}
