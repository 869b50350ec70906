// Turns a picture file into a plane of ink, in which the paper is 0 whatever its tint.
import ./netpbm
import ./plane { Plane }
import ./png
import ./raster { Problem }

// A sheet that's darker than this counts as inked, so that a black scan isn't taken for a blank.
const darkest_paper = 80

// How much darker than its usual tint a sheet's grain may be.
const grain = 8

pub fn read(file: [u8]) -> Plane {
  var picture = if png.is_png(file) { png.decode(file) } else { netpbm.decode(file) }
  whiten_paper(edit picture)
  picture
}

pub fn read_png<E>(size: Size, read_at: fn(Int, edit [u8]) fails E | Problem) -> Plane {
  var picture = png.decode_in_pieces(size, read_at)
  whiten_paper(edit picture)
  picture
}

pub fn whiten_paper(edit picture: Plane) {
  stretch(edit picture.pixels, min(paper_tint(picture.pixels), darkest_paper) + grain)
}

// Returns the darkness that a quarter of the pixels don't exceed, judged from a sample of them.
fn paper_tint(pixels: [u8]) -> u8 {
  var counts = [0; 256]
  for i in 0..pixels.size by 13 { counts[Int(pixels[i])] += 1 }

  var left = counts.sum().ceil_div(4)
  for darkness, count in counts {
    left -= count
    if left <= 0 { return u8(darkness) }
  }

  panic("the counts add up to more than a quarter of their sum")
}

// Maps `paper` and anything paler to 0, and keeps black at 255.
simd fn stretch(edit pixels: [u8], paper: u8) {
  require paper <= darkest_paper + grain

  gain = u16((255 * 256).ceil_div(255 - Int(paper)))
  for edit pixel in pixels {
    pixel = u8.wrap((u16(max(pixel, paper) - paper) *% gain) >> 8)
  }
}
