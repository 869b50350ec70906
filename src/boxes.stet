// Reads the list of signature boxes. Each has a line such as
//
//     3  300 2400  900 200  Buyer's signature
//
// which gives its page, its left and top edges, its width and height in the approved page's pixels,
// and its name. Blank lines, and lines that start with #, are skipped.
import ./plane { Rect }
import ./raster

// Pages are numbered from 1.
pub data SignatureBox { page: Int, area: Rect, name: Text }

pub data BadLine { number: Int }

pub fn parse(text: Str) -> List<SignatureBox> {
  var boxes = List<SignatureBox>()
  for index, line in text.trim_prefix("\u{feff}").lines() {
    if line.is_blank() or line.trim().starts_with("#") { continue }
    boxes.push(parse_line(line) else fail BadLine { number: index + 1 })
  }

  boxes
}

fn parse_line(line: Str) -> SignatureBox? {
  words = line.words().list()
  if words.size < 6 { return none }
  [page, left, top, width, height] =
    words[..5].filter_map(word => word.parse_digits(10)) else return none
  if page == 0 or width == 0 or height == 0 { return none }
  if [left, top, width, height].any(pixels => pixels > raster.max_side) { return none }
  SignatureBox { page, area: Rect.sized(left, top, width, height), name: words[5..].join(" ") }
}
