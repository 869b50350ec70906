part of picture

spec fn agree_outside_boxes(a: Tints, b: Tints) -> Bool {
  a.boxes == b.boxes and a.counts == b.counts and a.boxed_total == b.boxed_total
}

fn add_to_both(
  edit before: Tints,
  edit after: Tints,
  area: Rect,
  y: Int,
  unsigned: [u8],
  signed: [u8],
) {
  proved require agree_outside_boxes(before, after), signed.size == unsigned.size
  proved require every x in 0..signed.size {
    signed[x] == unsigned[x] or before.boxes.any(box => box.has(x, y))
  }

  claim agree_outside_boxes(before, after) and before.boxes == old before.boxes

  prove every first: Int {
    if split_samples(unsigned, y, first, before.boxes) returns a
        and split_samples(signed, y, first, before.boxes) returns b {
      a.0 == b.0 and a.1.size == b.1.size
    }
  }

  before.add_row(area, y, unsigned)
  after.add_row(area, y, signed)
}
