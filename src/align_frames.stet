// Measures the waves on the frames of boxes, which often have no other print in their rows.
part of align

// Returns the print that's so close to each box that it's ignored along with the box's own.
pub fn frames_of(page: Page, boxes: [Rect]) -> List<Frame> {
  margin = (2 * ink_spread + tile_reach) * page.fine.factor
  boxes.filter_map(box => Frame.around(box, margin, page.picture, boxes))
}

// Returns how far across and down a square has to move to be centered on the edges of a framed
// box, for those that are in it or just beside it.
fn Level.moves_onto_frame(self, square: Rect) -> (Int?, Int?) {
  near = square.grown(ink_spread + tile_reach)
  (x, y) = (square.left + square.width() / 2, square.top + square.height() / 2)
  var across = List<Int>(), down = List<Int>()
  for box in @framed {
    if box.overlap(near) is none { continue }
    for edge in [box.left, box.right] {
      if near.has(edge, y) { across.push(edge - x) }
    }

    for edge in [box.top, box.bottom] {
      if near.has(x, edge) { down.push(edge - y) }
    }
  }

  (across.min_by(move => move.abs()), down.min_by(move => move.abs()))
}

// At a square's edge a line is measured badly, and a stroke beside it can be taken for it. So each
// part of the shift is measured with the frame in the middle. Returns none if there's no frame.
fn Level.find_on_frame(self, printed: Plane, seen: Plane, square: Rect) -> Finding? {
  (across, down) = @moves_onto_frame(square)
  side = across.map(move => patch.find(printed, seen, square.moved(move, 0), tile_reach, @boxes))
  end = down.map(move => patch.find(printed, seen, square.moved(0, move), tile_reach, @boxes))
  some(:found(by_side)) = side else return end else side
  some(:found(by_end)) = end else return side
  shift = Point { x: by_side.shift.x, y: by_end.shift.y }
  :found(Match { ..by_side, shift, y_certainty: by_end.y_certainty })
}

// Returns the indexes of the page's quarters that were measured on the top or bottom of a frame.
fn Level.on_frame_ends(self, quarters: [Finding]) -> List<Int> {
  if @framed.is_empty() { return [] }
  var indexes = List<Int>()
  for i, square in squares_over(@area(), wave_tile_side, wave_tile_side) {
    if quarters[i] is not :blank and @moves_onto_frame(square).1 is not none { indexes.push(i) }
  }

  indexes
}
