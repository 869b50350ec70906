// Finds other places where a page may lie. In a page of like rows, each landmark is found in
// whichever row happens to fall best on the pixels. So they can agree on a map that's some rows
// off, or on a false turn or scale.
part of align

// A page whose print isn't all in place is tried in at most this many other places, where it lacks
// at most this many times as much ink in the smallest copies.
const most_rivals = 4
const most_rival_lack = 2.0

// A placement, and a landmark that was found from it.
data Seed { start: Affine, landmark: Match }

// Follows the print outward from one landmark, in steps too short to mistake a row for the next.
// That gives the right turn and scale, even if the landmark was found in the wrong row. Returns
// none if most of the print isn't there.
fn Level.grow(self, seed: Seed) -> Affine? {
  half = landmark_side / 2
  Point { x, y } = seed.landmark.center
  var map = @moved(seed.start, seed.landmark.shift), step = half
  while 2 * step < @area().long_side() {
    reached = Rect.sized(warp.whole(x), warp.whole(y), 0, 0).grown(half + step)
    near = squares_over(reached, landmark_side, max(half, step / 2))
      .filter(square => reached.covers(square))
    findings = @search(map, near, tile_reach)
    if matches_in(findings).size < findings.count(finding => finding is :unlike) { return none }
    map = @refine(map, findings)
    step *= 2
  }

  map
}

fn Level.moved(self, map: Affine, shift: Point) -> Affine {
  @correct(map, Affine { ..warp.identity, offset: shift })
}

// Another map that the page may fit, and how much of its ink the scan lacks there.
data Rival { start: Affine, map: Affine, lack: Int }

// Returns the maps that may be better than the `known` one, with the likeliest first.
fn Level.rivals(self, seeds: [Seed], known: Affine?, reach: Int) -> List<Rival> {
  area = @area()
  printed = @printed(area)
  var rivals = List<Rival>()
  for seed in seeds {
    grown = @grow(seed) else continue
    for shift in repeats.likely_shifts(printed, @seen(grown, area, reach), reach) {
      map = @moved(grown, shift)
      lack = repeats.missing_ink(printed, @seen(map, area, 0))
      rivals.push(Rival { start: seed.start, map, lack })
    }
  }

  if known is some(map) {
    most_lack = most_rival_lack * F64(repeats.missing_ink(printed, @seen(map, area, 0)))
    rivals.retain(rival => F64(rival.lack) <= most_lack and not @are_close(rival.map, map))
  }

  rivals.sort_by(rival => rival.lack)
  rivals.truncate(most_rivals)
  rivals
}

// Whether two maps put each corner of the page in about the same place.
fn Level.are_close(self, first: Affine, second: Affine) -> Bool {
  (area, factor) = (@area(), F64(@page.factor))
  between = first.inverse().after(second)
  [area.top, area.bottom].all(y => [area.left, area.right].all(x => {
    corner = Point { x: F64(x), y: F64(y) }.times(factor)
    between.apply(corner).minus(corner).length() <= factor
  }))
}
