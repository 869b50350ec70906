// Tries one map for the whole page, and says what the result shows. The tests go from the weakest
// to the strongest: the page is recognized, every tile is found, and all the print is in place. How
// much print there is, and so whether the scale can be trusted, is a separate question.
part of align

// A map for the whole page, and what was found of each tile near where it puts it.
data Attempt { map: Affine, tiles: List<TileFinding> }

// Refines a rough map. Returns none if the page isn't there, or is too distorted from its `start`.
fn Search.attempt_near(self, rough: Affine, start: Affine) -> Attempt? {
  claim @confirms(result)

  // These take in what's too plain to be a landmark, such as a page number far below the text.
  coarse_tiles = squares_over(@coarse.area(), landmark_side, landmark_side)
  var map = @coarse.refine(rough, @coarse.search(rough, coarse_tiles, tile_reach))
  found = @fine.search_tiles(map, @tiles, wants_quarters: false)
  map = @fine.refine(map, found.map(tile => tile.whole))
  if start.inverse().after(map).distance_from(warp.identity) > fit.most_distortion { return none }

  attempt = Attempt { map, tiles: @fine.search_tiles(map, @tiles, wants_quarters: true) }
  if attempt.recognizes(@fine.page.picture) { attempt } else { none }
}

spec fn Search.confirms(self, attempt: Attempt?) -> Bool {
  if attempt is some(made) { @fine.confirms(made, @tiles) }
}

spec fn Level.confirms(self, attempt: Attempt, tiles: [List<Tile>]) -> Bool {
  is_recognized(@page.picture, attempt.tiles)
    and if @search_tiles(attempt.map, tiles, true) returns found { identical(attempt.tiles, found) }
}

// Either the page is featureless, or some tile was found and no more were unlike than found.
spec fn is_recognized(page: SparsePlane, tiles: [TileFinding]) -> Bool {
  found = tiles.count(tile => tile.whole is :found(_))
  is_featureless(page)
    or (found > 0 and 2 * found >= found + tiles.count(tile => tile.whole is :unlike))
}

// Whether at least half of the tiles that could be compared were found. A tile that was erased has
// no say, so that a page that lost most of its text is still aligned, and the loss is shown. Nor
// has one that's covered by a signature.
fn Attempt.recognizes(self, page: SparsePlane) -> Bool {
  claim result == is_recognized(page, @tiles)

  @found_tile_count() >= max(1, @tiles.count(tile => tile.whole is :unlike)) or is_featureless(page)
}

fn Attempt.found_tile_count(self) -> Int { @tiles.count(tile => tile.whole is :found(_)) }

// A tile may be found several pixels from where the map puts it.
fn Attempt.finds_every_tile(self) -> Bool { @tiles.all(tile => tile.whole is :blank | :found(_)) }

// Whether some quarter of a tile surely is where the map puts it, and none surely isn't.
fn Attempt.places_all_print(self) -> Bool {
  @placed_quarter_count() > 0 and not @tiles.any(tile => tile.quarters.any(is_lost))
}

fn Attempt.placed_quarter_count(self) -> Int { @tiles.sum(tile => tile.quarters.count(is_placed)) }

// Whether a square's print surely isn't where the map puts it.
fn is_lost(finding: Finding) -> Bool {
  found = finding.best_match() else return finding is not :blank
  (found.x_certainty != :guess and found.shift.x.abs() > tile_slack)
    or (found.y_certainty != :guess and found.shift.y.abs() > tile_slack)
}

// Whether it surely is there.
fn is_placed(finding: Finding) -> Bool {
  :found(found) = finding else return false
  found.x_certainty != :guess and found.y_certainty != :guess and not is_lost(finding)
}

// This many quarters of tiles are about two lines of text. A word or two fits at wrong scales too.
const least_quarters_for_scale = 64

fn Attempt.has_enough_print_for_scale(self) -> Bool {
  @placed_quarter_count() >= least_quarters_for_scale
}

fn Attempt.scales(self) -> [F64; 2] { [@map.across.length(), @map.down.length()] }

fn Attempt.has_scale(self, expected: F64) -> Bool {
  @scales().all(scale => (scale / expected - 1.0).abs() <= scale_slack)
}

// What picks the better of two attempts, which depends on how they came to differ.
type Yardstick =
  | tiles_found      // for ways up, since a table can be recognized upside down too
  | quarters_placed  // for like rows, where a map that's a row off still finds nearly every tile
  | ink_lacking      // for scales, where a few words may be found and placed at each of them

// Returns the `known` attempt unless the `other` is better.
fn Search.better(
  self,
  take known: Attempt?,
  take other: Attempt?,
  yardstick: Yardstick,
) -> Attempt? {
  claim identical(result, known) or identical(result, other)

  (some(first), some(second)) = (known, other) else return known else other
  if @score(second, yardstick) > @score(first, yardstick) { other } else { known }
}

// An attempt that leaves any print out of place counts as lacking an eighth more ink. That's meant
// only to settle a near tie. It's small because an altered page has print out of place even at the
// right scale. The exact fraction is a guess, which no test pins down.
const misplaced_penalty_divisor = 8

fn Search.score(self, attempt: Attempt, yardstick: Yardstick) -> Int {
  match yardstick {
    :tiles_found => attempt.found_tile_count()
    :quarters_placed => attempt.placed_quarter_count()
    :ink_lacking => {
      area = @fine.area()
      lack = repeats.missing_ink(@fine.printed(area), @fine.seen(attempt.map, area, 0))
      if attempt.places_all_print() { -lack } else { -lack - lack / misplaced_penalty_divisor }
    }
  }
}
