// Decides which maps to try. An attempt corrects the scale that it starts from by only a few
// percent, so the search goes through up to three guesses, and stops at one that's clearly right:
// 1. The page is as wide as its scan.
// 2. The scan has the page's own resolution, and has white around it or lacks a side.
// 3. The page is narrower than its scan, at any resolution, as on a large glass.
part of align

// A page may fill as little as five sixths of its scan. These are parts of the scan's width.
const least_share = 5.0 / 6.0
pub const narrower_shares: [F64; 3] = [0.94, 0.885, least_share]

// Half the step between those. A scale that's this close to a start's needs no other.
const scale_slack = 0.03
const smallest_share = least_share * (1.0 - scale_slack)

// A page that isn't as wide as its scan may be a tenth of its length from the middle, so the search
// for its landmarks goes a little farther than that.
const far_reach_divisor = 8

// How far a landmark may be from where a map puts it, in coarse pixels, and still agree with it.
// The maps that are voted on only move, turn and scale, so a feeder's stretch and waves leave a
// pixel or so. A match in the next line of text is about 7 off, and mustn't count. The exact value
// matters little, since the map is refined afterward.
const landmark_slack = 1.5

// A start for the third guess is judged by this many of the landmarks.
const probe_count = 6

// What all the attempts on one page and scan share.
type Search {
  page: Rect,
  scan: Rect,
  coarse: read Level,
  fine: read Level,
  landmarks: List<Rect>,
  tiles: List<List<Tile>>,
}

fn find_page(page: Rect, scan: Rect, coarse: Level, fine: Level) -> Attempt? {
  // A map is accepted only if the page's tiles were recognized where that same map puts them.
  claim if result is some(chosen) { fine.confirms(chosen, fine.tiles()) }

  search = Search { page, scan, coarse, fine, landmarks: coarse.landmarks(), tiles: fine.tiles() }
  as_wide = search.best_from(placements(page, scan), coarse.wide_reach())
  if as_wide is some(found) and search.is_surely_as_wide(found) { return as_wide }

  own = search.at_own_resolution()
  if own is some(found) and search.surely_lacks_side(found) { return own }

  best = search.better(as_wide, own, :ink_lacking)
  if best is some(found) and search.rules_out_narrower(found) { return best }

  search.among_narrower(best)
}

fn Search.full_width_scale(self) -> F64 { prepare.full_width_scale(@page, @scan) }

fn Search.far_reach(self) -> Int { @coarse.area().long_side().ceil_div(far_reach_divisor) }

fn Search.is_surely_as_wide(self, found: Attempt) -> Bool {
  found.has_scale(@full_width_scale()) and found.has_enough_print_for_scale()
}

// Returns none without a search if that resolution is too far from the first guess, or is within a
// hundredth of it and so was just tried.
fn Search.at_own_resolution(self) -> Attempt? {
  claim @confirms(result)

  share = 1.0 / @full_width_scale()
  if not (smallest_share <= min(share, @full_width_scale()) <= 0.99) { return none }
  @best_from(placements(@page, @scan, share), @far_reach())
}

// A word or two can't tell a coarser scan from one that lacks a side, but the scan's length does.
fn Search.surely_lacks_side(self, found: Attempt) -> Bool {
  full_length_scale = F64(@scan.long_side()) / F64(@page.long_side())
  found.has_scale(1.0) and @full_width_scale() < min(1.0, full_length_scale) - scale_slack
}

// Either of the first two guesses is likelier than the third, and any other scale needs evidence.
fn Search.rules_out_narrower(self, found: Attempt) -> Bool {
  found.has_scale(@full_width_scale())
    or found.has_scale(1.0)
    or (found.has_enough_print_for_scale() and found.places_all_print())
}

// Returns the best of the `known` attempt and those for the third guess.
fn Search.among_narrower(self, take known: Attempt?) -> Attempt? {
  claim if @confirms(known) { @confirms(result) }

  var best = known
  for start in @likeliest(narrower_shares.flat_map(share => placements(@page, @scan, share))) {
    best = @better(best, @best_from([start], @far_reach()), :ink_lacking)
  }

  // With more white than is allowed, print that's out of place may only show that the scale is
  // wrong.
  chosen = try best
  is_too_small = chosen.scales().any(scale => scale < smallest_share * @full_width_scale())
  if is_too_small and not chosen.places_all_print() { none } else { chosen }
}

// Returns the starts from which a few landmarks are found best, if half of them are found at all.
fn Search.likeliest(self, starts: [Affine]) -> List<Affine> {
  if @landmarks.is_empty() { return [] }
  count = min(@landmarks.size, probe_count)
  probes = List.filled_by(count, i => @landmarks[(2 * i + 1) * @landmarks.size / (2 * count)])
  scored = starts.filter_map(start => {
    matches = matches_in(@coarse.search(start, probes, @far_reach()))
    if 2 * matches.size < count { return none }
    agreed = fit.consensus(matches, landmark_slack)
    (start, matches.size + fit.support(matches, agreed, landmark_slack))
  })

  most = scored.map(((_, score)) => score).max()
  scored.filter(((_, score)) => score == most).map(((start, _)) => start)
}

// Looks for the landmarks within `reach` of each start, and tries the map that they agree on.
fn Search.best_from(self, starts: [Affine], reach: Int) -> Attempt? {
  claim @confirms(result)

  var best: Attempt? = none, seeds = List<Seed>()
  for start in starts {
    matches = matches_in(@coarse.search(start, @landmarks, reach))
    if matches.min_by(found => found.shift.length()) is some(nearest) {
      seeds.push(Seed { start, landmark: nearest })
    }

    agreed = fit.improve(fit.consensus(matches, landmark_slack), matches, landmark_slack)
    attempt = @attempt_near(@coarse.correct(start, agreed), start) else continue
    is_done = attempt.finds_every_tile()
    best = @better(best, attempt, :tiles_found)
    if is_done { break }
  }

  @among_rivals(best, seeds, reach)
}

// Where rows are alike, the landmarks may have agreed on the wrong ones.
fn Search.among_rivals(self, take known: Attempt?, seeds: [Seed], reach: Int) -> Attempt? {
  claim if @confirms(known) { @confirms(result) }

  if known is some(found) and found.places_all_print() { return known }
  var best = known
  for rival in @coarse.rivals(seeds, best?.map, reach) {
    attempt = @attempt_near(rival.map, rival.start) else break
    is_done = attempt.places_all_print()
    best = @better(best, attempt, :quarters_placed)
    if is_done { break }
  }

  best
}
