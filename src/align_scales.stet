// Finds a page that's narrower than its scan, as on a large glass, or wider, as when a side is cut.
// A search corrects the scale that it starts from by only a few percent, so others are tried too.
part of align

// A page may fill as little as five sixths of its scan. These are parts of the scan's width.
const least_share = 5.0 / 6.0
pub const narrower_shares: [F64; 3] = [0.94, 0.885, least_share]

// Half the step between those. A scale that's this close to a start's needs no other.
const scale_slack = 0.03
const smallest_share = least_share * (1.0 - scale_slack)

// The page may be a tenth of its length from the middle, so the search goes a little farther.
const far_reach_divisor = 8

// This many quarters of tiles are about two lines of text.
const least_telling_count = 64

// A start is judged by this many of the landmarks.
const probe_count = 6

fn best_at_any_scale(coarse: Level, fine: Level, page: Rect, scan: Rect) -> Attempt? {
  claim if result is some(chosen) { fine.confirms(chosen, fine.tiles()) }

  var best = best_attempt(coarse, fine, placements(page, scan))
  (far, nominal) = (Level { ..coarse, reach_divisor: far_reach_divisor }, nominal_scale(page, scan))
  if best is some(found) and found.is_telling() and found.has_scale(nominal) { return best }

  // Most scans have their page's own resolution. Within a hundredth, that was just tried.
  share = 1.0 / nominal
  if smallest_share <= min(share, nominal) <= 0.99 {
    own = best_attempt(far, fine, placements(page, scan, share))

    // A word or two can't tell a coarser scan from one that lacks a side, but its length does.
    lacks_side = nominal < min(1.0, F64(scan.long_side()) / F64(page.long_side())) - scale_slack
    if lacks_side and own is some(found) and found.has_scale(1.0) { return own }
    best = fine.better(best, own)
  }

  if best is some(found) and found.is_settled(nominal) { return best }
  for start in far.likeliest(narrower_shares.flat_map(part => placements(page, scan, part))) {
    best = fine.better(best, best_attempt(far, fine, [start]))
  }

  // With more white than that, print that's out of place may only show that the scale is wrong.
  chosen = try best
  is_too_small = chosen.scales().any(scale => scale < smallest_share * nominal)
  if is_too_small and not chosen.fits_everywhere() { none } else { chosen }
}

fn Attempt.scales(self) -> [F64; 2] { [@map.across.length(), @map.down.length()] }

fn Attempt.has_scale(self, expected: F64) -> Bool {
  @scales().all(scale => (scale / expected - 1.0).abs() <= scale_slack)
}

// Whether it placed enough print to show the scale. A word or two fits at wrong ones too.
fn Attempt.is_telling(self) -> Bool { @placed_count() >= least_telling_count }

fn Attempt.is_settled(self, nominal: F64) -> Bool {
  @has_scale(1.0) or @has_scale(nominal) or (@is_telling() and @fits_everywhere())
}

// Returns the starts from which a few landmarks are found best, if half of them are found at all.
fn Level.likeliest(self, starts: [Affine]) -> List<Affine> {
  all = @landmarks()
  if all.is_empty() { return [] }
  count = min(all.size, probe_count)
  probes = List.filled_by(count, i => all[(2 * i + 1) * all.size / (2 * count)])
  scored = starts.filter_map(start => {
    matches = matches_in(@search(start, probes, @wide_reach()))
    if 2 * matches.size < count { return none }
    (start, matches.size + fit.support(matches, fit.consensus(matches, 1.5), 1.5))
  })

  most = scored.map(((_, score)) => score).max()
  scored.filter(((_, score)) => score == most).map(((start, _)) => start)
}

fn Level.better(self, take known: Attempt?, take other: Attempt?) -> Attempt? {
  claim identical(result, known) or identical(result, other)

  (some(first), some(second)) = (known, other) else return known else other
  if @misfit(second) < @misfit(first) { other } else { known }
}

// Adds up the ink that the scan lacks, and an eighth more if any of the print is out of place.
fn Level.misfit(self, attempt: Attempt) -> Int {
  lack = repeats.missing_ink(@printed(@area()), @seen(attempt.map, @area(), 0))
  if attempt.fits_everywhere() { lack } else { lack + lack / 8 }
}
