// Finds the one map that best explains where many squares moved, although some matches are wrong.
import ./patch { Certainty, Match }
import ./warp { Affine, Point }

// How far a map may turn or scale the page, as a distance moved for each unit of length. It's about
// 8 degrees, or 15%.
pub const most_distortion = 0.15

// Returns how far the match is from where the map puts it.
fn miss(found: Match, map: Affine) -> Point { found.destination().minus(map.apply(found.center)) }

// Counts the sure parts of matches that the map gets right to within `slack`.
pub fn support(matches: [Match], map: Affine, slack: F64) -> Int {
  matches.sum(found => {
    off = miss(found, map)
    Int(found.x_certainty != :guess and off.x.abs() <= slack)
      + Int(found.y_certainty != :guess and off.y.abs() <= slack)
  })
}

// Tries the map that each sure match suggests, and then each pair, and returns the first with the
// most support. Its time grows with the cube of the number of matches.
pub fn consensus(matches: [Match], slack: F64) -> Affine {
  sure = matches.filter(found => found.x_certainty != :guess and found.y_certainty != :guess)
  var candidates: List<Affine> = [warp.identity]
  for found in sure {
    candidates.push(Affine { ..warp.identity, offset: found.shift })
  }

  for i, first in sure {
    for second in sure[..i] {
      map = through(first, second)
      if map.distance_from(warp.identity) <= most_distortion { candidates.push(map) }
    }
  }

  candidates.min_by(map => -support(matches, map, slack)) else panic("the identity is a candidate")
}

// Returns the turn and scale that takes both squares to where they were found.
fn through(first: Match, second: Match) -> Affine {
  from = second.center.minus(first.center)
  to = second.destination().minus(first.destination())
  across = Point { x: from.x * to.x + from.y * to.y, y: from.x * to.y - from.y * to.x }
  Affine.similarity(across.times(1.0 / from.length().powi(2)), first.center, first.destination())
}

// A correction has six unknowns: a move across and down, a scale, a turn, a stretch and a shear.
const unknowns = 6

// The weight that holds each unknown at 0. Where matches are few or in a line, it leaves alone what
// they can't show, and prefers a turn to a shear.
const stiffness: [F64; unknowns] = [0.001, 0.001, 30.0, 30.0, 3000.0, 3000.0]

// Each row has the factors of the unknowns, and then what they should add up to.
type Equation = [F64; unknowns + 1]

// A feeder's wave moves a whole row, so what's measured in a row shares one say. Otherwise the
// slope of the wave under a paragraph would be taken for the whole page's.
fn weight_of(certainty: Certainty, count_in_row: Int) -> F64 {
  say = if certainty == :firm { 10.0 } else { 1.0 }
  say / F64(count_in_row)
}

// Corrects the map by least squares, going by the matches that it already gets within `slack`.
pub fn improve(map: Affine, matches: [Match], slack: F64) -> Affine {
  if matches.is_empty() { return map }
  var middle = warp.origin
  for found in matches {
    middle = middle.plus(found.center.times(1.0 / F64(matches.size)))
  }

  var system: [Equation; unknowns] = [[0.0; unknowns + 1]; unknowns]
  for i in 0..unknowns { system[i][i] = stiffness[i] }
  for found in matches {
    Point { x, y } = found.center.minus(middle)
    off = miss(found, map)
    row = matches.filter(other => other.center.y == found.center.y)
    if found.x_certainty != :guess and off.x.abs() <= slack {
      weight = weight_of(found.x_certainty, row.count(other => other.x_certainty != :guess))
      observe(edit system, [1.0, 0.0, x, -y, x, y, off.x], weight)
    }

    if found.y_certainty != :guess and off.y.abs() <= slack {
      weight = weight_of(found.y_certainty, row.count(other => other.y_certainty != :guess))
      observe(edit system, [0.0, 1.0, y, x, -y, x, off.y], weight)
    }
  }

  [move_x, move_y, scale, turn, stretch, shear] = solve(system)
  across = Point { x: scale + stretch, y: shear + turn }
  down = Point { x: shear - turn, y: scale - stretch }
  move = Point { x: move_x, y: move_y }.minus(across.times(middle.x)).minus(down.times(middle.y))
  Affine {
    across: map.across.plus(across),
    down: map.down.plus(down),
    offset: map.offset.plus(move),
  }
}

// Adds an observation to the normal equations.
fn observe(edit system: [Equation; unknowns], seen: Equation, weight: F64) {
  for row in 0..unknowns {
    for column in 0..=unknowns { system[row][column] += weight * seen[row] * seen[column] }
  }
}

// Gauss-Jordan elimination. The stiffness makes the system positive definite, so no pivot is 0.
fn solve(take system: [Equation; unknowns]) -> [F64; unknowns] {
  for pivot in 0..unknowns {
    for row in 0..unknowns {
      if row == pivot { continue }
      ratio = system[row][pivot] / system[pivot][pivot]
      for column in 0..=unknowns { system[row][column] -= ratio * system[pivot][column] }
    }
  }

  var solution = [0.0; unknowns]
  for i in 0..unknowns { solution[i] = system[i][unknowns] / system[i][i] }
  solution
}
