// Moves points downhill to the least strain, by the method of Levenberg and Marquardt. No point is
// held still, so where the drawing lies on the sheet has no say in the result.
import math { tau }
import vectors { vec2 }
import ./geometry { Vec }
import ./matrix { Matrix }
import ./strain { Strain, Term, reach }

// Each point is held back by this share of the stiffness that its measurements give it, which keeps
// the whole drawing from drifting.
const drag = 1e-13

// Damping begins at this many times what rounding does to the strain, as that suits any scale.
const first_damping = 1e10

// Damping acts this many times sooner on a length that's being stretched.
const taut_damping = 1e4

// Some slopes have no bottom, as when two points close in on each other, or one runs off. So a
// descent gives up on a slope once a whole lap takes off less than this share of the strain.
const least_progress = 1e-3
const lap_size = 100

const nudge_meters = 0.001
const nudge_directions = 16

pub fn descend(strain: Strain, start: [Vec]) -> List<Vec> {
  var places = copy start
  loop {
    before = strain.total(places)
    for _ in 0..lap_size {
      places = slide(strain, places)
      if not nudge(strain, edit places) { return places }
    }

    if not is_progress(before, strain.total(places)) { return places }
  }
}

fn is_progress(before: F64, after: F64) -> Bool { after < before * (1 - least_progress) }

// Follows the slope until it's level. There's no damping until a stride goes wrong.
fn slide(strain: Strain, start: [Vec]) -> List<Vec> {
  var places = copy start, damping = 0.0
  loop {
    before = strain.total(places)
    for _ in 0..lap_size {
      (total, noise) = (strain.total(places), rounding_in(strain, places))
      if stride(strain, places, damping) is some(next) {
        if not next.gain > noise {
          return close_in(strain, places, next, damping, total + noise)
        }

        if downhill(strain, next.places, total, damping) is some(lower) {
          (places, damping) = (lower, damping / 4)
          continue
        }
      }

      damping = if damping == 0 { noise * first_damping } else { damping * 10 }
    }

    if not is_progress(before, strain.total(places)) { return places }
  }
}

// The last gains are too small to show in the strain, but a loosely held point may still have some
// way to go. So this strides on for as long as they shrink quickly. `first` is from `start`.
fn close_in(
  strain: Strain,
  start: [Vec],
  take first: Stride,
  damping: F64,
  most_strain: F64,
) -> List<Vec> {
  var places = copy start, gain = F64.infinity(), next = first
  while 0 < next.gain < gain / 2 and strain.total(next.places) <= most_strain {
    (places, gain) = (next.places, next.gain)
    next = stride(strain, places, damping) else break
  }

  places
}

// A straight stride stretches a wall that should have turned. A second one often mends that.
fn downhill(strain: Strain, places: [Vec], total: F64, damping: F64) -> List<Vec>? {
  if strain.total(places) < total { return places }

  mended = try stride(strain, places, damping)
  if strain.total(mended.places) < total { mended.places } else { none }
}

// `gain` is about how much less strain there should be at `places`.
data Stride { places: List<Vec>, gain: F64 }

// Goes to where the strain would be least if every term's slopes stayed as they are. Returns none
// if that takes more damping, as it does if it's so far that it might land beyond a hill.
fn stride(strain: Strain, places: [Vec], damping: F64) -> Stride? {
  var matrix = Matrix(first_columns(strain, places.size))
  var pulls = List.filled(2 * places.size, 0.0), stiffness = List.filled(places.size, 0.0)
  for term in strain.terms {
    (points, reading) = (term.points(), term.reading(places))
    for index, point in points[..term.pulled_count()] {
      (row, slope) = (x_row(point, places.size), reading.slopes[index])
      pulls[row] -= slope.x * reading.off
      pulls[row + 1] -= slope.y * reading.off
      stiffness[point] += slope.length_squared()
      for other_index, other in points[..term.pulled_count()] {
        add_product(edit matrix, row, slope, x_row(other, places.size), reading.slopes[other_index])
      }
    }

    // Damping resists a change in each arrow, as a share of its length. So two points that are
    // close together can still move as one.
    for (span, length) in term.spans(places) {
      slack = damping / length / length
      hold = slack + min(slack * taut_damping, term.tension(places) / 2)
      add_spring(edit matrix, x_row(span.from, places.size), x_row(span.to, places.size), hold)
      stiffness[span.from] += hold
      stiffness[span.to] += hold
    }
  }

  // Any amount holds a point that no measurement pulls on.
  for point, amount in stiffness {
    (row, held) = (x_row(point, places.size), if amount > 0 { amount * drag } else { 1.0 })
    matrix.add(row, row, held)
    matrix.add(row + 1, row + 1, held)
  }

  moves = try matrix.solve(pulls)
  var moved = copy places, gain = 0.0
  for point, edit place in moved {
    row = x_row(point, places.size)
    place += vec2(moves[row], moves[row + 1])
    gain += moves[row] * pulls[row] + moves[row + 1] * pulls[row + 1]
  }

  if strain.terms.any(term => term.is_leap(places, moved)) { return none }
  Stride { places: moved, gain }
}

// The row for y comes next. The points that were fixed first come last, since many others may be
// measured from them, and then only their own rows are long.
fn x_row(point: Int, count: Int) -> Int { 2 * (count - 1 - point) }

fn first_columns(strain: Strain, count: Int) -> List<Int> {
  var firsts = List.filled_by(2 * count, row => row - row % 2)
  for term in strain.terms {
    column = x_row(term.points().max() else panic("a term has points"), count)
    for point in term.points() {
      row = x_row(point, count)
      firsts[row] = min(firsts[row], column)
      firsts[row + 1] = firsts[row]
    }
  }

  firsts
}

fn add_product(edit matrix: Matrix, row: Int, slope: Vec, column: Int, other: Vec) {
  if column > row { return }

  matrix.add(row, column, slope.x * other.x)
  matrix.add(row + 1, column, slope.y * other.x)
  matrix.add(row + 1, column + 1, slope.y * other.y)
  if column < row { matrix.add(row, column + 1, slope.x * other.y) }
}

fn add_spring(edit matrix: Matrix, one: Int, other: Int, stiffness: F64) {
  for axis in 0..2 {
    matrix.add(one + axis, one + axis, stiffness)
    matrix.add(other + axis, other + axis, stiffness)
    matrix.add(max(one, other) + axis, min(one, other) + axis, -stiffness)
  }
}

// Returns how much the strain can change from the rounding of coordinates alone.
fn rounding_in(strain: Strain, places: [Vec]) -> F64 {
  grain = F64.epsilon() * reach(places)
  strain.terms.sum(term => {
    reading = term.reading(places)
    error = grain * reading.slopes.sum(slope => slope.length())
    error * (2 * reading.off.abs() + error)
  })
}

// Moves each point a millimeter, if that lessens the strain, and returns whether any moved. A slope
// doesn't show that a straight wall would rather buckle, or that an angle is about to fold over.
fn nudge(strain: Strain, edit places: [Vec]) -> Bool {
  var terms_at = List.filled(places.size, List<Term>())
  for term in strain.terms {
    for index, point in term.points() {
      if not term.points()[..index].has(point) { terms_at[point].push(term) }
    }
  }

  noise = rounding_in(strain, places)
  var has_moved = false
  for point, terms in terms_at {
    (home, loosest) = (places[point], loosest_bearing(terms, point, places))
    var best = home, least = terms.sum(term => term.square(places)) - noise
    for turn in 0..nudge_directions {
      bearing = loosest + tau * F64(turn) / F64(nudge_directions)
      places[point] = home + vec2(bearing.cos(), bearing.sin()) * nudge_meters
      total = terms.sum(term => term.square(places))
      if total < least {
        (best, least) = (places[point], total)
        has_moved = true
      }
    }

    places[point] = best
  }

  has_moved
}

// Returns the direction in which a point's measurements hold it least, in radians. A wall buckles
// only if it's pushed almost exactly that way.
fn loosest_bearing(terms: [Term], point: Int, places: [Vec]) -> F64 {
  // Doubling each slope's angle makes opposite slopes add up.
  var doubled = vec2(0.0, 0.0)
  for term in terms {
    reading = term.reading(places)
    var slope = vec2(0.0, 0.0)
    for index, other in term.points() {
      if other == point { slope += reading.slopes[index] }
    }

    doubled += slope.rotate(slope)
  }

  (-doubled.y).atan2(-doubled.x) / 2
}
