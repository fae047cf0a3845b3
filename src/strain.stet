// A drawing's strain is the sum of the squares of how far its measurements are off, each divided by
// its tolerance. It's worked out very often, so points go by their positions in a list of places.
import vectors { vec2 }
import ./deviation { Deviation }
import ./geometry { Vec, rounding }
import ./measurement { Measurement, Measurements, Point, opening }
import ./verdict { Tolerance }

// An angle is nearly flat if its sine is no more than this.
const flat_sine = 1e-4

pub data Arrow { from: Int, to: Int }

type Kind =
  | length  // of the first arrow
  | corner  // The angle between the arrows.
  | slant   // The same, for lines that run both ways.
  | offset  // How far the tip of the second arrow is from the line of the first.

// One of the squares in the sum. Its arrows have no direction unless they're longer than `speck`.
pub type Term { kind: Kind, first: Arrow, second: Arrow, stated: F64, weight: F64, speck: F64 }

// `names` has the measurement that each of the terms comes from.
pub data Strain { terms: List<Term>, names: List<Text> }

// `start` has the place that each point starts from, and gives the points their positions.
pub fn Strain.new(
  measurements: Measurements,
  tolerance: Tolerance,
  start: Map<Point, Vec>,
) -> Strain {
  places = start.values()
  speck = rounding * reach(places)
  var terms = List<Term>(), names = List<Text>()

  // A sum of floats depends on its order, and a program's inputs may have been rearranged.
  for name in measurements.keys().sorted() {
    measurement = measurements[name]
    ends =
      measurement.points().map(point => start.position(point) else panic("every point is drawn"))
    for (kind, first, second) in parts(measurement, ends) {
      var term = Term { kind, first, second, stated: target(measurement), weight: 1, speck }

      // If an angle could lose its direction, a descent might shed its strain in that way.
      if kind != :length and term.measure(first.on(places), second.on(places)) is not none {
        term.speck = 0
      }

      terms.push(term)
      names.push(name)
    }
  }

  // Every weight is multiplied by the smallest tolerance, so that no square overflows. That changes
  // the unit of strain, and not which of two drawings has more.
  smallest = terms.map(term => term.kind.allowed(tolerance)).min_by(allowed => allowed) else 1.0
  for edit term in terms { term.weight = smallest / term.kind.allowed(tolerance) }
  Strain { terms, names }
}

// Takes the measurement `stated` to be off by a deviation. It has one term, as it's no alignment.
pub fn Strain.suppose(edit self, deviation: Deviation, stated: Measurement) {
  index = @names.find(deviation.name) else panic("a deviation is of one of the measurements")
  @terms[index].stated = target(stated, deviation.amount)
}

// Returns the drawn value at which a measurement has no strain, if it's `off_by` more than it
// states.
fn target(measurement: Measurement, off_by: F64 = 0) -> F64 {
  match measurement {
    :distance(_, _, length) => length + off_by
    :angle(_, _, _, degrees) => opening(degrees + off_by)
    :right_angle(_, _, _) | :perpendicular(_, _) => 90 + off_by
    :parallel(_, _) | :aligned(_) => off_by
  }
}

fn parts(measurement: Measurement, ends: [Int]) -> List<(Kind, Arrow, Arrow)> {
  match measurement {
    :distance(_, _, _) => [(:length, arrow(ends, 0, 1), arrow(ends, 0, 1))]
    :angle(_, _, _, _) | :right_angle(_, _, _) => [(:corner, arrow(ends, 1, 0), arrow(ends, 1, 2))]
    :perpendicular(_, _) => [(:corner, arrow(ends, 0, 1), arrow(ends, 2, 3))]
    :parallel(_, _) => [(:slant, arrow(ends, 0, 1), arrow(ends, 2, 3))]
    :aligned(_) => List.filled_by(ends.size - 2, inner => {
      (Kind.offset, arrow(ends, 0, ends.size - 1), arrow(ends, 0, inner + 1))
    })
  }
}

fn arrow(ends: [Int], from: Int, to: Int) -> Arrow { Arrow { from: ends[from], to: ends[to] } }

fn Kind.allowed(self, tolerance: Tolerance) -> F64 {
  match self {
    :length | :offset => tolerance.meters
    :corner | :slant => tolerance.degrees
  }
}

// Returns how far a drawing extends from its origin.
pub fn reach(places: [Vec]) -> F64 {
  var farthest = 0.0
  for place in places { farthest = max(farthest, place.length()) }
  farthest
}

pub fn Strain.total(self, places: [Vec]) -> F64 { @terms.sum(term => term.square(places)) }

pub fn Term.square(self, places: [Vec]) -> F64 {
  // Most terms are lengths, whose slopes take far longer than their values.
  if @kind == :length {
    return ((@first.on(places).length() - @stated) * @weight).powi(2)
  }

  @reading(places).off.powi(2)
}

// A point may come more than once.
pub fn Term.points(self) -> [Int; 4] { [@first.from, @first.to, @second.from, @second.to] }

// Returns how many of its `points` a term pulls on. A length has no slopes for the last two.
pub fn Term.pulled_count(self) -> Int {
  if @kind == :length { 2 } else { 4 }
}

// How far a term is off, with its weight, and how that grows as each of its `points` moves.
pub data Reading { off: F64, slopes: [Vec; 4] }

pub fn Term.reading(self, places: [Vec]) -> Reading {
  (u, v) = (@first.on(places), @second.on(places))
  (drawn, by_u, by_v) = @measure(u, v) else (@stated, vec2(0.0, 0.0), vec2(0.0, 0.0))
  Reading {
    off: (drawn - @stated) * @weight,
    slopes: [by_u * -@weight, by_u * @weight, by_v * -@weight, by_v * @weight],
  }
}

// Returns the arrows that a term depends on, each with a length. Its slopes hold good while they
// change by only a small part of that. A term with one such arrow gives it twice.
pub fn Term.spans(self, places: [Vec]) -> [(Arrow, F64); 2] {
  least = if @kind == :length { max(@stated, @speck) } else { @speck }
  other = if @kind == :offset { @first } else { @second }
  [(@first, max(@first.on(places).length(), least)), (other, max(other.on(places).length(), least))]
}

// Returns whether a move could have passed over a hill in this term. It has one where an arrow has
// no length, and where an angle folds flat. Only an angle that's nearly flat may fold over.
pub fn Term.is_leap(self, from: [Vec], to: [Vec]) -> Bool {
  for (span, length) in @spans(from) {
    if (span.on(to) - span.on(from)).length() > length / 2 { return true }
  }

  if @kind != :corner { return false }
  (u, v) = (@first.on(from), @second.on(from))
  u.cross(v) * @first.on(to).cross(@second.on(to)) < 0
    and u.cross(v).abs() > flat_sine * u.length() * v.length()
}

// Returns how stiffly a stretched length resists turning, which its slopes don't show.
pub fn Term.tension(self, places: [Vec]) -> F64 {
  length = @first.on(places).length()
  if @kind == :length and length > @stated { @weight * @weight * (1 - @stated / length) } else { 0 }
}

fn Arrow.on(self, places: [Vec]) -> Vec { places[@to] - places[@from] }

// Returns the drawn value, and how it grows with each arrow. Without a direction, there's no value.
fn Term.measure(self, u: Vec, v: Vec) -> (F64, Vec, Vec)? {
  length = u.length()
  if @kind == :length {
    return (length, if length > 0 { u / length } else { vec2(1.0, 0.0) }, vec2(0.0, 0.0))
  }

  if length <= @speck { return none }
  along = u / length
  across = along.perpendicular()
  if @kind == :offset {
    return (across.dot(v), across * (-along.dot(v) / length), across)
  }

  if v.length() <= @speck { return none }
  turn = across.dot(v).atan2(along.dot(v)).to_degrees()
  by_u = across * (-1 / length).to_degrees()
  by_v = v.perpendicular() * (1 / v.length_squared()).to_degrees()
  if @kind == :slant {
    return (turn - 180 * ((turn - @stated) / 180).round(), by_u, by_v)
  }

  if turn < 0 { (-turn, -by_u, -by_v) } else { (turn, by_u, by_v) }
}
