// Lines and circles in the plane, and where they cross. The y axis is to the left of the x axis.
import vectors { Vec2 }

pub type Vec = Vec2<F64>

// Differences that are smaller than this share of a figure's size come from rounding.
pub const rounding = 1e-10

// Up to this size, products of coordinates fit in a float, as they have to for an angle.
const max_size = 1e152

// Straight lines that cross at less than this give no point, since errors decide where it falls.
pub const min_line_degrees = 0.5

pub type Shape =
  | line(through: Vec, direction: Vec)  // The direction has a length of 1.
  | circle(center: Vec, radius: F64)

// Why two shapes don't give a point.
pub type Miss =
  | apart(gap: F64)
  | nested(gap: F64)  // One circle is inside the other.
  | parallel
  | nearly_parallel
  | same_shape
  | out_of_range  // The numbers are too large to work with.

// Returns the one or two places where the shapes meet.
pub fn crossings(first: Shape, second: Shape) -> List<Vec> {
  if not (is_in_range(first) and is_in_range(second)) { fail Miss.out_of_range }

  places = match (first, second) {
    (:line(a, along_a), :line(b, along_b)) => cross_lines(a, along_a, b, along_b)
    (:line(a, along), :circle(center, radius)) => cross_line_and_circle(a, along, center, radius)
    (:circle(center, radius), :line(a, along)) => cross_line_and_circle(a, along, center, radius)
    (:circle(a, radius_a), :circle(b, radius_b)) => cross_circles(a, radius_a, b, radius_b)
  }

  if not places.all(place => place.length() <= max_size) { fail Miss.out_of_range }
  places
}

fn is_in_range(shape: Shape) -> Bool { shape is not :circle(_, radius) or radius <= max_size }

fn cross_lines(a: Vec, along_a: Vec, b: Vec, along_b: Vec) -> List<Vec> {
  sine = along_a.cross(along_b)
  if sine.abs() <= rounding {
    is_same = (b - a).cross(along_a).abs() <= rounding * distance(a, b)
    fail if is_same { Miss.same_shape } else { Miss.parallel }
  }

  is_clear = angle_between_lines(along_a, along_b) >= min_line_degrees - rounding
  if not is_clear { fail Miss.nearly_parallel }

  [a + along_a * ((b - a).cross(along_b) / sine)]
}

fn cross_line_and_circle(through: Vec, along: Vec, center: Vec, radius: F64) -> List<Vec> {
  // For a radius of up to a kilometer, a miss of a micrometer is reported, along with its size.
  spec shortfall = (center - through).cross(along).abs() - radius
  claim if 0 < radius <= 1000 and shortfall >= 1e-6 {
    fails :apart(reported) and reported == shortfall
  }

  claim if 0 < radius <= 1000 and shortfall <= -1e-6 { succeeds and result.size == 2 }

  foot = through + along * (center - through).dot(along)
  offset = (center - through).cross(along).abs()
  gap = offset - radius
  if gap > rounding * radius { fail Miss.apart(gap) }
  if gap >= -rounding * radius { return [foot] }

  half_chord = (-gap).sqrt() * (radius + offset).sqrt()
  [foot + along * half_chord, foot - along * half_chord]
}

fn cross_circles(a: Vec, radius_a: F64, b: Vec, radius_b: F64) -> List<Vec> {
  // The same holds here, whether the circles are apart or one is inside the other.
  spec are_modest = 0 < radius_a <= 1000 and 0 < radius_b <= 1000
  spec between = distance(a, b) - (radius_a + radius_b)
  spec within = (radius_a - radius_b).abs() - distance(a, b)
  claim if are_modest and between >= 1e-6 { fails :apart(reported) and reported == between }
  claim if are_modest and within >= 1e-6 { fails :nested(reported) and reported == within }
  claim if are_modest and between <= -1e-6 and within <= -1e-6 { succeeds and result.size == 2 }

  span = distance(a, b)
  slack = rounding * max(radius_a, radius_b)
  outer_gap = span - (radius_a + radius_b)
  inner_gap = (radius_a - radius_b).abs() - span
  if outer_gap > slack { fail Miss.apart(outer_gap) }
  if inner_gap > slack { fail Miss.nested(inner_gap) }
  if span <= slack { fail Miss.same_shape }

  along = (b - a) / span
  reach = (span + (radius_a - radius_b) / span * (radius_a + radius_b)) / 2
  foot = a + along * reach
  if max(outer_gap, inner_gap) >= -slack { return [foot] }

  // This is Heron's formula, in factors that stay accurate for a thin triangle.
  half_chord = (-outer_gap * (span + radius_a + radius_b)).sqrt()
    * (-inner_gap / span * (2 + inner_gap / span)).sqrt() / 2
  [foot + along.perpendicular() * half_chord, foot - along.perpendicular() * half_chord]
}

// Returns the circle of the places where turning the line to `a` gives the line to `b`. `turn`
// holds that angle's cosine and sine.
pub fn circle_seeing(a: Vec, b: Vec, turn: Vec) -> Shape {
  center = (a + b) / 2 + (b - a).perpendicular() * (turn.x / turn.y / 2)
  :circle(center, distance(center, a))
}

// Returns the angle at which two shapes cross at a place, from 0 to 90 degrees.
pub fn crossing_angle(first: Shape, second: Shape, place: Vec) -> F64 {
  angle_between_lines(tangent(first, place), tangent(second, place))
}

fn tangent(shape: Shape, place: Vec) -> Vec {
  match shape {
    :line(_, direction) => direction
    :circle(center, _) => (place - center).perpendicular()
  }
}

pub fn distance(a: Vec, b: Vec) -> F64 { (b.x - a.x).hypot(b.y - a.y) }

// Returns an angle from 0 to 180 degrees.
pub fn angle_between(u: Vec, v: Vec) -> F64 { u.cross(v).abs().atan2(u.dot(v)).to_degrees() }

// Returns an angle from 0 to 90 degrees, since a line runs both ways.
pub fn angle_between_lines(u: Vec, v: Vec) -> F64 {
  u.cross(v).abs().atan2(u.dot(v).abs()).to_degrees()
}
