// What an architect can measure, and how far a drawing is from it.
import ./geometry { Vec, angle_between, angle_between_lines, distance }

// A point's name.
pub type Point = Text

// Any two points. There needn't be a real wall between them.
pub data Wall { from: Point, to: Point }

pub fn Wall.has(self, point: Str) -> Bool { point == @from or point == @to }

pub fn Wall.other_end(self, point: Str) -> Point {
  if point == @from { @to } else { @from }
}

// In meters. Beyond this range, a length's square doesn't fit in a float.
pub type Length = F64 where 1e-150 <= it <= 1e150

// In degrees. A straight angle is an alignment instead, since it has no side to open to.
pub type Angle = F64 where 0 < it < 360 and it != 180

pub type Measurement =
  | distance(from: Point, to: Point, length: Length)
  | angle(from: Point, corner: Point, to: Point, degrees: Angle)
  | right_angle(from: Point, corner: Point, to: Point)
  | parallel(first: Wall, second: Wall)
  | perpendicular(first: Wall, second: Wall)
  | aligned(points: Row)

// Points in their order along one straight line.
pub type Row = List<Point> where it.size >= 3

// Measurements by their names.
pub type Measurements = Map<Text, Measurement>

pub fn length_of(name: Str, measurements: Measurements) -> F64 {
  :distance(_, _, length) = measurements[name] else panic("a program's lengths are distances")
  length
}

pub table Unit | symbol: Str | places: u8 {
  meters       | " m"        | 3
  degrees      | "°"         | 2
}

// An amount that rounds to zero has no sign.
pub fn Unit.digits(self, amount: F64) -> Text {
  digits = amount.abs().to_fixed(Int(@places))
  is_negative = amount < 0 and digits.bytes.any(digit => digit is '1'..='9')
  if is_negative { "-{digits}" } else { digits }
}

pub fn Unit.show(self, amount: F64) -> Text { "{@digits(amount)}{@symbol}" }

pub fn Measurement.points(self) -> List<Point> {
  match self {
    :distance(from, to, _) => [from, to]
    :angle(from, corner, to, _) | :right_angle(from, corner, to) => [from, corner, to]
    :parallel(first, second) | :perpendicular(first, second) => {
      [first.from, first.to, second.from, second.to]
    }
    :aligned(points) => points
  }
}

pub fn Measurement.keyword(self) -> Str {
  match self {
    :distance(_, _, _) => "distance"
    :angle(_, _, _, _) => "angle"
    :right_angle(_, _, _) => "right-angle"
    :parallel(_, _) => "parallel"
    :perpendicular(_, _) => "perpendicular"
    :aligned(_) => "aligned"
  }
}

// Returns the number that was read off the instrument, if this kind of measurement has one.
pub fn Measurement.value(self) -> F64? {
  match self {
    :distance(_, _, length) => length
    :angle(_, _, _, degrees) => degrees
    :right_angle(_, _, _) | :parallel(_, _) | :perpendicular(_, _) | :aligned(_) => none
  }
}

// Returns the measurement as it's written in a plan.
pub fn Measurement.written(self) -> Text {
  subject = "{@keyword()} {@points().join(" ")}"
  if @value() is some(value) { "{subject} {value.without_exponent()}" } else { subject }
}

// An angle of 270 degrees at an inside corner is one of 90 degrees from the other side.
pub fn opening(degrees: Angle) -> F64 { min(degrees, 360 - degrees) }

pub data Comparison { stated: F64, drawn: F64, unit: Unit }

pub fn Comparison.difference(self) -> F64 { @drawn - @stated }

// Measures the same thing on a drawing. `places` has the place of each of `points()`, in order.
pub fn Measurement.compare(self, places: [Vec]) -> Comparison {
  require places.size == @points().size

  match self {
    :distance(_, _, length) => {
      Comparison { stated: length, drawn: distance(places[0], places[1]), unit: :meters }
    }
    :angle(_, _, _, degrees) => compare_corner(degrees, places)
    :right_angle(_, _, _) => compare_corner(90, places)
    :parallel(_, _) => compare_walls(0, places)
    :perpendicular(_, _) => compare_walls(90, places)
    :aligned(_) => Comparison { stated: 0, drawn: misalignment(places), unit: :meters }
  }
}

fn compare_corner(stated: F64, places: [Vec]) -> Comparison {
  angle = angle_between(places[0] - places[1], places[2] - places[1])
  Comparison { stated, drawn: if stated > 180 { 360 - angle } else { angle }, unit: :degrees }
}

fn compare_walls(stated: F64, places: [Vec]) -> Comparison {
  drawn = angle_between_lines(places[1] - places[0], places[3] - places[2])
  Comparison { stated, drawn, unit: :degrees }
}

// Returns the most that a point strays from the line between the first and the last, or falls
// behind one that should come before it.
pub fn misalignment(places: [Vec]) -> F64 {
  claim every place in places { not across(places, place).abs() > result }
  claim every index, place in places {
    every earlier in places[..index] { not along(places, earlier) - along(places, place) > result }
  }

  (first, last) = (places[0], places[places.size - 1])
  direction = (last - first) / distance(first, last)
  var worst = 0.0, farthest = 0.0
  for index, place in places {
    invariant every done in places[..index] { not along(places, done) > farthest }

    (ahead, aside) = (direction.dot(place - first), direction.cross(place - first))
    prove every done in places[..index] { not along(places, done) - ahead > farthest - ahead } by {
      subtraction_keeps_order(along(places, done), farthest, ahead)
    }

    worst = max(worst, max(aside.abs(), farthest - ahead))
    farthest = max(farthest, ahead)
  }

  worst
}

proof fn subtraction_keeps_order(low: F64, high: F64, amount: F64) {
  claim if not low > high { not low - amount > high - amount }
}

spec fn along(row: [Vec], place: Vec) -> F64 { heading(row).dot(place - row[0]) }
spec fn across(row: [Vec], place: Vec) -> F64 { heading(row).cross(place - row[0]) }

spec fn heading(row: [Vec]) -> Vec {
  (row[row.size - 1] - row[0]) / distance(row[0], row[row.size - 1])
}

// Returns the pairs of points whose direction this measurement speaks of. If a pair is drawn in
// one place, it has no direction, and `compare` means nothing.
pub fn Measurement.walls(self) -> List<Wall> {
  match self {
    :distance(_, _, _) => []
    :angle(from, corner, to, _) | :right_angle(from, corner, to) => {
      [Wall { from: corner, to: from }, Wall { from: corner, to }]
    }
    :parallel(first, second) | :perpendicular(first, second) => [first, second]
    :aligned(points) => [Wall { from: points[0], to: points[points.size - 1] }]
  }
}
