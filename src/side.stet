// A side says roughly how three points lie. It has no value, and chooses between crossings.
import ./geometry { Vec, angle_between, distance, rounding }
import ./measurement { Measurement, Point }

pub type Kind =
  | left  // Looking from the second point to the third, the first is on the left.
  | right
  | acute  // The angle at the second point is less than 90 degrees.
  | obtuse

pub fn Kind.opposite(self) -> Kind {
  match self {
    :left => :right
    :right => :left
    :acute => :obtuse
    :obtuse => :acute
  }
}

pub data Side { kind: Kind, first: Point, second: Point, third: Point }

pub fn Side.points(self) -> List<Point> { [@first, @second, @third] }

pub fn Side.reversed(self) -> Side { Side { ..self, kind: @kind.opposite() } }

pub spec fn Side.mentions(self, point: Point) -> Bool {
  point == @first or point == @second or point == @third
}

// The reader refuses any other side.
pub spec fn Side.has_three_points(self) -> Bool {
  @first != @second and @second != @third and @third != @first
}

// Returns whether this is a `left` or a `right` about these three points, in any order.
pub fn Side.is_bend_of(self, a: Point, b: Point, c: Point) -> Bool {
  @puts_left(a, b, c) is not none
}

// An `angle` could open either way, so it takes a `left` or a `right` about its own three points to
// say which. Returns whether this side opens it to the left, or none if it doesn't say.
pub fn Side.opens_leftward(self, measurement: Measurement) -> Bool? {
  :angle(from, corner, to, _) = measurement else return none
  @puts_left(to, corner, from)
}

pub fn Side.opens(self, measurement: Measurement) -> Bool {
  @opens_leftward(measurement) is not none
}

// Returns whether this side puts `point` on the left of the line from `from` to `to`, or none if it
// doesn't say. `C left of A B` also says `A left of B C`, `C right of B A`, and so on.
fn Side.puts_left(self, point: Point, from: Point, to: Point) -> Bool? {
  if @kind is :acute | :obtuse { return none }
  if @is_rotation_of(point, from, to) { return @kind == :left }
  if @is_rotation_of(point, to, from) { return @kind == :right }
  none
}

fn Side.is_rotation_of(self, a: Point, b: Point, c: Point) -> Bool {
  (@first == a and @second == b and @third == c)
    or (@first == b and @second == c and @third == a)
    or (@first == c and @second == a and @third == b)
}

// Returns the side as it's written in a plan.
pub fn Side.written(self) -> Text {
  match @kind {
    :left | :right => "{@first} {@kind.name} of {@second} {@third}"
    :acute | :obtuse => "{@kind.name} {@first} {@second} {@third}"
  }
}

// Returns how plainly three places lie this way, as a share of their size. It's negative if they
// lie the opposite way.
pub fn Kind.margin(self, first: Vec, second: Vec, third: Vec) -> F64 {
  size = max(distance(first, second), max(distance(second, third), distance(third, first)))
  if size == 0 { return 0 }

  (to_first, to_third) = ((first - second) / size, (third - second) / size)
  match self {
    :left => to_third.cross(to_first)
    :right => -to_third.cross(to_first)
    :acute => to_third.dot(to_first)
    :obtuse => -to_third.dot(to_first)
  }
}

// A point that's on a line, give or take rounding, is on neither side of it.
pub fn is_decisive(margin: F64) -> Bool { margin > rounding }

const narrow_degrees = 1.0

// Returns whether three different places come so near to lying the opposite way that small errors
// could decide which way they do lie.
pub fn Kind.is_narrow(self, first: Vec, second: Vec, third: Vec) -> Bool {
  match self {
    :left | :right => {
      is_nearly_straight(first, second, third)
        or is_nearly_straight(second, third, first)
        or is_nearly_straight(third, first, second)
    }
    :acute | :obtuse => {
      (angle_between(first - second, third - second) - 90).abs() <= narrow_degrees + rounding
    }
  }
}

fn is_nearly_straight(from: Vec, corner: Vec, to: Vec) -> Bool {
  (u, v) = (from - corner, to - corner)
  u.dot(v) < 0 and angle_between(u, v) > 180 - narrow_degrees + rounding
}
