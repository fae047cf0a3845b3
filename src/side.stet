// A side says roughly how three points lie. It has no value, and chooses between crossings.
import ./geometry { Vec, distance, rounding }
import ./measurement { Point }

pub type Kind =
  | left  // Looking from the second point to the third, the first is on the left.
  | right
  | acute  // The angle at the second point is less than 90 degrees.
  | obtuse

pub fn Kind.opposite(self) -> Kind {
  match self {
    :left => :right
    :right => :left
    :acute => :obtuse
    :obtuse => :acute
  }
}

pub data Side { kind: Kind, first: Point, second: Point, third: Point }

pub fn Side.points(self) -> List<Point> { [@first, @second, @third] }

// Returns the side as it's written in a plan.
pub fn Side.written(self) -> Text {
  match @kind {
    :left | :right => "{@first} {@kind.name} of {@second} {@third}"
    :acute | :obtuse => "{@kind.name} {@first} {@second} {@third}"
  }
}

// Returns how plainly three places lie this way, as a share of their size. It's negative if they
// lie the opposite way.
pub fn Kind.margin(self, first: Vec, second: Vec, third: Vec) -> F64 {
  size = max(distance(first, second), max(distance(second, third), distance(third, first)))
  if size == 0 { return 0 }

  (to_first, to_third) = ((first - second) / size, (third - second) / size)
  match self {
    :left => to_third.cross(to_first)
    :right => -to_third.cross(to_first)
    :acute => to_third.dot(to_first)
    :obtuse => -to_third.dot(to_first)
  }
}

// A point that's on a line, give or take rounding, is on neither side of it.
pub fn is_decisive(margin: F64) -> Bool { margin > rounding }
