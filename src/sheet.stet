// The points that have been drawn so far, and how they lie.
import vectors { vec2 }
import ./geometry { Vec, distance, rounding }
import ./measurement { Measurements, Point, Wall, length_of }
import ./program { Start }
import ./side { Side, is_decisive }

pub type Sheet {
  pub readonly places: Map<Point, Vec>,
  reach: F64,  // How far the drawing extends from its origin.
}

pub fn Sheet.new(start: Start, measurements: Measurements) -> Sheet {
  length = length_of(start.by, measurements)
  places = Map.of_pairs([(start.wall.from, vec2(0.0, 0.0)), (start.wall.to, vec2(length, 0.0))])
  Sheet { places, reach: length }
}

pub fn Sheet.has(self, point: Point) -> Bool { @places.has(point) }
pub fn Sheet.has_all(self, points: [Point]) -> Bool { points.all(point => @has(point)) }

pub fn Sheet.at(self, point: Point) -> Vec { @places[point] }

pub spec fn Sheet.is_part_of(self, whole: Sheet) -> Bool {
  every point: Point {
    if @has(point) { identical(@places.get(point), whole.places.get(point)) }
  }
}

pub fn Sheet.put(edit self, point: Point, place: Vec) {
  @places[point] = place
  @reach = max(@reach, place.length())
}

// Returns a sheet with the same points, at `places`, which are in the order of this one's.
pub fn Sheet.moved_to(self, places: [Vec]) -> Sheet {
  require places.size == @places.size

  claim every point: Point { result.has(point) == @has(point) }

  var sheet = Sheet { places: copy @places, reach: 0 }
  for index, point in @places.keys() { sheet.put(point, places[index]) }
  sheet
}

pub fn Sheet.coincide(self, a: Vec, b: Vec) -> Bool { distance(a, b) <= rounding * @reach }

// Returns a vector of length 1, or none if the wall's ends are in one place.
pub fn Sheet.direction(self, wall: Wall) -> Vec? {
  (from, to) = (@at(wall.from), @at(wall.to))
  if @coincide(from, to) { none } else { (to - from) / distance(from, to) }
}

// Returns the direction of a base, or none if it isn't drawn as a line.
pub fn Sheet.axis(self, base: Wall) -> Vec? {
  if @has(base.from) and @has(base.to) { @direction(base) } else { none }
}

// Returns every point's coordinates, after the sheet is moved so that `base` runs from the origin
// along the x axis.
pub fn Sheet.coordinates(self, base: Wall) -> Map<Point, Vec>? {
  x_axis = try @axis(base)
  origin = @at(base.from)
  Map.of_pairs(@places.map((point, place) => {
    (point, vec2(x_axis.dot(place - origin), x_axis.cross(place - origin)))
  }))
}

pub spec fn Sheet.keeps_side(self, side: Side) -> Bool {
  @has(side.first)
    and @has(side.second)
    and @has(side.third)
    and is_decisive(side.kind.margin(@at(side.first), @at(side.second), @at(side.third)))
}

// Returns how plainly a side would hold if `point` were put at `place`.
pub fn Sheet.margin(self, side: Side, point: Point, place: Vec) -> F64 {
  (first, second, third) = @places_of(side, point, place)
  side.kind.margin(first, second, third)
}

pub fn Sheet.would_keep(self, side: Side, point: Point, place: Vec) -> Bool {
  is_decisive(@margin(side, point, place))
}

// Returns where a side's three points would be if `point` were put at `place`.
pub fn Sheet.places_of(self, side: Side, point: Point, place: Vec) -> (Vec, Vec, Vec) {
  (
    if side.first == point { place } else { @at(side.first) },
    if side.second == point { place } else { @at(side.second) },
    if side.third == point { place } else { @at(side.third) },
  )
}
