// The points that have been drawn so far, and how one more step is drawn from them.
import vectors { vec2 }
import ./geometry { Miss, Shape, Vec, distance, rounding }
import ./measurement { Measurements, Point, Wall, opening }
import ./program { Start }
import ./side { Side, is_decisive }
import ./step { Curve, Step, Turn }

pub type Sheet {
  pub readonly places: Map<Point, Vec>,
  reach: F64,  // How far the drawing extends from its origin.
}

// Why a step doesn't give a place.
pub type Trouble =
  | miss(Miss)
  | ambiguous(Vec, Vec)
  | wrong_side(broken: List<Side>)
  | only_at_own_point   // The curves meet only at a point that one of them was drawn through.
  | no_direction(Wall)  // Its ends were drawn in the same place.

// `angle` is in degrees. The shallower it is, the farther a small error moves the place.
pub data Crossing { place: Vec, angle: F64, is_touch: Bool }

pub fn Sheet.new(start: Start, measurements: Measurements) -> Sheet {
  length = length_of(start.by, measurements)
  places = Map.of_pairs([(start.wall.from, vec2(0.0, 0.0)), (start.wall.to, vec2(length, 0.0))])
  Sheet { places, reach: length }
}

pub fn Sheet.has(self, point: Point) -> Bool { @places.has(point) }
pub fn Sheet.has_all(self, points: [Point]) -> Bool { points.all(point => @has(point)) }

pub fn Sheet.at(self, point: Point) -> Vec { @places[point] }

pub spec fn Sheet.is_part_of(self, whole: Sheet) -> Bool {
  every point: Point {
    if @has(point) { identical(@places.get(point), whole.places.get(point)) }
  }
}

pub fn Sheet.put(edit self, point: Point, place: Vec) {
  @places[point] = place
  @reach = max(@reach, place.length())
}

// Returns a sheet with the same points, at `places`, which are in the order of this one's.
pub fn Sheet.moved_to(self, places: [Vec]) -> Sheet {
  require places.size == @places.size

  claim every point: Point { result.has(point) == @has(point) }

  var sheet = Sheet { places: copy @places, reach: 0 }
  for index, point in @places.keys() { sheet.put(point, places[index]) }
  sheet
}

fn Sheet.coincide(self, a: Vec, b: Vec) -> Bool { distance(a, b) <= rounding * @reach }

// Returns a vector of length 1, or none if the wall's ends are in one place.
pub fn Sheet.direction(self, wall: Wall) -> Vec? {
  (from, to) = (@at(wall.from), @at(wall.to))
  if @coincide(from, to) { none } else { (to - from) / distance(from, to) }
}

// Returns every point's coordinates, after the sheet is moved so that `base` runs from the origin
// along the x axis. Returns none if the base isn't drawn, or has no direction.
pub fn Sheet.coordinates(self, base: Wall) -> Map<Point, Vec>? {
  if not (@has(base.from) and @has(base.to)) { return none }

  (origin, x_axis) = (@at(base.from), try @direction(base))
  Map.of_pairs(@places.map((point, place) => {
    (point, vec2(x_axis.dot(place - origin), x_axis.cross(place - origin)))
  }))
}

// Finds where a step puts its point.
pub fn Sheet.locate(self, step: Step, measurements: Measurements) -> Crossing {
  // No point is put on the wrong side.
  claim if succeeds {
    every side in step.sides { @holds(side, step.point, result.place) }
  }

  // No point is put where two straight lines cross at less than 0.5 degrees, rounding aside.
  claim if @shape(step.first, measurements) returns :line(_, heading)
      and @shape(step.second, measurements) returns :line(_, other_heading)
      and succeeds {
    geometry.angle_between_lines(heading, other_heading) >= 0.5 - 1e-10
  }

  // Where the step's own curves meet, the place is a crossing that fits, and any other is excluded.
  claim if @shape(step.first, measurements) returns one
      and @shape(step.second, measurements) returns other
      and geometry.crossings(one, other) returns places {
    if succeeds {
      any index, place in places {
        identical(place, result.place) and @is_only_fit(step, places, index, measurements)
      }
    } else {
      every index in 0..places.size { not @is_only_fit(step, places, index, measurements) }
    }
  } else {
    fails
  }

  (first, second) = (@shape(step.first, measurements), @shape(step.second, measurements))
  crossings = geometry.crossings(first, second) catch miss { fail Trouble.miss(miss) }
  place = @choose(step, crossings, measurements)
  is_touch = crossings.size == 1 and (first is :circle(_, _) or second is :circle(_, _))
  Crossing { place, angle: geometry.crossing_angle(first, second, place), is_touch }
}

fn Sheet.choose(self, step: Step, crossings: [Vec], measurements: Measurements) -> Vec {
  // A place is given exactly when a crossing fits and any other is excluded, and it's that one.
  claim succeeds
    == any index in 0..crossings.size { @is_only_fit(step, crossings, index, measurements) }
  claim if succeeds {
    any index, place in crossings {
      identical(place, result) and @is_only_fit(step, crossings, index, measurements)
    }
  }

  chosen =
    crossings.find_where(place => @fits(step, place)) else fail @why_none_fits(step, crossings)
  for index, place in crossings {
    if index != chosen and @is_possible(step, place, measurements) {
      fail Trouble.ambiguous(crossings[chosen], place)
    }
  }

  crossings[chosen]
}

spec fn Sheet.is_only_fit(
  self,
  step: Step,
  crossings: [Vec],
  chosen: Int,
  measurements: Measurements,
) -> Bool {
  @fits(step, crossings[chosen]) and every index, other in crossings {
    index == chosen or @is_excluded(step, other, measurements)
  }
}

// A crossing is passed over only for a side that's plainly broken there, or that the step trusts.
spec fn Sheet.is_excluded(self, step: Step, place: Vec, measurements: Measurements) -> Bool {
  @is_own_point(step, place) or any side in step.sides {
    not @holds(side, step.point, place)
      and (step.trusts(side, measurements) or not @is_narrow(side, step.point, place))
  }
}

// A crossing may be the true one even if it goes against a side, so long as errors could be why.
fn Sheet.is_possible(self, step: Step, place: Vec, measurements: Measurements) -> Bool {
  not @is_own_point(step, place)
    and not step.sides.any(side => @rules_out(side, step, place, measurements))
}

pub fn Sheet.rules_out(
  self,
  side: Side,
  step: Step,
  place: Vec,
  measurements: Measurements,
) -> Bool {
  not @holds(side, step.point, place)
    and (step.trusts(side, measurements) or not @is_narrow(side, step.point, place))
}

fn Sheet.fits(self, step: Step, place: Vec) -> Bool {
  not @is_own_point(step, place) and step.sides.all(side => @holds(side, step.point, place))
}

// A line or an arc comes from the direction between the new point and one that it passes through.
// The two would have no direction if they were in the same place, so that's not a solution.
fn Sheet.is_own_point(self, step: Step, place: Vec) -> Bool {
  @passes_through(step.first, place) or @passes_through(step.second, place)
}

fn Sheet.passes_through(self, curve: Curve, place: Vec) -> Bool {
  match curve {
    :circle(_, _) => false
    :line(through, _, _) => @coincide(@at(through), place)
    :arc(chord, _) => @coincide(@at(chord.from), place) or @coincide(@at(chord.to), place)
  }
}

fn Sheet.why_none_fits(self, step: Step, crossings: [Vec]) -> Trouble {
  places = crossings.filter(place => not @is_own_point(step, place))
  if places.is_empty() { return :only_at_own_point }
  :wrong_side(step.sides.filter(side => places.any(place => not @holds(side, step.point, place))))
}

fn Sheet.holds(self, side: Side, point: Point, place: Vec) -> Bool {
  is_decisive(@margin(side, point, place))
}

pub spec fn Sheet.keeps_side(self, side: Side) -> Bool {
  @has(side.first)
    and @has(side.second)
    and @has(side.third)
    and is_decisive(side.kind.margin(@at(side.first), @at(side.second), @at(side.third)))
}

// Returns how plainly a side would hold if `point` were put at `place`.
pub fn Sheet.margin(self, side: Side, point: Point, place: Vec) -> F64 {
  (first, second, third) = @places_of(side, point, place)
  side.kind.margin(first, second, third)
}

// Returns whether a side would be narrow if `point` were put at `place`.
fn Sheet.is_narrow(self, side: Side, point: Point, place: Vec) -> Bool {
  (first, second, third) = @places_of(side, point, place)
  side.kind.is_narrow(first, second, third)
    and not (@coincide(first, second) or @coincide(second, third) or @coincide(third, first))
}

fn Sheet.places_of(self, side: Side, point: Point, place: Vec) -> (Vec, Vec, Vec) {
  (
    if side.first == point { place } else { @at(side.first) },
    if side.second == point { place } else { @at(side.second) },
    if side.third == point { place } else { @at(side.third) },
  )
}

fn Sheet.shape(self, curve: Curve, measurements: Measurements) -> Shape {
  match curve {
    :circle(center, radius) => :circle(@at(center), length_of(radius, measurements))
    :line(through, along, turns) => {
      var direction = @direction(along) else fail Trouble.no_direction(along)
      for turn in turns { direction = direction.rotate(rotation(turn, measurements)) }
      :line(@at(through), direction)
    }
    :arc(chord, turn) => {
      if @direction(chord) is none { fail Trouble.no_direction(chord) }
      geometry.circle_seeing(@at(chord.from), @at(chord.to), rotation(turn, measurements))
    }
  }
}

fn length_of(name: Str, measurements: Measurements) -> F64 {
  :distance(_, _, length) = measurements[name] else panic("a program's radii are distances")
  length
}

// Returns the cosine and the sine of a turn.
fn rotation(turn: Turn, measurements: Measurements) -> Vec {
  match turn.way {
    :straight => vec2(1.0, 0.0)
    :square => vec2(0.0, 1.0)
    :left | :right => {
      :angle(_, _, _, degrees) = measurements[turn.by] else panic("a program turns by angles")
      radians = opening(degrees).to_radians()
      vec2(radians.cos(), if turn.way == :left { radians.sin() } else { -radians.sin() })
    }
  }
}
