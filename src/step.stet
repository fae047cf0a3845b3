// One step of a construction. It refers to points and measurements by name, and holds no numbers.
import ./measurement { Measurement, Measurements, Point, Wall }
import ./side { Side }

// How a measurement turns one direction into another.
pub type Way =
  | left  // by an angle, counterclockwise
  | right
  | square    // by a right angle
  | straight  // not at all

pub fn Way.undone(self) -> Way {
  match self {
    :left => :right
    :right => :left
    :square | :straight => self
  }
}

pub data Turn { way: Way, by: Text }

pub fn Way.suits(self, measurement: Measurement) -> Bool {
  match measurement {
    :distance(_, _, _) => false
    :angle(_, _, _, _) => self is :left | :right
    :right_angle(_, _, _) | :perpendicular(_, _) => self is :square
    :parallel(_, _) | :aligned(_) => self is :straight
  }
}

pub type Curve =
  | circle(center: Point, radius: Text)
  // Its direction is that of `along`, after each of the turns.
  | line(through: Point, along: Wall, turns: List<Turn>)
  // The circle of the places where the line to the chord's start turns into the line to its end.
  | arc(chord: Wall, turn: Turn)

pub fn Curve.points(self) -> List<Point> {
  match self {
    :circle(center, _) => [center]
    :line(through, along, _) => [through, along.from, along.to]
    :arc(chord, _) => [chord.from, chord.to]
  }
}

pub fn Curve.measurements(self) -> List<Text> {
  match self {
    :circle(_, radius) => [radius]
    :line(_, _, turns) => turns.map(turn => turn.by)
    :arc(_, turn) => [turn.by]
  }
}

// Puts a point where two curves cross, at the one crossing that fits all of the sides.
pub data Step { point: Point, first: Curve, second: Curve, sides: List<Side> }

pub fn Step.drawn_from(self) -> List<Point> { @first.points() + @second.points() }

// Returns the points that have to be constructed before this step.
pub fn Step.needs(self) -> List<Point> {
  claim every point: Point { result.has(point) == @relies_on(point) }

  var needs = @drawn_from()
  for side in @sides { needs.append(side.points().filter(point => point != @point)) }
  needs
}

pub fn Step.measurements(self) -> List<Text> {
  claim every name: Text { result.has(name) == @uses_measurement(name) }

  @first.measurements() + @second.measurements()
}

// Returns this step with a side the other way round, and so with each angle that the side opens.
pub fn Step.with_reversed(self, side: Side, measurements: Measurements) -> Step {
  Step {
    point: @point,
    first: @first.with_reversed(side, measurements),
    second: @second.with_reversed(side, measurements),
    sides: @sides.map(stated => if stated == side { side.reversed() } else { stated }),
  }
}

fn Curve.with_reversed(self, side: Side, measurements: Measurements) -> Curve {
  match self {
    :circle(_, _) => self
    :line(through, along, turns) => {
      :line(through, along, turns.map(turn => turn.with_reversed(side, measurements)))
    }
    :arc(chord, turn) => :arc(chord, turn.with_reversed(side, measurements))
  }
}

fn Turn.with_reversed(self, side: Side, measurements: Measurements) -> Turn {
  if side.opens(measurements[@by]) { Turn { ..self, way: @way.undone() } } else { self }
}

// The claims use the terms below, which are kept apart from the lists that the code builds.

pub spec fn Step.relies_on(self, point: Point) -> Bool {
  @first.mentions(point)
    or @second.mentions(point)
    or (point != @point and any side in @sides {
      point == side.first or point == side.second or point == side.third
    })
}

spec fn Curve.mentions(self, point: Point) -> Bool {
  match self {
    :circle(center, _) => point == center
    :line(through, along, _) => point == through or point == along.from or point == along.to
    :arc(chord, _) => point == chord.from or point == chord.to
  }
}

pub spec fn Step.uses_measurement(self, name: Text) -> Bool {
  @first.uses_measurement(name) or @second.uses_measurement(name)
}

spec fn Curve.uses_measurement(self, name: Text) -> Bool {
  match self {
    :circle(_, radius) => name == radius
    :line(_, _, turns) => any turn in turns { name == turn.by }
    :arc(_, turn) => name == turn.by
  }
}
