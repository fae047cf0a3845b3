// A construction program. Only this module can add a step, whether the step comes from the
// compiler or from a file, so its rules hold for every program that's run.
import ./measurement { Measurements, Point, Wall }
import ./side { Side }
import ./step { Curve, Step, Turn }

// The first two points are put down a measured distance apart.
pub data Start { wall: Wall, by: Text }

// Why each of some points has no place. A point is printed with each of its reasons, so one that
// had none would go unnamed.
pub type Unfixed = Map<Point, Reasons>
pub type Reasons = List<Text> where it.size > 0

pub type Program {
  pub readonly measurements: Measurements,
  pub readonly start: Start,
  pub readonly steps: List<Step>,
  fixed: Set<Point>,
  pub base: Wall? = none,                 // Where the architect wants the origin and the x axis.
  pub readonly unfixed: Unfixed = Map(),  // The compiler found no step for these.
}
  // Each step relies only on points that were fixed before it.
  claim every index, step in @steps {
    every point: Point {
      if step.relies_on(point) { is_fixed_by(@start, @steps[..index], point) }
    }
  }
  // No point is fixed twice.
  claim @start.wall.from != @start.wall.to
  claim every index, step in @steps { not is_fixed_by(@start, @steps[..index], step.point) }
  claim every point: Point { @fixed.has(point) == is_fixed_by(@start, @steps, point) }
  // No point is both fixed and unfixed.
  claim every point, _ in @unfixed { not @fixed.has(point) }

pub spec fn is_fixed_by(start: Start, steps: [Step], point: Point) -> Bool {
  point == start.wall.from or point == start.wall.to or any step in steps { step.point == point }
}

pub type Flaw = not_yet_fixed(Point) | fixed_twice(Point) | unsuitable(measurement: Text)

pub fn Program.new(measurements: Measurements, start: Start) -> Program {
  if start.wall.from == start.wall.to { fail Flaw.fixed_twice(start.wall.to) }
  if not is_distance_of(measurements, start.by, start.wall) { fail Flaw.unsuitable(start.by) }

  Program { measurements, start, steps: [], fixed: Set.of([start.wall.from, start.wall.to]) }
}

pub fn Program.add(edit self, step: Step) {
  proved require @unfixed.is_empty()

  if @fixed.has(step.point) { fail Flaw.fixed_twice(step.point) }
  for point in step.needs() {
    if not @fixed.has(point) { fail Flaw.not_yet_fixed(point) }
  }

  check_curve(@measurements, step.first, step.point)
  check_curve(@measurements, step.second, step.point)
  @fixed.add(step.point)
  @steps.push(step)
}

// This comes after the last step.
pub fn Program.set_unfixed(edit self, take unfixed: Unfixed) {
  proved require every point, _ in unfixed { not @fixes(point) }

  @unfixed = unfixed
}

// Returns the same construction with other measurements, which have to suit its steps.
pub fn Program.with_inputs(self, measurements: Measurements) -> Program {
  claim if succeeds {
    identical(result.measurements, measurements)
      and result.start == @start
      and result.steps == @steps
      and result.base == @base
      and identical(result.unfixed, @unfixed)
  }

  var program = Program(measurements, @start)
  for index, step in @steps {
    invariant program.steps == @steps[..index]

    program.add(step)
  }

  program.base = @base
  program.set_unfixed(@unfixed)
  program
}

// Returns the same construction, but with a side the other way round.
pub fn Program.with_reversed(self, side: Side) -> Program {
  Program { ..self, steps: @steps.map(step => step.with_reversed(side, @measurements)) }
}

pub fn Program.fixes(self, point: Point) -> Bool { @fixed.has(point) }

pub fn Program.sides(self) -> List<Side> { @steps.flat_map(step => step.sides) }

fn check_curve(measurements: Measurements, curve: Curve, point: Point) {
  match curve {
    :circle(center, radius) => {
      if not is_distance_of(measurements, radius, Wall { from: center, to: point }) {
        fail Flaw.unsuitable(radius)
      }
    }
    :line(_, _, turns) => for turn in turns { check_turn(measurements, turn) }
    :arc(_, turn) => {
      if turn.way == :straight { fail Flaw.unsuitable(turn.by) }
      check_turn(measurements, turn)
    }
  }
}

fn is_distance_of(measurements: Measurements, name: Str, wall: Wall) -> Bool {
  measurements.get(name) is some(:distance(from, to, _)) and wall.has(from) and wall.has(to)
}

fn check_turn(measurements: Measurements, turn: Turn) {
  if not (measurements.get(turn.by) is some(measurement) and turn.way.suits(measurement)) {
    fail Flaw.unsuitable(turn.by)
  }
}

// Returns the names of the spare measurements, which no step uses.
pub fn Program.checks(self) -> List<Text> {
  // Every measurement is either used or a check, and never both.
  claim every name, _ in @measurements {
    result.has(name) != (name == @start.by or any step in @steps { step.uses_measurement(name) })
  }

  var used = Set.of([@start.by])
  for index, step in @steps {
    invariant every name: Text {
      used.has(name)
        == (name == @start.by or any done in @steps[..index] { done.uses_measurement(name) })
    }

    used.extend(step.measurements())
  }

  @measurements.keys().filter(name => not used.has(name))
}
