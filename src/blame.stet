// Traces a step that fails back to the measurements responsible.
import ./measurement { Measurements, Point }
import ./program { Program }
import ./side { Side }
import ./step { Step }

// A side that's stated the wrong way round folds a figure over, so sides can be at fault too.
pub data Blame { measurements: List<Text>, sides: List<Side> }

// Returns a step's own measurements, and whatever set `points` in relation to each other. `stated`
// has the sides that may have said which way an angle opens.
pub fn trace_back(program: Program, step: Step, points: [Point], stated: [Side]) -> Blame {
  claim every name: Text {
    if step.uses_measurement(name) { result.measurements.has(name) }
  }

  // Any other measurement that's blamed is one that the program uses.
  claim every name: Text {
    if result.measurements.has(name) { had_a_part(name, program, step) }
  }

  var names = Set.of(step.measurements()), figure = Set.of(points), sides = Set<Side>()

  // Going backward, each point of the figure is replaced by those that it was drawn from, and those
  // by which its sides chose a crossing. Where the whole figure lies doesn't matter, so this ends
  // when it's one point, or two at a known distance.
  for earlier in reverse program.steps {
    invariant every name: Text {
      if step.uses_measurement(name) { names.has(name) }
    }

    invariant every name: Text {
      if names.has(name) { had_a_part(name, program, step) }
    }

    if figure.size <= 1 { break }
    if not figure.has(earlier.point) { continue }

    _ = figure.swap_remove(earlier.point)
    if figure.size == 1 and radius_from(earlier, figure.keys()[0]) is some(radius) {
      names.add(radius)
      break
    }

    names.extend(earlier.measurements())
    sides.extend(earlier.sides)
    figure.extend(earlier.needs())
  }

  if figure.size > 1 { names.add(program.start.by) }
  measurements = names.keys()
  sides.extend(sides_that_open(measurements, program.measurements, stated))
  Blame { measurements, sides: sides.keys() }
}

// Returns the sides that say which way the angles among `names` open. One of them turns a line even
// before its own three points are fixed, so it needn't be among the sides of a step.
fn sides_that_open(names: [Text], measurements: Measurements, sides: [Side]) -> List<Side> {
  // There may be thousands of each, so a side is tried only on an angle that has the same points.
  angles = names.filter(name => measurements[name] is :angle(_, _, _, _))
  if angles.is_empty() { return [] }

  by_points = Map.of(angles, name => (measurements[name].points().sorted(), name))
  sides.filter(side => {
    by_points.get(side.points().sorted()) is some(name) and side.opens(measurements[name])
  })
}

fn radius_from(step: Step, point: Point) -> Text? {
  claim if result is some(name) { step.uses_measurement(name) }

  for curve in [step.first, step.second] {
    if curve is :circle(center, radius) and center == point { return radius }
  }

  none
}

spec fn had_a_part(name: Text, program: Program, step: Step) -> Bool {
  step.uses_measurement(name)
    or name == program.start.by
    or any earlier in program.steps { earlier.uses_measurement(name) }
}
