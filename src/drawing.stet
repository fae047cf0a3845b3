// Runs a program on its inputs.
import ./explain
import ./locating { locate }
import ./measurement { Measurements, Point }
import ./program { Program, Start, Unfixed, is_fixed_by }
import ./sheet { Sheet }
import ./step { Step }
import ./verdict { Tolerance, all_agree, examine, keeps_all }

pub data Drawing {
  sheet: Sheet,
  unfixed: Unfixed,
  crossing_angles: Map<Point, F64>,
  touching: List<Point>,           // The curves of these points' steps only touch.
  stages: ProofOnly<List<Sheet>>,  // The sheet as it was before each step.
}

// A step that fails stops only the steps that need its point.
pub fn draw(program: Program) -> Drawing {
  // Each of the program's points has a place or is named, and never both. There are no others.
  claim every point: Point {
    if program.fixes(point) or program.unfixed.has(point) {
      result.sheet.has(point) != result.unfixed.has(point)
    } else {
      not result.sheet.has(point) and not result.unfixed.has(point)
    }
  }

  // A point that has no step is never placed, and the start stays where it was put down.
  claim every point, _ in program.unfixed { not result.sheet.has(point) }
  claim Sheet(program.start, program.measurements).is_part_of(result.sheet)

  // Every other point is where `locate` put it, given the points before it.
  claim result.stages.size == program.steps.size
  claim every index, step in program.steps {
    is_stage_after(result.stages[index], program.start, program.steps[..index], result.sheet)
      and is_outcome(result.sheet, step, result.stages[index], program)
  }

  claim keeps_sides(result.sheet, program.steps)

  var sheet = Sheet(program.start, program.measurements)
  var unfixed = Unfixed(), crossing_angles = Map<Point, F64>(), touching = List<Point>()
  var stages: ProofOnly<List<Sheet>> = proof_only([])
  for index, step in program.steps {
    invariant every point: Point {
      if is_fixed_by(program.start, program.steps[..index], point) {
        sheet.has(point) != unfixed.has(point)
      } else {
        not sheet.has(point) and not unfixed.has(point)
      }
    }

    invariant Sheet(program.start, program.measurements).is_part_of(sheet)
    invariant stages.size == index
    invariant every at, stage in stages {
      is_stage_after(stage, program.start, program.steps[..at], sheet)
    }

    invariant every at, done in program.steps[..index] {
      is_outcome(sheet, done, stages[at], program)
    }

    invariant keeps_sides(sheet, program.steps[..index])

    stages = proof_only(stages + [sheet])
    if step.needs().first_where(point => not sheet.has(point)) is some(missing) {
      unfixed[step.point] = ["it needs {missing}, which couldn't be fixed"]
      continue
    }

    crossing = locate(step, sheet, program.measurements) catch trouble {
      unfixed[step.point] = [explain.trouble_with(step, trouble, program, sheet, program.sides())]
      continue
    }

    sheet.put(step.point, crossing.place)
    crossing_angles[step.point] = crossing.angle
    if crossing.is_touch { touching.push(step.point) }
  }

  for point, reasons in program.unfixed { unfixed[point] = reasons }
  Drawing { sheet, unfixed, crossing_angles, touching, stages }
}

// Returns the sheet that `draw` would give with other values. It doesn't say why a point has no
// place, which takes far longer than a step does.
pub fn redraw(program: Program, measurements: Measurements) -> Sheet {
  var sheet = Sheet(program.start, measurements)
  for step in program.steps {
    if not sheet.has_all(step.needs()) { continue }
    crossing = locate(step, sheet, measurements) catch _ { continue }
    sheet.put(step.point, crossing.place)
  }

  sheet
}

// `stage` has the points of `sheet` that `steps` or the start fix, in the same places, and no
// others.
spec fn is_stage_after(stage: Sheet, start: Start, steps: [Step], sheet: Sheet) -> Bool {
  stage.is_part_of(sheet) and every point: Point {
    stage.has(point) == (sheet.has(point) and is_fixed_by(start, steps, point))
  }
}

// A step's point has the place that `locate` gives. It has none only if that gives none, or if a
// point that the step needs has none.
spec fn is_outcome(sheet: Sheet, step: Step, stage: Sheet, program: Program) -> Bool {
  if (every point: Point { not step.relies_on(point) or stage.has(point) })
      and locate(step, stage, program.measurements) returns crossing {
    identical(sheet.places.get(step.point), some(crossing.place))
  } else {
    not sheet.has(step.point)
  }
}

// The sides of each step that was drawn hold on the finished sheet.
spec fn keeps_sides(sheet: Sheet, steps: [Step]) -> Bool {
  every step in steps {
    if sheet.has(step.point) {
      every side in step.sides { sheet.keeps_side(side) }
    }
  }
}

pub fn Drawing.is_good(self, program: Program, tolerance: Tolerance) -> Bool {
  // A good drawing has all of its points, and keeps every measurement, used or spare.
  claim if result {
    @unfixed.is_empty() and keeps_all(@sheet, program.measurements, tolerance)
  }

  // Nothing but an unfixed point or a finding counts against it.
  claim if not result {
    not @unfixed.is_empty() or any _, measurement in program.measurements {
      not examine(@sheet, measurement).is_within(tolerance)
    }
  }

  @unfixed.is_empty() and all_agree(@sheet, program.measurements, tolerance)
}
