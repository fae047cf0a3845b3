// Finds an order in which a plan's points can be constructed. Each step is tried on the plan's own
// values before it's accepted, and the one that gives the clearest crossing goes first.
import ./diagnosis { Attempt, Diagnosis }
import ./drawing { draw }
import ./locating { Crossing, locate }
import ./measurement { Point, Wall }
import ./plan { Plan }
import ./program { Program, Start }
import ./sheet { Sheet }
import ./step { Step }
import ./survey { Survey, are_sides_for }

// Without a distance there's nothing to start from, so none of these points can be fixed.
pub data NoDistance { points: List<Point> }

// Curves that cross at this many degrees or more are all good enough.
const clear_angle = 30

// Where a construction starts decides how far it gets, so this tries each distance until one of
// them fixes every point, and otherwise keeps the one that fixed the most.
pub fn compile(plan: Plan) -> Program {
  // The program keeps every measurement, and each point is either fixed or named.
  claim if succeeds { identical(result.measurements, plan.measurements) }
  claim if succeeds {
    every point in plan.points() { result.fixes(point) != result.unfixed.has(point) }
  }

  claim if succeeds { carries_sides(result, plan) }

  survey = Survey(plan)
  point_count = plan.points().size
  var best: Attempt? = none, starts = starts_of(plan), tried = List<Start>()
  while starts.first() is some(start) {
    invariant if best is some(kept) { carries_sides(kept.program, plan) }

    attempt = construct(plan, survey, start)
    tried.push(start)

    // A start within what was just constructed would reach the same points, if the values agree.
    starts.retain(other => not attempt.sheet.has_all([other.wall.from, other.wall.to]))
    if attempt.sheet.places.size == point_count { starts.clear() }
    if best is not some(earlier) or attempt.program.steps.size > earlier.program.steps.size {
      best = attempt
    }
  }

  kept = best else fail NoDistance { points: plan.points() }
  var diagnosis = Diagnosis(survey, kept)
  if kept.sheet.places.size < point_count {
    // These are constructed again, since keeping them all would take too much memory.
    for start in tried {
      if start != kept.program.start {
        diagnosis.add_attempt(survey, construct(plan, survey, start))
      }
    }
  }

  var finished = kept.program
  finished.base = plan.base
  finished.set_unfixed(diagnosis.unfixed(plan))
  finished
}

// Each stated side whose points are all fixed is tested by the step for one of them, and no step
// has a side that the compiler made up.
spec fn carries_sides(program: Program, plan: Plan) -> Bool {
  (every step in program.steps {
    every side in step.sides { plan.gives(side) }
  })
    and every side in plan.sides {
      if side.has_three_points()
          and program.fixes(side.first)
          and program.fixes(side.second)
          and program.fixes(side.third) {
        any step in program.steps { side.mentions(step.point) and step.sides.has(side) }
      }
    }
}

// No drawing of a plan goes against a side that the plan states.
pub proof fn stated_sides_hold(plan: Plan) {
  claim if compile(plan) returns program and draw(program) returns drawing {
    every side in plan.sides {
      if side.has_three_points()
          and drawing.sheet.has(side.first)
          and drawing.sheet.has(side.second)
          and drawing.sheet.has(side.third) {
        drawing.sheet.keeps_side(side)
      }
    }
  }
}

// The base goes first if it was measured, since error grows with each step away from the start.
fn starts_of(plan: Plan) -> List<Start> {
  starts = plan.measurements.filter_map((name, measurement) => {
    :distance(from, to, _) = measurement else return none
    Start { wall: Wall { from, to }, by: name }
  })

  base = plan.base else return starts
  starts.sorted_by(start => not (base.has(start.wall.from) and base.has(start.wall.to)))
}

fn construct(plan: Plan, survey: Survey, start: Start) -> Attempt {
  proved require identical(survey.plan, plan)

  claim identical(result.program.measurements, plan.measurements)
  claim carries_sides(result.program, plan)

  var program = Program(plan.measurements, start) catch _ { panic("a start is a distance") }
  var sheet = Sheet(start, plan.measurements)
  while best_step(plan, survey, sheet) is some(choice) {
    invariant every point: Point { sheet.has(point) == program.fixes(point) }
    invariant carries_sides(program, plan)

    program.add(choice.step) catch _ { panic("a survey offers only steps that can be taken") }
    sheet.put(choice.step.point, choice.crossing.place)
  }

  Attempt { program, sheet }
}

data Choice { step: Step, crossing: Crossing }

// Among clear crossings, the one that rests on the fewest measurements gathers the least error.
fn Choice.merit(self) -> (Int, Int, Int) {
  degrees = @crossing.angle.round().to_int() else panic("a crossing's angle is from 0 to 90")
  (min(degrees, clear_angle), -@step.measurements().size, degrees)
}

fn best_step(plan: Plan, survey: Survey, sheet: Sheet) -> Choice? {
  claim if result is some(choice) {
    are_sides_for(choice.step.sides, choice.step.point, sheet, survey.plan)
  }

  var best: Choice? = none
  for point, curves in survey.curves(sheet) {
    for step in survey.steps(point, curves, sheet) {
      crossing = locate(step, sheet, plan.measurements) catch _ { continue }
      choice = Choice { step, crossing }
      if best is not some(earlier) or choice.merit() > earlier.merit() { best = choice }
    }
  }

  best
}
