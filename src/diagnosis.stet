// Names the points that the compiler couldn't fix, and says what's in the way of each.
import ./blame { Suspects }
import ./directions { way_of_angle }
import ./explain
import ./plan { Plan }
import ./program { Program, Unfixed }
import ./sheet { Sheet, Trouble }
import ./side { Side }
import ./step { Curve, Step }
import ./survey { Survey }

pub fn unfixed_points(plan: Plan, survey: Survey, program: Program, sheet: Sheet) -> Unfixed {
  claim every point, _ in result { not program.fixes(point) }
  claim every point in plan.points() { result.has(point) != program.fixes(point) }

  offered = survey.curves(sheet)
  var unfixed = Unfixed()
  for point in plan.points() {
    if program.fixes(point) { continue }

    curves: List<Curve> = offered.get(point) else []
    unfixed[point] = match curves {
      [] => ["no line or circle leads to it from the points that are fixed"]
      [only] => ["it lies on {explain.describe(only)}, but needs a second line or circle"]
      else => troubles(survey.steps(point, curves, sheet), plan, program, sheet)
    }
  }

  for name, measurement in plan.measurements {
    :angle(from, corner, to, _) = measurement else continue
    if way_of_angle(from, corner, to, plan.sides) is not none { continue }
    for point in measurement.points() {
      edit reasons = unfixed.get(point) else continue
      reasons.push(
        "the angle {name} could open either way; "
          + "state `{to} left of {from} {corner}` or `{to} right of {from} {corner}`"
      )
    }
  }

  unfixed
}

fn troubles(steps: [Step], plan: Plan, program: Program, sheet: Sheet) -> List<Text> {
  var obstacles = Obstacles {}
  for step in steps { obstacles.consider(step, plan, program, sheet) }
  obstacles.reasons()
}

// What's in the way of one point. A point with many curves has very many pairs of them, so one pair
// stands for each kind of trouble. A miss stands only for those that blame nothing more.
type Obstacles {
  found: List<(Complaint, Text)> = [],
  blamed: Set<Text> = Set(),
  blamed_sides: Set<Side> = Set(),
}

fn Obstacles.consider(edit self, step: Step, plan: Plan, program: Program, sheet: Sheet) {
  trouble = trouble_of(step, program, sheet)
  kind = complaint(trouble, step, sheet)
  is_news = if kind == :fail_to_meet {
    @blame(blame.suspects(program, step, step.drawn_from(), plan.sides))
  } else {
    not @has(kind)
  }

  if is_news {
    @found.push((kind, explain.trouble_with(step, trouble, program, sheet, plan.sides)))
  }
}

// Returns whether any of the suspects is new.
fn Obstacles.blame(edit self, suspects: Suspects) -> Bool {
  before = @blamed.size + @blamed_sides.size
  @blamed.extend(suspects.measurements)
  @blamed_sides.extend(suspects.sides)
  @blamed.size + @blamed_sides.size > before
}

fn Obstacles.has(self, kind: Complaint) -> Bool { @found.any(((known, _)) => known == kind) }

fn Obstacles.reasons(self) -> List<Text> {
  @found.filter_map(((kind, reason)) => match kind {
    :says_too_little if @found.size > 1 => none
    :no_side_helps if @has(:needs_side) => none
    else => reason
  })
}

fn trouble_of(step: Step, program: Program, sheet: Sheet) -> Trouble {
  _ = sheet.locate(step, program.measurements) catch trouble { return trouble }
  panic("the compiler stops only when no step is left")
}

type Complaint =
  | fail_to_meet
  | parallel
  | out_of_range
  | needs_side
  | no_side_helps
  | wrong_side
  | says_too_little

fn complaint(trouble: Trouble, step: Step, sheet: Sheet) -> Complaint {
  match trouble {
    :miss(:apart(_) | :nested(_)) => :fail_to_meet
    :miss(:parallel) => :parallel
    :miss(:out_of_range) => :out_of_range
    :ambiguous(one, other) => {
      if explain.telling_side(step, one, other, sheet) is none {
        :no_side_helps
      } else {
        :needs_side
      }
    }
    :wrong_side(_) => :wrong_side
    :miss(:same_shape) | :only_at_own_point | :no_direction(_) => :says_too_little
  }
}
