// Names the points that the compiler couldn't fix, and says what's in the way of each.
import ./directions { way_of_angle }
import ./explain
import ./plan { Plan }
import ./program { Program, Unfixed }
import ./sheet { Sheet, Trouble }
import ./step { Curve, Step }
import ./survey { Survey }

pub fn unfixed_points(plan: Plan, survey: Survey, program: Program, sheet: Sheet) -> Unfixed {
  claim every point, _ in result { not program.fixes(point) }
  claim every point in plan.points() { result.has(point) != program.fixes(point) }

  offered = survey.curves(sheet)
  var unfixed = Unfixed()
  for point in plan.points() {
    if program.fixes(point) { continue }

    curves: List<Curve> = offered.get(point) else []
    unfixed[point] = match curves {
      [] => ["no line or circle leads to it from the points that are fixed"]
      [only] => ["it lies on {explain.describe(only)}, but needs a second line or circle"]
      else => troubles(survey.steps(point, curves, sheet), plan, program, sheet)
    }
  }

  for name, measurement in plan.measurements {
    :angle(from, corner, to, _) = measurement else continue
    if way_of_angle(from, corner, to, plan.sides) is not none { continue }
    for point in measurement.points() {
      edit reasons = unfixed.get(point) else continue
      reasons.push(
        "the angle {name} could open either way; "
          + "state `{to} left of {from} {corner}` or `{to} right of {from} {corner}`"
      )
    }
  }

  unfixed
}

// A point with many curves has very many pairs of them, so one pair stands for each kind of
// trouble.
fn troubles(steps: [Step], plan: Plan, program: Program, sheet: Sheet) -> List<Text> {
  var reasons = Map<Complaint, Text>()
  for step in steps {
    _ = sheet.locate(step, program.measurements) catch trouble {
      kind = complaint(trouble)
      if not reasons.has(kind) {
        reasons[kind] = explain.trouble_with(step, trouble, program, sheet, plan.sides)
      }

      continue
    }

    panic("the compiler stops only when no step is left")
  }

  if reasons.size > 1 { reasons.retain((kind, _) => kind != :says_too_little) }
  reasons.values()
}

type Complaint = fail_to_meet | parallel | out_of_range | ambiguous | wrong_side | says_too_little

fn complaint(trouble: Trouble) -> Complaint {
  match trouble {
    :miss(:apart(_) | :nested(_)) => :fail_to_meet
    :miss(:parallel) => :parallel
    :miss(:out_of_range) => :out_of_range
    :ambiguous(_, _) => :ambiguous
    :wrong_side(_) => :wrong_side
    :miss(:same_shape) | :only_at_own_point | :no_direction(_) => :says_too_little
  }
}
