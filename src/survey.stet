// Works out what a plan offers for each point that's still to be fixed, given those that are drawn.
import ./measurement { Point }
import ./plan { Plan }
import ./sheet { Sheet }
import ./side { Side }
import ./step { Curve, Step }

pub type Survey { plan: read Plan, sides: Map<Point, List<Side>> }

pub fn Survey.new(plan: Plan) -> Survey {
  var sides = Map<Point, List<Side>>()
  for side in plan.sides {
    for point in side.points() { sides.get_or_insert(point, []).push(side) }
  }

  Survey { plan, sides }
}

// Returns the lines and circles that each point that isn't drawn yet is known to lie on.
pub fn Survey.curves(self, sheet: Sheet) -> Map<Point, List<Curve>> {
  var curves = Map<Point, List<Curve>>()
  for name, measurement in @plan.measurements {
    :distance(from, to, _) = measurement else continue
    match (sheet.has(from), sheet.has(to)) {
      (true, false) => curves.get_or_insert(to, []).push(:circle(from, name))
      (false, true) => curves.get_or_insert(from, []).push(:circle(to, name))
      else => {}
    }
  }

  curves
}

// Returns a step for each pair of a point's curves.
pub fn Survey.steps(self, point: Point, curves: [Curve], sheet: Sheet) -> List<Step> {
  var steps = List<Step>()
  if curves.size < 2 { return steps }

  sides = @sides_of(point, sheet)
  for index, second in curves {
    for first in curves[..index] { steps.push(Step { point, first, second, sides }) }
  }

  steps
}

// Returns the sides that can be tested once `point` is drawn. So every side is tested, by the step
// that draws the last of its three points.
fn Survey.sides_of(self, point: Point, sheet: Sheet) -> List<Side> {
  stated = @sides.get(point) else return []
  stated.filter(side => side.points().all(other => other == point or sheet.has(other)))
}
