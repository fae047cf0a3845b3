// Works out what a plan offers for each point that's still to be fixed, given those that are drawn.
import ./directions { Directions }
import ./measurement { Point, Row }
import ./plan { Plan }
import ./sheet { Sheet }
import ./side { Side }
import ./step { Curve, Step }

pub type Survey {
  pub readonly plan: read Plan,
  directions: Directions,
  sides: Map<Point, List<Side>>,
  rows: Map<Point, List<Row>>,
}
  claim is_index_of(@sides, @plan.sides)
  claim every _, rows in @rows {
    every row in rows { @plan.aligns(row) }
  }

pub fn Survey.new(plan: Plan) -> Survey {
  claim identical(result.plan, plan)

  var sides = Map<Point, List<Side>>()
  for index, side in plan.sides {
    invariant is_index_of(sides, plan.sides[..index])

    sides.get_or_insert(side.first, []).push(side)
    sides.get_or_insert(side.second, []).push(side)
    sides.get_or_insert(side.third, []).push(side)
  }

  var rows = Map<Point, List<Row>>()
  for _, measurement in plan.measurements {
    invariant every _, listed in rows {
      every known in listed { plan.aligns(known) }
    }

    :aligned(row) = measurement else continue
    for point in row { rows.get_or_insert(point, []).push(row) }
  }

  Survey { plan, directions: Directions(plan), sides, rows }
}

spec fn is_index_of(index: Map<Point, List<Side>>, sides: [Side]) -> Bool {
  every point: Point {
    every side: Side {
      (index.get(point) is some(listed) and listed.has(side))
        == (sides.has(side) and side.mentions(point))
    }
  }
}

// These are the sides for the step that adds `point` to `sheet`: every stated one that the point
// completes, and none that the plan doesn't give.
pub spec fn are_sides_for(sides: [Side], point: Point, sheet: Sheet, plan: Plan) -> Bool {
  (every side in sides { plan.gives(side) }) and every side in plan.sides {
    if side.mentions(point)
        and (side.first == point or sheet.has(side.first))
        and (side.second == point or sheet.has(side.second))
        and (side.third == point or sheet.has(side.third)) {
      sides.has(side)
    }
  }
}

// Returns the lines and circles that each point that isn't drawn yet is known to lie on.
pub fn Survey.curves(self, sheet: Sheet) -> Map<Point, List<Curve>> {
  var curves = Map<Point, List<Curve>>()
  for name, measurement in @plan.measurements {
    :distance(from, to, _) = measurement else continue
    match (sheet.has(from), sheet.has(to)) {
      (true, false) => curves.get_or_insert(to, []).push(:circle(from, name))
      (false, true) => curves.get_or_insert(from, []).push(:circle(to, name))
      else => {}
    }
  }

  for (point, curve) in @directions.lines(sheet) + @directions.arcs(sheet) {
    curves.get_or_insert(point, []).push(curve)
  }

  curves
}

// Returns a step for each pair of a point's curves.
pub fn Survey.steps(self, point: Point, curves: [Curve], sheet: Sheet) -> List<Step> {
  claim every step in result {
    step.point == point and are_sides_for(step.sides, point, sheet, @plan)
  }

  var steps = List<Step>()
  if curves.size < 2 { return steps }

  sides = @sides_of(point, sheet)
  for index, second in curves {
    for first in curves[..index] { steps.push(Step { point, first, second, sides }) }
  }

  steps
}

// Returns the sides that can be tested once `point` is drawn. So every side is tested, by the step
// that draws the last of its three points.
fn Survey.sides_of(self, point: Point, sheet: Sheet) -> List<Side> {
  claim are_sides_for(result, point, sheet, @plan)

  var sides = List<Side>()
  if @sides.get(point) is some(stated) {
    sides = stated.filter(side => side.points().all(other => other == point or sheet.has(other)))
  }

  if @rows.get(point) is some(rows) {
    for row in rows {
      if order_in(row, point, sheet) is some(side) { sides.push_unique(side) }
    }
  }

  sides
}

// An alignment lists its points in order. So of the new point and its two nearest neighbors that
// are drawn, the middle one has an obtuse angle.
fn order_in(row: Row, point: Point, sheet: Sheet) -> Side? {
  claim if result is some(side) {
    side.kind == :obtuse and row.has(side.first) and row.has(side.second) and row.has(side.third)
  }

  members = row.filter(member => member == point or sheet.has(member))
  if members.size < 3 { return none }

  position = members.find(point) else panic("a point is a member of its own rows")
  middle = position.clamp(1, members.size - 2)
  Side {
    kind: :obtuse,
    first: members[middle - 1],
    second: members[middle],
    third: members[middle + 1],
  }
}
