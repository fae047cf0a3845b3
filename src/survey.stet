// Works out what a plan offers for each point that's still to be fixed, given those that are drawn.
import ./directions { Directions }
import ./measurement { Point, Row }
import ./plan { Plan }
import ./sheet { Sheet }
import ./side { Side }
import ./step { Curve, Step }

pub type Survey {
  plan: read Plan,
  directions: Directions,
  sides: Map<Point, List<Side>>,
  rows: Map<Point, List<Row>>,
}

pub fn Survey.new(plan: Plan) -> Survey {
  var sides = Map<Point, List<Side>>()
  for side in plan.sides {
    for point in side.points() { sides.get_or_insert(point, []).push(side) }
  }

  var rows = Map<Point, List<Row>>()
  for _, measurement in plan.measurements {
    :aligned(row) = measurement else continue
    for point in row { rows.get_or_insert(point, []).push(row) }
  }

  Survey { plan, directions: Directions(plan), sides, rows }
}

// Returns the lines and circles that each point that isn't drawn yet is known to lie on.
pub fn Survey.curves(self, sheet: Sheet) -> Map<Point, List<Curve>> {
  var curves = Map<Point, List<Curve>>()
  for name, measurement in @plan.measurements {
    :distance(from, to, _) = measurement else continue
    match (sheet.has(from), sheet.has(to)) {
      (true, false) => curves.get_or_insert(to, []).push(:circle(from, name))
      (false, true) => curves.get_or_insert(from, []).push(:circle(to, name))
      else => {}
    }
  }

  for (point, curve) in @directions.lines(sheet) + @directions.arcs(sheet) {
    curves.get_or_insert(point, []).push(curve)
  }

  curves
}

// Returns a step for each pair of a point's curves.
pub fn Survey.steps(self, point: Point, curves: [Curve], sheet: Sheet) -> List<Step> {
  var steps = List<Step>()
  if curves.size < 2 { return steps }

  sides = @sides_of(point, sheet)
  for index, second in curves {
    for first in curves[..index] { steps.push(Step { point, first, second, sides }) }
  }

  steps
}

// Returns the sides that can be tested once `point` is drawn. So every side is tested, by the step
// that draws the last of its three points.
fn Survey.sides_of(self, point: Point, sheet: Sheet) -> List<Side> {
  var sides = List<Side>()
  if @sides.get(point) is some(stated) {
    sides = stated.filter(side => side.points().all(other => other == point or sheet.has(other)))
  }

  if @rows.get(point) is some(rows) {
    for row in rows {
      if order_in(row, point, sheet) is some(side) { sides.push_unique(side) }
    }
  }

  sides
}

// An alignment lists its points in order. So of the new point and its two nearest neighbors that
// are drawn, the middle one has an obtuse angle.
fn order_in(row: Row, point: Point, sheet: Sheet) -> Side? {
  members = row.filter(member => member == point or sheet.has(member))
  if members.size < 3 { return none }

  position = members.find(point) else panic("a point is a member of its own rows")
  middle = position.clamp(1, members.size - 2)
  Side {
    kind: :obtuse,
    first: members[middle - 1],
    second: members[middle],
    third: members[middle + 1],
  }
}
