// Fits a drawing to all that was measured, used or spare.
import vectors { vec2 }
import ./compiler { compile }
import ./descent { descend }
import ./drawing { Drawing, draw }
import ./geometry { Vec }
import ./measurement { Point }
import ./plan { Plan }
import ./program { Program }
import ./sheet { Sheet }
import ./side { Side, is_decisive }
import ./strain { Strain }
import ./verdict { Tolerance }

pub type NoFit = unfixed | touching(Point) | against(Side)

// Strain hardly changes as a triangle goes flat, so a descent stops a little short of that. A side
// whose margin has shrunk to this has a point on its line.
const flat_margin = 1e-5

// Returns where the points go from `drawn`, which is what the program's steps give.
pub fn fit(program: Program, drawn: Drawing, tolerance: Tolerance) -> Sheet {
  // Only a whole drawing is fitted. It keeps its points and its sides, and gains no strain.
  claim if succeeds {
    drawn.unfixed.is_empty()
      and drawn.touching.is_empty()
      and is_settled(
        result,
        drawn.sheet,
        Strain(program.measurements, tolerance, drawn.sheet.places),
      )
      and keeps_all_sides(result, program)
  }

  if not drawn.unfixed.is_empty() { fail NoFit.unfixed }
  if drawn.touching.first() is some(point) { fail NoFit.touching(point) }

  sheet = settle(drawn.sheet, Strain(program.measurements, tolerance, drawn.sheet.places))
  if broken_side(program, drawn.sheet, sheet) is some(side) { fail NoFit.against(side) }
  sheet
}

// Fits again from a fitted drawing, under another strain that starts from its places. Returns none
// if that loses a side.
pub fn refit(program: Program, fitted: Sheet, strain: Strain) -> Sheet? {
  claim if result is some(sheet) { keeps_all_sides(sheet, program) }

  settled = settle(fitted, strain)
  if broken_side(program, fitted, settled) is none { settled } else { none }
}

fn settle(sheet: Sheet, strain: Strain) -> Sheet {
  claim is_settled(result, sheet, strain)

  start = sheet.places.values()
  moved = sheet.moved_to(seen_from_start(descend(strain, start)))

  // If there was nothing to gain, rounding may have made it a hair worse.
  if strain.total(moved.places.values()) < strain.total(start) { moved } else { sheet }
}

// A sheet's first two points are the start, which runs from its origin along its x axis.
fn seen_from_start(places: [Vec]) -> List<Vec> {
  origin = places[0]
  x_axis = (places[1] - origin).normalize() else vec2(1.0, 0.0)
  places.map(place => vec2(x_axis.dot(place - origin), x_axis.cross(place - origin)))
}

// Returns the first side in the program that was lost in moving from `before` to `after`.
fn broken_side(program: Program, before: Sheet, after: Sheet) -> Side? {
  claim if result is none { keeps_all_sides(after, program) }

  for step in program.steps {
    for side in step.sides {
      now = margin(side, after)
      if not is_decisive(now) or now <= min(flat_margin, margin(side, before) / 2) { return side }
    }
  }

  none
}

fn margin(side: Side, sheet: Sheet) -> F64 {
  side.kind.margin(sheet.at(side.first), sheet.at(side.second), sheet.at(side.third))
}

spec fn is_settled(after: Sheet, before: Sheet, strain: Strain) -> Bool {
  (every point: Point { after.has(point) == before.has(point) })
    and not strain.total(after.places.values()) > strain.total(before.places.values())
}

spec fn keeps_all_sides(sheet: Sheet, program: Program) -> Bool {
  every step in program.steps {
    every side in step.sides { sheet.keeps_side(side) }
  }
}

// No fit of a plan goes against a side that the plan states.
pub proof fn stated_sides_hold_when_fitted(plan: Plan, tolerance: Tolerance) {
  claim if compile(plan) returns program
      and draw(program) returns drawn
      and fit(program, drawn, tolerance) returns fitted {
    every side in plan.sides {
      if side.has_three_points()
          and drawn.sheet.has(side.first)
          and drawn.sheet.has(side.second)
          and drawn.sheet.has(side.third) {
        fitted.keeps_side(side)
      }
    }
  }
}
