// Compares the points on a sheet with what was measured, whether steps or a fit put them there.
import ./geometry { Vec, angle_between, angle_between_lines, distance }
import ./measurement { Comparison, Measurement, Measurements, Point, Unit, Wall, misalignment }
import ./sheet { Sheet }

pub data Tolerance { meters: F64, degrees: F64 }

// A difference of exactly the tolerance passes, even if it came out a hair over in floats.
const hair = 1e-7

pub fn Tolerance.allows(self, difference: F64, unit: Unit) -> Bool {
  allowed = match unit {
    :meters => @meters
    :degrees => @degrees
  }

  difference.abs() <= allowed + hair
}

pub type Finding =
  | compared(Comparison)
  | missing_point(Point)
  | no_direction  // Two of its points were drawn in the same place.

pub fn examine(sheet: Sheet, measurement: Measurement) -> Finding {
  claim every tolerance: Tolerance {
    if result.is_within(tolerance) {
      sheet.has_all(measurement.points()) and keeps(sheet, measurement, tolerance)
    }
  }

  points = measurement.points()
  if points.first_where(point => not sheet.has(point)) is some(missing) {
    return :missing_point(missing)
  }

  if measurement.walls().any(wall => sheet.direction(wall) is none) { return :no_direction }
  :compared(measurement.compare(points.map(point => sheet.at(point))))
}

pub fn Finding.is_within(self, tolerance: Tolerance) -> Bool {
  // A finding passes exactly when it's off by no more than the tolerance for its own unit.
  claim result
    == (self is :compared(found) and match found.unit {
      :meters => is_near(found.drawn, found.stated, tolerance.meters)
      :degrees => is_near(found.drawn, found.stated, tolerance.degrees)
    })

  :compared(comparison) = self else return false
  tolerance.allows(comparison.difference(), comparison.unit)
}

// The used measurements are compared too. One can lend its direction to a step while its own points
// are fixed by other means, and a program may have been edited by hand.
pub fn all_agree(sheet: Sheet, measurements: Measurements, tolerance: Tolerance) -> Bool {
  claim if result { keeps_all(sheet, measurements, tolerance) }

  // Nothing but a finding counts against them.
  claim if not result {
    any _, measurement in measurements { not examine(sheet, measurement).is_within(tolerance) }
  }

  measurements.all((_, measurement) => examine(sheet, measurement).is_within(tolerance))
}

// The claims use the terms below, which go straight from the sheet to each kind of measurement, and
// are kept apart from the comparisons that the code makes.

pub spec fn keeps_all(sheet: Sheet, measurements: Measurements, tolerance: Tolerance) -> Bool {
  every _, measurement in measurements {
    sheet.has_all(measurement.points()) and keeps(sheet, measurement, tolerance)
  }
}

spec fn is_near(drawn: F64, stated: F64, allowed: F64) -> Bool {
  (drawn - stated).abs() <= allowed + 1e-7
}

spec fn keeps(sheet: Sheet, measurement: Measurement, tolerance: Tolerance) -> Bool {
  match measurement {
    :distance(from, to, length) => {
      is_near(distance(sheet.at(from), sheet.at(to)), length, tolerance.meters)
    }
    :angle(from, corner, to, degrees) => {
      inner = angle_between(arrow(sheet, corner, from), arrow(sheet, corner, to))
      is_near(if degrees > 180 { 360 - inner } else { inner }, degrees, tolerance.degrees)
    }
    :right_angle(from, corner, to) => {
      inner = angle_between(arrow(sheet, corner, from), arrow(sheet, corner, to))
      is_near(inner, 90, tolerance.degrees)
    }
    :parallel(first, second) => is_near(slant(sheet, first, second), 0, tolerance.degrees)
    :perpendicular(first, second) => is_near(slant(sheet, first, second), 90, tolerance.degrees)
    :aligned(row) => is_near(misalignment(row.map(point => sheet.at(point))), 0, tolerance.meters)
  }
}

spec fn arrow(sheet: Sheet, from: Point, to: Point) -> Vec { sheet.at(to) - sheet.at(from) }

spec fn slant(sheet: Sheet, first: Wall, second: Wall) -> F64 {
  angle_between_lines(arrow(sheet, first.from, first.to), arrow(sheet, second.from, second.to))
}
