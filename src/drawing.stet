// Runs a program on its inputs, and compares the result with every measurement.
import ./explain
import ./measurement { Comparison, Measurement, Point }
import ./program { Program, is_fixed_by }
import ./sheet { Sheet }

pub data Drawing {
  sheet: Sheet,
  unfixed: Map<Point, List<Text>>,  // Why each of the other points has no place.
  crossing_angles: Map<Point, F64>,
}

// A step that fails stops only the steps that need its point.
pub fn draw(program: Program) -> Drawing {
  // No point goes missing: it has a place, or it's named.
  claim every point: Point {
    if program.fixes(point) or program.unfixed.has(point) {
      result.sheet.has(point) or result.unfixed.has(point)
    }
  }

  var sheet = Sheet(program.start, program.measurements)
  var unfixed = Map<Point, List<Text>>(), crossing_angles = Map<Point, F64>()
  for index, step in program.steps {
    invariant every point: Point {
      if is_fixed_by(program.start, program.steps[..index], point) {
        sheet.has(point) or unfixed.has(point)
      }
    }

    if step.needs().first_where(point => not sheet.has(point)) is some(missing) {
      unfixed[step.point] = ["it needs {missing}, which couldn't be fixed"]
      continue
    }

    crossing = sheet.locate(step, program.measurements) catch trouble {
      unfixed[step.point] = [explain.trouble_with(step, trouble, program, sheet)]
      continue
    }

    sheet.put(step.point, crossing.place)
    crossing_angles[step.point] = crossing.angle
  }

  for point, reasons in program.unfixed { unfixed[point] = reasons }
  Drawing { sheet, unfixed, crossing_angles }
}

pub data Tolerance { meters: F64, degrees: F64 }

pub type Finding =
  | compared(Comparison)
  | missing_point(Point)
  | no_direction  // Two of its points were drawn in the same place.

pub fn Drawing.examine(self, measurement: Measurement) -> Finding {
  points = measurement.points()
  if points.first_where(point => not @sheet.has(point)) is some(missing) {
    return :missing_point(missing)
  }

  if measurement.walls().any(wall => @sheet.direction(wall) is none) { return :no_direction }
  :compared(measurement.compare(points.map(point => @sheet.at(point))))
}

// A difference of exactly the tolerance passes, even if it came out a hair over in floats.
const hair = 1e-7

pub fn Finding.is_within(self, tolerance: Tolerance) -> Bool {
  :compared(comparison) = self else return false
  allowed = match comparison.unit {
    :meters => tolerance.meters
    :degrees => tolerance.degrees
  }

  comparison.difference().abs() <= allowed + hair
}

// The used measurements are compared too. One can lend its direction to a step while its own points
// are fixed by other means, and a program may have been edited by hand.
pub fn Drawing.is_good(self, program: Program, tolerance: Tolerance) -> Bool {
  @unfixed.is_empty()
    and program.measurements.all((_, measurement) => @examine(measurement).is_within(tolerance))
}
