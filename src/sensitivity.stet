// Finds the points that a small error in one measurement would move far. It goes by trials, each of
// which follows a program's steps, or fits again, with one value a little more or less.
import ./deviation { Deviation }
import ./drawing { redraw }
import ./fitting { refit }
import ./geometry { distance, rounding }
import ./measurement { Measurement, Measurements, Point, Unit }
import ./program { Program }
import ./sheet { Sheet }
import ./strain { Strain }
import ./verdict { Tolerance }
import ./view { View }

// A move of up to this many meters isn't worth a warning.
const harmless_meters = 0.1

// A small error in one measurement, whichever way it is, moves a point by `meters`.
pub data Move { error: Deviation, meters: F64 }

// Returns the largest move of each point that some trial moves far, in the coordinates of `view`.
pub fn largest_moves(program: Program, view: View) -> Map<Point, Move> {
  // No step reads a spare measurement, so it can't move anything.
  spare = Set.of(program.checks())
  used = program.measurements.keys().filter(name => not spare.has(name))
  moves_by(program, used, view, changed => redraw(program, changed))
}

// The same for a fitted drawing, which every measurement has a hand in.
pub fn largest_fitted_moves(
  program: Program,
  view: View,
  fitted: Sheet,
  tolerance: Tolerance,
) -> Map<Point, Move> {
  moves_by(program, program.measurements.keys(), view, changed => {
    refit(program, fitted, Strain(changed, tolerance, fitted.places))
  })
}

// `sheet_with` returns a trial's drawing, or none if it doesn't count.
fn moves_by(
  program: Program,
  names: [Text],
  view: View,
  sheet_with: fn(Measurements) -> Sheet?,
) -> Map<Point, Move> {
  var measurements = copy program.measurements, moves = Map<Point, Move>()
  for name in names.sorted() {
    stated = program.measurements[name]
    error = small_error_in(name, stated) else continue
    for trial in error.either_way() {
      measurements[name] = trial.applied_to(stated) else continue
      sheet = sheet_with(measurements) else continue
      moved = view.coordinates_of(sheet) else continue
      for point, place in view.places {
        meters = distance(place, moved.get(point) else continue)
        if is_far(meters) and (moves.get(point) is not some(largest) or largest.is_under(meters)) {
          moves[point] = Move { error, meters }
        }
      }
    }

    measurements[name] = stated
  }

  moves
}

fn small_error_in(name: Text, measurement: Measurement) -> Deviation? {
  match measurement {
    :distance(_, _, _) => Deviation { name, amount: 0.01, unit: :meters }
    :angle(_, _, _, _) => Deviation { name, amount: 0.1, unit: :degrees }
    :right_angle(_, _, _) | :parallel(_, _) | :perpendicular(_, _) | :aligned(_) => none
  }
}

fn is_far(meters: F64) -> Bool { meters > harmless_meters + rounding }

// Moves that print the same are a tie.
fn Move.is_under(self, meters: F64) -> Bool {
  @meters < meters and Unit.meters.digits(@meters) != Unit.meters.digits(meters)
}
