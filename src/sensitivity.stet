// Finds the points that a small error in one measurement would move far. It goes by trials, each of
// which follows a program's steps, or fits again, with one value a little more or less.
import ./drawing { Drawing, Tolerance, redraw }
import ./fitting { refit }
import ./geometry { Vec, distance, rounding }
import ./inputs
import ./measurement { Measurement, Measurements, Point, Unit, Wall }
import ./program { Program }
import ./sheet { Sheet }

// A move of up to this many meters isn't worth a warning.
const harmless_meters = 0.1

// How far off a distance or an angle is taken to be.
pub data Slip { amount: F64, unit: Unit }

// A slip in the measurement `name` moves a point by `meters`.
pub data Move { name: Text, slip: Slip, meters: F64 }

// Returns the largest move of each point that some trial moves far. `places` has the coordinates
// that are taken from `base`, or the sheet's own if that's none.
pub fn largest_moves(program: Program, places: Map<Point, Vec>, base: Wall?) -> Map<Point, Move> {
  // No step reads a spare measurement, so it can't move anything.
  spare = Set.of(program.checks())
  used = program.measurements.keys().filter(name => not spare.has(name))
  moves_by(program, used, places, changed => coordinates(redraw(program, changed), base))
}

// The same for a fitted drawing, which every measurement has a hand in.
pub fn largest_fitted_moves(
  program: Program,
  fitted: Drawing,
  tolerance: Tolerance,
  places: Map<Point, Vec>,
  base: Wall?,
) -> Map<Point, Move> {
  moves_by(program, program.measurements.keys(), places, changed => {
    coordinates((try refit(program, fitted, changed, tolerance)).sheet, base)
  })
}

// `places_with` returns a trial's coordinates, or none if it doesn't count.
fn moves_by(
  program: Program,
  names: [Text],
  places: Map<Point, Vec>,
  places_with: fn(Measurements) -> Map<Point, Vec>?,
) -> Map<Point, Move> {
  var measurements = copy program.measurements, moves = Map<Point, Move>()
  for name in names.sorted() {
    stated = program.measurements[name]
    slip = slip_of(stated) else continue
    for trial in trials(name, stated, slip) {
      measurements[name] = trial
      moved = places_with(measurements) else continue
      for point, place in places {
        meters = distance(place, moved.get(point) else continue)
        if is_far(meters) and (moves.get(point) is not some(largest) or largest.is_under(meters)) {
          moves[point] = Move { name, slip, meters }
        }
      }
    }

    measurements[name] = stated
  }

  moves
}

fn slip_of(measurement: Measurement) -> Slip? {
  match measurement {
    :distance(_, _, _) => Slip { amount: 0.01, unit: :meters }
    :angle(_, _, _, _) => Slip { amount: 0.1, unit: :degrees }
    :right_angle(_, _, _) | :parallel(_, _) | :perpendicular(_, _) | :aligned(_) => none
  }
}

// Each value is typed as it would be for `--set`, so that just the same ones are refused.
pub fn trials(name: Str, stated: Measurement, slip: Slip) -> List<Measurement> {
  value = stated.value() else panic("only a measurement that has a value can slip")
  [value + slip.amount, value - slip.amount].filter_map(tried => {
    inputs.with_value(name, stated, tried.without_exponent()) catch _ { return none }
  })
}

fn coordinates(take sheet: Sheet, base: Wall?) -> Map<Point, Vec>? {
  if base is some(wall) { sheet.coordinates(wall) } else { sheet.places }
}

fn is_far(meters: F64) -> Bool { meters > harmless_meters + rounding }

// Moves that print the same are a tie.
fn Move.is_under(self, meters: F64) -> Bool {
  @meters < meters and Unit.meters.digits(@meters) != Unit.meters.digits(meters)
}
