// Says what to measure again, by refitting a fitted drawing with one measurement left out or wrong.
import ./drawing { Drawing, Finding, Tolerance }
import ./fitting { refit }
import ./measurement { Measurement, Measurements }
import ./program { Program }
import ./sensitivity { Slip, trials }

// A slip that ought to show is this many times the tolerance.
const slip_factor = 10.0

// `finding` compares it with the drawing that the others agree on.
pub data Suspect { name: Text, finding: Finding }

// Returns each measurement without which all the others agree, by name.
pub fn suspects(program: Program, fitted: Drawing, tolerance: Tolerance) -> List<Suspect> {
  program.measurements.keys().sorted().filter_map(name => {
    others = program.measurements.filter((other, _) => other != name)
    drawing = try agreeing_refit(program, fitted, others, tolerance)
    Suspect { name, finding: drawing.examine(program.measurements[name]) }
  })
}

// Returns each distance or angle that could have slipped without showing, by name, and that slip.
pub fn unchecked(program: Program, fitted: Drawing, tolerance: Tolerance) -> List<(Text, Slip)> {
  program.measurements.keys().sorted().filter_map(name => {
    stated = program.measurements[name]
    slip = try slip_of(stated, tolerance)
    var measurements = copy program.measurements
    for trial in trials(name, stated, slip) {
      measurements[name] = trial
      if agreeing_refit(program, fitted, measurements, tolerance) is not none {
        return (name, slip)
      }
    }

    none
  })
}

fn slip_of(measurement: Measurement, tolerance: Tolerance) -> Slip? {
  match measurement {
    :distance(_, _, _) => Slip { amount: slip_factor * tolerance.meters, unit: :meters }
    :angle(_, _, _, _) => Slip { amount: slip_factor * tolerance.degrees, unit: :degrees }
    :right_angle(_, _, _) | :parallel(_, _) | :perpendicular(_, _) | :aligned(_) => none
  }
}

fn agreeing_refit(
  program: Program,
  fitted: Drawing,
  measurements: Measurements,
  tolerance: Tolerance,
) -> Drawing? {
  drawing = try refit(program, fitted, measurements, tolerance)
  agrees = measurements.all((_, measurement) => drawing.examine(measurement).is_within(tolerance))
  if agrees { drawing } else { none }
}
