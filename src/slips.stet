// Says what to measure again, by refitting a fitted drawing with one measurement left out or wrong.
import ./drawing { Drawing, Finding, Tolerance }
import ./fitting { refit }
import ./inputs { with_value }
import ./measurement { Measurement, Measurements }
import ./program { Program }
import ./sensitivity { Slip, trials }

// A slip that ought to show is this many times the tolerance.
const slip_factor = 10.0

const gentle_stages = 20

// `finding` compares it with the drawing that the others agree on.
pub data Suspect { name: Text, finding: Finding }

// Returns each measurement without which all the others agree, by name.
pub fn suspects(program: Program, fitted: Drawing, tolerance: Tolerance) -> List<Suspect> {
  program.measurements.keys().sorted().filter_map(name => {
    others = program.measurements.filter((other, _) => other != name)
    drawing = try refit(program, fitted, others, tolerance)
    if not all_agree(drawing, others, tolerance) { return none }
    Suspect { name, finding: drawing.examine(program.measurements[name]) }
  })
}

// Returns each distance or angle that could have slipped without showing, by name, and that slip.
pub fn unchecked(program: Program, fitted: Drawing, tolerance: Tolerance) -> List<(Text, Slip)> {
  program.measurements.keys().sorted().filter_map(name => {
    stated = program.measurements[name]
    slip = try slip_of(stated, tolerance)
    is_hidden =
      trials(name, stated, slip).any(trial => would_hide(program, fitted, name, trial, tolerance))
    if is_hidden { (name, slip) } else { none }
  })
}

fn would_hide(
  program: Program,
  fitted: Drawing,
  name: Text,
  trial: Measurement,
  tolerance: Tolerance,
) -> Bool {
  var measurements = copy program.measurements
  measurements[name] = trial
  drawing = refit(program, fitted, measurements, tolerance)
    else refit_gently(program, fitted, name, trial, tolerance)
    else return false
  all_agree(drawing, measurements, tolerance)
}

// A slip can swing a drawing so hard that a thin triangle folds on the way, though it needn't. The
// measurement would then seem to be checked. So this brings the new value in a little at a time.
fn refit_gently(
  program: Program,
  fitted: Drawing,
  name: Text,
  trial: Measurement,
  tolerance: Tolerance,
) -> Drawing? {
  (some(from), some(to)) =
    (program.measurements[name].value(), trial.value()) else panic("only a value can slip")
  var measurements = copy program.measurements, drawing = copy fitted
  for left in reverse 0..gentle_stages {
    value = to + (from - to) * F64(left) / F64(gentle_stages)
    measurements[name] = with_value(name, trial, value.without_exponent()) catch _ {
      panic("it's between two values that were taken")
    }

    drawing = try refit(program, drawing, measurements, tolerance)
  }

  drawing
}

fn slip_of(measurement: Measurement, tolerance: Tolerance) -> Slip? {
  match measurement {
    :distance(_, _, _) => Slip { amount: slip_factor * tolerance.meters, unit: :meters }
    :angle(_, _, _, _) => Slip { amount: slip_factor * tolerance.degrees, unit: :degrees }
    :right_angle(_, _, _) | :parallel(_, _) | :perpendicular(_, _) | :aligned(_) => none
  }
}

fn all_agree(drawing: Drawing, measurements: Measurements, tolerance: Tolerance) -> Bool {
  measurements.all((_, measurement) => drawing.examine(measurement).is_within(tolerance))
}
