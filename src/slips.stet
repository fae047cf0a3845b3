// Says what to measure again, by fitting again with one measurement left out or wrong, or one side.
import parallel
import ./drawing { Drawing, Finding, Tolerance }
import ./fitting { refit }
import ./inputs { with_value }
import ./measurement { Comparison, Measurement, Measurements }
import ./outcome { would_pass }
import ./program { Program }
import ./sensitivity { Slip, trials }
import ./side { Side }
import ./strain { Twist }

// A slip that ought to show is this many times the tolerance.
const slip_factor = 10.0

const gentle_stages = 20

// `finding` compares it with the drawing that the others agree on.
pub data Suspect { name: Text, finding: Finding }

// Returns each measurement without which all the others agree, by name.
pub fn suspects(program: Program, fitted: Drawing, tolerance: Tolerance) -> List<Suspect> {
  program.measurements.keys().sorted().filter_map(name => {
    others = program.measurements.filter((other, _) => other != name)
    drawing = try refit(program, fitted, others, tolerance)
    if not all_agree(drawing, others, tolerance) { return none }
    Suspect { name, finding: drawing.examine(program.measurements[name]) }
  })
}

// Returns each side that a fit would pass with if it were reversed, in the program's order.
pub fn suspect_sides(program: Program, tolerance: Tolerance) -> List<Side> {
  sides = parallel.map(Set.of(program.sides()).keys(), side => {
    if would_pass(program.with_reversed(side), tolerance) { some(side) } else { none }
  })

  sides.filter_map(found => found)
}

// Returns each measurement that could have slipped without showing, by name, and that slip.
pub fn unchecked(program: Program, fitted: Drawing, tolerance: Tolerance) -> List<(Text, Slip)> {
  names = program.measurements.keys().sorted()
  slips = parallel.map(names, name => hidden_slip(program, fitted, name, tolerance))
  slips.filter_map(found => found)
}

fn hidden_slip(
  program: Program,
  fitted: Drawing,
  name: Text,
  tolerance: Tolerance,
) -> (Text, Slip)? {
  stated = program.measurements[name]
  slip = try slip_of(stated, tolerance)
  is_hidden = if stated.value() is none {
    slip.amount < 90 and [slip.amount, -slip.amount].any(degrees => {
      hides_twist(program, fitted, Twist { name, degrees }, tolerance)
    })
  } else {
    // The steps may lead to a drawing that no refit reaches, and the other way round.
    tried = trials(name, stated, slip)
    tried.any(trial => hides_value(program, fitted, name, trial, tolerance))
      or tried.any(trial => would_pass(with_input(program, name, trial), tolerance))
  }

  if is_hidden { (name, slip) } else { none }
}

fn with_input(program: Program, name: Text, trial: Measurement) -> Program {
  var measurements = copy program.measurements
  measurements[name] = trial
  program.with_inputs(measurements) catch _ {
    panic("a new value doesn't change what a measurement is of")
  }
}

fn hides_value(
  program: Program,
  fitted: Drawing,
  name: Text,
  trial: Measurement,
  tolerance: Tolerance,
) -> Bool {
  (some(from), some(to)) =
    (program.measurements[name].value(), trial.value()) else panic("only a value can be set")
  var measurements = copy program.measurements
  drawing = refit_with_slip(fitted, (start, to_come) => {
    value = to + (from - to) * to_come
    measurements[name] = with_value(name, trial, value.without_exponent()) catch _ {
      panic("it's between two values that were taken")
    }

    refit(program, start, measurements, tolerance)
  }) else return false

  all_agree(drawing, measurements, tolerance)
}

fn hides_twist(program: Program, fitted: Drawing, twist: Twist, tolerance: Tolerance) -> Bool {
  drawing = refit_with_slip(fitted, (start, to_come) => {
    so_far = Twist { ..twist, degrees: twist.degrees * (1 - to_come) }
    refit(program, start, program.measurements, tolerance, so_far)
  }) else return false

  // The one that's twisted agrees if it's off by about as much as the twist.
  :compared(found) = drawing.examine(program.measurements[twist.name]) else return false
  off_by = Comparison { ..found, stated: twist.degrees.abs(), drawn: found.difference().abs() }
  Finding.compared(off_by).is_within(tolerance)
    and all_agree(drawing, program.measurements.filter((name, _) => name != twist.name), tolerance)
}

// `refit_from` refits a drawing with a slip, but for the share of it that's still to come.
// A slip can swing a drawing so hard that a thin triangle folds on the way, though it needn't. The
// measurement would then seem to be checked. So the second try brings it in a little at a time.
fn refit_with_slip(fitted: Drawing, refit_from: fn(Drawing, F64) -> Drawing?) -> Drawing? {
  if refit_from(fitted, 0) is some(at_once) { return at_once }

  var drawing = copy fitted
  for left in reverse 0..gentle_stages {
    drawing = try refit_from(drawing, F64(left) / F64(gentle_stages))
  }

  drawing
}

fn slip_of(measurement: Measurement, tolerance: Tolerance) -> Slip? {
  match measurement {
    :distance(_, _, _) => Slip { amount: slip_factor * tolerance.meters, unit: :meters }
    :angle(_, _, _, _) | :right_angle(_, _, _) | :parallel(_, _) | :perpendicular(_, _) => {
      Slip { amount: slip_factor * tolerance.degrees, unit: :degrees }
    }
    :aligned(_) => none
  }
}

fn all_agree(drawing: Drawing, measurements: Measurements, tolerance: Tolerance) -> Bool {
  measurements.all((_, measurement) => drawing.examine(measurement).is_within(tolerance))
}
