// Says what to measure again, by fitting again with one measurement left out or wrong, or one side.
import parallel
import ./deviation { Deviation }
import ./fitting { refit }
import ./inputs
import ./measurement { Measurement }
import ./outcome { would_pass }
import ./program { Program }
import ./sheet { Sheet }
import ./side { Side }
import ./strain { Strain }
import ./verdict { Finding, Tolerance, all_agree, examine }

// A slip that ought to show is this many times the tolerance.
const slip_factor = 10.0

const gentle_stages = 20

// `finding` compares it with the drawing that the others agree on.
pub data Suspect { name: Text, finding: Finding }

// Returns each measurement without which all the others agree, by name.
pub fn suspects(program: Program, fitted: Sheet, tolerance: Tolerance) -> List<Suspect> {
  program.measurements.keys().sorted().filter_map(name => {
    others = program.measurements.filter((other, _) => other != name)
    sheet = try refit(program, fitted, Strain(others, tolerance, fitted.places))
    if not all_agree(sheet, others, tolerance) { return none }
    Suspect { name, finding: examine(sheet, program.measurements[name]) }
  })
}

// Returns each side that a fit would pass with if it were reversed, in the program's order.
pub fn suspect_sides(program: Program, tolerance: Tolerance) -> List<Side> {
  sides = parallel.map(Set.of(program.sides()).keys(), side => {
    if would_pass(program.with_reversed(side), tolerance) { some(side) } else { none }
  })

  sides.filter_map(found => found)
}

// Returns the slip of each measurement that could have slipped without showing, by name.
pub fn unchecked(program: Program, fitted: Sheet, tolerance: Tolerance) -> List<Deviation> {
  slips = parallel.map(program.measurements.keys().sorted(), name => {
    slip = try slip_in(name, program.measurements[name], tolerance)
    if could_hide(slip, program, fitted, tolerance) { some(slip) } else { none }
  })

  slips.filter_map(found => found)
}

fn slip_in(name: Text, measurement: Measurement, tolerance: Tolerance) -> Deviation? {
  match measurement {
    :distance(_, _, _) => Deviation { name, amount: slip_factor * tolerance.meters, unit: :meters }
    :angle(_, _, _, _) | :right_angle(_, _, _) | :parallel(_, _) | :perpendicular(_, _) => {
      Deviation { name, amount: slip_factor * tolerance.degrees, unit: :degrees }
    }
    :aligned(_) => none
  }
}

// The steps may lead to a drawing that no refit reaches, and the other way round.
fn could_hide(slip: Deviation, program: Program, fitted: Sheet, tolerance: Tolerance) -> Bool {
  ways = slip.either_way().filter(way => is_possible(way, program.measurements[slip.name]))
  ways.any(way => refit_hides(way, program, fitted, tolerance))
    or ways.any(way => fresh_fit_hides(way, program, tolerance))
}

// A new value has to be one that `--set` would take, and a turn has to be less than a right angle.
fn is_possible(slip: Deviation, stated: Measurement) -> Bool {
  if stated.value() is none { slip.amount.abs() < 90 } else { slip.applied_to(stated) is not none }
}

// Only a value can be given to the steps.
fn fresh_fit_hides(slip: Deviation, program: Program, tolerance: Tolerance) -> Bool {
  stated = program.measurements[slip.name]
  if stated.value() is none { return false }

  slipped = inputs.program_with(program, [(slip.name, slip.typed_value(stated))]) catch _ {
    panic("`--set` takes a slip that's possible")
  }

  would_pass(slipped, tolerance)
}

fn refit_hides(slip: Deviation, program: Program, fitted: Sheet, tolerance: Tolerance) -> Bool {
  // A slip can swing a drawing so hard that a thin triangle folds on the way, though it needn't.
  // The measurement would then seem to be checked. So the second try brings it in a little at a
  // time.
  sheet = refit_in_stages(1, slip, program, fitted, tolerance)
    else refit_in_stages(gentle_stages, slip, program, fitted, tolerance)
    else return false

  program.measurements.all((name, measurement) => {
    if name == slip.name {
      agrees_with_slip(sheet, measurement, slip, tolerance)
    } else {
      examine(sheet, measurement).is_within(tolerance)
    }
  })
}

// Each stage starts where the one before it ended, with an equal share more of the slip.
fn refit_in_stages(
  stages: Int,
  slip: Deviation,
  program: Program,
  fitted: Sheet,
  tolerance: Tolerance,
) -> Sheet? {
  var sheet = copy fitted
  for stage in 1..=stages {
    so_far = Deviation { ..slip, amount: slip.amount * (F64(stage) / F64(stages)) }
    var strain = Strain(program.measurements, tolerance, sheet.places)
    strain.suppose(so_far, program.measurements[slip.name])
    sheet = try refit(program, sheet, strain)
  }

  sheet
}

fn agrees_with_slip(
  sheet: Sheet,
  stated: Measurement,
  slip: Deviation,
  tolerance: Tolerance,
) -> Bool {
  :compared(found) = examine(sheet, stated) else return false

  // Walls are compared without regard to which way they're turned, so only a turn's size counts.
  left_over = if stated.value() is none {
    found.difference().abs() - slip.amount.abs()
  } else {
    found.drawn - (found.stated + slip.amount)
  }

  tolerance.allows(left_over, found.unit)
}
