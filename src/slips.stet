// Says what to measure again, by refitting a fitted drawing with one measurement left out or wrong.
import ./drawing { Drawing, Finding, Tolerance }
import ./fitting { refit }
import ./measurement { Measurements }
import ./program { Program }

// `finding` compares it with the drawing that the others agree on.
pub data Suspect { name: Text, finding: Finding }

// Returns each measurement without which all the others agree, by name.
pub fn suspects(program: Program, fitted: Drawing, tolerance: Tolerance) -> List<Suspect> {
  program.measurements.keys().sorted().filter_map(name => {
    others = program.measurements.filter((other, _) => other != name)
    drawing = try agreeing_refit(program, fitted, others, tolerance)
    Suspect { name, finding: drawing.examine(program.measurements[name]) }
  })
}

fn agreeing_refit(
  program: Program,
  fitted: Drawing,
  measurements: Measurements,
  tolerance: Tolerance,
) -> Drawing? {
  drawing = try refit(program, fitted, measurements, tolerance)
  agrees = measurements.all((_, measurement) => drawing.examine(measurement).is_within(tolerance))
  if agrees { drawing } else { none }
}
