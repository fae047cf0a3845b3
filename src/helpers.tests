// What the tests of several subjects need, to compile a plan and to read its report.
import random { Rng }
import ./compiler { compile }
import ./outcome { Outcome }
import ./plan { read_plan }
import ./program { Program }
import ./report { lay_out }
import ./verdict { Tolerance }

// These are the commands' defaults.
pub const usual = Tolerance { meters: 0.01, degrees: 0.5 }

// These are for a room whose values are exact.
pub const tight = Tolerance { meters: 1e-6, degrees: 1e-5 }

pub fn any_tolerance(edit rng: Rng) -> Tolerance {
  if rng.chance(0.5) { return usual }
  Tolerance { meters: 0.001 * 50.0.pow(rng.float()), degrees: 0.05 * 50.0.pow(rng.float()) }
}

// A plan's lines may be separated by semicolons here.
pub fn compiled(text: Str) -> Program { compile(read_plan(text.replace(";", "\n"))) }

pub fn compiled_lines(lines: [Text]) -> Program { compiled(lines.join("\n")) }

pub fn run_report(program: Program, tolerance: Tolerance = usual) -> Text {
  lay_out(program, Outcome(:run, program, tolerance), tolerance, :report).text
}

// Fails if there's no fit, so that a test can't pass on the run's report by mistake.
pub fn fit_report(program: Program, tolerance: Tolerance = usual) -> Text {
  outcome = Outcome(:fit, program, tolerance)
  if outcome.fit is :refused(reason) { fail reason }
  lay_out(program, outcome, tolerance, :report).text
}

pub fn fit_report_or_reason(program: Program, tolerance: Tolerance = usual) -> Text {
  fit_report(program, tolerance) catch reason { "Not fitted: {reason}" }
}

// Returns the lines under a report's heading, without their indent.
pub fn lines_under(heading: Str, printed: Str) -> List<Text> {
  var lines = List<Text>(), is_inside = false
  for line in printed.lines() {
    if line.strip_prefix("  ") is some(rest) {
      if is_inside { lines.push(rest) }
    } else {
      is_inside = line.starts_with(heading)
    }
  }

  lines
}

// Returns the lines that have these words, under any heading.
pub fn lines_with(words: Str, printed: Str) -> List<Text> {
  printed.lines().filter(line => line.contains(words)).map(line => "{line.trim()}")
}

// Returns the compiler's reasons for all the points that it can't fix.
pub fn unfixed_reasons(lines: [Text]) -> List<Text> {
  compiled_lines(lines).unfixed.values().flat_map(texts => texts)
}
