// Lays out a drawing for the architect to read, or its points for CAD to import.
import unicode
import ./drawing { Drawing }
import ./fitting { NoFit }
import ./geometry { Vec }
import ./measurement { Point, Unit, Wall }
import ./outcome { Method, Outcome }
import ./program { Program, Unfixed }
import ./sensitivity { Move, largest_fitted_moves, largest_moves }
import ./sheet { Sheet }
import ./slips
import ./verdict { Finding, Tolerance, all_agree, examine }
import ./view { View }

// Where curves cross at less than this, an error of 1 cm moves their point by more than 10 cm.
const shallow_degrees = 5

pub type Format = report | csv

// `text` is for standard output, and `caveats` go to standard error before it.
pub data Printout { text: Text, caveats: List<Text> = [] }

pub fn lay_out(
  program: Program,
  outcome: Outcome,
  tolerance: Tolerance,
  format: Format,
) -> Printout {
  // The points that are printed are those of the drawing that's judged, whatever the format.
  claim point_rows called
  claim before point_rows(places) { identical(places, View(program, outcome).places) }

  // The measurements are compared with that drawing too, by the same tolerances.
  claim before finding_lines(_, reported, shown, allowed) {
    identical((reported, shown, allowed), (program, outcome.shown(), tolerance))
  }

  // Only a fit that was made is reported as one.
  claim (csv called) == (format == :csv)
  claim (fit_report called) == (format == :report and outcome.fit is :made(_))

  view = View(program, outcome)
  printout = match (format, outcome.fit) {
    (:csv, _) => csv(program, view, outcome.drawn.unfixed)
    (:report, :made(fitted)) => Printout { text: fit_report(program, view, fitted, tolerance) }
    (:report, :not_asked | :refused(_)) => {
      Printout { text: run_report(program, view, outcome.drawn, tolerance) }
    }
  }

  if outcome.fit is :refused(reason) { printout.not_fitted(reason, format) } else { printout }
}

// This is for a plan that has no program, and so no point that's fixed.
pub fn lay_out_nothing(method: Method, format: Format) -> Printout {
  printout = Printout { text: if format == :csv { csv_header } else { "" } }
  if method == :fit { printout.not_fitted(:unfixed, format) } else { printout }
}

// Begins a printout by saying why there's no fit.
fn Printout.not_fitted(take self, reason: NoFit, format: Format) -> Printout {
  cause = match reason {
    :unfixed => "some points aren't fixed"
    :touching(point) => "the lines or circles of {point} only touch"
    :against(side) => "the best fit goes against {side.written()}"
  }

  line = "Not fitted, as {cause}."
  match format {
    :report => Printout { ..self, text: "{line}\n{@text}" }
    :csv => Printout { ..self, caveats: [line] + @caveats }
  }
}

fn run_report(program: Program, view: View, drawing: Drawing, tolerance: Tolerance) -> Text {
  moves = largest_moves(program, view)
  sections = [
    points(program, view),
    section("Not fixed", unfixed_lines(drawing.unfixed)),
    section("Sensitive to small errors", shallow_lines(drawing) + move_lines(moves)),
    checks(program, drawing, tolerance),
    inexact(program, drawing, tolerance),
  ]
  sections.filter(text => not text.is_empty()).join("\n")
}

fn fit_report(program: Program, view: View, fitted: Sheet, tolerance: Tolerance) -> Text {
  moves = largest_fitted_moves(program, view, fitted, tolerance)
  names = program.measurements.keys().sorted()
  sections = [
    points(program, view),
    section("Sensitive to small errors", move_lines(moves)),
    section(
      "Measurements, {allowing(tolerance)}",
      finding_lines(names, program, fitted, tolerance),
    ),
    if all_agree(fitted, program.measurements, tolerance) {
      unchecked(program, fitted, tolerance)
    } else {
      suspects(program, fitted, tolerance)
    },
  ]
  sections.filter(text => not text.is_empty()).join("\n")
}

const csv_header = "point,x,y\n"

// An importer stops at the first line that isn't a point. So the lines that say which points are
// missing, and whether the rest are from another base, are caveats.
fn csv(program: Program, view: View, unfixed: Unfixed) -> Printout {
  // A point's name has no comma, space or double quote, so nothing needs quoting.
  lines = point_rows(view.places).map(row => "{row.join(",")}\n")
  var caveats = cant_fix_lines(unfixed)
  if view.base is none { caveats.insert(0, stand_in_line(program)) }
  Printout { text: csv_header + lines.join(""), caveats }
}

fn section(title: Str, lines: [Text]) -> Text {
  if lines.is_empty() { "" } else { "{title}\n{lines.map(line => "  {line}\n").join("")}" }
}

// The first column holds names, and the next three hold numbers.
fn table_lines(rows: [List<Text>]) -> List<Text> {
  unicode.format_table(rows, [:left, :right, :right, :right]).lines().map(line => "{line}")
}

fn points(program: Program, view: View) -> Text {
  if view.base is some(base) { return point_table(base, view.places) }
  "{stand_in_line(program)}\n{point_table(program.start.wall, view.places)}"
}

fn stand_in_line(program: Program) -> Text {
  base = program.base else program.start.wall
  "The base {base.from} {base.to} isn't drawn as a line, so the start stands in for it."
}

fn point_table(base: Wall, places: Map<Point, Vec>) -> Text {
  var rows: List<List<Text>> = [["point", "x", "y"]]
  rows.append(point_rows(places))
  title = "Points, in meters, with {base.from} at the origin and {base.to} on the x axis"
  section(title, table_lines(rows))
}

fn point_rows(places: Map<Point, Vec>) -> List<List<Text>> {
  places.keys().sorted().map(point => {
    [point, Unit.meters.digits(places[point].x), Unit.meters.digits(places[point].y)]
  })
}

// These are for standard error.
pub fn cant_fix_lines(unfixed: Unfixed) -> List<Text> {
  unfixed_lines(unfixed).map(line => "riscar: can't fix {line}")
}

fn unfixed_lines(unfixed: Unfixed) -> List<Text> {
  claim every point, reasons in unfixed { result.has("{point}: {reasons[0]}") }

  var lines = List<Text>()
  for point, reasons in unfixed { lines.append(reasons.map(reason => "{point}: {reason}")) }
  lines
}

fn shallow_lines(drawing: Drawing) -> List<Text> {
  drawing.crossing_angles.filter_map((point, angle) => {
    if angle >= shallow_degrees { return none }
    "{point}: its lines or circles meet at only {Unit.degrees.show(angle)}"
  })
}

fn move_lines(moves: Map<Point, Move>) -> List<Text> {
  moves.keys().sorted().map(point => {
    Move { error, meters } = moves[point]
    size = "{error.amount}{error.unit.symbol}"
    "{point}: {size} in {error.name} moves it by {Unit.meters.show(meters)}"
  })
}

fn checks(program: Program, drawing: Drawing, tolerance: Tolerance) -> Text {
  names = program.checks()
  if names.is_empty() {
    return "No measurement is spare, so nothing checks the drawing.\n"
  }

  section("Checks, {allowing(tolerance)}", finding_lines(names, program, drawing.sheet, tolerance))
}

fn allowing(tolerance: Tolerance) -> Text {
  "allowing {tolerance.meters.without_exponent()} m and {tolerance.degrees.without_exponent()}°"
}

// A measurement that a step uses nearly always holds exactly, and is shown only if it doesn't.
fn inexact(program: Program, drawing: Drawing, tolerance: Tolerance) -> Text {
  spare = Set.of(program.checks())
  names = program.measurements.keys().filter(name => {
    finding = examine(drawing.sheet, program.measurements[name])
    not spare.has(name)
      and finding is not :missing_point(_)
      and not finding.is_within(Tolerance { meters: 0, degrees: 0 })
  })

  if names.is_empty() { return "" }
  section(
    "Used, but not exact in the drawing",
    finding_lines(names, program, drawing.sheet, tolerance),
  )
}

fn finding_lines(
  names: [Text],
  program: Program,
  sheet: Sheet,
  tolerance: Tolerance,
) -> List<Text> {
  var rows: List<List<Text>> = [["measurement", "stated", "drawn", "off by"]]
  for name in names {
    rows.push([name] + cells(examine(sheet, program.measurements[name]), tolerance))
  }

  table_lines(rows)
}

fn cells(finding: Finding, tolerance: Tolerance) -> List<Text> {
  match finding {
    :missing_point(point) => ["-", "-", "-", "not checked, as {point} isn't fixed"]
    :no_direction => ["-", "-", "-", "DISAGREES, as two of its points are in one place"]
    :compared(comparison) => [
      comparison.unit.show(comparison.stated),
      comparison.unit.show(comparison.drawn),
      comparison.unit.show(comparison.difference()),
      if finding.is_within(tolerance) { "ok" } else { "DISAGREES" },
    ]
  }
}

fn suspects(program: Program, fitted: Sheet, tolerance: Tolerance) -> Text {
  sides = slips.suspect_sides(program, tolerance).map(side => {
    "`{side.written()}`: all agree with `{side.reversed().written()}`"
  })

  lines = sides + slips.suspects(program, fitted, tolerance).map(suspect => {
    line = "{suspect.name}: the others agree without it"
    if program.measurements[suspect.name] is :aligned(_) { return line }
    :compared(comparison) = suspect.finding else return line
    "{line}, and make it {comparison.unit.show(comparison.drawn)}"
  })

  section("Suspects", if lines.is_empty() { ["no one measurement explains it"] } else { lines })
}

fn unchecked(program: Program, fitted: Sheet, tolerance: Tolerance) -> Text {
  lines = slips.unchecked(program, fitted, tolerance).map(slip => {
    "{slip.name}: a slip of {slip.unit.show(slip.amount)} wouldn't show"
  })

  section("Unchecked", lines)
}
