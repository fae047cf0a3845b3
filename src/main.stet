// The command line. This is the only module that reads or writes anything.
import cli
import io
import ./compiler { NoDistance }
import ./drawing { Tolerance }
import ./fitting
import ./inputs
import ./listing
import ./measurement { Measurements }
import ./plan { Plan }
import ./program { Program }
import ./report { Csv }
import ./syntax { BadLine }

// Turns the measurements of a floor plan into constructions with lines and circles.
type Command =
  | compile(plan: cli.FileOrDash)   // print a plan's construction program
  | run(file: cli.FileOrDash, Run)  // print the coordinates and checks of a program or a plan
  | fit(file: cli.FileOrDash, Fit)  // print the drawing that best fits all that was measured

// It may have a decimal comma. Unlike a number in a plan, it may have a sign or an exponent too.
data Number { value: F64 }

Number is Shown {
  fn text(self) -> Text { "{@value}" }
}

Number is FromText {
  misfit = "has to be a number, such as 0.5 or 1e-8"

  fn read(text: Str) -> Number? { Number { value: try text.replace(",", ".").to_float() } }
}

type Allowance = Number where 0 <= it.value and it.value.is_finite(), "has to be 0 or more"

data Run {
  set: List<(Text, Text)>,                             // give a distance or an angle another value
  tolerance: Allowance = Number { value: 0.01 },       // how far a length may disagree
  angle_tolerance: Allowance = Number { value: 0.5 },  // how far an angle may disagree
  csv: Bool,                                           // print just the points, as CSV
}

// A fit divides by its tolerances.
type Divisor = Number where 0 < it.value and it.value.is_finite(), "has to be more than 0"

data Fit {
  set: List<(Text, Text)>,                           // give a distance or an angle another value
  tolerance: Divisor = Number { value: 0.01 },       // how far a length may disagree
  angle_tolerance: Divisor = Number { value: 0.5 },  // how far an angle may disagree
  csv: Bool,                                         // print just the points, as CSV
}

Command is cli.Cli

Run is cli.Cli {
  set as "--set NAME=VALUE",
  tolerance as "--tolerance METERS",
  angle_tolerance as "--angle-tolerance DEGREES"
}

Fit is cli.Cli {
  set as "--set NAME=VALUE",
  tolerance as "--tolerance METERS",
  angle_tolerance as "--angle-tolerance DEGREES"
}

table Exit    | code: u8 {
  good        | 0
  flawed      | 1  // A point isn't fixed, or a measurement disagrees.
  bad_input   | 2
  lost_output | 3
}

type Stop { exit: Exit, message: Text }
  claim @exit != :good

fn main() -> u8 {
  // A run that's flawed, or that stops early, never exits with 0.
  claim if run called { (result == 0) == (run returned :good) }
  claim if fit called { (result == 0) == (fit returned :good) }
  claim if result == 0 {
    run returned :good or fit returned :good or compile returned :good or cli.report returned 0
  }

  command = cli.read<Command>("riscar") catch e { return cli.report(e) }
  exit = match command {
    :compile(file) => compile(file.path())
    :run(file, options) => run(file.path(), options)
    :fit(file, options) => fit(file.path(), options)
  } catch stop {
    io.print_error("riscar: {stop.message}")
    stop.exit
  }

  exit.code
}

// A program that leaves points unfixed is still printed, since it draws the rest.
fn compile(file: Path?) -> Exit {
  text = read_text(file)
  if listing.is_program(text) {
    fail Stop { exit: :bad_input, message: "that's a program already" }
  }

  program = compile_plan(read_plan(text))
  print(listing.write_program(program))
  for line in report.cant_fix_lines(program.unfixed) { io.print_error(line) }
  if program.unfixed.is_empty() { :good } else { :flawed }
}

fn run(file: Path?, options: Run) -> Exit {
  // A run is good exactly when the drawing that it reported is, by the tolerances that were asked.
  claim if succeeds and not options.csv {
    last report.report(reported, shown, allowed) returned _
      and identical(shown, drawing.draw(reported))
      and identical(allowed.meters, options.tolerance.value)
      and identical(allowed.degrees, options.angle_tolerance.value)
      and (result == :good) == shown.is_good(reported, allowed)
  }

  // With --csv, it's the same drawing, and it's judged in the same way.
  claim if succeeds and options.csv {
    last report.csv(reported, shown) returned _
      and identical(shown, drawing.draw(reported))
      and (result == :good)
        == shown.is_good(reported, asked(options.tolerance, options.angle_tolerance))
  }

  program = load(file, options.set) catch stop {
    // A plan with no distance has no program, and so none of its points is fixed.
    if stop.exit == :flawed and options.csv { print(report.csv_header) }
    fail stop
  }

  drawn = drawing.draw(program)
  tolerance = Tolerance { meters: options.tolerance.value, degrees: options.angle_tolerance.value }
  if options.csv {
    print_csv(report.csv(program, drawn))
  } else {
    print(report.report(program, drawn, tolerance))
  }

  if drawn.is_good(program, tolerance) { :good } else { :flawed }
}

fn fit(file: Path?, options: Fit) -> Exit {
  // The drawing that's reported as fitted is the fit of the run's own.
  claim before report.fit_report(reported, origin, shown, allowed) {
    fitting.fit(reported, origin, allowed) returns settled
      and identical(settled, shown)
      and identical(origin, drawing.draw(reported))
  }

  // A fit is good exactly when the drawing that it reported is, by the tolerances that were asked.
  // That's the fitted drawing if there's one, and otherwise the run's.
  claim if succeeds and report.fit_report called {
    last report.fit_report(reported, _, shown, allowed) returned _
      and report.report never called
      and is_asked(allowed, options)
      and (result == :good) == shown.is_good(reported, allowed)
  }

  claim if succeeds and not options.csv and report.fit_report never called {
    last report.report(reported, shown, allowed) returned _
      and identical(shown, drawing.draw(reported))
      and is_asked(allowed, options)
      and (result == :good) == shown.is_good(reported, allowed)
  }

  // The same three hold with --csv.
  claim before report.fit_csv(reported, origin, shown) {
    last fitting.fit(given, start, weights) returned settled
      and identical((given, start, settled), (reported, origin, shown))
      and identical(origin, drawing.draw(reported))
      and is_asked(weights, options)
  }

  claim if succeeds and report.fit_csv called {
    last report.fit_csv(reported, _, shown) returned _
      and report.csv never called
      and (result == :good)
        == shown.is_good(reported, asked(options.tolerance, options.angle_tolerance))
  }

  claim if succeeds and options.csv and report.fit_csv never called {
    last report.csv(reported, shown) returned _
      and identical(shown, drawing.draw(reported))
      and (result == :good)
        == shown.is_good(reported, asked(options.tolerance, options.angle_tolerance))
  }

  // A report can tell what another fit would exit with, since `would_pass` gives the same verdict.
  claim if succeeds {
    last load(_, _) returned loaded
      and (result == :good)
        == fitting.would_pass(loaded, asked(options.tolerance, options.angle_tolerance))
  }

  program = load(file, options.set) catch stop {
    if stop.exit != :flawed { fail stop }

    // A plan with no distance has no program, and so none of its points is fixed.
    if options.csv {
      io.print_error(report.not_fitted(:unfixed))
      print(report.csv_header)
    } else {
      print("{report.not_fitted(:unfixed)}\n")
    }

    fail stop
  }

  drawn = drawing.draw(program)
  tolerance = Tolerance { meters: options.tolerance.value, degrees: options.angle_tolerance.value }
  fitted = fitting.fit(program, drawn, tolerance) catch reason {
    if options.csv {
      io.print_error(report.not_fitted(reason))
      print_csv(report.csv(program, drawn))
    } else {
      print("{report.not_fitted(reason)}\n{report.report(program, drawn, tolerance)}")
    }

    return if drawn.is_good(program, tolerance) { :good } else { :flawed }
  }

  if options.csv {
    print_csv(report.fit_csv(program, drawn, fitted))
  } else {
    print(report.fit_report(program, drawn, fitted, tolerance))
  }

  if fitted.is_good(program, tolerance) { :good } else { :flawed }
}

spec fn asked(meters: Number, degrees: Number) -> Tolerance {
  Tolerance { meters: meters.value, degrees: degrees.value }
}

spec fn is_asked(tolerance: Tolerance, options: Fit) -> Bool {
  identical(tolerance.meters, options.tolerance.value)
    and identical(tolerance.degrees, options.angle_tolerance.value)
}

fn load(file: Path?, values: [(Text, Text)]) -> Program {
  text = read_text(file)
  if listing.is_program(text) { return saved_program(text, values) }

  parsed = read_plan(text)
  compile_plan(Plan { ..parsed, measurements: with_values(parsed.measurements, values) })
}

fn saved_program(text: Str, values: [(Text, Text)]) -> Program {
  saved = listing.read_program(text) catch e { fail bad_line(e) }
  if not saved.unfixed.is_empty() {
    io.print_error(
      "riscar: this program has no step for {saved.unfixed.keys().join(", ")}, "
        + "whatever its values; mend the plan, and compile it again"
    )
  }

  measurements = with_values(saved.measurements, values)
  saved.with_inputs(measurements) catch _ {
    panic("a new value doesn't change what a measurement is of")
  }
}

fn with_values(measurements: Measurements, values: [(Text, Text)]) -> Measurements {
  inputs.with_values(measurements, values) catch e {
    fail Stop { exit: :bad_input, message: "--set: {e.message}" }
  }
}

fn read_plan(text: Str) -> Plan {
  parsed = plan.read_plan(text) catch e { fail bad_line(e) }
  if parsed.points().is_empty() { fail Stop { exit: :bad_input, message: "the plan is empty" } }
  parsed
}

fn compile_plan(parsed: Plan) -> Program {
  compiler.compile(parsed) catch NoDistance { points } {
    message = "the plan has no distance to start from, so these aren't fixed: {points.join(", ")}"
    fail Stop { exit: :flawed, message }
  }
}

fn bad_line(line: BadLine) -> Stop {
  Stop { exit: :bad_input, message: "line {line.number}: {line.message}" }
}

fn read_text(file: Path?) -> Text {
  bytes = io.reader_or_stdin(file).read_all() catch e {
    fail Stop { exit: :bad_input, message: "{e}" }
  }

  bytes.into_text() else fail Stop { exit: :bad_input, message: "the input isn't UTF-8" }
}

fn print_csv(csv: Csv) {
  for line in csv.caveats { io.print_error(line) }
  print(csv.text)
}

fn print(text: Str) {
  io.with_stdout(add => add(text)) catch e {
    fail Stop { exit: :lost_output, message: "couldn't write the output: {e}" }
  }
}
