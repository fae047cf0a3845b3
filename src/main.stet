// The command line. This is the only module that reads or writes anything.
import cli
import io
import ./compiler { NoDistance }
import ./inputs
import ./listing
import ./outcome { Method, Outcome, would_pass }
import ./plan { Plan }
import ./program { Program }
import ./report { Format, Printout }
import ./syntax { BadLine, Mistake }
import ./verdict { Tolerance, all_agree }

// Turns the measurements of a floor plan into constructions with lines and circles.
type Command =
  // print a plan's construction program
  | compile(plan: cli.FileOrDash)
  // print the coordinates and checks of a program or a plan
  | run(file: cli.FileOrDash, Options<Allowance>)
  // print the drawing that best fits all that was measured
  | fit(file: cli.FileOrDash, Options<Divisor>)

Command is cli.Cli

// `run` and `fit` differ only in the numbers that they take as tolerances.
data Options<T: Amount> {
  set: List<(Text, Text)>,            // give a distance or an angle another value
  tolerance: T = T.usual(0.01),       // how far a length may disagree
  angle_tolerance: T = T.usual(0.5),  // how far an angle may disagree
  csv: Bool,                          // print just the points, as CSV
}

Options<T: Amount + cli.Cli> is cli.Cli {
  set as "--set NAME=VALUE",
  tolerance as "--tolerance METERS",
  angle_tolerance as "--angle-tolerance DEGREES"
}

// It may have a decimal comma. Unlike a number in a plan, it may have a sign or an exponent too.
data Number { value: F64 }

Number is Shown {
  fn text(self) -> Text { "{@value}" }
}

Number is FromText {
  misfit = "has to be a number, such as 0.5 or 1e-8"

  fn read(text: Str) -> Number? { Number { value: try text.replace(",", ".").to_float() } }
}

type Allowance = Number where 0 <= it.value and it.value.is_finite(), "has to be 0 or more"

// A fit divides by its tolerances.
type Divisor = Number where 0 < it.value and it.value.is_finite(), "has to be more than 0"

// This lets `Options` hold either kind of tolerance. `usual` makes a default.
trait Amount {
  usual(value: F64) -> Self uses nothing
  amount(self) -> F64 uses nothing
}

Allowance is Amount {
  fn usual(value: F64) -> Allowance { Number { value } }
  fn amount(self) -> F64 { @value }
}

Divisor is Amount {
  fn usual(value: F64) -> Divisor { Number { value } }
  fn amount(self) -> F64 { @value }
}

table Exit    | code: u8 {
  good        | 0
  flawed      | 1  // A point isn't fixed, or a measurement disagrees.
  bad_input   | 2
  lost_output | 3
}

type Stop { exit: Exit, message: Text }
  claim @exit is :bad_input | :lost_output

fn main() -> u8 {
  // A run or a fit that's flawed, or that stops early, never exits with 0.
  claim if answer called { (result == 0) == (answer returned :good) }
  claim if result == 0 {
    answer returned :good or compile returned :good or cli.report returned 0
  }

  command = cli.read<Command>("riscar") catch e { return cli.report(e) }
  exit = match command {
    :compile(file) => compile(file.path())
    :run(file, options) => answer(:run, file.path(), options)
    :fit(file, options) => answer(:fit, file.path(), options)
  } catch stop {
    io.print_error("riscar: {stop.message}")
    stop.exit
  }

  exit.code
}

// A program that leaves points unfixed is still printed, since it draws the rest.
fn compile(file: Path?) -> Exit {
  text = read_text(file)
  if listing.is_program(text) {
    fail Stop { exit: :bad_input, message: "that's a program already" }
  }

  program = compiler.compile(read_plan(text)) catch NoDistance(lack) {
    return complain_of_no_distance(lack)
  }

  print(Printout { text: listing.write_program(program) })
  for line in report.cant_fix_lines(program.unfixed) { io.print_error(line) }
  if program.unfixed.is_empty() { :good } else { :flawed }
}

// Carries out `run` or `fit`, each of which loads, draws, prints and judges.
fn answer<T: Amount>(method: Method, file: Path?, options: Options<T>) -> Exit {
  // What's printed is the outcome of the program that was loaded, in the way that was asked.
  claim before report.lay_out(reported, printed, allowed, format) {
    last load(_, _) returned loaded
      and identical(reported, loaded)
      and identical(printed, Outcome(method, loaded, asked(options)))
      and identical(allowed, asked(options))
      and (format == :csv) == options.csv
  }

  // The answer is good exactly when it printed a drawing that has all of its points, and that every
  // measurement agrees with.
  claim if succeeds {
    (result == :good)
      == (last report.lay_out(reported, printed, _, _) returned _
        and printed.drawn.unfixed.is_empty()
        and all_agree(printed.shown(), reported.measurements, asked(options)))
  }

  claim if succeeds and load returned _ { report.lay_out.calls.size == 1 }

  // A report can tell what another fit would exit with, since `would_pass` gives the same verdict.
  claim if succeeds and method == :fit {
    (result == :good) == (last load(_, _) returned loaded and would_pass(loaded, asked(options)))
  }

  format: Format = if options.csv { :csv } else { :report }
  tolerance = Tolerance {
    meters: options.tolerance.amount(),
    degrees: options.angle_tolerance.amount(),
  }

  program = load(file, options.set) catch NoDistance(lack) {
    print(report.lay_out_nothing(method, format))
    return complain_of_no_distance(lack)
  }

  outcome = Outcome(method, program, tolerance)
  print(report.lay_out(program, outcome, tolerance, format))
  if outcome.is_good(program, tolerance) { :good } else { :flawed }
}

// The claims' own term for the tolerances that were asked.
spec fn asked<T: Amount>(options: Options<T>) -> Tolerance {
  Tolerance { meters: options.tolerance.amount(), degrees: options.angle_tolerance.amount() }
}

// A plan with no distance has no program, and so none of its points is fixed.
fn complain_of_no_distance(lack: NoDistance) -> Exit {
  points = lack.points.join(", ")
  io.print_error("riscar: the plan has no distance to start from, so these aren't fixed: {points}")
  :flawed
}

fn load(file: Path?, values: [(Text, Text)]) -> Program {
  text = read_text(file)
  if listing.is_program(text) { return saved_program(text, values) }

  parsed = read_plan(text)
  measurements = inputs.with_values(parsed.measurements, values) catch e { fail bad_value(e) }
  compiler.compile(Plan { ..parsed, measurements })
}

fn saved_program(text: Str, values: [(Text, Text)]) -> Program {
  saved = listing.read_program(text) catch e { fail bad_line(e) }
  if not saved.unfixed.is_empty() {
    io.print_error(
      "riscar: this program has no step for {saved.unfixed.keys().join(", ")}, "
        + "whatever its values; mend the plan, and compile it again"
    )
  }

  inputs.program_with(saved, values) catch e { fail bad_value(e) }
}

fn read_plan(text: Str) -> Plan {
  parsed = plan.read_plan(text) catch e { fail bad_line(e) }
  if parsed.points().is_empty() { fail Stop { exit: :bad_input, message: "the plan is empty" } }
  parsed
}

fn bad_line(line: BadLine) -> Stop {
  Stop { exit: :bad_input, message: "line {line.number}: {line.message}" }
}

fn bad_value(mistake: Mistake) -> Stop {
  Stop { exit: :bad_input, message: "--set: {mistake.message}" }
}

fn read_text(file: Path?) -> Text {
  bytes = io.reader_or_stdin(file).read_all() catch e {
    fail Stop { exit: :bad_input, message: "{e}" }
  }

  bytes.into_text() else fail Stop { exit: :bad_input, message: "the input isn't UTF-8" }
}

fn print(printout: Printout) {
  for line in printout.caveats { io.print_error(line) }
  io.with_stdout(add => add(printout.text)) catch e {
    fail Stop { exit: :lost_output, message: "couldn't write the output: {e}" }
  }
}
