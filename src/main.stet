// The command line. This is the only module that reads or writes anything.
import cli
import io
import ./compiler { NoDistance }
import ./drawing { Tolerance }
import ./plan
import ./program { Program }
import ./report
import ./syntax { BadLine }

// Turns the measurements of a floor plan into constructions with lines and circles.
type Command =
  | run(file: cli.FileOrDash, Run)  // print the coordinates and the checks

type Allowance = F64 where 0 <= it and it.is_finite(), "has to be 0 or more"

data Run {
  tolerance: Allowance = 0.01,       // how far a length may disagree
  angle_tolerance: Allowance = 0.5,  // how far an angle may disagree
}

Command is cli.Cli

Run is cli.Cli {
  tolerance as "--tolerance METERS", angle_tolerance as "--angle-tolerance DEGREES"
}

table Exit    | code: u8 {
  good        | 0
  flawed      | 1  // A point isn't fixed, or a measurement disagrees.
  bad_input   | 2
  lost_output | 3
}

type Stop { exit: Exit, message: Text }

fn main() -> u8 {
  command = cli.read<Command>("riscar") catch e { return cli.report(e) }
  exit = match command {
    :run(file, options) => run(file.path(), options)
  } catch stop {
    io.print_error("riscar: {stop.message}")
    stop.exit
  }

  exit.code
}

fn run(file: Path?, options: Run) -> Exit {
  program = compile_plan(read_text(file))
  drawn = drawing.draw(program)
  tolerance = Tolerance { meters: options.tolerance, degrees: options.angle_tolerance }
  print(report.report(program, drawn, tolerance))
  if drawn.is_good(program, tolerance) { :good } else { :flawed }
}

fn compile_plan(text: Str) -> Program {
  parsed = plan.read_plan(text) catch e { fail bad_line(e) }
  if parsed.points().is_empty() { fail Stop { exit: :bad_input, message: "the plan is empty" } }

  compiler.compile(parsed) catch NoDistance { points } {
    message = "the plan has no distance to start from, so these aren't fixed: {points.join(", ")}"
    fail Stop { exit: :flawed, message }
  }
}

fn bad_line(line: BadLine) -> Stop {
  Stop { exit: :bad_input, message: "line {line.number}: {line.message}" }
}

fn read_text(file: Path?) -> Text {
  bytes = io.reader_or_stdin(file).read_all() catch e {
    fail Stop { exit: :bad_input, message: "{e}" }
  }

  bytes.into_text() else fail Stop { exit: :bad_input, message: "the input isn't UTF-8" }
}

fn print(text: Str) {
  io.with_stdout(add => add(text)) catch e {
    fail Stop { exit: :lost_output, message: "couldn't write the output: {e}" }
  }
}
