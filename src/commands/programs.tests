// Compiling a program, and running it with other values by `--set`.
import server/scenarios { CommandResult, run_command, write_file }
import ../main { refusal, with_tool }

const bend_program = """
  riscar program 1

  input A-B = distance A B 4
  input A-B-C = angle A B C 178
  input B-C = distance B C 3

  start A B by A-B
  fix C
    on circle around B radius B-C
    on line through B along A B then right by A-B-C
    where C left of A B

  base A B
  end
  """

const reflex_plan = "base A B\ndistance A B 4\ndistance B C 3\nangle A B C 182\nC right of A B\n"

fn crossing_refusal(from: Str, to: Str) -> CommandResult {
  refusal(
    "--set: A-B-C can't cross 180, from {from} to {to}; change its value and its side in the plan"
  )
}

test "compile prints the steps that it found, and lists all else as checks" with scenarios {
  input = """
    distance B C 2,5
    C left of A B
    front: distance A B 4
    angle A B C 100
    distance A C 5.07
    distance C D 1
    base A B
    """
  stdout = """
    riscar program 1

    input A-B-C = angle A B C 100
    input A-C = distance A C 5.07
    input B-C = distance B C 2.5
    input C-D = distance C D 1
    input front = distance A B 4

    start A B by front
    fix C
      on circle around B radius B-C
      on line through B along A B then right by A-B-C
      where C left of A B

    unfixed D - it lies on the circle around C, but needs a second line or circle
    check A-C
    check C-D
    base A B
    end

    """
  stderr =
    "riscar: can't fix D: it lies on the circle around C, but needs a second line or circle\n"
  with_tool(() => {
    expect run_command("compile -", input: input) == CommandResult { exit_code: 1, stdout, stderr }
  })
}

test "compiling names the points that it can't fix, and so does the program" with scenarios {
  reason = "C: it lies on the circle around B, but needs a second line or circle\n"
  with_tool(() => {
    compiled = run_command("compile -", input: "distance A B 4\ndistance B C 3")
    expect compiled.exit_code == 1 and compiled.stderr == "riscar: can't fix {reason}"

    outcome = run_command("run -", input: compiled.stdout)
    expect outcome.exit_code == 1 and outcome.stdout.contains(reason)
    expect outcome.stderr.starts_with("riscar: this program has no step for C")
  })
}

test "a compiled program draws what its plan does, and takes other values" with scenarios {
  with_tool(() => {
    compiled = run_command("compile room")
    expect compiled.exit_code == 0 and compiled.stderr == ""
    write_file("program", compiled.stdout)
    expect run_command("run program") == run_command("run room")

    values = "--set A-B=12 --set C-D=12 --set B-C=5 --set D-A=5,0 --set A-C=13 --set B-D=13"
    larger = run_command("run program {values}")
    expect larger.exit_code == 0 and larger.stdout.contains("C      12.000  5.000")
    expect run_command("run room {values}") == larger
    expect run_command("run program --set D=") == refusal("--set: no measurement is named `D`")
    expect run_command("compile program") == refusal("that's a program already")
  })
}

test "a new value can't take an angle across 180, in a program or in a plan" with scenarios {
  with_tool(() => {
    expect run_command("run - --set A-B-C=182", input: bend_program)
      == crossing_refusal("178", "182")
    expect run_command("run - --set A-B-C=178", input: reflex_plan)
      == crossing_refusal("182", "178")

    // It's refused even if a later value would replace it.
    expect run_command("run - --set A-B-C=182 --set A-B-C=179", input: bend_program).exit_code == 2
    expect run_command("run - --set A-B-C=170 --set A-B-C=182", input: bend_program)
      == crossing_refusal("178", "182")
  })
}

test "if a name is set twice, the last value counts" with scenarios {
  stdout = """
    Points, in meters, with A at the origin and B on the x axis
      point      x       y
      A      0.000   0.000
      B      4.000   0.000
      C      4.000  -3.000

    No measurement is spare, so nothing checks the drawing.

    """
  with_tool(() => {
    input = each(reflex_plan, run_command("compile -", input: reflex_plan).stdout)
    expect run_command("run - --set A-B-C=200 --set A-B-C=270", input: input)
      == CommandResult { exit_code: 0, stdout }
  })
}
