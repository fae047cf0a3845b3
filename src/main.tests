// These tests run the real main on a simulated machine.
import random { Rng }
import server/scenarios { CommandResult, run_command, write_file }
import ./helpers { lines_under }
import ./rooms { Room, as_measured, random_room }

const room = """
  distance A B 4
  distance B C 3
  distance C D 4
  distance D A 3
  distance A C 5
  distance B D 5.02
  C left of A B
  D left of A C
  """

fn with_tool(scene: fn()) {
  scenarios.run(main, autostart: false, files: [("room", room)], scene)
}

fn refusal(message: Str) -> CommandResult {
  CommandResult { exit_code: 2, stderr: "riscar: {message}\n" }
}

test "a run gives coordinates, and shows how far a spare measurement disagrees" with scenarios {
  stdout = """
    Points, in meters, with A at the origin and B on the x axis
      point      x      y
      A      0.000  0.000
      B      4.000  0.000
      C      4.000  3.000
      D      0.000  3.000

    Checks, allowing 0.01 m and 0.5°
      measurement   stated    drawn    off by
      B-D          5.020 m  5.000 m  -0.020 m  DISAGREES

    """
  with_tool(() => {
    expect run_command("run room") == CommandResult { exit_code: 1, stdout }
    expect run_command("run room --tolerance 0.02").exit_code == 0
    expect run_command("run room --tolerance 0.019").exit_code == 1
    expect run_command("run room --angle-tolerance 100").exit_code == 1
    expect run_command("run room --set B-D=5.01").exit_code == 0
    expect run_command("run room --set B-D=4.9899").exit_code == 1
  })
}

test "an angle is held to the tolerance in degrees, which is 0.5 unless it's set" with scenarios {
  plan = "distance A B 4\ndistance B C 3\ndistance A C 5\nC left of A B"
  with_tool(() => {
    program = run_command("compile -", input: plan).stdout
      .replace("\nstart", "input corner = angle A B C 90\nstart")
      .replace("\nend", "\ncheck corner\nend")
    for (options, exit_code) in [
      ("--set corner=90.5", 0),
      ("--set corner=89.5", 0),
      ("--set corner=90.501", 1),
      ("--set corner=89.499", 1),
      ("--set corner=90.5 --tolerance 0", 0),
      ("--set corner=90.501 --tolerance 100", 1),
      ("--set corner=92 --angle-tolerance 2", 0),
      ("--set corner=92.001 --angle-tolerance 2", 1),
      ("--set corner=90 --angle-tolerance 0", 0),
      ("--set corner=90.001 --angle-tolerance 0", 1),
    ] {
      outcome = run_command("run - {options}", input: program)
      expect outcome.exit_code == exit_code
      expect outcome.stdout.ends_with(if exit_code == 0 { "  ok\n" } else { "  DISAGREES\n" })
    }
  })
}

test "a point that isn't fixed is named, and so is the measurement that's left" with scenarios {
  stdout = """
    Points, in meters, with A at the origin and B on the x axis
      point      x      y
      A      0.000  0.000
      B      4.000  0.000

    Not fixed
      C: it lies on the circle around B, but needs a second line or circle

    Checks, allowing 0.01 m and 0.5°
      measurement  stated  drawn  off by
      B-C               -      -       -  not checked, as C isn't fixed

    """
  with_tool(() => {
    expect run_command("run -", input: "distance A B 4\ndistance B C 3")
      == CommandResult { exit_code: 1, stdout }
    expect run_command("run -", input: "right-angle A B C") == CommandResult {
      exit_code: 1,
      stderr: "riscar: the plan has no distance to start from, so these aren't fixed: A, B, C\n",
    }
  })
}

test "a base sets the origin and the x axis, even if it wasn't measured" with scenarios {
  points = """
    Points, in meters, with C at the origin and A on the x axis
      point      x      y
      A      5.000  0.000
      B      1.800  2.400
      C      0.000  0.000
    """
  triangle = "distance A B 4\ndistance B C 3\nright-angle A B C\nC left of A B\n"
  with_tool(() => {
    expect run_command("run -", input: "{triangle}base C A").stdout.starts_with(points)

    lost = run_command("run -", input: "{triangle}base A Z")
    expect lost.exit_code == 1 and lost.stdout.starts_with("The base A Z isn't drawn as a line")
  })
}

test "a compiled program draws what its plan does, and takes other values" with scenarios {
  with_tool(() => {
    compiled = run_command("compile room")
    expect compiled.exit_code == 0 and compiled.stderr == ""
    write_file("program", compiled.stdout)
    expect run_command("run program") == run_command("run room")

    values = "--set A-B=12 --set C-D=12 --set B-C=5 --set D-A=5,0 --set A-C=13 --set B-D=13"
    larger = run_command("run program {values}")
    expect larger.exit_code == 0 and larger.stdout.contains("C      12.000  5.000")
    expect run_command("run room {values}") == larger
    expect run_command("run program --set D=") == refusal("--set: no measurement is named `D`")
    expect run_command("compile program") == refusal("that's a program already")
  })
}

test "values that pull circles apart are reported, and so are the points that wait" with scenarios {
  unfixed = """
    Not fixed
      C: the circle around A and the circle around B fail to meet by 2.000 m, as one is inside the other; responsible: A-C = 9, B-C = 3, A-B = 4
      D: it needs C, which couldn't be fixed
    """
  with_tool(() => {
    write_file("program", run_command("compile room").stdout)
    outcome = run_command("run program --set A-C=9")
    expect outcome.exit_code == 1 and outcome.stdout.contains(unfixed)
  })
}

test "a miss of a millimeter is reported, whatever the tolerance" with scenarios {
  with_tool(() => {
    for (lines, reason) in [
      (
        "distance A C 1.999\ndistance B C 2",
        "the circle around A and the circle around B fail to meet by 0.001 m; "
          + "responsible: A-C = 1.999, B-C = 2, A-B = 4",
      ),
      (
        "distance A C 3.999\nright-angle A B C",
        "the circle around A and the line through B fail to meet by 0.001 m; "
          + "responsible: A-C = 3.999, right-angle-A-B-C, A-B = 4",
      ),
      (
        "distance A C 4.0001\nright-angle A C B",
        "the circle around A and the circle through A and B fail to meet by less than 0.001 m, "
          + "as one is inside the other; responsible: A-C = 4.0001, right-angle-A-C-B, A-B = 4",
      ),
    ] {
      outcome = run_command("run - --tolerance 1", input: "distance A B 4\n{lines}")
      expect outcome.exit_code == 1 and outcome.stdout.contains("Not fixed\n  C: {reason}\n")
    }
  })
}

test "compiling names the points that it can't fix, and so does the program" with scenarios {
  reason = "C: it lies on the circle around B, but needs a second line or circle\n"
  with_tool(() => {
    compiled = run_command("compile -", input: "distance A B 4\ndistance B C 3")
    expect compiled.exit_code == 1 and compiled.stderr == "riscar: can't fix {reason}"

    outcome = run_command("run -", input: compiled.stdout)
    expect outcome.exit_code == 1 and outcome.stdout.contains(reason)
    expect outcome.stderr.starts_with("riscar: this program has no step for C")
  })
}

test "a shallow crossing is pointed out" with scenarios {
  thin = "distance A B 4\ndistance A C 2\ndistance B C 2.001\nC left of A B"
  warning = "Sensitive to small errors\n  C: its lines or circles meet at only 2.56°\n"
  with_tool(() => {
    outcome = run_command("run -", input: thin)
    expect outcome.exit_code == 0 and outcome.stdout.contains(warning)

    // These circles cross at 4.9 degrees, and then at 5.1.
    expect run_command("run - --set B-C=2.0037", input: thin).stdout.contains("Sensitive")
    expect not run_command("run - --set B-C=2.004", input: thin).stdout.contains("Sensitive")
  })
}

test "a step that was edited to break its own measurement is shown up" with scenarios {
  corner = "distance A B 4\ndistance B C 3\nangle A B C 100\nC left of A B"
  shown = """
    Used, but not exact in the drawing
      measurement   stated   drawn   off by
      A-B-C        100.00°  80.00°  -20.00°  DISAGREES
    """
  with_tool(() => {
    edited = run_command("compile -", input: corner).stdout.replace("then right", "then left")
    outcome = run_command("run -", input: edited)
    expect outcome.exit_code == 1 and outcome.stdout.contains(shown)

    // It's shown even if it's within the tolerance.
    slight = run_command("run - --set A-B-C=90.1", input: edited)
    expect slight.exit_code == 0 and slight.stdout.ends_with("89.90°  -0.20°  ok\n")
  })
}

test "a wall whose ends fall in one place disagrees, whatever the tolerance" with scenarios {
  twins = "distance A B 4\ndistance A C 5\ndistance B C 3\nC left of A B\n"
    + "distance A D 5\ndistance B D 3\nD left of A B\nparallel A B C D\nperpendicular A B C D"
  with_tool(() => {
    outcome = run_command("run - --angle-tolerance 180", input: twins)
    expect outcome.exit_code == 1
    expect outcome.stdout.ends_with("DISAGREES, as two of its points are in one place\n")
  })
}

test "an alignment's order is checked, even in a program that has no sides" with scenarios {
  program = """
    riscar program 1
    input A-B = distance A B 4
    input A-P = distance A P 6
    input B-P = distance B P 2
    input door = aligned A P B
    start A B by A-B
    fix P
      on circle around A radius A-P
      on circle around B radius B-P
    check door
    end
    """
  with_tool(() => {
    beyond = run_command("run -", input: program)
    expect beyond.exit_code == 1 and beyond.stdout.ends_with("2.000 m  2.000 m  DISAGREES\n")

    between = run_command("run - --set A-P=2", input: program)
    expect between.exit_code == 0 and between.stdout.ends_with("0.000 m  0.000 m  ok\n")
  })
}

test "input that can't be used is refused" with scenarios {
  with_tool(() => {
    expect run_command("run x") == refusal("\"x\": no such file or folder")
    expect run_command("run -", input: "# nothing") == refusal("the plan is empty")
    expect run_command("run -", input: "\ndistance A A 1") == refusal("line 2: A is named twice")
    expect run_command("run room --set A-B=0") == refusal("--set: a distance has to be more than 0")
    expect run_command("run room --set B-A=1") == refusal("--set: no measurement is named `B-A`")
    expect run_command("run - --set r=89", input: "r: right-angle A B C")
      == refusal("--set: `right-angle A B C` has no value to change")
    expect run_command("run room --tolerance -1").exit_code == 2
  })
}

test "a saved program blames the side that opens an angle, as its plan does" with scenarios {
  with_tool(() => {
    write_file("plan", "distance A B 4\nangle A B C 30\ndistance A C 5\nC left of A B")
    write_file("program", run_command("compile plan").stdout)
    blamed = "responsible: A-C = 1, A-B-C = 30, A-B = 4, `C left of A B`\n"
    expect run_command("run {each("plan", "program")} --set A-C=1").stdout.contains(blamed)
  })
}

test "values that are too extreme to work with are reported" with scenarios {
  plan = """
    distance A B 19.4164878389476
    distance A D 26627053911388696{"0".repeat(133)}
    distance B D 0.000000011045361017187261
    distance C D 27.16615541441225
    angle B A C 50.03263398442266
    angle C B A 359.99999999999
    angle C D A 40.627068723118875
    angle D A C 288.7627659804547
    A right of C D
    C right of B A
    """
  with_tool(() => {
    outcome = run_command("run -", input: plan)
    expect outcome.exit_code == 1 and outcome.stdout.contains("Not fixed")
  })
}

test "a door isn't placed by lines that only small errors keep from being parallel" with scenarios {
  plan = """
    base A B
    distance A B 4
    distance A D 3
    distance B C 3
    distance B D 5.001
    distance A C 4.998
    C left of A B
    D left of A B
    right-angle D A X
    right-angle X B C
    """
  reason = "X: the line through A and the line through B are within 0.5° of parallel; "
    + "responsible: right-angle-D-A-X, right-angle-X-B-C, A-D = 3, B-D = 5.001, A-C = 4.998, "
    + "B-C = 3, A-B = 4, `D left of A B`, `C left of A B`"
  stdout = """
    Points, in meters, with A at the origin and B on the x axis
      point       x      y
      A       0.000  0.000
      B       4.000  0.000
      C       3.998  3.000
      D      -0.001  3.000

    Not fixed
      {reason}

    Checks, allowing 0.01 m and 0.5°
      measurement        stated  drawn  off by
      right-angle-D-A-X       -      -       -  not checked, as X isn't fixed
      right-angle-X-B-C       -      -       -  not checked, as X isn't fixed

    """
  with_tool(() => {
    expect run_command("run -", input: plan) == CommandResult { exit_code: 1, stdout }
    expect run_command("run - --angle-tolerance 0", input: plan).stdout.contains(reason)

    compiled = run_command("compile -", input: plan)
    expect compiled.exit_code == 1 and compiled.stderr == "riscar: can't fix {reason}\n"
  })
}

test "new values that make a program's lines nearly parallel leave their point out" with scenarios {
  program = """
    riscar program 1

    input A-B = distance A B 0.2
    input A-B-X = angle A B X 89.5
    input B-A-X = angle B A X 89.5

    start A B by A-B
    fix X
      on line through B along A B then right by A-B-X
      on line through A along A B then left by B-A-X
      where X left of A B

    end
    """
  stdout = """
    Points, in meters, with A at the origin and B on the x axis
      point      x      y
      A      0.000  0.000
      B      0.200  0.000

    Not fixed
      X: the line through B and the line through A are within 0.5° of parallel; responsible: A-B-X = 89.8, B-A-X = 89.8, A-B = 0.2, `X left of A B`

    No measurement is spare, so nothing checks the drawing.

    """
  with_tool(() => {
    expect run_command("run - --set B-A-X=89.8 --set A-B-X=89.8", input: program)
      == CommandResult { exit_code: 1, stdout }
  })
}

const bend_program = """
  riscar program 1

  input A-B = distance A B 4
  input A-B-C = angle A B C 178
  input B-C = distance B C 3

  start A B by A-B
  fix C
    on circle around B radius B-C
    on line through B along A B then right by A-B-C
    where C left of A B

  base A B
  end
  """

const reflex_plan = "base A B\ndistance A B 4\ndistance B C 3\nangle A B C 182\nC right of A B\n"

fn crossing_refusal(from: Str, to: Str) -> CommandResult {
  refusal(
    "--set: A-B-C can't cross 180, from {from} to {to}; change its value and its side in the plan"
  )
}

test "a new value can't take an angle across 180, in a program or in a plan" with scenarios {
  with_tool(() => {
    expect run_command("run - --set A-B-C=182", input: bend_program)
      == crossing_refusal("178", "182")
    expect run_command("run - --set A-B-C=178", input: reflex_plan)
      == crossing_refusal("182", "178")

    // It's refused even if a later value would replace it.
    expect run_command("run - --set A-B-C=182 --set A-B-C=179", input: bend_program).exit_code == 2
    expect run_command("run - --set A-B-C=170 --set A-B-C=182", input: bend_program)
      == crossing_refusal("178", "182")
  })
}

test "if a name is set twice, the last value counts" with scenarios {
  stdout = """
    Points, in meters, with A at the origin and B on the x axis
      point      x       y
      A      0.000   0.000
      B      4.000   0.000
      C      4.000  -3.000

    No measurement is spare, so nothing checks the drawing.

    """
  with_tool(() => {
    input = each(reflex_plan, run_command("compile -", input: reflex_plan).stdout)
    expect run_command("run - --set A-B-C=200 --set A-B-C=270", input: input)
      == CommandResult { exit_code: 0, stdout }
  })
}

test "both tolerances take a decimal comma" with scenarios {
  with_tool(() => {
    outcome = run_command("run room --tolerance 0,02 --angle-tolerance 0,25")
    expect outcome.exit_code == 0 and outcome.stdout.contains("Checks, allowing 0.02 m and 0.25°\n")
  })
}

test "a number means the same with a comma as with a point, wherever it's typed" (
  whole: u8,
  fraction: u8,
) with scenarios {
  with_tool(() => {
    for option in ["--tolerance ", "--angle-tolerance ", "--set B-D=1"] {
      with_point = run_command("run room {option}{whole}.{fraction}")
      expect with_point.exit_code != 2
      expect run_command("run room {option}{whole},{fraction}") == with_point
    }
  })
}

test "a tolerance may have a sign or an exponent, but has to be 0 or more" with scenarios {
  with_tool(() => {
    for (typed, shown) in [("2e-2", "0.02"), ("+.5", "0.5"), ("5.", "5"), ("-0", "0")] {
      outcome = run_command("run room --tolerance {typed} --angle-tolerance {typed}")
      expect outcome.stdout.contains("Checks, allowing {shown} m and {shown}°\n")
    }

    for option in ["--tolerance", "--angle-tolerance"] {
      expect run_command("run room {option} -0.5")
        == refusal("{option}: has to be 0 or more (see --help)")
      for typed in ["inf", "nan", "1e999", "1,000.5", "1,2,3", ","] {
        expect run_command("run room {option} {typed}")
          == refusal("{option} has to be a number, such as 0.5 or 1e-8 (see --help)")
      }
    }
  })
}

test "a point that a small error moves far is pointed out, however its lines cross" with scenarios {
  plan = "distance C F 5.388\nangle C F H 6.71\nangle F H C 1.53\nH left of C F\n"
  stdout = """
    Points, in meters, with C at the origin and F on the x axis
      point        x      y
      C        0.000  0.000
      F        5.388  0.000
      H      -23.335  3.379

    Sensitive to small errors
      H: 0.1° in F-H-C moves it by 1.649 m

    No measurement is spare, so nothing checks the drawing.

    """
  with_tool(() => {
    expect run_command("run -", input: plan) == CommandResult { exit_code: 0, stdout }
  })
}

test "a move comes after a shallow crossing, and a tie goes to the first name" with scenarios {
  plan = "distance A B 0.2\nangle B A X 89.5\nangle A B X 89.5\nX left of A B\n"
  stdout = """
    Points, in meters, with A at the origin and B on the x axis
      point      x       y
      A      0.000   0.000
      B      0.200   0.000
      X      0.100  11.459

    Sensitive to small errors
      X: its lines or circles meet at only 1.00°
      X: 0.1° in A-B-X moves it by 1.273 m

    No measurement is spare, so nothing checks the drawing.

    """
  with_tool(() => {
    expect run_command("run -", input: plan) == CommandResult { exit_code: 0, stdout }
  })
}

test "a distance is tried 0.01 m off, whatever the tolerances" with scenarios {
  plan = """
    base A B
    distance A B 0,40
    distance A C 6,00
    distance B C 5,90
    distance A D 2,00
    distance B D 2,05
    C left of A B
    D right of A B
    distance C D 7,96
    """
  stdout = """
    Points, in meters, with A at the origin and B on the x axis
      point       x       y
      A       0.000   0.000
      B       0.400   0.000
      C       1.687   5.758
      D      -0.053  -1.999

    Sensitive to small errors
      C: its lines or circles meet at only 3.73°
      C: 0.01 m in A-C moves it by 0.154 m

    Checks, allowing 0.02 m and 0.25°
      measurement   stated    drawn    off by
      C-D          7.960 m  7.950 m  -0.010 m  ok

    """
  with_tool(() => {
    expect run_command("run - --tolerance 0,02 --angle-tolerance 0,25", input: plan)
      == CommandResult { exit_code: 0, stdout }
  })
}

const quarto_plan = """
  base A B
  distance A B 4.507
  distance B C 2.748
  distance C D 3.134
  distance D E 3.183
  distance E A 2.825
  distance A C 5.821
  distance A D 4.964
  distance B D 4.733
  distance B E 5.577
  distance C E 5.505
  C left of A B
  D left of A C
  E left of A D
  """

test "a fit passes a room whose every measurement is a few millimeters off" with scenarios {
  stdout = """
    Points, in meters, with A at the origin and B on the x axis
      point       x      y
      A       0.000  0.000
      B       4.504  0.000
      C       5.181  2.662
      D       2.500  4.287
      E      -0.319  2.806

    Measurements, allowing 0.01 m and 0.5°
      measurement   stated    drawn    off by
      A-B          4.507 m  4.504 m  -0.003 m  ok
      A-C          5.821 m  5.825 m   0.004 m  ok
      A-D          4.964 m  4.963 m  -0.001 m  ok
      B-C          2.748 m  2.747 m  -0.001 m  ok
      B-D          4.733 m  4.733 m   0.000 m  ok
      B-E          5.577 m  5.580 m   0.003 m  ok
      C-D          3.134 m  3.135 m   0.001 m  ok
      C-E          5.505 m  5.501 m  -0.004 m  ok
      D-E          3.183 m  3.184 m   0.001 m  ok
      E-A          2.825 m  2.824 m  -0.001 m  ok

    """
  with_tool(() => {
    expect run_command("fit -", input: quarto_plan) == CommandResult { exit_code: 0, stdout }
  })
}

const kink_plan = """
  base A B
  distance A B 3.00
  distance B C 2.00
  angle A B C 179.8
  C left of A B
  distance A D 4.00
  distance B D 2.65
  D left of A B
  distance C D 3.40
  """

test "a fit that goes against a side gives way to the run" with scenarios {
  stdout = """
    Not fitted, as the best fit goes against C left of A B.
    Points, in meters, with A at the origin and B on the x axis
      point      x      y
      A      0.000  0.000
      B      3.000  0.000
      C      5.000  0.007
      D      2.940  2.712

    Checks, allowing 0.01 m and 0.5°
      measurement   stated    drawn   off by
      B-D          2.650 m  2.713 m  0.063 m  DISAGREES

    """
  with_tool(() => {
    expect run_command("fit -", input: kink_plan) == CommandResult { exit_code: 1, stdout }
  })
}

test "a plan whose points aren't all fixed isn't fitted" with scenarios {
  input = """
    distance A B 4
    distance A C 1
    distance B C 2
    C left of A B
    """
  stdout = """
    Not fitted, as some points aren't fixed.
    Points, in meters, with A at the origin and B on the x axis
      point      x      y
      A      0.000  0.000
      B      4.000  0.000

    Not fixed
      C: the circle around A and the circle around B fail to meet by 1.000 m; responsible: A-C = 1, B-C = 2, A-B = 4

    Checks, allowing 0.01 m and 0.5°
      measurement  stated  drawn  off by
      A-C               -      -       -  not checked, as C isn't fixed
      B-C               -      -       -  not checked, as C isn't fixed

    """
  with_tool(() => {
    expect run_command("fit -", input: input) == CommandResult { exit_code: 1, stdout }
  })
}

test "a plan that isn't fitted gets the run's report, messages and exit code" with scenarios {
  unfixed = "Not fitted, as some points aren't fixed.\n"
  touching = "Not fitted, as the lines or circles of M only touch.\n"
  flat = "distance A B 4\ndistance A M 1.3\ndistance B M 2.7"
  with_tool(() => {
    lacking = run_command("compile -", input: "distance A B 4\ndistance B C 3").stdout
    for (input, line, exit_code) in [
      (lacking, unfixed, 1),
      ("right-angle A B C", unfixed, 1),
      (flat, touching, 0),
      ("{flat}\ndistance B A 4.02", touching, 1),
    ] {
      ran = run_command("run -", input: input)
      expect run_command("fit -", input: input)
        == CommandResult { exit_code, stdout: line + ran.stdout, stderr: ran.stderr }
    }
  })
}

test "a fit takes a run's options, but no tolerance of 0" with scenarios {
  with_tool(() => {
    expect run_command("fit room").exit_code == 0
    expect run_command("fit room --tolerance 0,002").exit_code == 1
    expect run_command("fit room --set B-D=5,2").exit_code == 1
    expect run_command("fit room --set B-A=1") == refusal("--set: no measurement is named `B-A`")
    expect run_command("fit -", input: "# nothing") == refusal("the plan is empty")
    for option in ["--tolerance", "--angle-tolerance"] {
      for typed in ["0", "0,0", "-0", "-1"] {
        expect run_command("fit room {option} {typed}")
          == refusal("{option}: has to be more than 0 (see --help)")
      }
    }
  })
}

test "a fit passes a measurement that's off by exactly the tolerance" with scenarios {
  plan = "distance A B 4\ndistance B C 3\nangle A B C 100\nangle C B A 101\nC left of A B"
  with_tool(() => {
    expect run_command("fit -", input: "{plan}\ndistance B A 4.02").exit_code == 0
    expect run_command("fit -", input: "{plan}\ndistance B A 4.02001").exit_code == 1
    expect run_command("fit - --set C-B-A=101.0001", input: plan).exit_code == 1
  })
}

test "a fit is printed from the start if the run is, even if it draws the base" with scenarios {
  twins = "distance A B 4\ndistance A C 5\ndistance B C 3\nC left of A B\n"
    + "distance A D 5\ndistance B D 3\nD left of A B\nbase C D\ndistance D B 3.01"
  points = """
    The base C D isn't drawn as a line, so the start stands in for it.
    Points, in meters, with A at the origin and B on the x axis
      point      x      y
      A      0.000  0.000
      B      4.000  0.000
      C      4.000  3.000
    """
  with_tool(() => {
    expect run_command("run -", input: twins).stdout.starts_with("{points}\n  D      4.000  3.000")
    expect run_command("fit -", input: twins).stdout.starts_with("{points}\n  D      3.996  3.005")
  })
}

const quarto_program = """
  riscar program 1

  input A-B = distance A B 4.507
  input A-C = distance A C 5.821
  input A-D = distance A D 4.964
  input B-C = distance B C 2.748
  input B-D = distance B D 4.733
  input B-E = distance B E 5.577
  input C-D = distance C D 3.134
  input C-E = distance C E 5.505
  input D-E = distance D E 3.183
  input E-A = distance E A 2.825

  start A B by A-B
  fix C
    on circle around A radius A-C
    on circle around B radius B-C
    where C left of A B
  fix D
    on circle around A radius A-D
    on circle around C radius C-D
    where D left of A C
  fix E
    on circle around C radius C-E
    on circle around A radius E-A
    where E left of A D

  check B-D
  check B-E
  check D-E
  base A B
  end
  """

test "a fit names the one measurement that slipped, and what it should be" with scenarios {
  stdout = """
    Points, in meters, with A at the origin and B on the x axis
      point       x      y
      A       0.000  0.000
      B       4.534  0.000
      C       5.259  2.676
      D       2.553  4.278
      E      -0.264  2.815

    Measurements, allowing 0.01 m and 0.5°
      measurement   stated    drawn    off by
      A-B          4.507 m  4.534 m   0.027 m  DISAGREES
      A-C          5.941 m  5.901 m  -0.040 m  DISAGREES
      A-D          4.964 m  4.982 m   0.018 m  DISAGREES
      B-C          2.748 m  2.773 m   0.025 m  DISAGREES
      B-D          4.733 m  4.714 m  -0.019 m  DISAGREES
      B-E          5.577 m  5.563 m  -0.014 m  DISAGREES
      C-D          3.134 m  3.145 m   0.011 m  DISAGREES
      C-E          5.505 m  5.525 m   0.020 m  DISAGREES
      D-E          3.183 m  3.174 m  -0.009 m  ok
      E-A          2.825 m  2.828 m   0.003 m  ok

    Suspects
      A-C: the others agree without it, and make it 5.831 m

    """
  with_tool(() => {
    expect run_command("fit - --set A-C=5.941", input: quarto_program)
      == CommandResult { exit_code: 1, stdout }
  })
}

test "a fit says so if no one measurement explains what disagrees" with scenarios {
  stdout = """
    Points, in meters, with A at the origin and B on the x axis
      point       x      y
      A       0.000  0.000
      B       4.562  0.000
      C       5.300  2.692
      D       2.511  4.238
      E      -0.176  2.869

    Measurements, allowing 0.01 m and 0.5°
      measurement   stated    drawn    off by
      A-B          4.507 m  4.562 m   0.055 m  DISAGREES
      A-C          5.981 m  5.944 m  -0.037 m  DISAGREES
      A-D          4.964 m  4.926 m  -0.038 m  DISAGREES
      B-C          2.748 m  2.792 m   0.044 m  DISAGREES
      B-D          4.733 m  4.708 m  -0.025 m  DISAGREES
      B-E          5.577 m  5.539 m  -0.038 m  DISAGREES
      C-D          3.134 m  3.188 m   0.054 m  DISAGREES
      C-E          5.505 m  5.479 m  -0.026 m  DISAGREES
      D-E          2.953 m  3.016 m   0.063 m  DISAGREES
      E-A          2.825 m  2.874 m   0.049 m  DISAGREES

    Suspects
      no one measurement explains it

    """
  with_tool(() => {
    expect run_command("fit - --set A-C=5.981 --set D-E=2.953", input: quarto_program)
      == CommandResult { exit_code: 1, stdout }
  })
}

test "a right angle can be the suspect" with scenarios {
  input = """
    base A B
    distance A B 4.00
    distance B C 3.00
    distance C D 4.18
    distance D A 2.98
    distance A C 5.00
    distance B D 5.13
    right-angle D A B
    right-angle A B C
    C left of A B
    D left of A B
    """
  stdout = """
    Points, in meters, with A at the origin and B on the x axis
      point       x      y
      A       0.000  0.000
      B       4.011  0.000
      C       4.022  2.992
      D      -0.146  2.985

    Measurements, allowing 0.01 m and 0.5°
      measurement         stated    drawn    off by
      A-B                4.000 m  4.011 m   0.011 m  DISAGREES
      A-C                5.000 m  5.013 m   0.013 m  DISAGREES
      B-C                3.000 m  2.992 m  -0.008 m  ok
      B-D                5.130 m  5.118 m  -0.012 m  DISAGREES
      C-D                4.180 m  4.168 m  -0.012 m  DISAGREES
      D-A                2.980 m  2.988 m   0.008 m  ok
      right-angle-A-B-C   90.00°   90.20°     0.20°  ok
      right-angle-D-A-B   90.00°   92.80°     2.80°  DISAGREES

    Suspects
      right-angle-D-A-B: the others agree without it, and make it 93.46°

    """
  with_tool(() => {
    expect run_command("fit -", input: input) == CommandResult { exit_code: 1, stdout }
  })
}

test "a fit shares out a repeated distance, and says what nothing checks" with scenarios {
  input = """
    base A B
    distance A B 0.800
    distance A C 9.200
    distance B C 8.740
    distance C B 8.752
    C left of A B
    """
  stdout = """
    Points, in meters, with A at the origin and B on the x axis
      point      x      y
      A      0.000  0.000
      B      0.800  0.000
      C      5.492  7.381

    Sensitive to small errors
      C: 0.01 m in A-C moves it by 0.137 m

    Measurements, allowing 0.01 m and 0.5°
      measurement   stated    drawn    off by
      A-B          0.800 m  0.800 m   0.000 m  ok
      A-C          9.200 m  9.200 m   0.000 m  ok
      B-C          8.740 m  8.746 m   0.006 m  ok
      C-B          8.752 m  8.746 m  -0.006 m  ok

    Unchecked
      A-B: a slip of 0.100 m wouldn't show
      A-C: a slip of 0.100 m wouldn't show

    """
  with_tool(() => {
    expect run_command("fit -", input: input) == CommandResult { exit_code: 0, stdout }
  })
}

test "a fit weighs every kind of measurement by the tolerances that were asked" with scenarios {
  input = """
    # A living room with one slanted wall, and a door from P to Q.
    base A B
    distance A B 5,20
    distance B C 3,10
    distance C D 2,60
    distance D E 3,27
    distance E A 4,85
    right-angle E A B
    parallel A E B C
    diagonal: distance A D 5,87
    distance B E 7,14
    distance A C 6,05
    aligned A P Q B
    distance A P 0,60
    distance P Q 0,80
    E left of A B
    C left of A B
    D left of A C
    """
  stdout = """
    Points, in meters, with A at the origin and B on the x axis
      point       x      y
      A       0.000  0.000
      B       5.203  0.000
      C       5.195  3.104
      D       3.272  4.866
      E      -0.007  4.860
      P       0.600  0.000
      Q       1.400  0.000

    Measurements, allowing 0.02 m and 0.25°
      measurement         stated    drawn    off by
      A-B                5.200 m  5.203 m   0.003 m  ok
      A-C                6.050 m  6.052 m   0.002 m  ok
      A-P                0.600 m  0.600 m   0.000 m  ok
      B-C                3.100 m  3.104 m   0.004 m  ok
      B-E                7.140 m  7.125 m  -0.015 m  ok
      C-D                2.600 m  2.608 m   0.008 m  ok
      D-E                3.270 m  3.279 m   0.009 m  ok
      E-A                4.850 m  4.860 m   0.010 m  ok
      P-Q                0.800 m  0.800 m   0.000 m  ok
      aligned-A-P-Q-B    0.000 m  0.000 m   0.000 m  ok
      diagonal           5.870 m  5.864 m  -0.006 m  ok
      parallel-A-E-B-C     0.00°    0.06°     0.06°  ok
      right-angle-E-A-B   90.00°   90.08°     0.08°  ok

    Unchecked
      A-P: a slip of 0.200 m wouldn't show
      P-Q: a slip of 0.200 m wouldn't show

    """
  with_tool(() => {
    expect run_command("fit - --tolerance 0,02 --angle-tolerance 0,25", input: input)
      == CommandResult { exit_code: 0, stdout }
  })
}

test "a fit gives real numbers, however extreme a tolerance or a value is" with scenarios {
  options = each(
    "--tolerance 1e-320",
    "--tolerance 1e308",
    "--angle-tolerance 1e-320",
    "--angle-tolerance 1e308",
    "--set B-D=1{"0".repeat(149)}",
    "--set B-D=0.{"0".repeat(148)}1",
  )
  with_tool(() => {
    outcome = run_command("fit - {options}", input: "{room}\nangle D A B 90.1")
    expect outcome.stderr == "" and outcome.stdout.contains("Points")
    expect not outcome.stdout.contains("NaN") and not outcome.stdout.contains("inf ")
    expect outcome.exit_code == if outcome.stdout.contains("DISAGREES") { 1 } else { 0 }
  })
}

const hall_plan = """
  base A B
  distance A B 4
  distance A D 3
  distance B D 5.001
  D left of A B
  distance B C' 2.5
  distance D C' 4.2
  C' left of D B
  """

test "--csv prints just the points, by name" with scenarios {
  stdout = "point,x,y\nA,0.000,0.000\nB,4.000,0.000\nC',4.168,2.494\nD,-0.001,3.000\n"
  with_tool(() => {
    write_file("hall.plan", hall_plan)
    expect run_command("run hall.plan --csv") == CommandResult { exit_code: 0, stdout }
  })
}

test "--csv prints the points even if a measurement disagrees, but no checks" with scenarios {
  stdout = "point,x,y\nA,0.000,0.000\nB,4.507,0.000\nC,5.331,2.621\nD,2.630,4.210\nE,-0.170,2.820\n"
  with_tool(() => {
    write_file("quarto.steps", quarto_program)
    expect run_command("run quarto.steps --csv --set A-C=5.941")
      == CommandResult { exit_code: 1, stdout }
  })
}

test "--csv goes by the base and the tolerance, and prints decimal points" with scenarios {
  input = """
    base B C
    distance A B 3,60
    distance B C 2,45
    distance C D 3,62
    distance D A 2,43
    right-angle A B C
    distance A C 4,37
    distance B D 4,36
    C left of A B
    D left of A C
    """
  stdout = "point,x,y\nA,0.000,3.600\nB,0.000,0.000\nC,2.450,0.000\nD,2.430,3.620\n"
  with_tool(() => {
    expect run_command("run - --csv --tolerance 0,03", input: input)
      == CommandResult { exit_code: 0, stdout }
    expect run_command("run - --csv", input: input) == CommandResult { exit_code: 1, stdout }
  })
}

test "--csv gives no warning on small errors" with scenarios {
  input = "distance A B 0.2\nangle B A X 89.5\nangle A B X 89.5\nX left of A B\n"
  stdout = "point,x,y\nA,0.000,0.000\nB,0.200,0.000\nX,0.100,11.459\n"
  with_tool(() => {
    expect run_command("run - --csv", input: input) == CommandResult { exit_code: 0, stdout }
  })
}

test "with --csv, a miss and a lost base are reported on standard error" with scenarios {
  stderr = """
    The base A C isn't drawn as a line, so the start stands in for it.
    riscar: can't fix C: the circle around A and the circle around B fail to meet by 1.000 m; responsible: A-C = 8, B-C = 3, A-B = 12
    riscar: can't fix D: it needs C, which couldn't be fixed

    """
  with_tool(() => {
    program = run_command("compile room").stdout.replace("\nend", "\nbase A C\nend")
    expect run_command("run - --csv --set A-C=8 --set A-B=12", input: program) == CommandResult {
      exit_code: 1,
      stdout: "point,x,y\nA,0.000,0.000\nB,12.000,0.000\n",
      stderr,
    }
  })
}

test "with --csv, a plan with no distance gives just the first line" with scenarios {
  stderr = "riscar: the plan has no distance to start from, so these aren't fixed: A, B, C\n"
  with_tool(() => {
    expect run_command("run - --csv", input: "right-angle A B C")
      == CommandResult { exit_code: 1, stdout: "point,x,y\n", stderr }
    expect run_command("fit - --csv", input: "right-angle A B C") == CommandResult {
      exit_code: 1,
      stdout: "point,x,y\n",
      stderr: "Not fitted, as some points aren't fixed.\n{stderr}",
    }
  })
}

test "with --csv, bad input gives nothing on standard output" with scenarios {
  command = each("run", "fit")
  with_tool(() => {
    write_file("bad.plan", "distance A B 4\ndistance B C three\n")
    expect run_command("{command} bad.plan --csv")
      == refusal("line 2: `three` isn't a number such as 4.20 or 4,20")
    expect run_command("{command} x --csv") == refusal("\"x\": no such file or folder")
    expect run_command("{command} - --csv", input: "# nothing") == refusal("the plan is empty")
    expect run_command("{command} room --csv --set B-A=1")
      == refusal("--set: no measurement is named `B-A`")
  })
}

test "no point can have a name that would need quoting in CSV" with scenarios {
  name = each("C,1", "C\"")
  with_tool(() => {
    input = each(room, run_command("compile room").stdout).replace(" C", " {name}")
    outcome = run_command("run - --csv", input: input)
    expect outcome.exit_code == 2 and outcome.stdout == ""
    expect outcome.stderr.contains("`{name}` isn't a name")
  })
}

test "compile doesn't take --csv" with scenarios {
  with_tool(() => {
    write_file("hall.plan", hall_plan)
    expect run_command("compile hall.plan --csv") == refusal("unknown option --csv (see --help)")
  })
}

test "fit --csv prints the fitted points" with scenarios {
  stdout = "point,x,y\nA,0.000,0.000\nB,4.504,0.000\nC,5.181,2.662\nD,2.500,4.287\nE,-0.319,2.806\n"
  with_tool(() => {
    write_file("quarto.plan", quarto_plan)
    expect run_command("fit quarto.plan --csv") == CommandResult { exit_code: 0, stdout }
  })
}

test "fit --csv prints the points even if a measurement disagrees, but no suspects" with scenarios {
  stdout = "point,x,y\nA,0.000,0.000\nB,4.534,0.000\nC,5.259,2.676\nD,2.553,4.278\nE,-0.264,2.815\n"
  with_tool(() => {
    write_file("quarto.steps", quarto_program)
    expect run_command("fit --csv quarto.steps --set A-C=5.941")
      == CommandResult { exit_code: 1, stdout }
  })
}

test "with no fit, --csv gives the run's points, and says why on standard error" with scenarios {
  with_tool(() => {
    write_file("kink.plan", kink_plan)
    expect run_command("fit kink.plan --csv") == CommandResult {
      exit_code: 1,
      stdout: "point,x,y\nA,0.000,0.000\nB,3.000,0.000\nC,5.000,0.007\nD,2.940,2.712\n",
      stderr: "Not fitted, as the best fit goes against C left of A B.\n",
    }

    flat = "distance A B 4\ndistance A M 1.3\ndistance B M 2.7"
    expect run_command("fit - --csv", input: flat) == CommandResult {
      exit_code: 0,
      stdout: "point,x,y\nA,0.000,0.000\nB,4.000,0.000\nM,1.300,0.000\n",
      stderr: "Not fitted, as the lines or circles of M only touch.\n",
    }
  })
}

test "fit --csv is from the start if the run is, even if it draws the base" with scenarios {
  twins = "distance A B 4\ndistance A C 5\ndistance B C 3\nC left of A B\n"
    + "distance A D 5\ndistance B D 3\nD left of A B\nbase C D\ndistance D B 3.01"
  with_tool(() => {
    expect run_command("fit - --csv", input: twins) == CommandResult {
      exit_code: 0,
      stdout: "point,x,y\nA,0.000,0.000\nB,4.000,0.000\nC,4.000,3.000\nD,3.996,3.005\n",
      stderr: "The base C D isn't drawn as a line, so the start stands in for it.\n",
    }
  })
}

// Returns a plan that may leave points unfixed, disagree with itself, or have a base that's lost.
fn any_plan(edit rng: Rng) -> Text {
  shape = random_room(edit rng)
  var lines = shape.haphazard_plan(edit rng)
  if rng.chance(0.7) { lines.append(shape.sufficient_plan(edit rng)) }
  lines = as_measured(lines, edit rng)
  if rng.chance(0.7) { lines.push("base {2 + rng.below(2)} {rng.below(2)}") }
  lines.push("wall: distance 0 1 {shape.length(0, 1)}")
  lines.join("\n")
}

test "--csv gives the table and the exit code that the command gives without it" (seed: u64)
    with scenarios {
  var rng = random.new(seed)
  plan = any_plan(edit rng)
  var options = ""
  if rng.chance(0.3) { options.add(" --set wall={rng.between(1, 9)},5") }
  if rng.chance(0.5) { options.add(" --tolerance 0.00{rng.between(1, 9)}") }
  if rng.chance(0.5) { options.add(" --angle-tolerance 0,0{rng.between(1, 9)}") }
  is_saved = rng.chance(0.5)
  with_tool(() => {
    input = if is_saved { run_command("compile -", input: plan).stdout } else { plan }
    for command in ["run", "fit"] {
      full = run_command("{command} -{options}", input: input)
      rows = lines_under("Points", full.stdout).map(row => "{row.words().list().join(",")}\n")
      expect rows.size >= 3

      caveats = full.stdout.lines()
        .filter(line => line.starts_with("Not fitted") or line.starts_with("The base"))
        .map(line => "{line}\n")
      unfixed = lines_under("Not fixed", full.stdout).map(line => "riscar: can't fix {line}\n")
      expect run_command("{command} -{options} --csv", input: input) == CommandResult {
        exit_code: full.exit_code,
        stdout: rows.join(""),
        stderr: full.stderr + caveats.join("") + unfixed.join(""),
      }
    }
  })
}

// C is really at (6.000, 0.003), and C-D is 4 mm too long.
const wall_plan = """
  distance A B 3
  distance A E 4
  distance E D 6
  distance C E 7.209
  distance C D 4.001
  right-angle E A B
  right-angle A E D
  E left of A B
  D right of A E
  C left of A B
  """

test "a side that millimeters could break doesn't send a point meters away" with scenarios {
  stdout = """
    Points, in meters, with A at the origin and B on the x axis
      point      x      y
      A      0.000  0.000
      B      3.000  0.000
      D      6.000  4.000
      E      0.000  4.000

    Not fixed
      C: the circle around D and the circle around E cross in two places, 8.002 m apart; state `C left of D E` or `C right of D E`

    Checks, allowing 0.01 m and 0.5°
      measurement  stated  drawn  off by
      C-D               -      -       -  not checked, as C isn't fixed
      C-E               -      -       -  not checked, as C isn't fixed

    """
  with_tool(() => {
    expect run_command("run -", input: wall_plan) == CommandResult { exit_code: 1, stdout }
  })
}

test "the compiler goes another way around a nearly straight corner" with scenarios {
  input = """
    base A B
    distance A B 4.202
    distance A C 6.455
    distance A D 7.326
    distance A E 6.002
    distance B C 4.902
    distance B D 6.001
    distance B E 7.322
    distance C D 1.099
    distance C E 4.344
    distance D E 4.198
    B left of E A
    C left of A B
    D left of B C
    E left of C D
    A left of D E
    """
  stdout = """
    point,x,y
    A,0.000,0.000
    B,4.202,0.000
    C,4.207,4.902
    D,4.202,6.001
    E,0.004,6.002

    """
  with_tool(() => {
    expect run_command("run - --csv", input: input) == CommandResult { exit_code: 0, stdout }
  })
}

test "a saved program leaves a point out if only a narrow side would choose" with scenarios {
  input = """
    riscar program 1

    input A-B = distance A B 3
    input A-E = distance A E 4
    input C-D = distance C D 4.001
    input C-E = distance C E 7.209
    input E-D = distance E D 6
    input right-angle-A-E-D = right-angle A E D
    input right-angle-E-A-B = right-angle E A B

    start A B by A-B
    fix E
      on circle around A radius A-E
      on line through A along A B then square by right-angle-E-A-B
      where E left of A B
    fix D
      on circle around E radius E-D
      on line through E along A E then square by right-angle-A-E-D
      where D right of A E
    fix C
      on circle around D radius C-D
      on circle around E radius C-E
      where C left of A B

    end
    """
  stdout = """
    point,x,y
    A,0.000,0.000
    B,3.000,0.000
    D,6.000,4.000
    E,0.000,4.000

    """
  stderr = "riscar: can't fix C: the circle around D and the circle around E cross in two places, "
    + "8.080 m apart; state `C left of D E` or `C right of D E`\n"
  with_tool(() => {
    expect run_command("run - --csv --set C-D=4.04 --set C-E=7.233", input: input)
      == CommandResult { exit_code: 1, stdout, stderr }
  })
}

test "a side chooses if it's just short of narrow, or is about a point's centers" with scenarios {
  input = """
    distance A B 3
    distance A E 4
    distance E D 6
    distance C E 7.245
    distance C D 4.06
    right-angle E A B
    right-angle A E D
    E left of A B
    D right of A E
    C left of A B
    distance E M 3.0001
    distance D M 3
    M left of E D
    """
  stdout = """
    point,x,y
    A,0.000,0.000
    B,3.000,0.000
    C,6.001,8.060
    D,6.000,4.000
    E,0.000,4.000
    M,3.000,4.017

    """
  with_tool(() => {
    expect run_command("run - --csv", input: input) == CommandResult { exit_code: 0, stdout }
  })
}

test "a right angle that nothing checks is listed as unchecked" with scenarios {
  input = """
    distance A B 5
    distance B C 4
    distance C D 5
    distance D A 4
    parallel A B D C
    parallel A D B C
    right-angle D A B
    C left of A B
    D left of A B
    """
  stdout = """
    Points, in meters, with A at the origin and B on the x axis
      point      x      y
      A      0.000  0.000
      B      5.000  0.000
      C      5.000  4.000
      D      0.000  4.000

    Measurements, allowing 0.01 m and 0.5°
      measurement         stated    drawn   off by
      A-B                5.000 m  5.000 m  0.000 m  ok
      B-C                4.000 m  4.000 m  0.000 m  ok
      C-D                5.000 m  5.000 m  0.000 m  ok
      D-A                4.000 m  4.000 m  0.000 m  ok
      parallel-A-B-D-C     0.00°    0.00°    0.00°  ok
      parallel-A-D-B-C     0.00°    0.00°    0.00°  ok
      right-angle-D-A-B   90.00°   90.00°    0.00°  ok

    Unchecked
      right-angle-D-A-B: a slip of 5.00° wouldn't show

    """
  with_tool(() => {
    expect run_command("fit -", input: input) == CommandResult { exit_code: 0, stdout }
  })
}

test "a measurement after a comment that ends in a vertical tab isn't lost" with scenarios {
  input = "distance A B 4\ndistance B C 3\r\ndistance A C 5\nC left of A B\n"
    + "# again\u{b}distance A C 5.5\n"
  stdout = """
    Points, in meters, with A at the origin and B on the x axis
      point      x      y
      A      0.000  0.000
      B      4.000  0.000
      C      4.000  3.000

    Checks, allowing 0.01 m and 0.5°
      measurement   stated    drawn    off by
      A-C.2        5.500 m  5.000 m  -0.500 m  DISAGREES

    """
  with_tool(() => {
    expect run_command("run -", input: input) == CommandResult { exit_code: 1, stdout }
  })
}

const line_breaks: List<Text> = [
  "\n",
  "\r\n",
  "\r",
  "\u{b}",
  "\u{c}",
  "\u{85}",
  "\u{2028}",
  "\u{2029}",
]

// Ends each line in any of those ways. A blank line can't end in LF after a CR, as that's one
// break.
fn broken_anyhow(lines: [Text], edit rng: Rng) -> Text {
  var text = ""
  for line in lines {
    text.add(line)
    ending = rng.choice(line_breaks) else panic("there are some")
    text.add(if text.ends_with("\r") and ending == "\n" { "\r\n" } else { ending })
  }

  text
}

test "whatever breaks the lines of a plan or a program, the answer is the same" (seed: u64)
    with scenarios {
  var rng = random.new(seed)
  plan = any_plan(edit rng)
  with_tool(() => {
    for file in [plan, run_command("compile -", input: plan).stdout] {
      var lines = List<Text>()
      for line in file.lines() {
        lines.extend(match rng.below(4) {
          0 => ["{line} # checked"]
          1 => ["# next", "", "{line}"]
          else => ["{line}"]
        })
      }

      // A mistake shows how the lines are counted.
      if rng.chance(0.3) { lines.insert(rng.below(lines.size), "oops") }
      expect run_command("run -", input: broken_anyhow(lines, edit rng))
        == run_command("run -", input: lines.join("\n"))
    }
  })
}

test "a slip that a fit would pass is unchecked, even if no refit leads there" with scenarios {
  input = """
    distance A B 2.58
    angle A B C 8.5
    angle B C A 6.65
    C right of B A
    distance C D 2.51
    angle B C D 11.33
    D left of C B
    distance A E 1.68
    distance D E 0.64
    E right of A D
    """
  stdout = """
    Points, in meters, with A at the origin and B on the x axis
      point       x      y
      A       0.000  0.000
      B       2.580  0.000
      C      -3.179  0.861
      D      -0.672  0.985
      E      -0.505  1.602

    Measurements, allowing 0.01 m and 0.5°
      measurement   stated    drawn   off by
      A-B          2.580 m  2.580 m  0.000 m  ok
      A-B-C          8.50°    8.50°    0.00°  ok
      A-E          1.680 m  1.680 m  0.000 m  ok
      B-C-A          6.65°    6.65°    0.00°  ok
      B-C-D         11.33°   11.33°    0.00°  ok
      C-D          2.510 m  2.510 m  0.000 m  ok
      D-E          0.640 m  0.640 m  0.000 m  ok

    Unchecked
      A-B: a slip of 0.100 m wouldn't show
      A-B-C: a slip of 5.00° wouldn't show
      A-E: a slip of 0.100 m wouldn't show
      B-C-A: a slip of 5.00° wouldn't show
      B-C-D: a slip of 5.00° wouldn't show
      C-D: a slip of 0.100 m wouldn't show
      D-E: a slip of 0.100 m wouldn't show

    """
  with_tool(() => {
    expect run_command("fit - --set A-B-C=3.5", input: input).exit_code == 0
    expect run_command("fit -", input: input) == CommandResult { exit_code: 0, stdout }
  })
}

// Returns a rectangle with a corner that's fixed by two angles, where a slip can send it far.
fn sighted_rectangle(edit rng: Rng) -> List<Text> {
  (width, depth) = (rng.between(2, 6), rng.between(2, 6))
  shape = Room { corners: [(0, 0), (width, 0), (width, depth), (0, depth)] }
  [
    shape.distance(0, 1),
    shape.distance(1, 2),
    "angle 0 1 2 {89.8 + rng.float() * 0.4}",
    shape.corner(0, 3, 2),
    shape.corner(1, 3, 2),
    shape.side(2, 0, 1),
    shape.side(2, 3, 1),
  ]
}

test "every slip that would exit with 0 on the saved program is under Unchecked" (seed: u64)
    with scenarios {
  var rng = random.new(seed)
  plan = if rng.chance(0.5) {
    as_measured(sighted_rectangle(edit rng), edit rng).join("\n")
  } else {
    any_plan(edit rng)
  }

  (meters, degrees) = if rng.chance(0.5) { (0.01, 0.5) } else { (0.02, 0.25) }
  command = "fit - --tolerance {meters} --angle-tolerance {degrees}"
  with_tool(() => {
    saved = run_command("compile -", input: plan).stdout
    outcome = run_command(command, input: plan)
    if outcome.exit_code != 0 or outcome.stdout.starts_with("Not fitted") { return }

    listed = lines_under("Unchecked", outcome.stdout).map(line => "{line.cut(':').0}")
    for line in saved.lines() {
      ["input", name, "=", kind, ..] = line.words().list() else continue
      if kind is not "distance" | "angle" or listed.has(name) { continue }

      value = line.cut_last(' ').1?.to_float() else panic("it ends with its value")
      slip = 10 * if kind == "angle" { degrees } else { meters }
      for typed in [value + slip, value - slip] {
        expect run_command("{command} --csv --set {name}={typed}", input: saved).exit_code != 0
      }
    }
  })
}

test "a false side is a suspect, ahead of the distances that it strains" with scenarios {
  input = """
    distance A B 4
    distance B C 3
    distance C D 4
    distance D A 3
    distance A C 5
    distance B D 5
    C left of A B
    D right of A C
    """
  stdout = """
    Points, in meters, with A at the origin and B on the x axis
      point      x       y
      A      0.000   0.000
      B      4.915   0.000
      C      3.614   2.169
      D      1.301  -2.169

    Measurements, allowing 0.01 m and 0.5°
      measurement   stated    drawn    off by
      A-B          4.000 m  4.915 m   0.915 m  DISAGREES
      A-C          5.000 m  4.215 m  -0.785 m  DISAGREES
      B-C          3.000 m  2.529 m  -0.471 m  DISAGREES
      B-D          5.000 m  4.215 m  -0.785 m  DISAGREES
      C-D          4.000 m  4.915 m   0.915 m  DISAGREES
      D-A          3.000 m  2.529 m  -0.471 m  DISAGREES

    Suspects
      `C left of A B`: all agree with `C right of A B`
      `D right of A C`: all agree with `D left of A C`
      A-B: the others agree without it, and make it 7.211 m
      A-C: the others agree without it, and make it 1.400 m
      B-D: the others agree without it, and make it 1.400 m
      C-D: the others agree without it, and make it 7.211 m

    """
  with_tool(() => {
    expect run_command("fit -", input: input) == CommandResult { exit_code: 1, stdout }
  })
}

test "compile prints the steps that it found, and lists all else as checks" with scenarios {
  input = """
    distance B C 2,5
    C left of A B
    front: distance A B 4
    angle A B C 100
    distance A C 5.07
    distance C D 1
    base A B
    """
  stdout = """
    riscar program 1

    input A-B-C = angle A B C 100
    input A-C = distance A C 5.07
    input B-C = distance B C 2.5
    input C-D = distance C D 1
    input front = distance A B 4

    start A B by front
    fix C
      on circle around B radius B-C
      on line through B along A B then right by A-B-C
      where C left of A B

    unfixed D - it lies on the circle around C, but needs a second line or circle
    check A-C
    check C-D
    base A B
    end

    """
  stderr =
    "riscar: can't fix D: it lies on the circle around C, but needs a second line or circle\n"
  with_tool(() => {
    expect run_command("compile -", input: input) == CommandResult { exit_code: 1, stdout, stderr }
  })
}

test "a slip is ten times the tolerance for its unit, for an angle too" with scenarios {
  input = """
    base A B
    distance A B 4
    distance B C 3
    angle A B C 110
    C left of A B
    right-angle B A D
    distance A D 2
    D left of A B
    """
  stdout = """
    Points, in meters, with A at the origin and B on the x axis
      point      x      y
      A      0.000  0.000
      B      4.000  0.000
      C      5.026  2.819
      D      0.000  2.000

    Measurements, allowing 0.005 m and 0.2°
      measurement         stated    drawn   off by
      A-B                4.000 m  4.000 m  0.000 m  ok
      A-B-C              110.00°  110.00°    0.00°  ok
      A-D                2.000 m  2.000 m  0.000 m  ok
      B-C                3.000 m  3.000 m  0.000 m  ok
      right-angle-B-A-D   90.00°   90.00°    0.00°  ok

    Unchecked
      A-B: a slip of 0.050 m wouldn't show
      A-B-C: a slip of 2.00° wouldn't show
      A-D: a slip of 0.050 m wouldn't show
      B-C: a slip of 0.050 m wouldn't show
      right-angle-B-A-D: a slip of 2.00° wouldn't show

    """
  with_tool(() => {
    expect run_command("fit - --tolerance 0.005 --angle-tolerance 0,2", input: input)
      == CommandResult { exit_code: 0, stdout }
  })
}

test "a right angle isn't listed as unchecked if its slip would be 90 degrees" with scenarios {
  input = """
    base A B
    distance A B 5
    distance B C 4
    right-angle A B C
    C left of A B
    """
  stdout = """
    Points, in meters, with A at the origin and B on the x axis
      point      x      y
      A      0.000  0.000
      B      5.000  0.000
      C      5.000  4.000

    Measurements, allowing 0.01 m and 9°
      measurement         stated    drawn   off by
      A-B                5.000 m  5.000 m  0.000 m  ok
      B-C                4.000 m  4.000 m  0.000 m  ok
      right-angle-A-B-C   90.00°   90.00°    0.00°  ok

    Unchecked
      A-B: a slip of 0.100 m wouldn't show
      B-C: a slip of 0.100 m wouldn't show

    """
  with_tool(() => {
    expect run_command("fit - --angle-tolerance 9", input: input)
      == CommandResult { exit_code: 0, stdout }
  })
}

test "an alignment that agrees can be a suspect, and is given no value" with scenarios {
  input = """
    base A B
    distance A B 4
    aligned A P B
    distance A P 1.5
    distance P B 2.59
    """
  stdout = """
    Points, in meters, with A at the origin and B on the x axis
      point      x      y
      A      0.000  0.000
      B      4.030  0.000
      P      1.470  0.000

    Measurements, allowing 0.01 m and 0.5°
      measurement     stated    drawn    off by
      A-B            4.000 m  4.030 m   0.030 m  DISAGREES
      A-P            1.500 m  1.470 m  -0.030 m  DISAGREES
      P-B            2.590 m  2.560 m  -0.030 m  DISAGREES
      aligned-A-P-B  0.000 m  0.000 m   0.000 m  ok

    Suspects
      A-B: the others agree without it, and make it 4.090 m
      A-P: the others agree without it, and make it 1.410 m
      P-B: the others agree without it, and make it 2.500 m
      aligned-A-P-B: the others agree without it

    """
  with_tool(() => {
    expect run_command("fit -", input: input) == CommandResult { exit_code: 1, stdout }
  })
}

test "if curves only touch, fit gives the run's report, with its warning" with scenarios {
  input = """
    distance A B 4
    distance A M 1.3
    distance B M 2.7
    """
  stdout = """
    Not fitted, as the lines or circles of M only touch.
    Points, in meters, with A at the origin and B on the x axis
      point      x      y
      A      0.000  0.000
      B      4.000  0.000
      M      1.300  0.000

    Sensitive to small errors
      M: its lines or circles meet at only 0.00°

    No measurement is spare, so nothing checks the drawing.

    """
  with_tool(() => {
    expect run_command("fit -", input: input) == CommandResult { exit_code: 0, stdout }
  })
}

test "with --csv, no fit comes first, then a lost base, then the points left out" with scenarios {
  input = """
    base A Z
    distance A B 4
    distance B C 3
    right-angle A B C
    C right of A B
    distance C Z 1
    """
  stdout = """
    point,x,y
    A,0.000,0.000
    B,4.000,0.000
    C,4.000,-3.000

    """
  stderr = """
    Not fitted, as some points aren't fixed.
    The base A Z isn't drawn as a line, so the start stands in for it.
    riscar: can't fix Z: it lies on the circle around C, but needs a second line or circle

    """
  with_tool(() => {
    expect run_command("fit - --csv", input: input)
      == CommandResult { exit_code: 1, stdout, stderr }
  })
}

test "a plan with no distance isn't fitted, and its points are named" with scenarios {
  with_tool(() => {
    expect run_command("fit -", input: "right-angle A B C\nC left of A B\n") == CommandResult {
      exit_code: 1,
      stdout: "Not fitted, as some points aren't fixed.\n",
      stderr: "riscar: the plan has no distance to start from, so these aren't fixed: A, B, C\n",
    }
  })
}

test "a fit refuses a tolerance of 0, even for a plan that it would meet exactly" with scenarios {
  input = "base A B\ndistance A B 5\ndistance B C 4\nright-angle A B C\nC left of A B\n"
  with_tool(() => {
    expect run_command("fit - --tolerance 0", input: input)
      == refusal("--tolerance: has to be more than 0 (see --help)")
  })
}
