// Points that aren't fixed, and the reasons that are given.
import server/scenarios { CommandResult, run_command, write_file }
import ../main { with_tool }

test "a point that isn't fixed is named, and so is the measurement that's left" with scenarios {
  stdout = """
    Points, in meters, with A at the origin and B on the x axis
      point      x      y
      A      0.000  0.000
      B      4.000  0.000

    Not fixed
      C: it lies on the circle around B, but needs a second line or circle

    Checks, allowing 0.01 m and 0.5°
      measurement  stated  drawn  off by
      B-C               -      -       -  not checked, as C isn't fixed

    """
  with_tool(() => {
    expect run_command("run -", input: "distance A B 4\ndistance B C 3")
      == CommandResult { exit_code: 1, stdout }
    expect run_command("run -", input: "right-angle A B C") == CommandResult {
      exit_code: 1,
      stderr: "riscar: the plan has no distance to start from, so these aren't fixed: A, B, C\n",
    }
  })
}

test "a miss of a millimeter is reported, whatever the tolerance" with scenarios {
  with_tool(() => {
    for (lines, reason) in [
      (
        "distance A C 1.999\ndistance B C 2",
        "the circle around A and the circle around B fail to meet by 0.001 m; "
          + "responsible: A-C = 1.999, B-C = 2, A-B = 4",
      ),
      (
        "distance A C 3.999\nright-angle A B C",
        "the circle around A and the line through B fail to meet by 0.001 m; "
          + "responsible: A-C = 3.999, right-angle-A-B-C, A-B = 4",
      ),
      (
        "distance A C 4.0001\nright-angle A C B",
        "the circle around A and the circle through A and B fail to meet by less than 0.001 m, "
          + "as one is inside the other; responsible: A-C = 4.0001, right-angle-A-C-B, A-B = 4",
      ),
    ] {
      outcome = run_command("run - --tolerance 1", input: "distance A B 4\n{lines}")
      expect outcome.exit_code == 1 and outcome.stdout.contains("Not fixed\n  C: {reason}\n")
    }
  })
}

test "values that pull circles apart are reported, and so are the points that wait" with scenarios {
  unfixed = """
    Not fixed
      C: the circle around A and the circle around B fail to meet by 2.000 m, as one is inside the other; responsible: A-C = 9, B-C = 3, A-B = 4
      D: it needs C, which couldn't be fixed
    """
  with_tool(() => {
    write_file("program", run_command("compile room").stdout)
    outcome = run_command("run program --set A-C=9")
    expect outcome.exit_code == 1 and outcome.stdout.contains(unfixed)
  })
}

test "a saved program blames the side that opens an angle, as its plan does" with scenarios {
  with_tool(() => {
    write_file("plan", "distance A B 4\nangle A B C 30\ndistance A C 5\nC left of A B")
    write_file("program", run_command("compile plan").stdout)
    blamed = "responsible: A-C = 1, A-B-C = 30, A-B = 4, `C left of A B`\n"
    expect run_command("run {each("plan", "program")} --set A-C=1").stdout.contains(blamed)
  })
}

test "values that are too extreme to work with are reported" with scenarios {
  plan = """
    distance A B 19.4164878389476
    distance A D 26627053911388696{"0".repeat(133)}
    distance B D 0.000000011045361017187261
    distance C D 27.16615541441225
    angle B A C 50.03263398442266
    angle C B A 359.99999999999
    angle C D A 40.627068723118875
    angle D A C 288.7627659804547
    A right of C D
    C right of B A
    """
  with_tool(() => {
    outcome = run_command("run -", input: plan)
    expect outcome.exit_code == 1 and outcome.stdout.contains("Not fixed")
  })
}

test "a door isn't placed by lines that only small errors keep from being parallel" with scenarios {
  plan = """
    base A B
    distance A B 4
    distance A D 3
    distance B C 3
    distance B D 5.001
    distance A C 4.998
    C left of A B
    D left of A B
    right-angle D A X
    right-angle X B C
    """
  reason = "X: the line through A and the line through B are within 0.5° of parallel; "
    + "responsible: right-angle-D-A-X, right-angle-X-B-C, A-D = 3, B-D = 5.001, A-C = 4.998, "
    + "B-C = 3, A-B = 4, `D left of A B`, `C left of A B`"
  stdout = """
    Points, in meters, with A at the origin and B on the x axis
      point       x      y
      A       0.000  0.000
      B       4.000  0.000
      C       3.998  3.000
      D      -0.001  3.000

    Not fixed
      {reason}

    Checks, allowing 0.01 m and 0.5°
      measurement        stated  drawn  off by
      right-angle-D-A-X       -      -       -  not checked, as X isn't fixed
      right-angle-X-B-C       -      -       -  not checked, as X isn't fixed

    """
  with_tool(() => {
    expect run_command("run -", input: plan) == CommandResult { exit_code: 1, stdout }
    expect run_command("run - --angle-tolerance 0", input: plan).stdout.contains(reason)

    compiled = run_command("compile -", input: plan)
    expect compiled.exit_code == 1 and compiled.stderr == "riscar: can't fix {reason}\n"
  })
}

test "new values that make a program's lines nearly parallel leave their point out" with scenarios {
  program = """
    riscar program 1

    input A-B = distance A B 0.2
    input A-B-X = angle A B X 89.5
    input B-A-X = angle B A X 89.5

    start A B by A-B
    fix X
      on line through B along A B then right by A-B-X
      on line through A along A B then left by B-A-X
      where X left of A B

    end
    """
  stdout = """
    Points, in meters, with A at the origin and B on the x axis
      point      x      y
      A      0.000  0.000
      B      0.200  0.000

    Not fixed
      X: the line through B and the line through A are within 0.5° of parallel; responsible: A-B-X = 89.8, B-A-X = 89.8, A-B = 0.2, `X left of A B`

    No measurement is spare, so nothing checks the drawing.

    """
  with_tool(() => {
    expect run_command("run - --set B-A-X=89.8 --set A-B-X=89.8", input: program)
      == CommandResult { exit_code: 1, stdout }
  })
}
