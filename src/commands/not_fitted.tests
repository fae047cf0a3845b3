// What `fit` prints if there's no fit.
import server/scenarios { CommandResult, run_command }
import ../main { with_tool }
import ../samples { kink_plan, touching_plan }

test "a fit that goes against a side gives way to the run" with scenarios {
  stdout = """
    Not fitted, as the best fit goes against C left of A B.
    Points, in meters, with A at the origin and B on the x axis
      point      x      y
      A      0.000  0.000
      B      3.000  0.000
      C      5.000  0.007
      D      2.940  2.712

    Checks, allowing 0.01 m and 0.5°
      measurement   stated    drawn   off by
      B-D          2.650 m  2.713 m  0.063 m  DISAGREES

    """
  with_tool(() => {
    expect run_command("fit -", input: kink_plan) == CommandResult { exit_code: 1, stdout }
  })
}

test "a plan whose points aren't all fixed isn't fitted" with scenarios {
  input = """
    distance A B 4
    distance A C 1
    distance B C 2
    C left of A B
    """
  stdout = """
    Not fitted, as some points aren't fixed.
    Points, in meters, with A at the origin and B on the x axis
      point      x      y
      A      0.000  0.000
      B      4.000  0.000

    Not fixed
      C: the circle around A and the circle around B fail to meet by 1.000 m; responsible: A-C = 1, B-C = 2, A-B = 4

    Checks, allowing 0.01 m and 0.5°
      measurement  stated  drawn  off by
      A-C               -      -       -  not checked, as C isn't fixed
      B-C               -      -       -  not checked, as C isn't fixed

    """
  with_tool(() => {
    expect run_command("fit -", input: input) == CommandResult { exit_code: 1, stdout }
  })
}

test "if curves only touch, fit gives the run's report, with its warning" with scenarios {
  stdout = """
    Not fitted, as the lines or circles of M only touch.
    Points, in meters, with A at the origin and B on the x axis
      point      x      y
      A      0.000  0.000
      B      4.000  0.000
      M      1.300  0.000

    Sensitive to small errors
      M: its lines or circles meet at only 0.00°

    No measurement is spare, so nothing checks the drawing.

    """
  with_tool(() => {
    expect run_command("fit -", input: touching_plan) == CommandResult { exit_code: 0, stdout }
  })
}

test "a plan with no distance isn't fitted, and its points are named" with scenarios {
  with_tool(() => {
    expect run_command("fit -", input: "right-angle A B C\nC left of A B\n") == CommandResult {
      exit_code: 1,
      stdout: "Not fitted, as some points aren't fixed.\n",
      stderr: "riscar: the plan has no distance to start from, so these aren't fixed: A, B, C\n",
    }
  })
}

test "a plan that isn't fitted gets the run's report, messages and exit code" with scenarios {
  unfixed = "Not fitted, as some points aren't fixed.\n"
  touching = "Not fitted, as the lines or circles of M only touch.\n"
  with_tool(() => {
    lacking = run_command("compile -", input: "distance A B 4\ndistance B C 3").stdout
    for (input, line, exit_code) in [
      (lacking, unfixed, 1),
      ("right-angle A B C", unfixed, 1),
      (touching_plan, touching, 0),
      ("{touching_plan}\ndistance B A 4.02", touching, 1),
    ] {
      ran = run_command("run -", input: input)
      expect run_command("fit -", input: input)
        == CommandResult { exit_code, stdout: line + ran.stdout, stderr: ran.stderr }
    }
  })
}
