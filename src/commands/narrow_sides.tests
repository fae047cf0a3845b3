// Sides that millimeters could break.
import server/scenarios { CommandResult, run_command }
import ../main { with_tool }

// C is really at (6.000, 0.003), and C-D is 4 mm too long.
const wall_plan = """
  distance A B 3
  distance A E 4
  distance E D 6
  distance C E 7.209
  distance C D 4.001
  right-angle E A B
  right-angle A E D
  E left of A B
  D right of A E
  C left of A B
  """

test "a side that millimeters could break doesn't send a point meters away" with scenarios {
  stdout = """
    Points, in meters, with A at the origin and B on the x axis
      point      x      y
      A      0.000  0.000
      B      3.000  0.000
      D      6.000  4.000
      E      0.000  4.000

    Not fixed
      C: the circle around D and the circle around E cross in two places, 8.002 m apart; state `C left of D E` or `C right of D E`

    Checks, allowing 0.01 m and 0.5°
      measurement  stated  drawn  off by
      C-D               -      -       -  not checked, as C isn't fixed
      C-E               -      -       -  not checked, as C isn't fixed

    """
  with_tool(() => {
    expect run_command("run -", input: wall_plan) == CommandResult { exit_code: 1, stdout }
  })
}

test "the compiler goes another way around a nearly straight corner" with scenarios {
  input = """
    base A B
    distance A B 4.202
    distance A C 6.455
    distance A D 7.326
    distance A E 6.002
    distance B C 4.902
    distance B D 6.001
    distance B E 7.322
    distance C D 1.099
    distance C E 4.344
    distance D E 4.198
    B left of E A
    C left of A B
    D left of B C
    E left of C D
    A left of D E
    """
  stdout = """
    point,x,y
    A,0.000,0.000
    B,4.202,0.000
    C,4.207,4.902
    D,4.202,6.001
    E,0.004,6.002

    """
  with_tool(() => {
    expect run_command("run - --csv", input: input) == CommandResult { exit_code: 0, stdout }
  })
}

test "a saved program leaves a point out if only a narrow side would choose" with scenarios {
  input = """
    riscar program 1

    input A-B = distance A B 3
    input A-E = distance A E 4
    input C-D = distance C D 4.001
    input C-E = distance C E 7.209
    input E-D = distance E D 6
    input right-angle-A-E-D = right-angle A E D
    input right-angle-E-A-B = right-angle E A B

    start A B by A-B
    fix E
      on circle around A radius A-E
      on line through A along A B then square by right-angle-E-A-B
      where E left of A B
    fix D
      on circle around E radius E-D
      on line through E along A E then square by right-angle-A-E-D
      where D right of A E
    fix C
      on circle around D radius C-D
      on circle around E radius C-E
      where C left of A B

    end
    """
  stdout = """
    point,x,y
    A,0.000,0.000
    B,3.000,0.000
    D,6.000,4.000
    E,0.000,4.000

    """
  stderr = "riscar: can't fix C: the circle around D and the circle around E cross in two places, "
    + "8.080 m apart; state `C left of D E` or `C right of D E`\n"
  with_tool(() => {
    expect run_command("run - --csv --set C-D=4.04 --set C-E=7.233", input: input)
      == CommandResult { exit_code: 1, stdout, stderr }
  })
}

test "a side chooses if it's just short of narrow, or is about a point's centers" with scenarios {
  input = """
    distance A B 3
    distance A E 4
    distance E D 6
    distance C E 7.245
    distance C D 4.06
    right-angle E A B
    right-angle A E D
    E left of A B
    D right of A E
    C left of A B
    distance E M 3.0001
    distance D M 3
    M left of E D
    """
  stdout = """
    point,x,y
    A,0.000,0.000
    B,3.000,0.000
    C,6.001,8.060
    D,6.000,4.000
    E,0.000,4.000
    M,3.000,4.017

    """
  with_tool(() => {
    expect run_command("run - --csv", input: input) == CommandResult { exit_code: 0, stdout }
  })
}
