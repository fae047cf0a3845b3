// The report of `fit`: its points, its measurements and its exit code.
import server/scenarios { CommandResult, run_command }
import ../main { with_tool }
import ../samples { quarto_plan, room, twins_plan }

test "a fit passes a room whose every measurement is a few millimeters off" with scenarios {
  stdout = """
    Points, in meters, with A at the origin and B on the x axis
      point       x      y
      A       0.000  0.000
      B       4.504  0.000
      C       5.181  2.662
      D       2.500  4.287
      E      -0.319  2.806

    Measurements, allowing 0.01 m and 0.5°
      measurement   stated    drawn    off by
      A-B          4.507 m  4.504 m  -0.003 m  ok
      A-C          5.821 m  5.825 m   0.004 m  ok
      A-D          4.964 m  4.963 m  -0.001 m  ok
      B-C          2.748 m  2.747 m  -0.001 m  ok
      B-D          4.733 m  4.733 m   0.000 m  ok
      B-E          5.577 m  5.580 m   0.003 m  ok
      C-D          3.134 m  3.135 m   0.001 m  ok
      C-E          5.505 m  5.501 m  -0.004 m  ok
      D-E          3.183 m  3.184 m   0.001 m  ok
      E-A          2.825 m  2.824 m  -0.001 m  ok

    """
  with_tool(() => {
    expect run_command("fit -", input: quarto_plan) == CommandResult { exit_code: 0, stdout }
  })
}

test "a fit shares out a repeated distance, and says what nothing checks" with scenarios {
  input = """
    base A B
    distance A B 0.800
    distance A C 9.200
    distance B C 8.740
    distance C B 8.752
    C left of A B
    """
  stdout = """
    Points, in meters, with A at the origin and B on the x axis
      point      x      y
      A      0.000  0.000
      B      0.800  0.000
      C      5.492  7.381

    Sensitive to small errors
      C: 0.01 m in A-C moves it by 0.137 m

    Measurements, allowing 0.01 m and 0.5°
      measurement   stated    drawn    off by
      A-B          0.800 m  0.800 m   0.000 m  ok
      A-C          9.200 m  9.200 m   0.000 m  ok
      B-C          8.740 m  8.746 m   0.006 m  ok
      C-B          8.752 m  8.746 m  -0.006 m  ok

    Unchecked
      A-B: a slip of 0.100 m wouldn't show
      A-C: a slip of 0.100 m wouldn't show

    """
  with_tool(() => {
    expect run_command("fit -", input: input) == CommandResult { exit_code: 0, stdout }
  })
}

test "a fit weighs every kind of measurement by the tolerances that were asked" with scenarios {
  input = """
    # A living room with one slanted wall, and a door from P to Q.
    base A B
    distance A B 5,20
    distance B C 3,10
    distance C D 2,60
    distance D E 3,27
    distance E A 4,85
    right-angle E A B
    parallel A E B C
    diagonal: distance A D 5,87
    distance B E 7,14
    distance A C 6,05
    aligned A P Q B
    distance A P 0,60
    distance P Q 0,80
    E left of A B
    C left of A B
    D left of A C
    """
  stdout = """
    Points, in meters, with A at the origin and B on the x axis
      point       x      y
      A       0.000  0.000
      B       5.203  0.000
      C       5.195  3.104
      D       3.272  4.866
      E      -0.007  4.860
      P       0.600  0.000
      Q       1.400  0.000

    Measurements, allowing 0.02 m and 0.25°
      measurement         stated    drawn    off by
      A-B                5.200 m  5.203 m   0.003 m  ok
      A-C                6.050 m  6.052 m   0.002 m  ok
      A-P                0.600 m  0.600 m   0.000 m  ok
      B-C                3.100 m  3.104 m   0.004 m  ok
      B-E                7.140 m  7.125 m  -0.015 m  ok
      C-D                2.600 m  2.608 m   0.008 m  ok
      D-E                3.270 m  3.279 m   0.009 m  ok
      E-A                4.850 m  4.860 m   0.010 m  ok
      P-Q                0.800 m  0.800 m   0.000 m  ok
      aligned-A-P-Q-B    0.000 m  0.000 m   0.000 m  ok
      diagonal           5.870 m  5.864 m  -0.006 m  ok
      parallel-A-E-B-C     0.00°    0.06°     0.06°  ok
      right-angle-E-A-B   90.00°   90.08°     0.08°  ok

    Unchecked
      A-P: a slip of 0.200 m wouldn't show
      P-Q: a slip of 0.200 m wouldn't show

    """
  with_tool(() => {
    expect run_command("fit - --tolerance 0,02 --angle-tolerance 0,25", input: input)
      == CommandResult { exit_code: 0, stdout }
  })
}

test "a fit passes a measurement that's off by exactly the tolerance" with scenarios {
  plan = "distance A B 4\ndistance B C 3\nangle A B C 100\nangle C B A 101\nC left of A B"
  with_tool(() => {
    expect run_command("fit -", input: "{plan}\ndistance B A 4.02").exit_code == 0
    expect run_command("fit -", input: "{plan}\ndistance B A 4.02001").exit_code == 1
    expect run_command("fit - --set C-B-A=101.0001", input: plan).exit_code == 1
  })
}

test "a fit is printed from the start if the run is, even if it draws the base" with scenarios {
  points = """
    The base C D isn't drawn as a line, so the start stands in for it.
    Points, in meters, with A at the origin and B on the x axis
      point      x      y
      A      0.000  0.000
      B      4.000  0.000
      C      4.000  3.000
    """
  with_tool(() => {
    expect run_command("run -", input: twins_plan).stdout
      .starts_with("{points}\n  D      4.000  3.000")
    expect run_command("fit -", input: twins_plan).stdout
      .starts_with("{points}\n  D      3.996  3.005")
  })
}

test "a fit gives real numbers, however extreme a tolerance or a value is" with scenarios {
  options = each(
    "--tolerance 1e-320",
    "--tolerance 1e308",
    "--angle-tolerance 1e-320",
    "--angle-tolerance 1e308",
    "--set B-D=1{"0".repeat(149)}",
    "--set B-D=0.{"0".repeat(148)}1",
  )
  with_tool(() => {
    outcome = run_command("fit - {options}", input: "{room}\nangle D A B 90.1")
    expect outcome.stderr == "" and outcome.stdout.contains("Points")
    expect not outcome.stdout.contains("NaN") and not outcome.stdout.contains("inf ")
    expect outcome.exit_code == if outcome.stdout.contains("DISAGREES") { 1 } else { 0 }
  })
}
