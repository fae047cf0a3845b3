// The section `Sensitive to small errors`.
import server/scenarios { CommandResult, run_command }
import ../main { with_tool }

test "a shallow crossing is pointed out" with scenarios {
  thin = "distance A B 4\ndistance A C 2\ndistance B C 2.001\nC left of A B"
  warning = "Sensitive to small errors\n  C: its lines or circles meet at only 2.56°\n"
  with_tool(() => {
    outcome = run_command("run -", input: thin)
    expect outcome.exit_code == 0 and outcome.stdout.contains(warning)

    // These circles cross at 4.9 degrees, and then at 5.1.
    expect run_command("run - --set B-C=2.0037", input: thin).stdout.contains("Sensitive")
    expect not run_command("run - --set B-C=2.004", input: thin).stdout.contains("Sensitive")
  })
}

test "a point that a small error moves far is pointed out, however its lines cross" with scenarios {
  plan = "distance C F 5.388\nangle C F H 6.71\nangle F H C 1.53\nH left of C F\n"
  stdout = """
    Points, in meters, with C at the origin and F on the x axis
      point        x      y
      C        0.000  0.000
      F        5.388  0.000
      H      -23.335  3.379

    Sensitive to small errors
      H: 0.1° in F-H-C moves it by 1.649 m

    No measurement is spare, so nothing checks the drawing.

    """
  with_tool(() => {
    expect run_command("run -", input: plan) == CommandResult { exit_code: 0, stdout }
  })
}

test "a move comes after a shallow crossing, and a tie goes to the first name" with scenarios {
  plan = "distance A B 0.2\nangle B A X 89.5\nangle A B X 89.5\nX left of A B\n"
  stdout = """
    Points, in meters, with A at the origin and B on the x axis
      point      x       y
      A      0.000   0.000
      B      0.200   0.000
      X      0.100  11.459

    Sensitive to small errors
      X: its lines or circles meet at only 1.00°
      X: 0.1° in A-B-X moves it by 1.273 m

    No measurement is spare, so nothing checks the drawing.

    """
  with_tool(() => {
    expect run_command("run -", input: plan) == CommandResult { exit_code: 0, stdout }
  })
}

test "a distance is tried 0.01 m off, whatever the tolerances" with scenarios {
  plan = """
    base A B
    distance A B 0,40
    distance A C 6,00
    distance B C 5,90
    distance A D 2,00
    distance B D 2,05
    C left of A B
    D right of A B
    distance C D 7,96
    """
  stdout = """
    Points, in meters, with A at the origin and B on the x axis
      point       x       y
      A       0.000   0.000
      B       0.400   0.000
      C       1.687   5.758
      D      -0.053  -1.999

    Sensitive to small errors
      C: its lines or circles meet at only 3.73°
      C: 0.01 m in A-C moves it by 0.154 m

    Checks, allowing 0.02 m and 0.25°
      measurement   stated    drawn    off by
      C-D          7.960 m  7.950 m  -0.010 m  ok

    """
  with_tool(() => {
    expect run_command("run - --tolerance 0,02 --angle-tolerance 0,25", input: plan)
      == CommandResult { exit_code: 0, stdout }
  })
}
