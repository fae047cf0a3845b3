// The report of `run`: its points, its checks and its exit code.
import server/scenarios { CommandResult, run_command }
import ../main { with_tool }

test "a run gives coordinates, and shows how far a spare measurement disagrees" with scenarios {
  stdout = """
    Points, in meters, with A at the origin and B on the x axis
      point      x      y
      A      0.000  0.000
      B      4.000  0.000
      C      4.000  3.000
      D      0.000  3.000

    Checks, allowing 0.01 m and 0.5°
      measurement   stated    drawn    off by
      B-D          5.020 m  5.000 m  -0.020 m  DISAGREES

    """
  with_tool(() => {
    expect run_command("run room") == CommandResult { exit_code: 1, stdout }
    expect run_command("run room --tolerance 0.02").exit_code == 0
    expect run_command("run room --tolerance 0.019").exit_code == 1
    expect run_command("run room --angle-tolerance 100").exit_code == 1
    expect run_command("run room --set B-D=5.01").exit_code == 0
    expect run_command("run room --set B-D=4.9899").exit_code == 1
  })
}

test "an angle is held to the tolerance in degrees, which is 0.5 unless it's set" with scenarios {
  plan = "distance A B 4\ndistance B C 3\ndistance A C 5\nC left of A B"
  with_tool(() => {
    program = run_command("compile -", input: plan).stdout
      .replace("\nstart", "input corner = angle A B C 90\nstart")
      .replace("\nend", "\ncheck corner\nend")
    for (options, exit_code) in [
      ("--set corner=90.5", 0),
      ("--set corner=89.5", 0),
      ("--set corner=90.501", 1),
      ("--set corner=89.499", 1),
      ("--set corner=90.5 --tolerance 0", 0),
      ("--set corner=90.501 --tolerance 100", 1),
      ("--set corner=92 --angle-tolerance 2", 0),
      ("--set corner=92.001 --angle-tolerance 2", 1),
      ("--set corner=90 --angle-tolerance 0", 0),
      ("--set corner=90.001 --angle-tolerance 0", 1),
    ] {
      outcome = run_command("run - {options}", input: program)
      expect outcome.exit_code == exit_code
      expect outcome.stdout.ends_with(if exit_code == 0 { "  ok\n" } else { "  DISAGREES\n" })
    }
  })
}

test "a base sets the origin and the x axis, even if it wasn't measured" with scenarios {
  points = """
    Points, in meters, with C at the origin and A on the x axis
      point      x      y
      A      5.000  0.000
      B      1.800  2.400
      C      0.000  0.000
    """
  triangle = "distance A B 4\ndistance B C 3\nright-angle A B C\nC left of A B\n"
  with_tool(() => {
    expect run_command("run -", input: "{triangle}base C A").stdout.starts_with(points)

    lost = run_command("run -", input: "{triangle}base A Z")
    expect lost.exit_code == 1 and lost.stdout.starts_with("The base A Z isn't drawn as a line")
  })
}

test "a step that was edited to break its own measurement is shown up" with scenarios {
  corner = "distance A B 4\ndistance B C 3\nangle A B C 100\nC left of A B"
  shown = """
    Used, but not exact in the drawing
      measurement   stated   drawn   off by
      A-B-C        100.00°  80.00°  -20.00°  DISAGREES
    """
  with_tool(() => {
    edited = run_command("compile -", input: corner).stdout.replace("then right", "then left")
    outcome = run_command("run -", input: edited)
    expect outcome.exit_code == 1 and outcome.stdout.contains(shown)

    // It's shown even if it's within the tolerance.
    slight = run_command("run - --set A-B-C=90.1", input: edited)
    expect slight.exit_code == 0 and slight.stdout.ends_with("89.90°  -0.20°  ok\n")
  })
}

test "a wall whose ends fall in one place disagrees, whatever the tolerance" with scenarios {
  twins = "distance A B 4\ndistance A C 5\ndistance B C 3\nC left of A B\n"
    + "distance A D 5\ndistance B D 3\nD left of A B\nparallel A B C D\nperpendicular A B C D"
  with_tool(() => {
    outcome = run_command("run - --angle-tolerance 180", input: twins)
    expect outcome.exit_code == 1
    expect outcome.stdout.ends_with("DISAGREES, as two of its points are in one place\n")
  })
}

test "an alignment's order is checked, even in a program that has no sides" with scenarios {
  program = """
    riscar program 1
    input A-B = distance A B 4
    input A-P = distance A P 6
    input B-P = distance B P 2
    input door = aligned A P B
    start A B by A-B
    fix P
      on circle around A radius A-P
      on circle around B radius B-P
    check door
    end
    """
  with_tool(() => {
    beyond = run_command("run -", input: program)
    expect beyond.exit_code == 1 and beyond.stdout.ends_with("2.000 m  2.000 m  DISAGREES\n")

    between = run_command("run - --set A-P=2", input: program)
    expect between.exit_code == 0 and between.stdout.ends_with("0.000 m  0.000 m  ok\n")
  })
}
