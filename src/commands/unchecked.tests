// The section `Unchecked`, which ends a fit's report if all agrees.
import random { Rng }
import server/scenarios { CommandResult, run_command }
import ../helpers { lines_under }
import ../main { with_tool }
import ../rooms { Room, any_plan, as_measured }

// Returns a rectangle with a corner that's fixed by two angles, where a slip can send it far.
fn sighted_rectangle(edit rng: Rng) -> List<Text> {
  (width, depth) = (rng.between(2, 6), rng.between(2, 6))
  shape = Room { corners: [(0, 0), (width, 0), (width, depth), (0, depth)] }
  [
    shape.distance(0, 1),
    shape.distance(1, 2),
    "angle 0 1 2 {89.8 + rng.float() * 0.4}",
    shape.corner(0, 3, 2),
    shape.corner(1, 3, 2),
    shape.side(2, 0, 1),
    shape.side(2, 3, 1),
  ]
}

test "a slip is ten times the tolerance for its unit, for an angle too" with scenarios {
  input = """
    base A B
    distance A B 4
    distance B C 3
    angle A B C 110
    C left of A B
    right-angle B A D
    distance A D 2
    D left of A B
    """
  stdout = """
    Points, in meters, with A at the origin and B on the x axis
      point      x      y
      A      0.000  0.000
      B      4.000  0.000
      C      5.026  2.819
      D      0.000  2.000

    Measurements, allowing 0.005 m and 0.2°
      measurement         stated    drawn   off by
      A-B                4.000 m  4.000 m  0.000 m  ok
      A-B-C              110.00°  110.00°    0.00°  ok
      A-D                2.000 m  2.000 m  0.000 m  ok
      B-C                3.000 m  3.000 m  0.000 m  ok
      right-angle-B-A-D   90.00°   90.00°    0.00°  ok

    Unchecked
      A-B: a slip of 0.050 m wouldn't show
      A-B-C: a slip of 2.00° wouldn't show
      A-D: a slip of 0.050 m wouldn't show
      B-C: a slip of 0.050 m wouldn't show
      right-angle-B-A-D: a slip of 2.00° wouldn't show

    """
  with_tool(() => {
    expect run_command("fit - --tolerance 0.005 --angle-tolerance 0,2", input: input)
      == CommandResult { exit_code: 0, stdout }
  })
}

test "a right angle that nothing checks is listed as unchecked" with scenarios {
  input = """
    distance A B 5
    distance B C 4
    distance C D 5
    distance D A 4
    parallel A B D C
    parallel A D B C
    right-angle D A B
    C left of A B
    D left of A B
    """
  stdout = """
    Points, in meters, with A at the origin and B on the x axis
      point      x      y
      A      0.000  0.000
      B      5.000  0.000
      C      5.000  4.000
      D      0.000  4.000

    Measurements, allowing 0.01 m and 0.5°
      measurement         stated    drawn   off by
      A-B                5.000 m  5.000 m  0.000 m  ok
      B-C                4.000 m  4.000 m  0.000 m  ok
      C-D                5.000 m  5.000 m  0.000 m  ok
      D-A                4.000 m  4.000 m  0.000 m  ok
      parallel-A-B-D-C     0.00°    0.00°    0.00°  ok
      parallel-A-D-B-C     0.00°    0.00°    0.00°  ok
      right-angle-D-A-B   90.00°   90.00°    0.00°  ok

    Unchecked
      right-angle-D-A-B: a slip of 5.00° wouldn't show

    """
  with_tool(() => {
    expect run_command("fit -", input: input) == CommandResult { exit_code: 0, stdout }
  })
}

test "a right angle isn't listed as unchecked if its slip would be 90 degrees" with scenarios {
  input = """
    base A B
    distance A B 5
    distance B C 4
    right-angle A B C
    C left of A B
    """
  stdout = """
    Points, in meters, with A at the origin and B on the x axis
      point      x      y
      A      0.000  0.000
      B      5.000  0.000
      C      5.000  4.000

    Measurements, allowing 0.01 m and 9°
      measurement         stated    drawn   off by
      A-B                5.000 m  5.000 m  0.000 m  ok
      B-C                4.000 m  4.000 m  0.000 m  ok
      right-angle-A-B-C   90.00°   90.00°    0.00°  ok

    Unchecked
      A-B: a slip of 0.100 m wouldn't show
      B-C: a slip of 0.100 m wouldn't show

    """
  with_tool(() => {
    expect run_command("fit - --angle-tolerance 9", input: input)
      == CommandResult { exit_code: 0, stdout }
  })
}

test "a slip that a fit would pass is unchecked, even if no refit leads there" with scenarios {
  input = """
    distance A B 2.58
    angle A B C 8.5
    angle B C A 6.65
    C right of B A
    distance C D 2.51
    angle B C D 11.33
    D left of C B
    distance A E 1.68
    distance D E 0.64
    E right of A D
    """
  stdout = """
    Points, in meters, with A at the origin and B on the x axis
      point       x      y
      A       0.000  0.000
      B       2.580  0.000
      C      -3.179  0.861
      D      -0.672  0.985
      E      -0.505  1.602

    Measurements, allowing 0.01 m and 0.5°
      measurement   stated    drawn   off by
      A-B          2.580 m  2.580 m  0.000 m  ok
      A-B-C          8.50°    8.50°    0.00°  ok
      A-E          1.680 m  1.680 m  0.000 m  ok
      B-C-A          6.65°    6.65°    0.00°  ok
      B-C-D         11.33°   11.33°    0.00°  ok
      C-D          2.510 m  2.510 m  0.000 m  ok
      D-E          0.640 m  0.640 m  0.000 m  ok

    Unchecked
      A-B: a slip of 0.100 m wouldn't show
      A-B-C: a slip of 5.00° wouldn't show
      A-E: a slip of 0.100 m wouldn't show
      B-C-A: a slip of 5.00° wouldn't show
      B-C-D: a slip of 5.00° wouldn't show
      C-D: a slip of 0.100 m wouldn't show
      D-E: a slip of 0.100 m wouldn't show

    """
  with_tool(() => {
    expect run_command("fit - --set A-B-C=3.5", input: input).exit_code == 0
    expect run_command("fit -", input: input) == CommandResult { exit_code: 0, stdout }
  })
}

test "every slip that would exit with 0 on the saved program is under Unchecked" (seed: u64)
    with scenarios {
  var rng = random.new(seed)
  plan = if rng.chance(0.5) {
    as_measured(sighted_rectangle(edit rng), edit rng).join("\n")
  } else {
    any_plan(edit rng)
  }

  (meters, degrees) = if rng.chance(0.5) { (0.01, 0.5) } else { (0.02, 0.25) }
  command = "fit - --tolerance {meters} --angle-tolerance {degrees}"
  with_tool(() => {
    saved = run_command("compile -", input: plan).stdout
    outcome = run_command(command, input: plan)
    if outcome.exit_code != 0 or outcome.stdout.starts_with("Not fitted") { return }

    listed = lines_under("Unchecked", outcome.stdout).map(line => "{line.cut(':').0}")
    for line in saved.lines() {
      ["input", name, "=", kind, ..] = line.words().list() else continue
      if kind is not "distance" | "angle" or listed.has(name) { continue }

      value = line.cut_last(' ').1?.to_float() else panic("it ends with its value")
      slip = 10 * if kind == "angle" { degrees } else { meters }
      for typed in [value + slip, value - slip] {
        expect run_command("{command} --csv --set {name}={typed}", input: saved).exit_code != 0
      }
    }
  })
}
