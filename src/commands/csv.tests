// The option `--csv`.
import random
import server/scenarios { CommandResult, run_command, write_file }
import ../helpers { lines_under }
import ../main { refusal, with_tool }
import ../rooms { any_plan }
import ../samples { kink_plan, quarto_plan, quarto_program, room, touching_plan, twins_plan }

const hall_plan = """
  base A B
  distance A B 4
  distance A D 3
  distance B D 5.001
  D left of A B
  distance B C' 2.5
  distance D C' 4.2
  C' left of D B
  """

test "--csv prints just the points, by name" with scenarios {
  stdout = "point,x,y\nA,0.000,0.000\nB,4.000,0.000\nC',4.168,2.494\nD,-0.001,3.000\n"
  with_tool(() => {
    write_file("hall.plan", hall_plan)
    expect run_command("run hall.plan --csv") == CommandResult { exit_code: 0, stdout }
  })
}

test "--csv prints the points even if a measurement disagrees, but no checks" with scenarios {
  stdout = "point,x,y\nA,0.000,0.000\nB,4.507,0.000\nC,5.331,2.621\nD,2.630,4.210\nE,-0.170,2.820\n"
  with_tool(() => {
    write_file("quarto.steps", quarto_program)
    expect run_command("run quarto.steps --csv --set A-C=5.941")
      == CommandResult { exit_code: 1, stdout }
  })
}

test "--csv goes by the base and the tolerance, and prints decimal points" with scenarios {
  input = """
    base B C
    distance A B 3,60
    distance B C 2,45
    distance C D 3,62
    distance D A 2,43
    right-angle A B C
    distance A C 4,37
    distance B D 4,36
    C left of A B
    D left of A C
    """
  stdout = "point,x,y\nA,0.000,3.600\nB,0.000,0.000\nC,2.450,0.000\nD,2.430,3.620\n"
  with_tool(() => {
    expect run_command("run - --csv --tolerance 0,03", input: input)
      == CommandResult { exit_code: 0, stdout }
    expect run_command("run - --csv", input: input) == CommandResult { exit_code: 1, stdout }
  })
}

test "--csv gives no warning on small errors" with scenarios {
  input = "distance A B 0.2\nangle B A X 89.5\nangle A B X 89.5\nX left of A B\n"
  stdout = "point,x,y\nA,0.000,0.000\nB,0.200,0.000\nX,0.100,11.459\n"
  with_tool(() => {
    expect run_command("run - --csv", input: input) == CommandResult { exit_code: 0, stdout }
  })
}

test "with --csv, a miss and a lost base are reported on standard error" with scenarios {
  stderr = """
    The base A C isn't drawn as a line, so the start stands in for it.
    riscar: can't fix C: the circle around A and the circle around B fail to meet by 1.000 m; responsible: A-C = 8, B-C = 3, A-B = 12
    riscar: can't fix D: it needs C, which couldn't be fixed

    """
  with_tool(() => {
    program = run_command("compile room").stdout.replace("\nend", "\nbase A C\nend")
    expect run_command("run - --csv --set A-C=8 --set A-B=12", input: program) == CommandResult {
      exit_code: 1,
      stdout: "point,x,y\nA,0.000,0.000\nB,12.000,0.000\n",
      stderr,
    }
  })
}

test "with --csv, a plan with no distance gives just the first line" with scenarios {
  stderr = "riscar: the plan has no distance to start from, so these aren't fixed: A, B, C\n"
  with_tool(() => {
    expect run_command("run - --csv", input: "right-angle A B C")
      == CommandResult { exit_code: 1, stdout: "point,x,y\n", stderr }
    expect run_command("fit - --csv", input: "right-angle A B C") == CommandResult {
      exit_code: 1,
      stdout: "point,x,y\n",
      stderr: "Not fitted, as some points aren't fixed.\n{stderr}",
    }
  })
}

test "with --csv, bad input gives nothing on standard output" with scenarios {
  command = each("run", "fit")
  with_tool(() => {
    write_file("bad.plan", "distance A B 4\ndistance B C three\n")
    expect run_command("{command} bad.plan --csv")
      == refusal("line 2: `three` isn't a number such as 4.20 or 4,20")
    expect run_command("{command} x --csv") == refusal("\"x\": no such file or folder")
    expect run_command("{command} - --csv", input: "# nothing") == refusal("the plan is empty")
    expect run_command("{command} room --csv --set B-A=1")
      == refusal("--set: no measurement is named `B-A`")
  })
}

test "no point can have a name that would need quoting in CSV" with scenarios {
  name = each("C,1", "C\"")
  with_tool(() => {
    input = each(room, run_command("compile room").stdout).replace(" C", " {name}")
    outcome = run_command("run - --csv", input: input)
    expect outcome.exit_code == 2 and outcome.stdout == ""
    expect outcome.stderr.contains("`{name}` isn't a name")
  })
}

test "compile doesn't take --csv" with scenarios {
  with_tool(() => {
    write_file("hall.plan", hall_plan)
    expect run_command("compile hall.plan --csv") == refusal("unknown option --csv (see --help)")
  })
}

test "fit --csv prints the fitted points" with scenarios {
  stdout = "point,x,y\nA,0.000,0.000\nB,4.504,0.000\nC,5.181,2.662\nD,2.500,4.287\nE,-0.319,2.806\n"
  with_tool(() => {
    write_file("quarto.plan", quarto_plan)
    expect run_command("fit quarto.plan --csv") == CommandResult { exit_code: 0, stdout }
  })
}

test "fit --csv prints the points even if a measurement disagrees, but no suspects" with scenarios {
  stdout = "point,x,y\nA,0.000,0.000\nB,4.534,0.000\nC,5.259,2.676\nD,2.553,4.278\nE,-0.264,2.815\n"
  with_tool(() => {
    write_file("quarto.steps", quarto_program)
    expect run_command("fit --csv quarto.steps --set A-C=5.941")
      == CommandResult { exit_code: 1, stdout }
  })
}

test "with no fit, --csv gives the run's points, and says why on standard error" with scenarios {
  with_tool(() => {
    write_file("kink.plan", kink_plan)
    expect run_command("fit kink.plan --csv") == CommandResult {
      exit_code: 1,
      stdout: "point,x,y\nA,0.000,0.000\nB,3.000,0.000\nC,5.000,0.007\nD,2.940,2.712\n",
      stderr: "Not fitted, as the best fit goes against C left of A B.\n",
    }

    expect run_command("fit - --csv", input: touching_plan) == CommandResult {
      exit_code: 0,
      stdout: "point,x,y\nA,0.000,0.000\nB,4.000,0.000\nM,1.300,0.000\n",
      stderr: "Not fitted, as the lines or circles of M only touch.\n",
    }
  })
}

test "fit --csv is from the start if the run is, even if it draws the base" with scenarios {
  with_tool(() => {
    expect run_command("fit - --csv", input: twins_plan) == CommandResult {
      exit_code: 0,
      stdout: "point,x,y\nA,0.000,0.000\nB,4.000,0.000\nC,4.000,3.000\nD,3.996,3.005\n",
      stderr: "The base C D isn't drawn as a line, so the start stands in for it.\n",
    }
  })
}

test "with --csv, no fit comes first, then a lost base, then the points left out" with scenarios {
  input = """
    base A Z
    distance A B 4
    distance B C 3
    right-angle A B C
    C right of A B
    distance C Z 1
    """
  stdout = """
    point,x,y
    A,0.000,0.000
    B,4.000,0.000
    C,4.000,-3.000

    """
  stderr = """
    Not fitted, as some points aren't fixed.
    The base A Z isn't drawn as a line, so the start stands in for it.
    riscar: can't fix Z: it lies on the circle around C, but needs a second line or circle

    """
  with_tool(() => {
    expect run_command("fit - --csv", input: input)
      == CommandResult { exit_code: 1, stdout, stderr }
  })
}

test "--csv gives the table and the exit code that the command gives without it" (seed: u64)
    with scenarios {
  var rng = random.new(seed)
  plan = any_plan(edit rng)
  var options = ""
  if rng.chance(0.3) { options.add(" --set wall={rng.between(1, 9)},5") }
  if rng.chance(0.5) { options.add(" --tolerance 0.00{rng.between(1, 9)}") }
  if rng.chance(0.5) { options.add(" --angle-tolerance 0,0{rng.between(1, 9)}") }
  is_saved = rng.chance(0.5)
  with_tool(() => {
    input = if is_saved { run_command("compile -", input: plan).stdout } else { plan }
    for command in ["run", "fit"] {
      full = run_command("{command} -{options}", input: input)
      rows = lines_under("Points", full.stdout).map(row => "{row.words().list().join(",")}\n")
      expect rows.size >= 3

      caveats = full.stdout.lines()
        .filter(line => line.starts_with("Not fitted") or line.starts_with("The base"))
        .map(line => "{line}\n")
      unfixed = lines_under("Not fixed", full.stdout).map(line => "riscar: can't fix {line}\n")
      expect run_command("{command} -{options} --csv", input: input) == CommandResult {
        exit_code: full.exit_code,
        stdout: rows.join(""),
        stderr: full.stderr + caveats.join("") + unfixed.join(""),
      }
    }
  })
}
