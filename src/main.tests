// Runs the real main on a simulated machine. The tests here are about options and bad input, and
// those in commands/ are about each part of what's printed.
import server/scenarios { CommandResult, run_command }
import ./samples { room }

// The machine has one file, named room.
pub fn with_tool(scene: fn()) {
  scenarios.run(main, autostart: false, files: [("room", room)], scene)
}

pub fn refusal(message: Str) -> CommandResult {
  CommandResult { exit_code: 2, stderr: "riscar: {message}\n" }
}

test "input that can't be used is refused" with scenarios {
  with_tool(() => {
    expect run_command("run x") == refusal("\"x\": no such file or folder")
    expect run_command("run -", input: "# nothing") == refusal("the plan is empty")
    expect run_command("run -", input: "\ndistance A A 1") == refusal("line 2: A is named twice")
    expect run_command("run room --set A-B=0") == refusal("--set: a distance has to be more than 0")
    expect run_command("run room --set B-A=1") == refusal("--set: no measurement is named `B-A`")
    expect run_command("run - --set r=89", input: "r: right-angle A B C")
      == refusal("--set: `right-angle A B C` has no value to change")
    expect run_command("run room --tolerance -1").exit_code == 2
  })
}

test "both tolerances take a decimal comma" with scenarios {
  with_tool(() => {
    outcome = run_command("run room --tolerance 0,02 --angle-tolerance 0,25")
    expect outcome.exit_code == 0 and outcome.stdout.contains("Checks, allowing 0.02 m and 0.25°\n")
  })
}

test "a number means the same with a comma as with a point, wherever it's typed" (
  whole: u8,
  fraction: u8,
) with scenarios {
  with_tool(() => {
    for option in ["--tolerance ", "--angle-tolerance ", "--set B-D=1"] {
      with_point = run_command("run room {option}{whole}.{fraction}")
      expect with_point.exit_code != 2
      expect run_command("run room {option}{whole},{fraction}") == with_point
    }
  })
}

test "a tolerance may have a sign or an exponent, but has to be 0 or more" with scenarios {
  with_tool(() => {
    for (typed, shown) in [("2e-2", "0.02"), ("+.5", "0.5"), ("5.", "5"), ("-0", "0")] {
      outcome = run_command("run room --tolerance {typed} --angle-tolerance {typed}")
      expect outcome.stdout.contains("Checks, allowing {shown} m and {shown}°\n")
    }

    for option in ["--tolerance", "--angle-tolerance"] {
      expect run_command("run room {option} -0.5")
        == refusal("{option}: has to be 0 or more (see --help)")
      for typed in ["inf", "nan", "1e999", "1,000.5", "1,2,3", ","] {
        expect run_command("run room {option} {typed}")
          == refusal("{option} has to be a number, such as 0.5 or 1e-8 (see --help)")
      }
    }
  })
}

test "a fit takes a run's options, but no tolerance of 0" with scenarios {
  with_tool(() => {
    expect run_command("fit room").exit_code == 0
    expect run_command("fit room --tolerance 0,002").exit_code == 1
    expect run_command("fit room --set B-D=5,2").exit_code == 1
    expect run_command("fit room --set B-A=1") == refusal("--set: no measurement is named `B-A`")
    expect run_command("fit -", input: "# nothing") == refusal("the plan is empty")
    for option in ["--tolerance", "--angle-tolerance"] {
      for typed in ["0", "0,0", "-0", "-1"] {
        expect run_command("fit room {option} {typed}")
          == refusal("{option}: has to be more than 0 (see --help)")
      }
    }
  })
}

test "a fit refuses a tolerance of 0, even for a plan that it would meet exactly" with scenarios {
  input = "base A B\ndistance A B 5\ndistance B C 4\nright-angle A B C\nC left of A B\n"
  with_tool(() => {
    expect run_command("fit - --tolerance 0", input: input)
      == refusal("--tolerance: has to be more than 0 (see --help)")
  })
}
