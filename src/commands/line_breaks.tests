// The characters that end a line of a plan or a program.
import random { Rng }
import server/scenarios { CommandResult, run_command }
import ../main { with_tool }
import ../rooms { any_plan }

const line_breaks: List<Text> = [
  "\n",
  "\r\n",
  "\r",
  "\u{b}",
  "\u{c}",
  "\u{85}",
  "\u{2028}",
  "\u{2029}",
]

// Ends each line in any of those ways. A blank line can't end in LF after a CR, as that's one
// break.
fn broken_anyhow(lines: [Text], edit rng: Rng) -> Text {
  var text = ""
  for line in lines {
    text.add(line)
    ending = rng.choice(line_breaks) else panic("there are some")
    text.add(if text.ends_with("\r") and ending == "\n" { "\r\n" } else { ending })
  }

  text
}

test "a measurement after a comment that ends in a vertical tab isn't lost" with scenarios {
  input = "distance A B 4\ndistance B C 3\r\ndistance A C 5\nC left of A B\n"
    + "# again\u{b}distance A C 5.5\n"
  stdout = """
    Points, in meters, with A at the origin and B on the x axis
      point      x      y
      A      0.000  0.000
      B      4.000  0.000
      C      4.000  3.000

    Checks, allowing 0.01 m and 0.5°
      measurement   stated    drawn    off by
      A-C.2        5.500 m  5.000 m  -0.500 m  DISAGREES

    """
  with_tool(() => {
    expect run_command("run -", input: input) == CommandResult { exit_code: 1, stdout }
  })
}

test "whatever breaks the lines of a plan or a program, the answer is the same" (seed: u64)
    with scenarios {
  var rng = random.new(seed)
  plan = any_plan(edit rng)
  with_tool(() => {
    for file in [plan, run_command("compile -", input: plan).stdout] {
      var lines = List<Text>()
      for line in file.lines() {
        lines.extend(match rng.below(4) {
          0 => ["{line} # checked"]
          1 => ["# next", "", "{line}"]
          else => ["{line}"]
        })
      }

      // A mistake shows how the lines are counted.
      if rng.chance(0.3) { lines.insert(rng.below(lines.size), "oops") }
      expect run_command("run -", input: broken_anyhow(lines, edit rng))
        == run_command("run -", input: lines.join("\n"))
    }
  })
}
