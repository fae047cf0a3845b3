// A program has every line of its plan, whatever their order, and is the same once it's saved.
import random { Rng }
import ../helpers { compiled_lines, run_report }
import ../inputs
import ../listing { read_program, write_program }
import ../plan { read_plan }
import ../rooms { as_measured, random_room, reversed_side }

// Returns a plan with errors, false sides, labels and a base, and with some of its lines left out.
fn untidy_plan(edit rng: Rng) -> List<Text> {
  var lines: List<Text> = ["distance 0 1 5", "base {rng.below(2)} 2"]
  for index, line in as_measured(random_room(edit rng).generous_plan(edit rng), edit rng) {
    match (reversed_side(line), rng.below(8)) {
      (_, 0) => {}
      (some(false_side), 1) => lines.push(false_side)
      (none, 1) => lines.push("m{index}: {line}")
      (_, 2) => lines.extend([line, line])
      else => lines.push(line)
    }
  }

  lines
}

test "the order of a plan's lines makes no difference" (seed: u64) {
  var rng = random.new(seed)
  var lines = random_room(edit rng).haphazard_plan(edit rng)
  before = write_program(compiled_lines(lines))
  rng.shuffle(edit lines)
  expect write_program(compiled_lines(lines)) == before
}

test "an untidy plan gives one program in any order, which reports the same when saved" (
  seed: u64,
) {
  var rng = random.new(seed)
  var lines = untidy_plan(edit rng)
  program = compiled_lines(lines)
  rng.shuffle(edit lines)
  listed = write_program(compiled_lines(lines))
  expect listed == write_program(program)

  saved = read_program(listed)
  expect saved == program
  expect run_report(saved) == run_report(program)
}

test "every line of a plan is in its program, and each input is used or checked" (seed: u64) {
  var rng = random.new(seed)
  lines = untidy_plan(edit rng)
  var inputs = List<Text>(), used = Set<Text>(), checks = List<Text>(), measured = List<Text>()
  program = compiled_lines(lines)
  for line in write_program(program).lines() {
    words: List<Text> = line.words().map(word => "{word}")
    match words {
      ["input", name, ..] => {
        inputs.push(name)
        measured.push(words[3..].join(" "))
      }
      ["start" | "on", ..] => for index in 1..words.size {
        if words[index - 1] is "by" | "radius" { used.add(words[index]) }
      }
      ["check", name] => checks.push(name)
      else => {}
    }
  }

  expect (used.keys() + checks).sorted() == inputs.sorted()

  // A number is written back without its trailing zeros.
  stated = lines.filter_map(line => {
    if line.starts_with("base") or reversed_side(line) is not none { return none }
    unlabeled = line.cut_text(": ").1 else line
    if unlabeled.contains(".") { unlabeled.trim_end_chars("0").trim_suffix(".") } else { unlabeled }
  })

  expect measured.sorted() == stated.map(line => "{line}").sorted()

  sides = Set.of(read_plan(lines.join("\n")).sides.map(side => side.written()))
  expect sides == Set.of(lines.filter(line => reversed_side(line) is not none))

  printed = run_report(program)
  expect checks.all(name => printed.contains("\n  {name} "))
  expect program.unfixed.all((point, _) => printed.contains("\n  {point}: "))
}
