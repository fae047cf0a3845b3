// Tries the rules in NOTES.md on rooms that were measured with small errors, or with a false side.
import random { Rng }
import ./auditor { audit }
import ./drawing { Tolerance, draw }
import ./helpers { compiled_lines, run_report, usual }
import ./listing { read_program, write_program }
import ./plan { read_plan }
import ./rooms { as_measured, convex_room, random_room, reversed_side }

// However wrong a plan is, its drawing keeps its sides, and the verdict is what the auditor finds.
fn expect_honest_drawing(lines: [Text]) {
  program = compiled_lines(lines)
  drawing = draw(program)
  points = read_plan(lines.join("\n")).points()
  expect (drawing.sheet.places.keys() + drawing.unfixed.keys()).sorted() == points
  expect drawing.sheet.places.size == program.steps.size + 2

  var meters = 0.0, degrees = 0.0
  for line in lines {
    match audit(line, drawing.sheet.places) {
      :meters(off_by) => meters = max(meters, off_by)
      :degrees(off_by) => degrees = max(degrees, off_by)
      :side(holds) => expect holds
      :not_drawn => expect not drawing.unfixed.is_empty()
    }
  }

  // The tolerances that are tried are just above and just below the worst errors.
  enough = Tolerance { meters, degrees }
  has_directions =
    program.measurements.all((_, each_one) => drawing.examine(each_one) is not :no_direction)
  expect drawing.is_good(program, enough) == (drawing.unfixed.is_empty() and has_directions)
  if meters > 1e-6 {
    expect not drawing.is_good(program, Tolerance { ..enough, meters: meters - 1e-6 })
  }

  if degrees > 1e-6 {
    expect not drawing.is_good(program, Tolerance { ..enough, degrees: degrees - 1e-6 })
  }
}

test "with an error in every value, the sides hold and the verdict is exact" (seed: u64) {
  var rng = random.new(seed)
  lines = random_room(edit rng).generous_plan(edit rng)
  expect_honest_drawing(as_measured(lines, edit rng))
}

test "with false sides too, the sides hold and the verdict is exact" (seed: u64) {
  var rng = random.new(seed)
  var lines = random_room(edit rng).generous_plan(edit rng)
  if rng.chance(0.5) { lines = as_measured(lines, edit rng) }
  for edit line in lines {
    if rng.chance(0.15) and reversed_side(line) is some(false_side) { line = false_side }
  }

  expect_honest_drawing(lines)
}

test "with errors of 3 mm, an ordinary room is drawn in full and is true to 2 cm" (seed: u64) {
  var rng = random.new(seed)
  room = convex_room(edit rng)
  lines = as_measured(room.complete_plan(meters: 0.001), edit rng)
  drawing = draw(compiled_lines(lines))
  expect drawing.unfixed.is_empty()
  for a in 0..room.corners.size {
    for b in 0..a {
      truth = "distance {a} {b} {room.length(a, b) / 1000}"
      expect audit(truth, drawing.sheet.places) is :meters(off_by) and off_by < 0.02
    }
  }
}

test "a room whose every diagonal was measured isn't passed with a false side" (seed: u64) {
  var rng = random.new(seed)
  var lines = as_measured(convex_room(edit rng).complete_plan(meters: 0.001), edit rng)
  rng.shuffle(edit lines)
  index = lines.find_where(line => line.contains(" of ")) else panic("a convex room has sides")
  lines[index] = reversed_side(lines[index]) else panic("that's a side")
  program = compiled_lines(lines)
  expect not draw(program).is_good(program, usual)
  expect_honest_drawing(lines)
}

// Returns a plan with errors, false sides, labels and a base, and with some of its lines left out.
fn untidy_plan(edit rng: Rng) -> List<Text> {
  var lines: List<Text> = ["distance 0 1 5", "base {rng.below(2)} 2"]
  for index, line in as_measured(random_room(edit rng).generous_plan(edit rng), edit rng) {
    match (reversed_side(line), rng.below(8)) {
      (_, 0) => {}
      (some(false_side), 1) => lines.push(false_side)
      (none, 1) => lines.push("m{index}: {line}")
      (_, 2) => lines.extend([line, line])
      else => lines.push(line)
    }
  }

  lines
}

test "an untidy plan gives one program in any order, which reports the same when saved" (
  seed: u64,
) {
  var rng = random.new(seed)
  var lines = untidy_plan(edit rng)
  program = compiled_lines(lines)
  rng.shuffle(edit lines)
  listed = write_program(compiled_lines(lines))
  expect listed == write_program(program)

  saved = read_program(listed)
  expect saved == program
  expect run_report(saved) == run_report(program)
}

test "every line of a plan is in its program, and each input is used or checked" (seed: u64) {
  var rng = random.new(seed)
  lines = untidy_plan(edit rng)
  var inputs = List<Text>(), used = Set<Text>(), checks = List<Text>(), measured = List<Text>()
  program = compiled_lines(lines)
  for line in write_program(program).lines() {
    words: List<Text> = line.words().map(word => "{word}")
    match words {
      ["input", name, ..] => {
        inputs.push(name)
        measured.push(words[3..].join(" "))
      }
      ["start" | "on", ..] => for index in 1..words.size {
        if words[index - 1] is "by" | "radius" { used.add(words[index]) }
      }
      ["check", name] => checks.push(name)
      else => {}
    }
  }

  expect (used.keys() + checks).sorted() == inputs.sorted()

  // A number is written back without its trailing zeros.
  stated = lines.filter_map(line => {
    if line.starts_with("base") or reversed_side(line) is not none { return none }
    unlabeled = line.cut_text(": ").1 else line
    if unlabeled.contains(".") { unlabeled.trim_end_chars("0").trim_suffix(".") } else { unlabeled }
  })

  expect measured.sorted() == stated.map(line => "{line}").sorted()

  sides = Set.of(read_plan(lines.join("\n")).sides.map(side => side.written()))
  expect sides == Set.of(lines.filter(line => reversed_side(line) is not none))

  printed = run_report(program)
  expect checks.all(name => printed.contains("\n  {name} "))
  expect program.unfixed.all((point, _) => printed.contains("\n  {point}: "))
}
