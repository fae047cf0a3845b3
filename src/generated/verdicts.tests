// However wrong a plan is, its drawing keeps its sides, and is passed only if all agrees.
import random
import ../auditor { audit }
import ../drawing { draw }
import ../helpers { compiled_lines, usual }
import ../plan { read_plan }
import ../rooms { as_measured, convex_room, random_room, reversed_side }
import ../verdict { Tolerance, examine }

// However wrong a plan is, its drawing keeps its sides, and the verdict is what the auditor finds.
fn expect_honest_drawing(lines: [Text]) {
  program = compiled_lines(lines)
  drawing = draw(program)
  points = read_plan(lines.join("\n")).points()
  expect (drawing.sheet.places.keys() + drawing.unfixed.keys()).sorted() == points
  expect drawing.sheet.places.size == program.steps.size + 2

  var meters = 0.0, degrees = 0.0
  for line in lines {
    match audit(line, drawing.sheet.places) {
      :meters(off_by) => meters = max(meters, off_by)
      :degrees(off_by) => degrees = max(degrees, off_by)
      :side(holds) => expect holds
      :not_drawn => expect not drawing.unfixed.is_empty()
    }
  }

  // The tolerances that are tried are just above and just below the worst errors.
  enough = Tolerance { meters, degrees }
  has_directions =
    program.measurements.all((_, each_one) => examine(drawing.sheet, each_one) is not :no_direction)
  expect drawing.is_good(program, enough) == (drawing.unfixed.is_empty() and has_directions)
  if meters > 1e-6 {
    expect not drawing.is_good(program, Tolerance { ..enough, meters: meters - 1e-6 })
  }

  if degrees > 1e-6 {
    expect not drawing.is_good(program, Tolerance { ..enough, degrees: degrees - 1e-6 })
  }
}

test "with an error in every value, the sides hold and the verdict is exact" (seed: u64) {
  var rng = random.new(seed)
  lines = random_room(edit rng).generous_plan(edit rng)
  expect_honest_drawing(as_measured(lines, edit rng))
}

test "with false sides too, the sides hold and the verdict is exact" (seed: u64) {
  var rng = random.new(seed)
  var lines = random_room(edit rng).generous_plan(edit rng)
  if rng.chance(0.5) { lines = as_measured(lines, edit rng) }
  for edit line in lines {
    if rng.chance(0.15) and reversed_side(line) is some(false_side) { line = false_side }
  }

  expect_honest_drawing(lines)
}

test "a room whose every diagonal was measured isn't passed with a false side" (seed: u64) {
  var rng = random.new(seed)
  var lines = as_measured(convex_room(edit rng).complete_plan(meters: 0.001), edit rng)
  rng.shuffle(edit lines)
  index = lines.find_where(line => line.contains(" of ")) else panic("a convex room has sides")
  lines[index] = reversed_side(lines[index]) else panic("that's a side")
  program = compiled_lines(lines)
  expect not draw(program).is_good(program, usual)
  expect_honest_drawing(lines)
}

test "a spare distance that's wrong is never passed" (seed: u64) {
  var rng = random.new(seed)
  room = random_room(edit rng)
  last = room.corners.size - 1
  twice = [room.distance(0, last), "distance 0 {last} {room.length(0, last) + 0.03}"]
  program = compiled_lines(room.sufficient_plan(edit rng) + twice)
  expect not draw(program).is_good(program, usual)
}
