// Each point is drawn where it truly is, or else is named.
import random
import ../auditor { audit }
import ../compiler { compile }
import ../drawing { Drawing, draw }
import ../helpers { compiled_lines, run_report, tight }
import ../inputs { with_values }
import ../listing { read_program, write_program }
import ../plan { read_plan }
import ../program { Program }
import ../rooms { Room, as_measured, convex_room, random_room }

// Each point that has a place has to be where it is in the room, as seen from the start.
fn expect_true_places(room: Room, program: Program, drawing: Drawing, scale: F64 = 1) {
  (from, to) = (index_of(program.start.wall.from), index_of(program.start.wall.to))
  for point, place in drawing.sheet.places {
    x = F64(room.dot(from, to, from, index_of(point))) / room.length(from, to)
    y = F64(room.cross(from, to, from, index_of(point))) / room.length(from, to)
    expect place.x.is_near(x * scale, 1e-6) and place.y.is_near(y * scale, 1e-6)
  }
}

fn index_of(point: Str) -> Int { point.to_int() else panic("a room's corners are numbered") }

fn number(word: Str) -> F64 { word.to_float() else panic("a coordinate is a number") }

test "a plan that says just enough is drawn in full" (seed: u64) {
  var rng = random.new(seed)
  room = random_room(edit rng)
  program = compiled_lines(room.sufficient_plan(edit rng))
  drawing = draw(program)
  expect drawing.sheet.places.size == room.corners.size and drawing.is_good(program, tight)
  expect_true_places(room, program, drawing)
}

test "whatever was measured, each point is in its true place or is named" (seed: u64) {
  var rng = random.new(seed)
  room = random_room(edit rng)
  plan = read_plan(room.haphazard_plan(edit rng).join("\n"))
  program = compile(plan)
  drawing = draw(program)
  expect_true_places(room, program, drawing)
  expect (drawing.sheet.places.keys() + drawing.unfixed.keys()).sorted() == plan.points()
  expect drawing.unfixed.all((_, reasons) => not reasons.is_empty())
  expect drawing.is_good(program, tight) == drawing.unfixed.is_empty()
  expect program.measurements == plan.measurements
}

test "the coordinates that are printed are the true ones, as seen from any base" (seed: u64) {
  var rng = random.new(seed)
  room = random_room(edit rng)
  ends = rng.sample(List.filled_by(room.corners.size, index => index), 2)
  (from, to) = (ends[0], ends[1])
  program = compiled_lines(room.sufficient_plan(edit rng) + ["base {from} {to}"])
  printed = run_report(program, tight)
  for index, row in printed.lines()[2..2 + room.corners.size] {
    [point, x, y] = row.words().list() else panic("a row has a point and two numbers")
    expect index_of(point) == index
    expect number(x).is_near(F64(room.dot(from, to, from, index)) / room.length(from, to), 0.00051)
    expect number(y)
      .is_near(F64(room.cross(from, to, from, index)) / room.length(from, to), 0.00051)
  }
}

test "a saved program is the same program, and draws a larger room from its values" (seed: u64) {
  var rng = random.new(seed)
  room = random_room(edit rng)
  program = compiled_lines(room.haphazard_plan(edit rng))
  saved = read_program(write_program(program))
  expect saved == program

  values = saved.measurements.filter_map((name, measurement) => {
    :distance(_, _, length) = measurement else return none
    (name, "{length * 3}")
  })

  drawing = draw(saved.with_inputs(with_values(saved.measurements, values)))
  expect drawing.sheet.places.size == program.steps.size + 2
  expect_true_places(room, program, drawing, scale: 3)
}

test "with errors of 3 mm, an ordinary room is drawn in full and is true to 2 cm" (seed: u64) {
  var rng = random.new(seed)
  room = convex_room(edit rng)
  lines = as_measured(room.complete_plan(meters: 0.001), edit rng)
  drawing = draw(compiled_lines(lines))
  expect drawing.unfixed.is_empty()
  for a in 0..room.corners.size {
    for b in 0..a {
      truth = "distance {a} {b} {room.length(a, b) / 1000}"
      expect audit(truth, drawing.sheet.places) is :meters(off_by) and off_by < 0.02
    }
  }
}

test "two lines fix a point exactly when they cross at 0.5 degrees or more" (seed: u64) {
  var rng = random.new(seed)
  side = if rng.chance(0.5) { "left" } else { "right" }
  wall: List<Text> = ["distance A B {rng.between(1, 50)}", "X {side} of A B"]
  saved = compiled_lines(wall + ["angle B A X 60", "angle A B X 60"])

  // Angles are in thousandths of a degree. X is far away, or else very close to A B.
  for crossing in [rng.between(2, 499), 499, 500, rng.between(500, 1000)] {
    total = if rng.chance(0.5) { 180_000 - crossing } else { crossing }
    share = rng.between(1, total - 1)
    (at_a, at_b) = ("{F64(share) / 1000}", "{F64(total - share) / 1000}")
    for program in [
      compiled_lines(wall + ["angle B A X {at_a}", "angle A B X {at_b}"]),
      saved.with_inputs(with_values(saved.measurements, [("B-A-X", at_a), ("A-B-X", at_b)])),
    ] {
      drawing = draw(program)
      expect drawing.sheet.has("X") == (crossing >= 500)
      if crossing < 500 {
        expect drawing.unfixed["X"][0].contains("within 0.5° of parallel")
      }
    }
  }
}
