// Tries the rules in NOTES.md on generated rooms.
import random
import ./auditor { audit }
import ./blame
import ./compiler { compile }
import ./drawing { Drawing, draw }
import ./helpers { compiled_lines, fit_report, run_report, tight, usual }
import ./inputs { with_values }
import ./listing { read_program, write_program }
import ./plan { read_plan }
import ./program { Program }
import ./rooms { Room, random_room, reversed_side }

// Each point that has a place has to be where it is in the room, as seen from the start.
fn expect_true_places(room: Room, program: Program, drawing: Drawing, scale: F64 = 1) {
  (from, to) = (index_of(program.start.wall.from), index_of(program.start.wall.to))
  for point, place in drawing.sheet.places {
    x = F64(room.dot(from, to, from, index_of(point))) / room.length(from, to)
    y = F64(room.cross(from, to, from, index_of(point))) / room.length(from, to)
    expect place.x.is_near(x * scale, 1e-6) and place.y.is_near(y * scale, 1e-6)
  }
}

fn index_of(point: Str) -> Int { point.to_int() else panic("a room's corners are numbered") }

test "a plan that says just enough is drawn in full" (seed: u64) {
  var rng = random.new(seed)
  room = random_room(edit rng)
  program = compiled_lines(room.sufficient_plan(edit rng))
  drawing = draw(program)
  expect drawing.sheet.places.size == room.corners.size and drawing.is_good(program, tight)
  expect_true_places(room, program, drawing)
}

test "whatever was measured, each point is in its true place or is named" (seed: u64) {
  var rng = random.new(seed)
  room = random_room(edit rng)
  plan = read_plan(room.haphazard_plan(edit rng).join("\n"))
  program = compile(plan)
  drawing = draw(program)
  expect_true_places(room, program, drawing)
  expect (drawing.sheet.places.keys() + drawing.unfixed.keys()).sorted() == plan.points()
  expect drawing.unfixed.all((_, reasons) => not reasons.is_empty())
  expect drawing.is_good(program, tight) == drawing.unfixed.is_empty()
  expect program.measurements == plan.measurements
}

test "the coordinates that are printed are the true ones, as seen from any base" (seed: u64) {
  var rng = random.new(seed)
  room = random_room(edit rng)
  ends = rng.sample(List.filled_by(room.corners.size, index => index), 2)
  (from, to) = (ends[0], ends[1])
  program = compiled_lines(room.sufficient_plan(edit rng) + ["base {from} {to}"])
  printed = run_report(program, tight)
  for index, row in printed.lines()[2..2 + room.corners.size] {
    [point, x, y] = row.words().list() else panic("a row has a point and two numbers")
    expect index_of(point) == index
    expect number(x).is_near(F64(room.dot(from, to, from, index)) / room.length(from, to), 0.00051)
    expect number(y)
      .is_near(F64(room.cross(from, to, from, index)) / room.length(from, to), 0.00051)
  }
}

fn number(word: Str) -> F64 { word.to_float() else panic("a coordinate is a number") }

test "the order of a plan's lines makes no difference" (seed: u64) {
  var rng = random.new(seed)
  var lines = random_room(edit rng).haphazard_plan(edit rng)
  before = write_program(compiled_lines(lines))
  rng.shuffle(edit lines)
  expect write_program(compiled_lines(lines)) == before
}

test "a saved program is the same program, and draws a larger room from its values" (seed: u64) {
  var rng = random.new(seed)
  room = random_room(edit rng)
  program = compiled_lines(room.haphazard_plan(edit rng))
  saved = read_program(write_program(program))
  expect saved == program

  values = saved.measurements.filter_map((name, measurement) => {
    :distance(_, _, length) = measurement else return none
    (name, "{length * 3}")
  })

  drawing = draw(saved.with_inputs(with_values(saved.measurements, values)))
  expect drawing.sheet.places.size == program.steps.size + 2
  expect_true_places(room, program, drawing, scale: 3)
}

test "a spare distance that's wrong is never passed" (seed: u64) {
  var rng = random.new(seed)
  room = random_room(edit rng)
  last = room.corners.size - 1
  twice = [room.distance(0, last), "distance 0 {last} {room.length(0, last) + 0.03}"]
  program = compiled_lines(room.sufficient_plan(edit rng) + twice)
  expect not draw(program).is_good(program, usual)
}

test "either of the sides that are suggested fixes its point, unless a stated one forbids it" (
  seed: u64,
) {
  var rng = random.new(seed)
  room = random_room(edit rng)
  expect_suggestions_help(room, room.haphazard_plan(edit rng))
}

test "a suggested side doesn't override a narrow one" {
  // The other crossing of the last corner is on the line from 0 to 1.
  room = Room { corners: [(0, 0), (6, 0), (0, 4), (6, 4), (3, 8)] }
  last = [room.distance(2, 4), room.distance(3, 4), room.side(4, 0, 1)]
  expect_suggestions_help(room, Room { corners: room.corners[..4] }.complete_plan() + last)
}

fn expect_suggestions_help(room: Room, lines: [Text]) {
  for point, reasons in compiled_lines(lines).unfixed {
    reason = reasons.first_where(text => text.contains("two places")) else continue
    if reason.ends_with("so it needs another measurement") { continue }
    side = reason.split('`').get(each(1, 3)) else panic("two sides are suggested")
    mended = compiled_lines(lines + ["{side}"])

    // A side for another start takes that one further, but it may still not be the one that's kept.
    if reason.starts_with("if the drawing starts from") {
      expect mended.unfixed.all((_, texts) => not texts.has(reason))
      continue
    }

    // The false crossing may go against a narrow side, and no drawing does that.
    if not mended.fixes(point) {
      expect audit(side, room.places()) is :side(false)
      expect mended.unfixed[point].any(text => {
        broken = text.cut_text("don't cross anywhere that fits ").1?.cut(';').0 else return false
        broken.contains("`{side}`") and broken.contains("` and `")
      })
    }

    return
  }
}

// Returns by how much the curves of a step fail to meet, if it gets that far and they do.
fn gap_at(program: Program, index: Int) -> F64? {
  (sheet, step) = (draw(program).sheet, program.steps[index])
  if not sheet.has_all(step.needs()) { return none }
  _ = sheet.locate(step, program.measurements) catch trouble {
    return if trouble is :miss(:apart(gap) | :nested(gap)) { gap } else { none }
  }

  none
}

fn scaled(program: Program, name: Text, factor: F64) -> Program {
  value = program.measurements[name].value() else return program
  program.with_inputs(with_values(program.measurements, [(name, "{value * factor}")]))
}

test "only the measurements that are blamed can close a gap" (seed: u64) {
  var rng = random.new(seed)
  sound = compiled_lines(random_room(edit rng).sufficient_plan(edit rng))
  spoiled = rng.choice(sound.measurements.keys()) else return
  program = scaled(sound, spoiled, 0.31)
  for index, step in program.steps {
    gap = gap_at(program, index) else continue
    blamed = blame.suspects(program, step, step.drawn_from(), []).measurements
    expect blamed.has(spoiled)
    for name in program.measurements.keys().filter(other => not blamed.has(other)) {
      if gap_at(scaled(program, name, 0.999), index) is some(new_gap) {
        expect new_gap.is_near(gap, 1e-6)
      }
    }
  }
}

test "the report names the side or the measurement that parted two curves" (seed: u64) {
  var rng = random.new(seed)
  sound = compiled_lines(random_room(edit rng).sufficient_plan(edit rng))
  for step in sound.steps {
    for side in step.sides {
      false_side = reversed_side(side.written()) else panic("every side has an opposite")
      edited = write_program(sound).replace("where {side.written()}\n", "where {false_side}\n")
      expect_gaps_blamed_on("`{false_side}`", read_program(edited))
    }
  }

  for name, measurement in sound.measurements {
    if measurement.value() is none { continue }
    expect_gaps_blamed_on(" {name} = ", scaled(sound, name, 0.31))
  }
}

fn expect_gaps_blamed_on(culprit: Str, program: Program) {
  printed = run_report(program, tight)
  for index, step in program.steps {
    if gap_at(program, index) is none { continue }
    expect printed.lines().any(line => {
      line.starts_with("  {step.point}: ")
        and line.contains("fail to meet")
        and line.contains(culprit)
    })
  }
}

// Swaps one word of a text for another of its words, or for an extreme number.
fn damaged(text: Str, edit rng: random.Rng) -> Text {
  var words: List<Text> = text.replace("\n", " \n ").split(' ').map(word => "{word}")
  others = words + ["1{"0".repeat(149)}", "0.{"0".repeat(148)}1", "0.{"0".repeat(320)}1"]
  for _ in 0..=rng.below(2) {
    words[rng.below(words.size)] =
      others[if rng.chance(0.3) { words.size + rng.below(3) } else { rng.below(words.size) }]
  }

  words.join(" ")
}

test "a damaged plan or program is refused, or else gives real numbers" (seed: u64) {
  var rng = random.new(seed)
  lines = random_room(edit rng).haphazard_plan(edit rng)
  program = if rng.chance(0.5) {
    compile(read_plan(damaged(lines.join("\n"), edit rng))) catch _ { return }
  } else {
    read_program(damaged(write_program(compiled_lines(lines)), edit rng)) catch _ { return }
  }

  printed = run_report(program, tight)
  expect not printed.contains("NaN") and not printed.contains("inf ")
}

test "a damaged program that's fitted gives real numbers" (seed: u64) {
  var rng = random.new(seed)
  room = random_room(edit rng)
  listed = write_program(compiled_lines(room.sufficient_plan(edit rng) + [room.distance(0, 2)]))
  program = read_program(damaged(listed, edit rng)) catch _ { return }
  printed = fit_report(program, tight) catch _ { return }
  expect not printed.contains("NaN") and not printed.contains("inf ")
}

test "two lines fix a point exactly when they cross at 0.5 degrees or more" (seed: u64) {
  var rng = random.new(seed)
  side = if rng.chance(0.5) { "left" } else { "right" }
  wall: List<Text> = ["distance A B {rng.between(1, 50)}", "X {side} of A B"]
  saved = compiled_lines(wall + ["angle B A X 60", "angle A B X 60"])

  // Angles are in thousandths of a degree. X is far away, or else very close to A B.
  for crossing in [rng.between(2, 499), 499, 500, rng.between(500, 1000)] {
    total = if rng.chance(0.5) { 180_000 - crossing } else { crossing }
    share = rng.between(1, total - 1)
    (at_a, at_b) = ("{F64(share) / 1000}", "{F64(total - share) / 1000}")
    for program in [
      compiled_lines(wall + ["angle B A X {at_a}", "angle A B X {at_b}"]),
      saved.with_inputs(with_values(saved.measurements, [("B-A-X", at_a), ("A-B-X", at_b)])),
    ] {
      drawing = draw(program)
      expect drawing.sheet.has("X") == (crossing >= 500)
      if crossing < 500 {
        expect drawing.unfixed["X"][0].contains("within 0.5° of parallel")
      }
    }
  }
}
