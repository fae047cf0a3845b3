// Spoils plans that were sound, and asks whether what's blamed for a miss leads to the mistake.
import random { Rng }
import ../blame
import ../drawing { draw }
import ../helpers { compiled_lines, run_report, tight, unfixed_reasons }
import ../inputs { with_values }
import ../listing { read_program, write_program }
import ../locating { locate }
import ../program { Program }
import ../rooms { as_measured, random_room, reversed_side }

// The values are exact, so nothing but the false line can keep curves from their crossing.
fn expect_blamed(culprit: Str, lines: [Text]) {
  for reason in unfixed_reasons(lines) {
    if reason.contains("fail to meet") or reason.contains("don't cross anywhere") {
      expect reason.contains(culprit)
    }
  }
}

test "if one line of a plan is false, it's blamed for every crossing that's lost" (seed: u64) {
  var rng = random.new(seed)
  room = random_room(edit rng)
  lines = if rng.chance(0.5) {
    room.sufficient_plan(edit rng)
  } else {
    room.haphazard_plan(edit rng)
  }

  for index, line in lines {
    others = lines[..index] + lines[index + 1..]
    if reversed_side(line) is some(false_side) {
      expect_blamed("`{false_side}`", others + [false_side])
    } else if line.starts_with("distance") or line.starts_with("angle") {
      expect_blamed(
        "wrong = ",
        others + ["wrong: {line.cut_last(' ').0} {0.37 + rng.float() * 20}"],
      )
    }
  }
}

data Tape { name: Text, from: Text, to: Text, meters: F64 }

// Returns the lines as they'd be measured, but with some distances ten times too long or short.
// Each distance is labeled, and is listed as a Tape too.
fn with_blunders(exact: [Text], edit rng: Rng) -> (List<Text>, List<Tape>) {
  var lines = as_measured(exact, edit rng), tapes = List<Tape>()
  for index, edit line in lines {
    ["distance", from, to, value] = line.words().list() else continue
    factor = if rng.chance(0.8) { 1.0 } else if rng.chance(0.5) { 10.0 } else { 0.1 }
    meters = (value.to_float() else panic("a distance has a value")) * factor
    tape = Tape { name: "m{index}", from, to, meters }
    line = "{tape.name}: distance {tape.from} {tape.to} {meters}"
    tapes.push(tape)
  }

  (lines, tapes)
}

fn Tape.other_end(self, point: Str) -> Text? {
  if point == @from { @to } else if point == @to { @from } else { none }
}

fn is_impossible(a: F64, b: F64, c: F64) -> Bool { 2 * max(a, max(b, c)) > a + b + c + 1e-6 }

fn Tape.is_blamed(self, texts: [Text]) -> Bool {
  texts.any(text => text.contains("fail to meet") and text.contains(" {@name} = "))
}

test "whichever two circles of an unfixed point miss, both their radii are blamed" (seed: u64) {
  var rng = random.new(seed)
  exact = random_room(edit rng).complete_plan().filter(_ => rng.chance(0.6))
  (lines, tapes) = with_blunders(exact + ["distance 0 1 3"], edit rng)
  drawing = draw(compiled_lines(lines))
  for point, texts in drawing.unfixed {
    circles =
      tapes.filter_map(tape => (tape, try drawing.sheet.places.get(try tape.other_end(point))))
    for (one, center) in circles {
      for (other, other_center) in circles {
        if is_impossible(one.meters, other.meters, (center - other_center).length()) {
          expect one.is_blamed(texts)
        }
      }
    }
  }
}

// A room's lines are shuffled, so once they're labeled, any distance may be the first by name.
test "three distances that can't make a triangle are blamed, in any part of a plan" (seed: u64) {
  var rng = random.new(seed)
  (lines, tapes) = with_blunders(random_room(edit rng).sufficient_plan(edit rng), edit rng)
  texts = unfixed_reasons(lines)
  for base in tapes {
    for one in tapes {
      apex = one.other_end(base.from) else continue
      other = tapes.first_where(tape => tape.other_end(base.to) == apex) else continue
      if is_impossible(base.meters, one.meters, other.meters) {
        expect [base, one, other].all(tape => tape.is_blamed(texts))
      }
    }
  }
}

// Returns by how much the curves of a step fail to meet, if it gets that far and they do.
fn gap_at(program: Program, index: Int) -> F64? {
  (sheet, step) = (draw(program).sheet, program.steps[index])
  if not sheet.has_all(step.needs()) { return none }
  _ = locate(step, sheet, program.measurements) catch trouble {
    return if trouble is :miss(:apart(gap) | :nested(gap)) { gap } else { none }
  }

  none
}

fn scaled(program: Program, name: Text, factor: F64) -> Program {
  value = program.measurements[name].value() else return program
  program.with_inputs(with_values(program.measurements, [(name, "{value * factor}")]))
}

test "only the measurements that are blamed can close a gap" (seed: u64) {
  var rng = random.new(seed)
  sound = compiled_lines(random_room(edit rng).sufficient_plan(edit rng))
  spoiled = rng.choice(sound.measurements.keys()) else return
  program = scaled(sound, spoiled, 0.31)
  for index, step in program.steps {
    gap = gap_at(program, index) else continue
    blamed = blame.trace_back(program, step, step.drawn_from(), []).measurements
    expect blamed.has(spoiled)
    for name in program.measurements.keys().filter(other => not blamed.has(other)) {
      if gap_at(scaled(program, name, 0.999), index) is some(new_gap) {
        expect new_gap.is_near(gap, 1e-6)
      }
    }
  }
}

test "the report names the side or the measurement that parted two curves" (seed: u64) {
  var rng = random.new(seed)
  sound = compiled_lines(random_room(edit rng).sufficient_plan(edit rng))
  for step in sound.steps {
    for side in step.sides {
      false_side = reversed_side(side.written()) else panic("every side has an opposite")
      edited = write_program(sound).replace("where {side.written()}\n", "where {false_side}\n")
      expect_gaps_blamed_on("`{false_side}`", read_program(edited))
    }
  }

  for name, measurement in sound.measurements {
    if measurement.value() is none { continue }
    expect_gaps_blamed_on(" {name} = ", scaled(sound, name, 0.31))
  }
}

fn expect_gaps_blamed_on(culprit: Str, program: Program) {
  printed = run_report(program, tight)
  for index, step in program.steps {
    if gap_at(program, index) is none { continue }
    expect printed.lines().any(line => {
      line.starts_with("  {step.point}: ")
        and line.contains("fail to meet")
        and line.contains(culprit)
    })
  }
}
