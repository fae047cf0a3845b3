// Spoils plans that were sound, and asks whether the reasons that are given lead to the mistake.
import random { Rng }
import ./auditor { audit }
import ./drawing { draw }
import ./helpers { compiled_lines }
import ./rooms { Room, as_measured, random_room, reversed_side }

fn reasons(lines: [Text]) -> List<Text> {
  compiled_lines(lines).unfixed.values().flat_map(texts => texts)
}

// The values are exact, so nothing but the false line can keep curves from their crossing.
fn expect_blamed(culprit: Str, lines: [Text]) {
  for reason in reasons(lines) {
    if reason.contains("fail to meet") or reason.contains("don't cross anywhere") {
      expect reason.contains(culprit)
    }
  }
}

test "if one line of a plan is false, it's blamed for every crossing that's lost" (seed: u64) {
  var rng = random.new(seed)
  room = random_room(edit rng)
  lines = if rng.chance(0.5) {
    room.sufficient_plan(edit rng)
  } else {
    room.haphazard_plan(edit rng)
  }

  for index, line in lines {
    others = lines[..index] + lines[index + 1..]
    if reversed_side(line) is some(false_side) {
      expect_blamed("`{false_side}`", others + [false_side])
    } else if line.starts_with("distance") or line.starts_with("angle") {
      expect_blamed(
        "wrong = ",
        others + ["wrong: {line.cut_last(' ').0} {0.37 + rng.float() * 20}"],
      )
    }
  }
}

data Tape { name: Text, from: Text, to: Text, meters: F64 }

// Returns the lines as they'd be measured, but with some distances ten times too long or short.
// Each distance is labeled, and is listed as a Tape too.
fn with_blunders(exact: [Text], edit rng: Rng) -> (List<Text>, List<Tape>) {
  var lines = as_measured(exact, edit rng), tapes = List<Tape>()
  for index, edit line in lines {
    ["distance", from, to, value] = line.words().list() else continue
    factor = if rng.chance(0.8) { 1.0 } else if rng.chance(0.5) { 10.0 } else { 0.1 }
    meters = (value.to_float() else panic("a distance has a value")) * factor
    tape = Tape { name: "m{index}", from, to, meters }
    line = "{tape.name}: distance {tape.from} {tape.to} {meters}"
    tapes.push(tape)
  }

  (lines, tapes)
}

fn Tape.other_end(self, point: Str) -> Text? {
  if point == @from { @to } else if point == @to { @from } else { none }
}

fn is_impossible(a: F64, b: F64, c: F64) -> Bool { 2 * max(a, max(b, c)) > a + b + c + 1e-6 }

fn Tape.is_blamed(self, texts: [Text]) -> Bool {
  texts.any(text => text.contains("fail to meet") and text.contains(" {@name} = "))
}

test "whichever two circles of an unfixed point miss, both their radii are blamed" (seed: u64) {
  var rng = random.new(seed)
  exact = random_room(edit rng).complete_plan().filter(_ => rng.chance(0.6))
  (lines, tapes) = with_blunders(exact + ["distance 0 1 3"], edit rng)
  drawing = draw(compiled_lines(lines))
  for point, texts in drawing.unfixed {
    circles =
      tapes.filter_map(tape => (tape, try drawing.sheet.places.get(try tape.other_end(point))))
    for (one, center) in circles {
      for (other, other_center) in circles {
        if is_impossible(one.meters, other.meters, (center - other_center).length()) {
          expect one.is_blamed(texts)
        }
      }
    }
  }
}

// Returns a plan that fixes all but the last corner, which has only some angles to go by.
fn sighted_plan(room: Room, edit rng: Rng) -> List<Text> {
  last = room.corners.size - 1
  var lines = Room { corners: room.corners[..last] }.complete_plan()
  for _ in 0..2 + rng.below(2) {
    known = rng.sample(List.filled_by(last, index => index), 2)
    (a, b) = (known[0], known[1])
    lines.push(if rng.chance(0.6) { room.corner(a, last, b) } else { room.corner(a, b, last) })
    lines.push(room.side(last, a, b))
  }

  lines
}

fn fixes(lines: [Text], corner: Int) -> Bool { compiled_lines(lines).fixes("{corner}") }

// A side would do if it picks one crossing, and its opposite picks the other.
test "another measurement is asked for only if no side would do" (seed: u64) {
  var rng = random.new(seed)
  for _ in 0..20 {
    room = random_room(edit rng)
    (lines, last) = (sighted_plan(room, edit rng), room.corners.size - 1)
    if not reasons(lines).any(reason => reason.contains("needs another measurement")) { continue }

    for a in 0..last {
      for b in 0..last {
        if a == b { continue }
        for side in [
          room.side(last, a, b),
          room.sharpness(a, last, b),
          room.sharpness(last, a, b),
        ] {
          opposite = reversed_side(side) else continue
          expect not (fixes(lines + [side], last) and fixes(lines + [opposite], last))
        }
      }
    }
  }
}

test "a pair of curves that no side decides doesn't hide a pair that one does" {
  room = Room { corners: [(8, 5), (5, 3), (2, 0), (6, 0), (0, 0), (0, 8)] }
  sights = [room.corner(3, 5, 2), room.corner(0, 5, 1), room.corner(2, 4, 5)]
  sides = [room.side(5, 3, 2), room.side(5, 0, 1), room.side(5, 2, 4)]
  [reason] = reasons(Room { corners: room.corners[..5] }.complete_plan() + sights + sides)
    else panic("only the last corner is unfixed")
  expect reason.contains("; state `")
}

// A room's lines are shuffled, so once they're labeled, any distance may be the first by name.
test "three distances that can't make a triangle are blamed, in any part of a plan" (seed: u64) {
  var rng = random.new(seed)
  (lines, tapes) = with_blunders(random_room(edit rng).sufficient_plan(edit rng), edit rng)
  texts = reasons(lines)
  for base in tapes {
    for one in tapes {
      apex = one.other_end(base.from) else continue
      other = tapes.first_where(tape => tape.other_end(base.to) == apex) else continue
      if is_impossible(base.meters, one.meters, other.meters) {
        expect [base, one, other].all(tape => tape.is_blamed(texts))
      }
    }
  }
}

test "if only sides are missing, the true ones among the suggestions finish the room" (seed: u64) {
  var rng = random.new(seed)
  room = random_room(edit rng)
  var lines = List<Text>()
  for index, line in room.sufficient_plan(edit rng) {
    if not line.is_empty() and reversed_side(line) is none { lines.push("m{index}: {line}") }
  }

  loop {
    texts = reasons(lines)
    if texts.is_empty() { return }

    side = texts
      .filter_map(text => "{try text.cut_text("; state ").1}")
      .flat_map(advice => advice.split_text(" or ").map(quoted => "{quoted.trim_chars("`")}"))
      .first_where(suggested => audit(suggested, room.places()) is :side(true))
    new_side = side else panic("no true side is suggested: {texts}")
    expect not lines.has(new_side)
    lines.push(new_side)
  }
}
