// Spoils plans that were sound, and asks whether the reasons that are given lead to the mistake.
import random { Rng }
import ./compiler { compile }
import ./plan { read_plan }
import ./rooms { random_room, reversed_side }

fn reasons(lines: [Text]) -> List<Text> {
  compile(read_plan(lines.join("\n"))).unfixed.values().flat_map(texts => texts)
}

// The values are exact, so nothing but the false line can keep curves from their crossing.
fn expect_blamed(culprit: Str, lines: [Text]) {
  for reason in reasons(lines) {
    if reason.contains("fail to meet") or reason.contains("don't cross anywhere") {
      expect reason.contains(culprit)
    }
  }
}

test "if one line of a plan is false, it's blamed for every crossing that's lost" (seed: u64) {
  var rng = random.new(seed)
  room = random_room(edit rng)
  lines = if rng.chance(0.5) {
    room.sufficient_plan(edit rng)
  } else {
    room.haphazard_plan(edit rng)
  }

  for index, line in lines {
    others = lines[..index] + lines[index + 1..]
    if reversed_side(line) is some(false_side) {
      expect_blamed("`{false_side}`", others + [false_side])
    } else if line.starts_with("distance") or line.starts_with("angle") {
      expect_blamed(
        "wrong = ",
        others + ["wrong: {line.cut_last(' ').0} {0.37 + rng.float() * 20}"],
      )
    }
  }
}
