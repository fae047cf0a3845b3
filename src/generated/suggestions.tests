// Where a point has two places, the sides that are suggested lead to a drawing.
import random { Rng }
import ../auditor { audit }
import ../helpers { compiled_lines, unfixed_reasons }
import ../rooms { Room, random_room, reversed_side }

fn expect_suggestions_help(room: Room, lines: [Text]) {
  for point, reasons in compiled_lines(lines).unfixed {
    reason = reasons.first_where(text => text.contains("two places")) else continue
    if reason.ends_with("so it needs another measurement") { continue }
    side = reason.split('`').get(each(1, 3)) else panic("two sides are suggested")
    mended = compiled_lines(lines + ["{side}"])

    // A side for another start takes that one further, but it may still not be the one that's kept.
    if reason.starts_with("if the drawing starts from") {
      expect mended.unfixed.all((_, texts) => not texts.has(reason))
      continue
    }

    // The false crossing may go against a narrow side, and no drawing does that.
    if not mended.fixes(point) {
      expect audit(side, room.places()) is :side(false)
      expect mended.unfixed[point].any(text => {
        broken = text.cut_text("don't cross anywhere that fits ").1?.cut(';').0 else return false
        broken.contains("`{side}`") and broken.contains("` and `")
      })
    }

    return
  }
}

test "either of the sides that are suggested fixes its point, unless a stated one forbids it" (
  seed: u64,
) {
  var rng = random.new(seed)
  room = random_room(edit rng)
  expect_suggestions_help(room, room.haphazard_plan(edit rng))
}

test "a suggested side doesn't override a narrow one" {
  // The other crossing of the last corner is on the line from 0 to 1.
  room = Room { corners: [(0, 0), (6, 0), (0, 4), (6, 4), (3, 8)] }
  last = [room.distance(2, 4), room.distance(3, 4), room.side(4, 0, 1)]
  expect_suggestions_help(room, Room { corners: room.corners[..4] }.complete_plan() + last)
}

// Returns a plan that fixes all but the last corner, which has only some angles to go by.
fn sighted_plan(room: Room, edit rng: Rng) -> List<Text> {
  last = room.corners.size - 1
  var lines = Room { corners: room.corners[..last] }.complete_plan()
  for _ in 0..2 + rng.below(2) {
    known = rng.sample(List.filled_by(last, index => index), 2)
    (a, b) = (known[0], known[1])
    lines.push(if rng.chance(0.6) { room.corner(a, last, b) } else { room.corner(a, b, last) })
    lines.push(room.side(last, a, b))
  }

  lines
}

fn fixes(lines: [Text], corner: Int) -> Bool { compiled_lines(lines).fixes("{corner}") }

// A side would do if it picks one crossing, and its opposite picks the other.
test "another measurement is asked for only if no side would do" (seed: u64) {
  var rng = random.new(seed)
  for _ in 0..20 {
    room = random_room(edit rng)
    (lines, last) = (sighted_plan(room, edit rng), room.corners.size - 1)
    if not unfixed_reasons(lines).any(reason => reason.contains("needs another measurement")) {
      continue
    }

    for a in 0..last {
      for b in 0..last {
        if a == b { continue }
        for side in [
          room.side(last, a, b),
          room.sharpness(a, last, b),
          room.sharpness(last, a, b),
        ] {
          opposite = reversed_side(side) else continue
          expect not (fixes(lines + [side], last) and fixes(lines + [opposite], last))
        }
      }
    }
  }
}

test "a pair of curves that no side decides doesn't hide a pair that one does" {
  room = Room { corners: [(8, 5), (5, 3), (2, 0), (6, 0), (0, 0), (0, 8)] }
  sights = [room.corner(3, 5, 2), room.corner(0, 5, 1), room.corner(2, 4, 5)]
  sides = [room.side(5, 3, 2), room.side(5, 0, 1), room.side(5, 2, 4)]
  [reason] = unfixed_reasons(Room { corners: room.corners[..5] }.complete_plan() + sights + sides)
    else panic("only the last corner is unfixed")
  expect reason.contains("; state `")
}

test "if only sides are missing, the true ones among the suggestions finish the room" (seed: u64) {
  var rng = random.new(seed)
  room = random_room(edit rng)
  var lines = List<Text>()
  for index, line in room.sufficient_plan(edit rng) {
    if not line.is_empty() and reversed_side(line) is none { lines.push("m{index}: {line}") }
  }

  loop {
    texts = unfixed_reasons(lines)
    if texts.is_empty() { return }

    side = texts
      .filter_map(text => "{try text.cut_text("; state ").1}")
      .flat_map(advice => advice.split_text(" or ").map(quoted => "{quoted.trim_chars("`")}"))
      .first_where(suggested => audit(suggested, room.places()) is :side(true))
    new_side = side else panic("no true side is suggested: {texts}")
    expect not lines.has(new_side)
    lines.push(new_side)
  }
}
