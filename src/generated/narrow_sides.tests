// Tries the rules on narrow sides, on rooms with corners that are nearly straight or nearly square.
import random
import vectors { vec2 }
import ../auditor { is_narrow }
import ../drawing { draw }
import ../explain { telling_side }
import ../geometry { Vec, distance }
import ../helpers { compiled_lines }
import ../locating { locate }
import ../measurement { Wall }
import ../plan { Plan, read_plan }
import ../program { Start }
import ../rooms { Room, as_measured, crooked_room }
import ../sheet { Sheet }
import ../side { Side, is_decisive }
import ../step { Step }
import ../strain { reach }
import ../survey { Survey }

test "errors of 3 mm never send a point to its other crossing" (seed: u64) {
  var rng = random.new(seed)

  // In millimeters, corner 4 is just off the line of the first wall, or just off square to it. It's
  // measured from two corners that are well away, and has only a true side about that wall.
  (off, far) = (rng.between(1, 4), rng.between(4000, 7000))
  is_square = rng.chance(0.5)
  room = Room {
    corners: if is_square {
      [(0, 0), (3000, 0), (-4000, 2000), (-4000, 8000), (off, far)]
    } else {
      [(0, 0), (3000, 0), (0, 4000), (6000, 4000), (far, off)]
    },
  }

  exact = Room { corners: room.corners[..4] }.complete_plan(meters: 0.001) + [
    "distance 2 4 {room.length(2, 4) / 1000}",
    "distance 3 4 {room.length(3, 4) / 1000}",
    if is_square { room.sharpness(1, 0, 4) } else { room.side(4, 0, 1) },
  ]
  places = draw(compiled_lines(as_measured(exact, edit rng))).sheet.places
  expect places.size >= 4
  for index, (x, y) in room.corners {
    place = places.get("{index}") else continue
    expect distance(place, vec2(F64(x), F64(y)) / 1000.0) < 0.1
  }
}

// Returns a sheet that has each of a room's corners in its true place, but for the last.
fn all_but_last(room: Room, plan: Plan) -> Sheet {
  var sheet = Sheet(Start { wall: Wall { from: "0", to: "1" }, by: "0-1" }, plan.measurements)
  for index, (x, y) in room.corners[..room.corners.size - 1] {
    sheet.put("{index}", vec2(F64(x), F64(y)))
  }

  sheet
}

// The two kinds of side that choose however narrow they are, from the words of README.md.
fn always_chooses(side: Side, step: Step, plan: Plan) -> Bool {
  var triples = step.measurements()
    .map(name => plan.measurements[name])
    .filter(used => used.keyword() == "angle")
    .map(angle => angle.points())
  if step.first is :circle(one, _) and step.second is :circle(other, _) {
    triples.push([step.point, one, other])
  }

  side.written().contains(" of ")
    and triples.any(triple => triple.sorted() == side.points().sorted())
}

fn rules_out(side: Side, place: Vec, step: Step, sheet: Sheet, plan: Plan) -> Bool {
  if is_decisive(sheet.margin(side, step.point, place)) { return false }

  // Points coincide only if they differ by rounding, at the drawing's size.
  var places = copy sheet.places
  speck = 1e-10 * reach(places.values())
  places[step.point] = place
  not is_narrow(side.written(), places, speck) or always_chooses(side, step, plan)
}

// Returns a step's two crossings, if it has two.
fn both_crossings(step: Step, sheet: Sheet, plan: Plan) -> (Vec, Vec)? {
  _ = locate(Step { ..step, sides: [] }, sheet, plan.measurements) catch trouble {
    return if trouble is :ambiguous(one, other) { (one, other) } else { none }
  }

  none
}

test "a true side chooses exactly when it rules out the other crossing, and so do those suggested" (
  seed: u64,
) {
  var rng = random.new(seed)
  room = crooked_room(edit rng)
  last = room.corners.size - 1
  plan = read_plan(room.generous_plan(edit rng).join("\n"))
  (sheet, survey) = (all_but_last(room, plan), Survey(plan))
  truth = room.places()["{last}"]
  var true_sides = List<Text>()
  for a in 0..last {
    for b in 0..a {
      true_sides.extend([
        room.side(last, a, b),
        room.sharpness(a, last, b),
        room.sharpness(last, a, b),
      ])
    }
  }

  sides = read_plan(true_sides.join("\n")).sides
  for step in survey.steps("{last}", survey.curves(sheet)["{last}"], sheet) {
    (one, other) = both_crossings(step, sheet, plan) else continue
    if distance(one, other) < 0.01 { continue }

    wrong = if distance(one, truth) < distance(other, truth) { other } else { one }
    for side in sides {
      tried = Step { ..step, sides: rng.sample(sides, rng.below(2)) + [side] }
      if tried.sides.any(stated => rules_out(stated, wrong, step, sheet, plan)) {
        expect distance(locate(tried, sheet, plan.measurements).place, truth) < 0.001
      } else {
        expect locate(tried, sheet, plan.measurements) fails :ambiguous(_, _)
      }
    }

    suggested = telling_side(step, one, other, sheet, plan.measurements) else continue
    for side in [suggested, suggested.reversed()] {
      expect rules_out(side, one, step, sheet, plan) != rules_out(side, other, step, sheet, plan)
    }
  }
}
