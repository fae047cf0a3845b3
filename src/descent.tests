import random
import ./auditor { Places, audit }
import ./helpers { usual }
import ./plan { read_plan }
import ./rooms { convex_room }

fn descended(lines: [Text], start: Places) -> Places {
  measurements = read_plan(lines.join("\n")).measurements
  points = start.keys()
  strain = Strain(measurements, usual, start)
  places = descend(strain, start.values())
  Map.of_pairs(List.filled_by(points.size, index => (points[index], places[index])))
}

fn is_met(line: Str, places: Places) -> Bool {
  match audit(line, places) {
    :meters(off_by) | :degrees(off_by) => off_by < 1e-9
    :side(holds) => holds
    :not_drawn => false
  }
}

test "a room whose corners were pushed aside goes back to its exact measurements" (seed: u64) {
  var rng = random.new(seed)
  room = convex_room(edit rng)
  lines = room.complete_plan(meters: 0.001)
  var start = Places()
  for index, (x, y) in room.corners {
    start["{index}"] = vec2(F64(x) / 1000 + rng.float() / 4, F64(y) / 1000 + rng.float() / 4)
  }

  places = descended(lines, start)
  expect lines.all(line => is_met(line, places))
}

// It runs in no special direction.
fn straight_wall() -> Places {
  along = vec2(0.2.cos(), 0.2.sin())
  Map.of_pairs([("A", along * 0), ("B", along * 4), ("P", along * 2)])
}

test "what was measured twice is drawn as the mean, and a point that's left free stays put" {
  places = descended(["distance A B 4", "distance A B 4.02"], straight_wall())
  expect is_met("distance A B 4.01", places) and places["P"] == straight_wall()["P"]
}

test "a straight wall whose parts are too long for it buckles" {
  lines: List<Text> = ["distance A B 4", "distance A P 2", "distance P B 2.002"]
  places = descended(lines, straight_wall())
  expect lines.all(line => is_met(line, places))
}

test "a bent wall whose parts are too short for it is pulled straight" {
  var start = straight_wall()
  start["P"] += vec2(0.0, 0.1)
  places = descended(["distance A B 4", "distance A P 2", "distance P B 1.97"], start)
  expect audit("aligned A P B", places) is :meters(off_by) and off_by < 1e-6
  expect is_met("distance A B 3.99", places)
}

test "a descent ends where two points close in on each other, and settles the rest" {
  // P would have to be short of B for its distance from A, and beyond B for its angle.
  lines: List<Text> = ["distance A B 4", "distance B P 0.1", "distance A P 3", "angle A B P 170"]
  var start = straight_wall()
  start["P"] = start["B"] + vec2(0.1, 0.04)
  places = descended(lines, start)
  expect audit("distance B P 0", places) is :meters(gap) and gap < 1e-4
  expect audit("distance A B 3.5", places) is :meters(off_by) and off_by < 1e-4
}
