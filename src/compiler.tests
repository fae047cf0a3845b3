import ./helpers { compiled }

// Lists each point in the order that it's fixed, with the measurements that fix it.
fn order(lines: Str) -> Text {
  program = compiled(lines)
  steps = program.steps.map(step => "; {step.point} by {step.measurements().join(" ")}")
  "start {program.start.by}{steps.join("")}"
}

const triangle = "distance A B 4; distance A C 5; distance B C 3"

test "a point waits for the points that it was measured from" {
  expect order("distance A1 C 4; distance A1 A 3; A1 left of A C; {triangle}; C left of A B")
    == "start A-B; C by A-C B-C; A1 by A1-A A1-C"
}

test "a point with two possible places isn't fixed" {
  expect order(triangle) == "start A-B"
  expect order("{triangle}; acute A C B") == "start A-B"
}

test "circles that touch need no side" {
  expect order("distance A B 4; distance A M 1; distance M B 3") == "start A-B; M by A-M M-B"
}

test "the start is one from which the most points can be reached" {
  expect order("distance 1 A 1; {triangle}; C left of A B") == "start A-B; C by A-C B-C"
}

test "a shallow crossing is passed over, and its measurement becomes a check" {
  program = compiled(
    "{triangle}; C left of A B; distance A D 8; distance B D 4.01; "
      + "distance C D 4.8; D left of A B; D right of B C"
  )

  // The circles around A and B cross at 3 degrees, A and C at 36, and B and C at 39.
  expect program.checks() == ["A-D"]
}

test "the start is the base, if that was measured" {
  expect order("{triangle}; C left of A B; base C B") == "start B-C; A by A-B A-C"
}

test "among clear crossings, the one that takes the fewest measurements goes first" {
  // C is on a line through B that's square to A B, by way of two measurements. It crosses the
  // circle around B at 90 degrees, and the circle around A at less.
  plan = "distance A B 4; parallel A B X Y; perpendicular X Y B C; C left of A B"

  // The circles cross at 31 degrees in the first room, and at 29 in the second.
  expect order("{plan}; distance A C 7.766; distance B C 6.657") == "start A-B; C by A-C B-C"
  expect order("{plan}; distance A C 8.251; distance B C 7.216").contains("perpendicular")
}

test "an alignment that gives a line counts as used" {
  expect order("distance A B 4; aligned A M B; distance A M 1")
    == "start A-B; M by A-M aligned-A-M-B"
}

expect compiled("right-angle A B C") fails NoDistance { points: ["A", "B", "C"] }
