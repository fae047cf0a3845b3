import ./drawing { draw }
import ./helpers { compiled }
import ./listing { read_program, write_program }

// Says why a point isn't fixed, if it isn't.
fn obstacle(point: Text, lines: Str) -> Text? {
  reasons = try compiled(lines).unfixed.get(point)
  reasons[0]
}

test "a side about the three points of an angle chooses, but only for a step that uses the angle" {
  wall = "distance A B 4; C left of A B"
  expect obstacle("C", "{wall}; distance B C 3; angle A B C 179.9") is none
  expect obstacle("C", "{wall}; distance A C 3; angle A C B 179.9") is none

  // The line is 0.1 degrees off A B here too, but it takes its direction from B D.
  corner = "distance B D 2; right-angle A B D; D left of A B; angle D B C 89.9; C right of B D"
  saved = write_program(compiled("{wall}; {corner}; distance B C 3"))
  loose = read_program(saved.replace("  where C right of B D\n", ""))
  expect draw(loose).unfixed["C"][0].contains("cross in two places")
}

test "a crossing that's exactly on a side's line isn't ruled out, unless it's at one of its points" {
  room = "distance A B 6; right-angle B A E; distance A E 4; E left of A B; C left of A B; "
    + "right-angle A E D; distance E D 6; D right of A E"
  expect obstacle("C", "{room}; distance C E 5; distance C D 5")?.contains("two places") == true
  expect obstacle("C", "{room}; distance C E 4; distance C D {52.0.sqrt()}") is none
}
