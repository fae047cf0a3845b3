import ./drawing { draw }
import ./helpers { compiled, usual }

fn fitted(lines: Str) -> Sheet {
  program = compiled(lines)
  fit(program, draw(program), usual)
}

fn broken(lines: Str) -> Text? {
  _ = fitted(lines) catch NoFit(reason) {
    :against(side) = reason else fail reason
    return side.written()
  }

  none
}

test "a fitted drawing shares out the error, and is seen from the start" {
  sheet =
    fitted("distance A B 4; distance B A 4.02; distance B C 3; right-angle A B C; C left of A B")
  expect sheet.places.keys() == ["A", "B", "C"]
  for (point, x, y) in [("A", 0.0, 0.0), ("B", 4.01, 0.0), ("C", 4.01, 3.0)] {
    expect sheet.at(point).x.is_near(x, 1e-12) and sheet.at(point).y.is_near(y, 1e-12)
  }
}

test "a point that isn't fixed comes before curves that touch, and those before a side" {
  flat = "distance A B 4; distance A C 2.001; distance B C 2; distance C B 1.9; C left of A B"
  touching = "distance A M 1.3; distance B M 2.7"
  expect fitted("{flat}; {touching}; distance A X 1") fails NoFit.unfixed
  expect fitted("{flat}; {touching}") fails NoFit.touching("M")
  expect broken(flat) == "C left of A B"
}

test "a line can touch a circle too, and the first such point in the program is named" {
  plan = "distance A B 4; angle A B Z 30; Z left of A B; distance A Z 2; "
    + "distance A M 0.5; distance Z M 1.5"
  expect fitted(plan) fails NoFit.touching("Z")
}

test "two lines, and curves that cross at a hair, don't only touch" {
  expect fitted("distance A B 4; angle A B C 30; angle B A C 30; C left of A B") succeeds
  expect fitted("distance A B 4; distance A C 2; distance B C 2.000001; C left of A B") succeeds
}

test "a fit that lays a point on a line goes against its side, however nearly it's pulled past" {
  plan = "distance A B 4; distance A C 2; distance B C 2.01; C left of A B"
  expect broken("{plan}; distance C B {each(1.9, 1.98, 1.98999, 1.99)}") == "C left of A B"
  expect broken("{plan}; distance C B 1.99001") is none
}

test "a side that was close from the start is kept" {
  expect broken("distance A B 4; distance B C 3; angle A B C 179.99999; C left of A B") is none
}

test "an alignment's order is a side to keep" {
  plan = "distance A B 4; aligned A P B; distance A P 3.99; distance P A 4.1"
  expect broken(plan) == "obtuse A P B"
}

test "of the sides that a fit goes against, the first in the program is named" {
  plan = "distance A B 4; distance A Z 2.01; distance B Z 2; distance Z B 1.9; Z left of A B; "
    + "distance A C 1.01; distance Z C 1.01; distance C Z 0.9; C left of A Z"
  expect broken(plan) == "Z left of A B"
}

test "a fit doesn't leap over a flat angle, to the mirror image of the low point that's near" {
  sheet = fitted(
    "distance A B 4.150; distance B A 4.146; distance A C 1.152; distance C A 0.153; "
      + "distance C B 3.065; distance C B 3.064; angle A B C 6.275; C left of A B"
  )
  expect sheet.at("C").x.is_near(0.795, 0.0005) and sheet.at("C").y.is_near(0.077, 0.0005)
}

test "a fit ends at a side if a length was written in millimeters" {
  room = "distance A B 4; distance B C 3; distance A C 5; C left of A B; angle B A D 80; "
    + "distance A D 3; D left of A B; angle A D C 100; distance B D 4.55"
  expect broken("{room}; distance D B {each("4550", "4550000", "1{"0".repeat(12)}")}") is not none
}

test "a fit that runs off with a point goes against its side" {
  plan = "distance A B 4; angle B A X 89; angle A B X 89; X left of A B; angle X B A 95"
  expect broken(plan) == "X left of A B"
}
