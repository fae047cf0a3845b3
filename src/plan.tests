fn listed(text: Str) -> List<Text> {
  read_plan(text).measurements.map((name, measurement) => "{name}: {measurement.written()}")
}

fn mistake_in(text: Str) -> Text {
  _ = read_plan(text) catch e { return "{e.number}: {e.message}" }
  "none"
}

test "every kind of line is read" {
  text = """
    \u{feff}# A sala
    north: distance A B 4,20  # by laser
    angle A B C 97.5°

    right-angle B C D
    parallel A B D C
    perpendicular A D B E
    aligned A M N B
    obtuse A B C
    C left of A B
    C left of A B
    base A Z
    """
  expect listed(text) == [
    "A-B-C: angle A B C 97.5",
    "aligned-A-M-N-B: aligned A M N B",
    "north: distance A B 4.2",
    "parallel-A-B-D-C: parallel A B D C",
    "perpendicular-A-D-B-E: perpendicular A D B E",
    "right-angle-B-C-D: right-angle B C D",
  ]
  plan = read_plan(text)
  expect plan.sides.map(side => side.written()) == ["C left of A B", "obtuse A B C"]
  expect plan.points() == ["A", "B", "C", "D", "E", "M", "N", "Z"]
}

test "something that was measured twice is kept twice" {
  expect listed("distance A B 4.21\ndistance A B 4.2\ndistance A B 4.2")
    == ["A-B: distance A B 4.2", "A-B.2: distance A B 4.2", "A-B.3: distance A B 4.21"]
}

test "a name is the same however its accents and spaces were typed" {
  expect read_plan("distance vão B 1\r\ndistance\u{a0}va\u{303}o\tC 2").points()
    == ["B", "C", "vão"]
}

expect listed("perpendicular B A C B") == ["right-angle-A-B-C: right-angle A B C"]

test "a mistake is reported with its line" {
  expect mistake_in("\ndistance A B") == "2: write this as in `distance A B 4.20`"
  expect mistake_in("distance A A 1") == "1: A is named twice"
  expect mistake_in("distance A B 0") == "1: a distance has to be more than 0"
  expect mistake_in("distance A B -1") == "1: `-1` isn't a number such as 4.20 or 4,20"
  expect mistake_in("distance A B 1.200,5") == "1: `1.200,5` isn't a number such as 4.20 or 4,20"
  expect mistake_in("distance A B 1{"0".repeat(200)}")
    == "1: that distance is too extreme to work with"
  expect mistake_in("angle A B C 360") == "1: an angle has to be between 0 and 360 degrees"
  expect mistake_in("angle A B C 180") == "1: for a straight angle, write `aligned A B C`"
  expect mistake_in("aligned A B") == "1: write this as in `aligned A B C`"
  expect mistake_in("parallel A B B C").contains("write `aligned`")
  expect mistake_in("perpendicular A B B A") == "1: a wall can't be perpendicular to itself"
  expect mistake_in(each("A left of A B", "acute A B A", "obtuse B A A")) == "1: A is named twice"
  expect mistake_in("C left A B") == "1: write this as in `C left of A B`"
  expect mistake_in("distance base B 1") == "1: a point can't be named `base`"
  expect mistake_in("distance A-1 B 1").starts_with("1: `A-1` isn't a name")
  expect mistake_in("base A B\nbase A C") == "2: a plan can have only one base"
  expect mistake_in("n: distance A B 1\nn: distance B C 1") == "2: two measurements are labeled n"
  expect mistake_in("n:") == "1: a label has to be followed by a measurement"
  expect mistake_in("wall A B 3").starts_with("1: expected distance, angle")
}
