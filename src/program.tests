import ./plan { read_plan }
import ./step { Way }

const start = Start { wall: Wall { from: "A", to: "B" }, by: "A-B" }

fn measurements() -> Measurements {
  read_plan("distance A B 4\ndistance A C 5\ndistance B C 3\nright-angle A B C").measurements
}

fn step_to_c(second: Curve, sides: List<Side> = []) -> Step {
  Step { point: "C", first: :circle("A", "A-C"), second, sides }
}

test "the measurements that no step uses are the checks" {
  var program = Program(measurements(), start)
  expect program.checks() == ["A-C", "B-C", "right-angle-A-B-C"]
  program.add(step_to_c(:line("B", start.wall, [Turn { way: :square, by: "right-angle-A-B-C" }])))
  expect program.checks() == ["B-C"]
}

test "a step can't use a point that comes later, or fix one again" {
  var program = Program(measurements(), start)
  expect program.add(step_to_c(:line("C", start.wall, []))) fails :not_yet_fixed("C")

  later = Side { kind: :left, first: "C", second: "A", third: "D" }
  expect program.add(step_to_c(:circle("B", "B-C"), [later])) fails :not_yet_fixed("D")

  program.add(step_to_c(:circle("B", "B-C")))
  expect program.add(step_to_c(:circle("B", "B-C"))) fails :fixed_twice("C")
}

test "a step can't use a measurement of something else" {
  var program = Program(measurements(), start)
  expect program.add(step_to_c(:circle("B", "A-C"))) fails :unsuitable("A-C")
  expect program.add(step_to_c(:circle("B", "other"))) fails :unsuitable("other")
  expect program.add(step_to_c(:arc(start.wall, Turn { way: :left, by: "B-C" }))) fails :unsuitable(
    "B-C"
  )
  expect Program(measurements(), Start { ..start, by: "B-C" }) fails :unsuitable("B-C")
}

test "a curve turns only in a way that its measurement allows" {
  (line, allowed) = each(
    ("distance B C 3", ""),
    ("angle A B C 60", "left right"),
    ("right-angle A B C", "square"),
    ("perpendicular A B C D", "square"),
    ("parallel A B C D", "straight"),
    ("aligned A B C", "straight"),
  )
  given = read_plan("distance A B 4\ndistance A C 5\nright-angle B A C\nm: {line}").measurements
  turn = Turn { way: each(Way.all), by: "m" }
  is_arc = each(false, true)
  earlier = Turn { way: :square, by: "right-angle-B-A-C" }
  curve: Curve = if is_arc {
    :arc(start.wall, turn)
  } else {
    :line("B", start.wall, [earlier, turn])
  }

  var program = Program(given, start)
  if allowed.contains(turn.way.name) and not (is_arc and turn.way == :straight) {
    expect program.add(step_to_c(curve)) succeeds
  } else {
    expect program.add(step_to_c(curve)) fails :unsuitable("m")
  }
}
