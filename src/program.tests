import ./plan { read_plan }
import ./side { Side }

const start = Start { wall: Wall { from: "A", to: "B" }, by: "A-B" }

fn measurements() -> Measurements {
  read_plan("distance A B 4\ndistance A C 5\ndistance B C 3\nright-angle A B C").measurements
}

fn step_to_c(second: Curve, sides: List<Side> = []) -> Step {
  Step { point: "C", first: :circle("A", "A-C"), second, sides }
}

test "the measurements that no step uses are the checks" {
  var program = Program(measurements(), start)
  expect program.checks() == ["A-C", "B-C", "right-angle-A-B-C"]
  program.add(step_to_c(:line("B", start.wall, [Turn { way: :square, by: "right-angle-A-B-C" }])))
  expect program.checks() == ["B-C"]
}

test "a step can't use a point that comes later, or fix one again" {
  var program = Program(measurements(), start)
  expect program.add(step_to_c(:line("C", start.wall, []))) fails :not_yet_fixed("C")

  later = Side { kind: :left, first: "C", second: "A", third: "D" }
  expect program.add(step_to_c(:circle("B", "B-C"), [later])) fails :not_yet_fixed("D")

  program.add(step_to_c(:circle("B", "B-C")))
  expect program.add(step_to_c(:circle("B", "B-C"))) fails :fixed_twice("C")
}

test "a step can't use a measurement of something else" {
  var program = Program(measurements(), start)
  expect program.add(step_to_c(:circle("B", "A-C"))) fails :unsuitable("A-C")
  expect program.add(step_to_c(:circle("B", "other"))) fails :unsuitable("other")
  expect program.add(step_to_c(:arc(start.wall, Turn { way: :left, by: "B-C" }))) fails :unsuitable(
    "B-C"
  )
  expect Program(measurements(), Start { ..start, by: "B-C" }) fails :unsuitable("B-C")
}
