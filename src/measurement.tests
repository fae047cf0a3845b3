import vectors { vec2 }

const front = Wall { from: "A", to: "B" }
const back = Wall { from: "C", to: "D" }

fn difference(measurement: Measurement, places: List<(F64, F64)>) -> Text {
  comparison = measurement.compare(places.map(((x, y)) => vec2(x, y)))
  comparison.unit.show(comparison.difference())
}

test "each kind of measurement is compared with a drawing" {
  expect difference(:distance("A", "B", 5.02), [(0, 0), (3, 4)]) == "-0.020 m"
  expect difference(:angle("A", "B", "C", 44), [(1, 0), (0, 0), (2, 2)]) == "1.00°"
  expect difference(:right_angle("A", "B", "C"), [(1, 0), (0, 0), (-2, 2)]) == "45.00°"
  expect difference(:parallel(front, back), [(0, 0), (1, 0), (5, 1), (2, 1)]) == "0.00°"
  expect difference(:perpendicular(front, back), [(0, 0), (1, 0), (5, 1), (6, 2)]) == "-45.00°"
  expect difference(:aligned(["A", "M", "N", "B"]), [(0, 0), (1, 0.01), (2, -0.03), (4, 0)])
    == "0.030 m"
}

test "an angle above 180 degrees is compared the long way round" {
  expect difference(:angle("A", "B", "C", 271), [(1, 0), (0, 0), (0, 1)]) == "-1.00°"
}

test "an alignment is off by as much as a point is out of its order" {
  door: Measurement = :aligned(["A", "P", "B"])
  expect difference(door, [(0, 0), (6, 0), (4, 0)]) == "2.000 m"
  expect difference(door, [(1, 1), (-2, -3), (4, 5)]) == "5.000 m"
  expect difference(door, [(0, 0), (4, 0), (4, 0)]) == "0.000 m"

  // Small steps backward add up.
  row: Measurement = :aligned(["A", "P", "Q", "R", "B"])
  expect difference(row, [(0, 0), (2, 0), (1.992, 0), (1.984, 0), (4, 0)]) == "0.016 m"
  expect difference(row, [(4, 0), (3, 0), (2, 0), (1, 0), (0, 0)]) == "0.000 m"
}

expect Unit.meters.show(-0.0001) == "0.000 m"
expect Measurement.distance("A", "B", 4.25).written() == "distance A B 4.25"
expect Measurement.parallel(front, back).written() == "parallel A B C D"
