import ./plan { read_plan }

test "two points are in one place only if they differ by rounding, at the drawing's size" {
  start = Start { wall: Wall { from: "A", to: "B" }, by: "A-B" }
  var sheet = Sheet(start, read_plan("distance A B 4").measurements)
  sheet.put("C", vec2(4.0, 1e-6))
  expect sheet.direction(Wall { from: "B", to: "C" }) == vec2(0.0, 1.0)
  sheet.put("D", vec2(1e9, 0.0))
  expect sheet.direction(Wall { from: "B", to: "C" }) is none
}
