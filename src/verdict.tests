import vectors { vec2 }
import ./drawing { draw }
import ./helpers { compiled }
import ./plan { read_plan }

test "each kind of measurement is held to the tolerance for its own unit" {
  // A B C D is a rectangle of 4 m by 3 m, but for C, which is 0.1 m too far to the right. That
  // tilts B C by 1.909 degrees. E is on A B, and M is 0.1 m from it.
  var sheet = draw(compiled("distance A B 4")).sheet
  sheet.put("C", vec2(4.1, 3.0))
  sheet.put("D", vec2(0.0, 3.0))
  sheet.put("E", vec2(2.0, 0.0))
  sheet.put("M", vec2(1.0, -0.1))
  line = each(
    "distance C D 4",
    "distance C D 4.2",
    "aligned A M B",
    "angle A B C 90",
    "angle A B C 270",
    "right-angle A B C",
    "parallel A D B C",
    "perpendicular A E B C",
  )
  finding = examine(sheet, read_plan(line).measurements.values()[0])
  is_length = line.starts_with("distance") or line.starts_with("aligned")
  expect finding.is_within(Tolerance { meters: 0.1, degrees: 1.91 })
  expect finding.is_within(Tolerance { meters: 0.1, degrees: 1.909 }) == is_length
  expect finding.is_within(Tolerance { meters: 0.09999, degrees: 1.91 }) != is_length
}
