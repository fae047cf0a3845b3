import ./helpers { compiled }

fn reasons(lines: Str) -> List<Text> {
  compiled(lines).unfixed.map((point, texts) => "{point}: {texts.join(" / ")}")
}

const triangle = "distance A B 4; distance A C 5; distance B C 3"

test "a point with too few measurements is named, even if only a side mentions it" {
  expect reasons("distance A B 4; distance B C 3; Z left of A B") == [
    "C: it lies on the circle around B, but needs a second line or circle",
    "Z: no line or circle leads to it from the points that are fixed",
  ]
}

test "a point with two places comes with the side to state" {
  expect reasons(triangle) == [
    "C: the circle around A and the circle around B cross in two places, 6.000 m apart; "
      + "state `C left of A B` or `C right of A B`",
  ]
}

test "circles that fail to meet come with the three distances that clash" {
  expect reasons("{triangle}; C left of A B; distance A D 1; distance C D 2") == [
    "D: the circle around A and the circle around C fail to meet by 2.000 m; "
      + "responsible: A-D = 1, C-D = 2, A-C = 5",
  ]
  expect reasons("distance A B 1; distance A C 5; distance B C 3") == [
    "C: the circle around A and the circle around B fail to meet by 1.000 m, as one is inside the "
      + "other; responsible: A-C = 5, B-C = 3, A-B = 1",
  ]
}

test "if no distance joins the centers, those that placed them are responsible" {
  plan = "{triangle}; C left of A B; distance A D 3; distance C D 4; D left of A C; "
    + "distance A X 2; distance B X 3; X right of A B; distance B E 1; distance D E 1"
  expect reasons(plan) == [
    "E: the circle around B and the circle around D fail to meet by 3.000 m; "
      + "responsible: B-E = 1, D-E = 1, A-D = 3, C-D = 4, A-C = 5, B-C = 3, A-B = 4, "
      + "`D left of A C`, `C left of A B`",
  ]
}

test "curves that fail to meet are reported even if two lines are parallel too" {
  wall = "distance A B 4; distance B E 6; distance E F 2; aligned A B E F"
  circles = "right-angle A C B; right-angle E C F"
  [both] = reasons("{wall}; {circles}; right-angle C A B; right-angle C E F")
    else panic("only C is unfixed")
  expect both.contains("the line through A and the line through E are parallel")
  expect both.contains("the line through E and the circle through A and B fail to meet by 6.000 m")
}

test "no other trouble hides circles that fail to meet" {
  (side, other_trouble) =
    each(("", "cross in two places"), ("obtuse A C B", "don't cross anywhere"))
  [all] = reasons("{triangle}; distance C A 5; far: distance B C 10; {side}")
    else panic("only C is unfixed")
  expect all.contains("fail to meet by") and all.contains("far = 10")
  expect all.contains(other_trouble)

  // The two circles around A coincide, but that isn't worth saying beside the rest.
  expect not all.contains("coincide")
}

test "a point that only a side mentions is to blame only if that side is broken" {
  plan = "{triangle}; C left of A B; Z left of A C; Z right of A C"
  expect reasons("{plan}; distance A Z 1; distance B Z 1")[0]
    .ends_with("responsible: A-Z = 1, B-Z = 1, A-B = 4")
  expect reasons("{plan}; distance A Z 3; distance B Z 3")[0]
    .ends_with("responsible: A-Z = 3, B-Z = 3, A-C = 5, B-C = 3, A-B = 4, `C left of A B`")
}

test "sides that rule out both crossings are named" {
  expect reasons("{triangle}; C left of A B; obtuse A C B")[0]
    .contains("don't cross anywhere that fits `C left of A B` and `obtuse A C B`")
}

test "an angle that could open either way comes with the side to state" {
  expect reasons("distance A B 4; distance B C 3; angle A B C 100") == [
    "C: it lies on the circle around B, but needs a second line or circle / "
      + "the angle A-B-C could open either way; state `C left of A B` or `C right of A B`",
  ]
}

test "a circle that falls short of a line comes with the angle and the distances" {
  expect reasons("distance A B 4; distance A C 3; right-angle A B C") == [
    "C: the circle around A and the line through B fail to meet by 1.000 m; "
      + "responsible: A-C = 3, right-angle-A-B-C, A-B = 4",
  ]
}

test "two crossings on the same side of a wall are told apart by an angle" {
  expect reasons("distance A B 4; distance A C 3; angle A B C 30; C left of A B")[0]
    .ends_with("state `acute A C B` or `obtuse A C B`")
}

test "if no side would tell two crossings apart, none is suggested" {
  wall = "distance A B 7.2; distance A M 3.6; aligned A M B"
  expect reasons("{wall}; angle B A P 25.35; angle M P B 71.57; P left of A B; P left of M B")[0]
    .ends_with("no side about A, B, M tells them apart, so it needs another measurement")
}

test "the side that says which way an angle opens is blamed along with the angle" {
  corner = "distance A B 4; distance B C 3; right-angle A B C; C left of A B"
  plan = "{corner}; angle B C D 60; distance A D 1; acute A D C"
  expect reasons("{plan}; D left of B C").is_empty()
  expect reasons("{plan}; D right of B C") == [
    "D: the circle around A and the line through C fail to meet by 3.598 m; "
      + "responsible: A-D = 1, B-C-D = 60, B-C = 3, right-angle-A-B-C, A-B = 4, "
      + "`C left of A B`, `D right of B C`",
  ]
}

test "a measurement is blamed if it moved a point by which a side chose a crossing" {
  landmark = "distance A X 3; X left of A B; C left of A X"
  corners = "{triangle}; distance A Y 3; distance B Y 5; Y left of A B"
  plan = "{landmark}; {corners}; distance C D 2.5; distance Y D 2.5; D left of Y C"
  expect reasons("{plan}; distance B X 1.5").is_empty()

  [reason] = reasons("{plan}; distance B X 6.9") else panic("only D is unfixed")
  expect reason.contains("fail to meet by 2.211 m") and reason.contains("B-X = 6.9")
}

test "a miss of a millimeter doesn't hide a distance that's ten times too long" {
  plan = "{triangle}; C left of A B; distance A D 1.999; distance B D 2; D right of A C"
  expect reasons("{plan}; distance C D 3.6; acute A C D").is_empty()
  expect reasons("{plan}; distance C D 36; acute A C D") == [
    "D: the circle around A and the circle around B fail to meet by 0.001 m; "
      + "responsible: A-D = 1.999, B-D = 2, A-B = 4 / "
      + "the circle around A and the circle around C fail to meet by 29.001 m, as one is inside "
      + "the other; responsible: A-D = 1.999, C-D = 36, A-C = 5 / "
      + "the circle around B and the circle around C fail to meet by 31.000 m, as one is inside "
      + "the other; responsible: B-D = 2, C-D = 36, B-C = 3",
  ]
}

test "a side is suggested even if it has to be about a point that the step doesn't use" {
  wall = "distance A B 7.2; distance A M 3.6; aligned A M B"
  plan = "{wall}; angle B A P 25.35; angle M P B 71.57; P left of A B; P left of M B; "
    + "distance A C 7; distance B C 5; C left of A B"
  [reason] = reasons(plan) else panic("only P is unfixed")
  expect reason.contains("; state `")

  side = reason.split('`').get(each(1, 3)) else panic("two sides are suggested")
  expect reasons("{plan}; {side}").is_empty()
}

// Nothing can be reached from A B, which comes first by name. A has to wait for B C D.
const late_corner =
  "distance A B 3; parallel A B C D; A left of B C; distance B C 4; distance C D 3"

test "circles that fail to meet are reported, wherever the compiler starts" {
  expect reasons("{late_corner}; distance B D 5; D left of B C").is_empty()
  expect reasons("{late_corner}; distance B D 50; D left of B C")[1]
    == "D: if the drawing starts from B C, then at D the circle around B and the circle around C "
      + "fail to meet by 43.000 m, as one is inside the other; "
      + "responsible: B-D = 50, C-D = 3, B-C = 4"
}

test "a missing side is suggested, wherever the compiler starts" {
  expect reasons("{late_corner}; distance B D 5")[1]
    .ends_with("state `D left of B C` or `D right of B C`")
}

test "lines that are nearly parallel give way to any other pair of a point's curves" {
  thin = "distance A B 0.2; angle B A X 89.8; angle A B X 89.8; X left of A B"
  expect reasons(thin) == [
    "X: the line through B and the line through A are within 0.5° of parallel; "
      + "responsible: A-B-X = 89.8, B-A-X = 89.8, A-B = 0.2, `X left of A B`",
  ]
  expect reasons("{thin}; distance A X 28.648").is_empty()
}

test "circles may cross at less than 0.5 degrees" {
  expect reasons("distance A B 0.2; distance A X 30; distance B X 30; X left of A B").is_empty()
  expect reasons("distance A B 4; distance A X 4.00001; right-angle A B X; X left of A B")
    .is_empty()
}
