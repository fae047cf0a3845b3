import ./measurement { Wall }
import ./plan { read_plan }
import ./program { Start }
import ./side { Kind, Side }

const front = Wall { from: "A", to: "B" }
const around_a: Curve = :circle("A", "A-C")
const around_b: Curve = :circle("B", "B-C")

// Locates C, with A at the origin and B at (4, 0).
fn locate_c(first: Curve, second: Curve, kinds: List<Kind>) -> Text {
  text = "distance A B 4\ndistance A C 5\ndistance B C 3\nangle A B C 135\nright-angle A C B"
  measurements = read_plan(text).measurements
  sides = kinds.map(kind => Side { kind, first: "C", second: "A", third: "B" })
  sheet = Sheet(Start { wall: front, by: "A-B" }, measurements)
  place = locate(Step { point: "C", first, second, sides }, sheet, measurements).place
  "{place.x.to_fixed(2)} {place.y.to_fixed(2)}"
}

test "a side chooses between two crossings" {
  expect locate_c(around_a, around_b, [:left]) == "4.00 3.00"
  expect locate_c(around_a, around_b, [:right]) == "4.00 -3.00"
}

test "a point isn't placed if the sides leave both crossings, or neither" {
  expect locate_c(around_a, around_b, []) fails :ambiguous(_, _)
  expect locate_c(around_a, around_b, [:acute]) fails :ambiguous(_, _)
  expect locate_c(around_a, around_b, [:obtuse]) fails :wrong_side([_])
  expect locate_c(around_a, around_b, [:left, :right]) fails :wrong_side([_, _])
}

test "a line is turned by an angle" {
  expect locate_c(:line("B", front, [Turn { way: :right, by: "A-B-C" }]), around_b, [:left])
    == "6.12 2.12"
  expect locate_c(:line("B", front, [Turn { way: :left, by: "A-B-C" }]), around_b, [:left])
    == "1.88 2.12"
}

test "a line from the end of an arc's chord meets the arc in just one other place" {
  arc: Curve = :arc(front, Turn { way: :square, by: "right-angle-A-C-B" })
  expect locate_c(arc, :line("A", front, [Turn { way: :right, by: "A-B-C" }]), []) == "2.00 2.00"
  expect locate_c(arc, :line("A", front, []), []) fails :only_at_own_point
}
