import vectors { vec2 }
import ./plan { read_plan }

// Lists what's true of a place, the origin and a point on the x axis, in that order.
fn kinds_at(x: F64, y: F64) -> List<Kind> {
  Kind.all.filter(kind => is_decisive(kind.margin(vec2(x, y), vec2(0.0, 0.0), vec2(4.0, 0.0))))
}

expect kinds_at(1, 1) == [:left, :acute]
expect kinds_at(-1, -1) == [:right, :obtuse]
expect kinds_at(1, 1e-15) == [:acute]
expect kinds_at(1e-15, 1) == [:left]
expect kinds_at(1e-15, 1e-15) == []
expect kinds_at(1, 1e-6) == [:left, :acute]
expect kinds_at(-1e-6, 1) == [:left, :obtuse]
expect Kind.all.map(kind => kind.opposite()) == [:right, :left, :obtuse, :acute]

// Lists the kinds that are narrow for a corner of that many degrees, at the second point or
// another.
fn narrow_at(degrees: F64, shift: Int = 0) -> List<Kind> {
  radians = degrees.to_radians()
  places = [vec2(radians.cos(), radians.sin()) * 3.0, vec2(0.0, 0.0), vec2(4.0, 0.0)]
  Kind.all.filter(kind => {
    kind.is_narrow(places[shift], places[(shift + 1) % 3], places[(shift + 2) % 3])
  })
}

expect narrow_at(each(179.001, 180.0, 180.999), each(0..3)) == [:left, :right]
expect narrow_at(each(179.0, 181.0), each(0..3)) == []
expect narrow_at(each(89.0, 90.0, 91.0, -91.0)) == [:acute, :obtuse]
expect narrow_at(each(88.999, 91.001)) == []
expect narrow_at(90, each(1, 2)) == []

expect Side { kind: :left, first: "C", second: "A", third: "B" }.written() == "C left of A B"
expect Side { kind: :acute, first: "A", second: "B", third: "C" }.written() == "acute A B C"

// Says whether a side opens a measurement to the left, if it opens it.
fn opens_leftward(side: Str, measurement: Str) -> Bool? {
  plan = read_plan("{side}\n{measurement}")
  plan.sides[0].opens_leftward(plan.measurements.values()[0])
}

test "only a left or a right about its own three points says which way an angle opens" {
  angle = "angle A B C 100"
  expect opens_leftward(each("C left of B A", "B left of A C", "C right of A B"), angle) == true
  expect opens_leftward(each("C left of A B", "A left of B C", "C right of B A"), angle) == false
  expect opens_leftward(each("C left of A D", "obtuse A B C"), angle) is none
  expect opens_leftward("C left of A B", each("right-angle A B C", "aligned A B C")) is none
}
