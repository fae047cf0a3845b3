import ./helpers { compiled, usual }
import ./listing { read_program }
import ./measurement { Unit }

const wall = "distance A B 4"

// Returns where a point is drawn, given `wall` and these lines.
fn place_of(point: Point, lines: Str) -> Text {
  place = draw(compiled("{wall}; {lines}")).sheet.places.get(point) else return "none"
  "{Unit.meters.digits(place.x)} {Unit.meters.digits(place.y)}"
}

const exact = Tolerance { meters: 0, degrees: 0 }

test "an angle and a distance fix a point, however its side is worded" {
  angle = each("angle A B C 120", "angle C B A 120", "angle A B C 240")
  side = each("C left of A B", "C right of B A", "A left of B C", "B right of A C")
  expect place_of("C", "distance B C 2; {angle}; {side}") == "5.000 1.732"
}

test "two angles fix a point" {
  expect place_of("C", "angle A B C 45; angle B A C 45; C right of A B") == "2.000 -2.000"
}

test "parallel and perpendicular walls fix a point" {
  corner = "distance B C 3; right-angle A B C; C left of A B"
  expect place_of("D", "{corner}; parallel A B C D; parallel B C A D") == "0.000 3.000"
  expect place_of("D", "{corner}; parallel A B C D; perpendicular A C B D") == "1.750 3.000"
}

test "a direction passes through walls that aren't drawn yet" {
  corners = "right-angle A B C; right-angle B C D; right-angle C D A"
  expect place_of("C", "{corners}; distance A D 3; D left of A B") == "4.000 3.000"
}

test "an angle at the new point puts it on a circle" {
  expect place_of("C", "right-angle A C B; distance A C 2; C left of A B") == "1.000 1.732"
  expect place_of("C", "angle A C B 45; right-angle A B C; C right of A B") == "4.000 -4.000"
}

test "a point is fixed by the angles at which it sees three corners" {
  corner = "distance B C 4; right-angle A B C; C left of A B"
  sights = "angle A P B 90; angle B P C 90; P left of A B; P left of B C"
  expect place_of("P", "{corner}; {sights}") == "2.000 2.000"
}

test "aligned points keep their order" {
  door = "aligned A M N B; distance B N 1; distance M N 0.8"
  expect place_of("M", door) == "2.200 0.000"
  expect place_of("E", "aligned A B E; distance B E 1") == "5.000 0.000"
  expect place_of("E", "aligned E A B; distance B E 5") == "-1.000 0.000"
  expect place_of("E", "aligned A E B; distance B E 5") == "none"

  // The side is about a point's nearest neighbors, and not the ends of the row.
  expect place_of("N", "aligned A M N B; distance A M 2; distance M N 1") == "3.000 0.000"
  expect place_of("N", "aligned A M N B; distance A M 2; distance B N 3") == "none"
  expect place_of("N", "aligned A M B N; distance A M 2; distance B N 1") == "5.000 0.000"
}

test "an alignment passes its direction to the walls along it" {
  niche = "aligned A M B; distance A M 1; right-angle B M P; distance M P 2; P right of A B"
  expect place_of("P", niche) == "1.000 -2.000"
}

test "a used measurement that the drawing doesn't keep still counts against it" {
  // C D lends its direction to the line from B to E. C and D are fixed by distances alone, since
  // the parallel through C misses the circles of D.
  program = compiled(
    "{wall}; parallel A B C D; perpendicular C D B E; distance B E 3; E left of A B; "
      + "distance A C 5.4; distance B C 5.4; C left of A B; "
      + "distance B D 1.55; distance E D 1.55; D right of B E"
  )
  drawing = draw(program)
  expect drawing.unfixed.is_empty() and program.checks().is_empty()
  expect not drawing.is_good(program, usual)
}

test "a step gives no place if the points that it takes a direction from are in one place" {
  curve =
    each("line through A along C D then square by r", "circle through C D turning square by r")
  program = read_program("""
    riscar program 1
    input ab = distance A B 4
    input ac = distance A C 5
    input ad = distance A D 5
    input bc = distance B C 3
    input bd = distance B D 3
    input be = distance B E 4
    input r = right-angle C E D
    start A B by ab
    fix C
      on circle around A radius ac
      on circle around B radius bc
      where C left of A B
    fix D
      on circle around A radius ad
      on circle around B radius bd
      where D left of A B
    fix E
      on circle around B radius be
      on {curve}
    end
    """)
  drawing = draw(program)
  expect drawing.sheet.places.keys() == ["A", "B", "C", "D"] and drawing.unfixed.keys() == ["E"]
  expect drawing.unfixed["E"][0].starts_with("C and D fall in the same place")
}

test "walls whose ends fall in one place never count as parallel" {
  program = compiled(
    "{wall}; distance A C 5; distance B C 3; C left of A B; "
      + "distance A D 5; distance B D 3; D left of A B; perpendicular A B C D; parallel A B C D"
  )
  drawing = draw(program)
  expect examine(drawing.sheet, program.measurements["parallel-A-B-C-D"]) is :no_direction
  expect not drawing.is_good(program, exact)
}
