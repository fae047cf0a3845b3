import random { Rng }
import ./auditor { Places, strain_of }
import ./plan { read_plan }
import ./rooms { random_room }

// The smaller tolerance is 1, so no weight is scaled, and the strain is as README.md defines it.
const loose = Tolerance { meters: 1, degrees: 4 }

fn strain_on(lines: [Text], places: Places, tolerance: Tolerance = loose) -> Strain {
  Strain(read_plan(lines.join("\n")).measurements, tolerance, places)
}

// Returns a plan, and a drawing that has nothing to do with it.
fn scribble(edit rng: Rng) -> (List<Text>, Places) {
  room = random_room(edit rng)
  var places = Places()
  for index in 0..room.corners.size { places["{index}"] = vec2(rng.float(), rng.float()) * 9 }
  (room.haphazard_plan(edit rng), places)
}

test "the strain is what the auditor finds, for every kind of measurement" (seed: u64) {
  var rng = random.new(seed)
  (lines, places) = scribble(edit rng)
  expect strain_on(lines, places)
    .total(places.values())
    .is_near(strain_of(lines, places, loose.meters, loose.degrees), 1e-7)
}

test "a term's slopes say how it changes as a point moves" (seed: u64) {
  var rng = random.new(seed)
  (lines, drawn) = scribble(edit rng)
  places = drawn.values()
  moves = places.map(_ => vec2(rng.float(), rng.float()) * 1e-9)
  moved = List.filled_by(places.size, index => places[index] + moves[index])
  for term in strain_on(lines, drawn).terms {
    reading = term.reading(places)
    var change = 0.0
    for index, point in term.points() { change += reading.slopes[index].dot(moves[point]) }
    expect (term.reading(moved).off - reading.off).is_near(change, 1e-12 + change.abs() * 1e-4)
  }
}

fn wall_with_door() -> Places {
  Map.of_pairs(
    [("A", vec2(0.0, 0.0)), ("P", vec2(5.0, 3.0)), ("Q", vec2(1.0, -4.0))]
      + [("B", vec2(2.0, 0.0)), ("twin", vec2(2.0, 0.0))]
  )
}

test "an alignment counts each inner point's distance from its line, and not their order" {
  places = wall_with_door()
  expect strain_on(["aligned A P Q B"], places).total(places.values()) == 3 * 3 + 4 * 4
}

test "an angle over 180 is strained as the rest of the circle is" {
  places = wall_with_door()
  expect strain_on(["angle A B P 225"], places).total(places.values()).is_near(0, 1e-20)
  expect strain_on(["angle A B P 228"], places).total(places.values()).is_near(9, 1e-9)
}

test "a measurement that has no direction adds nothing" {
  places = wall_with_door()
  line = each("angle A B twin 30", "parallel B twin P Q", "aligned B P twin")
  expect strain_on([line], places).total(places.values()) == 0
}

test "no tolerance is too extreme to tell a strain by" {
  places = wall_with_door()
  tolerance = Tolerance { meters: each(1e-320, 1e308), degrees: 0.5 }
  expect strain_on(["distance A B 5"], places, tolerance).total(places.values()) == 9
}
