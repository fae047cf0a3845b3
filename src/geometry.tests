import vectors { vec2 }

type Coordinate = Int where -20 <= it <= 20
data Spot { x: Coordinate, y: Coordinate }

fn Spot.vec(self) -> Vec { vec2(F64(@x) / 10, F64(@y) / 10) }

fn circle(x: F64, y: F64, radius: F64) -> Shape { :circle(vec2(x, y), radius) }
fn level_line(y: F64) -> Shape { :line(vec2(0.0, y), vec2(1.0, 0.0)) }

fn shape_through(place: Vec, other: Vec, is_line: Bool) -> Shape {
  span = distance(place, other)
  if is_line { :line(other, (place - other) / span) } else { :circle(other, span) }
}

fn distance_from(shape: Shape, place: Vec) -> F64 {
  match shape {
    :line(through, direction) => (place - through).cross(direction).abs()
    :circle(center, radius) => (distance(center, place) - radius).abs()
  }
}

test "shapes drawn through a place cross there, and only where both of them pass" (
  place: Spot,
  a: Spot,
  b: Spot,
) {
  if place == a or place == b { return }
  first = shape_through(place.vec(), a.vec(), each(false, true))
  second = shape_through(place.vec(), b.vec(), each(false, true))
  places = crossings(first, second) catch miss {
    cross = (a.x - place.x) * (b.y - place.y) - (a.y - place.y) * (b.x - place.x)
    dot = (a.x - place.x) * (b.x - place.x) + (a.y - place.y) * (b.y - place.y)
    expect miss == if cross == 0 { :same_shape } else { :nearly_parallel }

    // The tangent of 0.5 degrees is 0.008726868.
    if cross != 0 {
      expect first is :line(_, _) and second is :line(_, _)
      expect cross.abs() * 1_000_000_000 < dot.abs() * 8_726_868
    }

    return
  }

  expect places.any(found => distance(found, place.vec()) < 1e-9)
  expect places.all(found => distance_from(first, found) + distance_from(second, found) < 1e-9)
}

test "shapes that touch meet once, despite rounding" {
  expect crossings(circle(0, 0, 0.1), circle(0.3, 0, 0.2)).size == 1
  expect crossings(circle(0, 0, 0.3), circle(0.1, 0, 0.2)).size == 1
  expect crossings(level_line(0.1 + 0.2), circle(0, 0, 0.3)).size == 1
}

test "shapes that don't meet say why, and by how much" {
  expect crossings(circle(0, 0, 1), circle(5, 0, 2)) fails :apart(gap) and gap == 2
  expect crossings(circle(0, 0, 1), circle(1, 0, 5)) fails :nested(gap) and gap == 3
  expect crossings(circle(0, 0, 1), circle(0, 0, 1)) fails :same_shape
  expect crossings(circle(0.3, 0, 1), circle(0.1 + 0.2, 0, 1)) fails :same_shape
  expect crossings(level_line(0), :line(vec2(10.0, 0.001), vec2(1.0, 0.0))) fails :parallel
  expect crossings(circle(0, 0, 1), level_line(4)) fails :apart(gap) and gap == 3
  expect crossings(level_line(0), level_line(1)) fails :parallel
  expect crossings(circle(0, 0, 1e200), level_line(0)) fails :out_of_range
}

test "shapes that nearly touch are told from those that do" (center: Spot, degrees: u8) {
  radius = each(0.05, 3.0, 80.0)
  gap = each(1e-6, 0.001, 0.002)
  outward = vec2(F64(degrees).to_radians().cos(), F64(degrees).to_radians().sin())
  round: Shape = :circle(center.vec(), radius)
  for shift in [gap, 0, -gap] {
    edge = center.vec() + outward * (radius + shift)
    others: List<Shape> = [
      :line(edge + outward.perpendicular() * 7, outward.perpendicular()),
      :circle(edge + outward * 2, 2),
      :circle(edge - outward * (radius / 4), radius / 4),
    ]
    for other in others {
      for (first, second) in [(round, other), (other, round)] {
        // The third is inside the circle, so it's clear of it when the others cut into it.
        clearance = if other == others[2] { -shift } else { shift }
        if clearance > 0 {
          expect crossings(first, second) fails :apart(by) | :nested(by) and by.is_near(gap, 1e-12)
        } else {
          expect crossings(first, second).size == if clearance == 0 { 1 } else { 2 }
        }
      }
    }
  }
}

fn sloping_line(degrees: F64) -> Shape {
  :line(vec2(0.0, 0.001), vec2(degrees.to_radians().cos(), degrees.to_radians().sin()))
}

test "lines that are nearly parallel are told from those that cross, or are parallel" {
  half_turns = each(0.0, 180.0)
  way = each(1.0, -1.0)
  for degrees in [1e-6, 0.02, 0.49999999] {
    slope = sloping_line(half_turns + way * degrees)
    expect crossings(level_line(0), slope) fails :nearly_parallel
  }

  [place] =
    crossings(level_line(0), sloping_line(half_turns + way * 0.5)) else panic("lines cross once")
  expect place.x.is_near(-way * 0.114588650, 1e-9)
  expect crossings(level_line(0), level_line(1e-6)) fails :parallel
  expect crossings(level_line(0.001), sloping_line(half_turns)) fails :same_shape
}

test "the circle that sees a chord at an angle passes through the vertex" (
  vertex: Spot,
  a: Spot,
  b: Spot,
) {
  (u, v) = (a.vec() - vertex.vec(), b.vec() - vertex.vec())
  if u.cross(v).abs() < 1e-6 { return }
  seeing = circle_seeing(a.vec(), b.vec(), vec2(u.dot(v), u.cross(v)))
  expect distance_from(seeing, vertex.vec()) < 1e-9
}

expect crossing_angle(level_line(0), circle(0, 0, 1), vec2(1.0, 0.0)) == 90
expect crossing_angle(level_line(1), circle(0, 0, 1), vec2(0.0, 1.0)) == 0

test "at any size, a crossing that's given can be measured" (a: Spot, b: Spot, c: Spot) {
  if a == b or b == c or c == a { return }
  for size in [1e-149, 1.0, 1e140, 1e145, 1e149] {
    (from, to, third) = (a.vec() * size, b.vec() * size, c.vec() * size)
    for sine in [1e-300, 1e-15, 1e-12, 1e-9, 1e-5, 1e-3, 1.0] {
      arc = circle_seeing(from, to, vec2((1 - sine * sine).sqrt(), sine))
      for other in [
        circle_seeing(to, third, vec2(1.0, 1e-9)),
        shape_through(to, third, is_line: false),
        shape_through(to, third, is_line: true),
      ] {
        for place in (crossings(arc, other) catch _ { continue }) {
          expect 0 <= crossing_angle(arc, other, place) <= 90
          expect 0 <= angle_between(from - place, -place - place) <= 180
        }
      }
    }
  }
}
