// Rooms whose corners are known, and plans that are measured from them with whole-number
// arithmetic, which shares nothing with the code under test.
import random { Rng }
import vectors { vec2 }
import ./auditor { Places }

// The grid is small, so that many corners are in line, square or parallel by chance.
pub data Room { corners: List<(Int, Int)> }

pub fn random_room(edit rng: Rng) -> Room {
  var corners = Set<(Int, Int)>()
  (count, size) = (3 + rng.below(6), 4 + rng.below(6))
  while corners.size < count { corners.add((rng.below(size), rng.below(size))) }
  Room { corners: corners.keys() }
}

// Returns a room in centimeters, whose corners are a little off the grid. So many of them are
// nearly in line, or nearly square.
pub fn crooked_room(edit rng: Rng) -> Room {
  corners = random_room(edit rng).corners
  Room { corners: corners.map(((x, y)) => (100 * x + rng.below(4), 100 * y + rng.below(4))) }
}

pub fn Room.places(self) -> Places {
  var places = Places()
  for index, (x, y) in @corners { places["{index}"] = vec2(F64(x), F64(y)) }
  places
}

fn Room.arrow(self, from: Int, to: Int) -> (Int, Int) {
  (@corners[to].0 - @corners[from].0, @corners[to].1 - @corners[from].1)
}

pub fn Room.cross(self, a: Int, b: Int, c: Int, d: Int) -> Int {
  (u, v) = (@arrow(a, b), @arrow(c, d))
  u.0 * v.1 - u.1 * v.0
}

pub fn Room.dot(self, a: Int, b: Int, c: Int, d: Int) -> Int {
  (u, v) = (@arrow(a, b), @arrow(c, d))
  u.0 * v.0 + u.1 * v.1
}

pub fn Room.length(self, a: Int, b: Int) -> F64 { F64(@dot(a, b, a, b)).sqrt() }

pub fn Room.distance(self, a: Int, b: Int) -> Text { "distance {a} {b} {@length(a, b)}" }

// Describes the corner at b, without saying which way it opens.
pub fn Room.corner(self, a: Int, b: Int, c: Int) -> Text {
  (cross, dot) = (@cross(b, a, b, c), @dot(b, a, b, c))
  if cross == 0 {
    if dot < 0 { return "aligned {a} {b} {c}" }
    return if @length(b, a) < @length(b, c) { "aligned {b} {a} {c}" } else { "aligned {b} {c} {a}" }
  }

  if dot == 0 { return "right-angle {a} {b} {c}" }
  "angle {a} {b} {c} {F64(cross.abs()).atan2(F64(dot)).to_degrees()}"
}

// The line is blank if there's nothing to say.
pub fn Room.side(self, point: Int, from: Int, to: Int) -> Text {
  match @cross(from, to, from, point).sign() {
    1 => "{point} left of {from} {to}"
    -1 => "{point} right of {from} {to}"
    else => ""
  }
}

pub fn Room.sharpness(self, a: Int, b: Int, c: Int) -> Text {
  match @dot(b, a, b, c).sign() {
    1 => "acute {a} {b} {c}"
    -1 => "obtuse {a} {b} {c}"
    else => ""
  }
}

fn Room.walls(self, a: Int, b: Int, c: Int, d: Int) -> Text {
  if @cross(a, b, c, d) == 0 { return "parallel {a} {b} {c} {d}" }
  if @dot(a, b, c, d) == 0 { "perpendicular {a} {b} {c} {d}" } else { "" }
}

// Returns true statements, chosen with no thought for whether they fix the room.
pub fn Room.haphazard_plan(self, edit rng: Rng) -> List<Text> {
  everyone = List.filled_by(@corners.size, index => index)
  var lines: List<Text> = [@distance(0, 1)]
  for _ in 0..rng.below(8 * @corners.size) {
    var p = copy everyone
    rng.shuffle(edit p)
    match rng.below(8) {
      0 | 1 => lines.push(@distance(p[0], p[1]))
      2 => lines.push(@corner(p[0], p[1], p[2]))
      3 => lines.extend([@corner(p[0], p[1], p[2]), @side(p[2], p[0], p[1])])
      4 => lines.push(@side(p[0], p[1], p[2]))
      5 => lines.push(@sharpness(p[0], p[1], p[2]))
      else => if p.size > 3 { lines.push(@walls(p[0], p[1], p[2], p[3])) }
    }
  }

  lines
}

// Returns just enough to fix each corner from two earlier ones, in a shuffled order.
pub fn Room.sufficient_plan(self, edit rng: Rng) -> List<Text> {
  var lines: List<Text> = [@distance(0, 1)]
  for point in 2..@corners.size {
    known = rng.sample(List.filled_by(point, index => index), 2)
    (a, b) = (known[0], known[1])
    lines.push(@side(point, a, b))
    match if @cross(a, b, a, point) == 0 { 0 } else { rng.below(4) } {
      0 => lines.extend([@distance(a, point), @distance(point, b)])
      1 => lines.extend([@corner(a, b, point), @distance(b, point)])
      2 => lines.extend([@corner(a, b, point), @corner(b, a, point)])
      else => lines.extend([@corner(a, b, point), @corner(a, point, b)])
    }
  }

  rng.shuffle(edit lines)
  lines
}

// Returns a plan that has enough to fix its room, and often has spare measurements of every kind.
pub fn Room.generous_plan(self, edit rng: Rng) -> List<Text> {
  (@sufficient_plan(edit rng) + @haphazard_plan(edit rng)).filter(line => not line.is_empty())
}

// Returns a room of 4 to 7 corners, in millimeters, whose walls are roughly equal and bulge
// outward.
pub fn convex_room(edit rng: Rng) -> Room {
  count = rng.between(4, 7)
  var corners = List<(Int, Int)>()
  for index in 0..count {
    radians = F64(360 * index / count + rng.between(-10, 10)).to_radians()
    radius = F64(rng.between(3600, 4400))
    corners.push((whole(radius * radians.cos()), whole(radius * radians.sin())))
  }

  Room { corners }
}

pub fn whole(number: F64) -> Int { number.to_int() else panic("a room is small") }

// Returns the distance between every two corners, in units of `meters`, and every side.
pub fn Room.complete_plan(self, meters: F64 = 1) -> List<Text> {
  var lines = List<Text>()
  for a in 0..@corners.size {
    for b in 0..a {
      lines.push("distance {b} {a} {@length(a, b) * meters}")
      for c in 0..b { lines.push(@side(a, c, b)) }
    }
  }

  lines.filter(line => not line.is_empty())
}

// Returns the lines as an architect would get them. Each length is written to the millimeter and is
// up to 3 mm off, and each angle is up to 0.1 degrees off.
pub fn as_measured(lines: [Text], edit rng: Rng) -> List<Text> {
  var measured = List<Text>()
  for line in lines {
    (subject, last) = line.cut_last(' ')
    value = (last else continue).to_float() else 0.0
    error = rng.float() * 2 - 1
    measured.push(match line.cut(' ').0 {
      "distance" => "{subject} {(value + error * 0.0025).to_fixed(3)}"
      "angle" => "{subject} {(value + error * 0.095).to_fixed(2)}"
      else => line
    })
  }

  measured
}

// Returns the opposite of a side, or none if the line isn't a side.
pub fn reversed_side(line: Str) -> Text? {
  for (one, other) in [("left of", "right of"), ("acute", "obtuse")] {
    if line.contains(one) { return line.replace(one, other) }
    if line.contains(other) { return line.replace(other, one) }
  }

  none
}

// Returns a plan that may leave points unfixed, disagree with itself, or have a base that's lost.
pub fn any_plan(edit rng: Rng) -> Text {
  shape = random_room(edit rng)
  var lines = shape.haphazard_plan(edit rng)
  if rng.chance(0.7) { lines.append(shape.sufficient_plan(edit rng)) }
  lines = as_measured(lines, edit rng)
  if rng.chance(0.7) { lines.push("base {2 + rng.below(2)} {rng.below(2)}") }
  lines.push("wall: distance 0 1 {shape.length(0, 1)}")
  lines.join("\n")
}

// Puts one distance off, and labels it `slip`.
pub fn add_slip(edit lines: [Text], meters: F64, edit rng: Rng) {
  rng.shuffle(edit lines)
  edit line = lines.first_where(text => text.starts_with("distance")) else panic("there's a start")
  (subject, some(digits)) = line.cut_last(' ') else panic("a distance has a value")
  value = digits.to_float() else panic("that's a number")
  line = "slip: {subject} {value + if rng.chance(0.5) { meters } else { -meters }}"
}
