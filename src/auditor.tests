// Holds the lines of a plan up to a drawing. It reads the words itself, and works by bearings, so
// it shares nothing with the code under test.
import ./geometry { Vec }

pub type Places = Map<Text, Vec>

pub type Audit = meters(off_by: F64) | degrees(off_by: F64) | side(holds: Bool) | not_drawn

pub fn audit(line: Str, places: Places) -> Audit {
  words: List<Text> = line.words().map(word => "{word}")
  (kind, names) = match words {
    [_, "left" | "right", "of", _, _] => (words[1], [words[0]] + words[3..])
    ["distance" | "angle", ..] => (words[0], copy words[1..words.size - 1])
    else => (words[0], copy words[1..])
  }

  if not names.all(name => places.has(name)) { return :not_drawn }
  p = names.map(name => places[name])
  value = words[words.size - 1].to_float() else 0.0
  match kind {
    "left" => :side(0 < turn(p[1], p[2], p[1], p[0]) < 180)
    "right" => :side(180 < turn(p[1], p[2], p[1], p[0]))
    "acute" => :side(corner(p) < 90)
    "obtuse" => :side(corner(p) > 90)
    "distance" => :meters((length(p[0], p[1]) - value).abs())
    "angle" => :degrees((corner(p) - min(value, 360 - value)).abs())
    "right-angle" => :degrees((corner(p) - 90).abs())
    "parallel" => :degrees(90 - off_square(p))
    "perpendicular" => :degrees(off_square(p))
    "aligned" => :meters(off_wall(p))
    else => panic("the auditor knows every kind of line that a room gives")
  }
}

// Points coincide if they're no more than `speck` apart.
pub fn is_narrow(line: Str, places: Places, speck: F64) -> Bool {
  words = line.words().list()
  is_bend = words[2] == "of"
  names = [words[if is_bend { 0 } else { 1 }], words[words.size - 2], words[words.size - 1]]
  p = names.map(name => places[name])
  if min(length(p[0], p[1]), min(length(p[1], p[2]), length(p[2], p[0]))) <= speck { return false }
  if not is_bend { return 89 <= corner(p) <= 91 }
  max(corner(p), max(corner([p[1], p[2], p[0]]), corner([p[2], p[0], p[1]]))) > 179
}

fn length(a: Vec, b: Vec) -> F64 { ((b.x - a.x).powi(2) + (b.y - a.y).powi(2)).sqrt() }

fn bearing(a: Vec, b: Vec) -> F64 { (b.y - a.y).atan2(b.x - a.x).to_degrees() }

// Returns the turn to the left that takes a b to c d, from 0 to 360 degrees.
fn turn(a: Vec, b: Vec, c: Vec, d: Vec) -> F64 { (bearing(c, d) - bearing(a, b)).floor_mod(360) }

fn corner(p: [Vec]) -> F64 { 180 - (turn(p[1], p[0], p[1], p[2]) - 180).abs() }

fn off_square(p: [Vec]) -> F64 { (turn(p[0], p[1], p[2], p[3]).floor_mod(180) - 90).abs() }

// A room's alignments have three points.
fn off_wall(p: [Vec]) -> F64 {
  (radians, reach) = (turn(p[0], p[2], p[0], p[1]).to_radians(), length(p[0], p[1]))
  (along, across) = (reach * radians.cos(), reach * radians.sin())
  max(across.abs(), max(-along, along - length(p[0], p[2])))
}

// Returns the strain that a plan's lines put on a drawing that has all of their points.
pub fn strain_of(lines: [Text], places: Places, meters: F64, degrees: F64) -> F64 {
  lines.filter(line => not line.is_empty()).sum(line => {
    if line.words().list() is ["aligned", from, inner, to] {
      radians = turn(places[from], places[to], places[from], places[inner]).to_radians()
      return (length(places[from], places[inner]) * radians.sin() / meters).powi(2)
    }

    match audit(line, places) {
      :meters(off_by) => (off_by / meters).powi(2)
      :degrees(off_by) => (off_by / degrees).powi(2)
      :side(_) => 0.0
      :not_drawn => panic("only a whole drawing has a strain")
    }
  })
}
