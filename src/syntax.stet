// The words and phrases that plans and programs are written in.
import unicode
import ./measurement { Angle, Length, Measurement, Point, Row, Wall }
import ./side { Kind, Side }

pub data Mistake { message: Text }
pub data BadLine { number: Int, message: Text }

// These begin a line of a plan, so a point can't have one as its name.
table Keyword   | word: Str       | form: Str {
  distance      | "distance"      | "distance A B 4.20"
  angle         | "angle"         | "angle A B C 97.5"
  right_angle   | "right-angle"   | "right-angle A B C"
  parallel      | "parallel"      | "parallel A B C D"
  perpendicular | "perpendicular" | "perpendicular A B C D"
  aligned       | "aligned"       | "aligned A B C"
  acute         | "acute"         | "acute A B C"
  obtuse        | "obtuse"        | "obtuse A B C"
  base          | "base"          | "base A B"
}

fn keyword(word: Str) -> Keyword? { Keyword.all.first_where(known => known.word == word) }

fn Keyword.misused(self) -> Mistake { Mistake { message: "write this as in `{@form}`" } }

pub data Line { number: Int, words: List<Text> }

// Splits a file into words, and leaves out comments and blank lines. An accented letter is the same
// whether it was typed as one character or two.
pub fn split_lines(text: Str) -> List<Line> {
  composed = unicode.nfc(text.trim_prefix("\u{feff}"))
  var lines = List<Line>()
  for index, line in composed.lines().flat_map(part => unicode.split_where(part, is_other_break)) {
    words: List<Text> = unicode
      .split_where(line.cut('#').0, c => c.is_space())
      .filter(word => not word.is_empty())
      .map(word => "{word}")
    if not words.is_empty() { lines.push(Line { number: index + 1, words }) }
  }

  lines
}

// An editor may show any of these as the end of a line, as it does LF and CRLF.
fn is_other_break(c: Char) -> Bool {
  c is '\r' | '\u{b}' | '\u{c}' | '\u{85}' | '\u{2028}' | '\u{2029}'
}

pub fn read_name(word: Str) -> Text {
  is_name =
    not word.is_empty() and word.chars.all(c => unicode.is_letter(c) or c is '0'..='9' | '_' | '\'')
  if not is_name {
    fail Mistake { message: "`{word}` isn't a name, which has only letters, digits, _ and '" }
  }

  word
}

pub fn read_point(word: Str) -> Point {
  if keyword(word) is not none { fail Mistake { message: "a point can't be named `{word}`" } }
  read_name(word)
}

// Reads points that all have to be different.
pub fn read_points(words: [Text]) -> List<Point> {
  var points = Set<Point>()
  for word in words {
    if not points.add(read_point(word)) { fail Mistake { message: "{word} is named twice" } }
  }

  points.keys()
}

pub fn read_wall(from: Text, to: Text) -> Wall {
  points = read_points([from, to])
  Wall { from: points[0], to: points[1] }
}

// Reads digits, with a decimal point or a decimal comma.
pub fn read_number(word: Str) -> F64 {
  plain = word.replace(",", ".")
  if plain.bytes.all(c => c.is_digit() or c == '.') and plain.to_float() is some(number) {
    return number
  }

  fail Mistake { message: "`{word}` isn't a number such as 4.20 or 4,20" }
}

pub fn read_length(word: Str) -> Length {
  number = read_number(word)
  if number == 0 { fail Mistake { message: "a distance has to be more than 0" } }
  Length.of(number) else fail Mistake { message: "that distance is too extreme to work with" }
}

pub fn read_angle(word: Str) -> Angle {
  number = read_number(word.trim_suffix("°"))
  if number == 180 {
    fail Mistake { message: "for a straight angle, write `aligned A B C`" }
  }

  Angle.of(number) else fail Mistake { message: "an angle has to be between 0 and 360 degrees" }
}

// Returns none if the words don't begin like a measurement.
pub fn read_measurement(words: [Text]) -> Measurement? {
  kind = try keyword(try words.first())
  match (kind, words.size - 1) {
    (:acute | :obtuse | :base, _) => none
    (:distance, 3) => {
      ends = read_points(words[1..3])
      :distance(ends[0], ends[1], read_length(words[3]))
    }
    (:angle, 4) => {
      corner = read_points(words[1..4])
      :angle(corner[0], corner[1], corner[2], read_angle(words[4]))
    }
    (:right_angle, 3) => {
      corner = read_points(words[1..])
      :right_angle(corner[0], corner[1], corner[2])
    }
    (:parallel, 4) => read_parallel(read_wall(words[1], words[2]), read_wall(words[3], words[4]))
    (:perpendicular, 4) => {
      read_perpendicular(read_wall(words[1], words[2]), read_wall(words[3], words[4]))
    }
    (:aligned, _) => :aligned(Row.of(read_points(words[1..])) else fail kind.misused())
    else => fail kind.misused()
  }
}

fn read_parallel(first: Wall, second: Wall) -> Measurement {
  if first.has(second.from) or first.has(second.to) {
    fail Mistake { message: "parallel walls that share a point are in line, so write `aligned`" }
  }

  :parallel(first, second)
}

// Perpendicular walls that share a point make a right angle there.
fn read_perpendicular(first: Wall, second: Wall) -> Measurement {
  match [second.from, second.to].filter(point => first.has(point)) {
    [] => :perpendicular(first, second)
    [corner] => :right_angle(first.other_end(corner), corner, second.other_end(corner))
    else => fail Mistake { message: "a wall can't be perpendicular to itself" }
  }
}

// Returns none if the words don't begin like a side.
pub fn read_side(words: [Text]) -> Side? {
  match words {
    ["acute" | "obtuse", ..] => {
      kind: Keyword = if words[0] == "acute" { :acute } else { :obtuse }
      if words.size != 4 { fail kind.misused() }
      side_of(if kind == :acute { :acute } else { :obtuse }, words[1..])
    }
    [point, "left", "of", from, to] => side_of(:left, [point, from, to])
    [point, "right", "of", from, to] => side_of(:right, [point, from, to])
    [_, "left" | "right", ..] => fail Mistake { message: "write this as in `C left of A B`" }
    else => none
  }
}

fn side_of(kind: Kind, words: [Text]) -> Side {
  points = read_points(words)
  Side { kind, first: points[0], second: points[1], third: points[2] }
}

// Returns none if the words don't begin with `base`.
pub fn read_base(words: [Text]) -> Wall? {
  match words {
    ["base", from, to] => read_wall(from, to)
    ["base", ..] => fail Keyword.base.misused()
    else => none
  }
}
