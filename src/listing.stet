// A program as text, which a person can follow with a ruler and compasses, and which reads back.
import ./measurement { Measurements }
import ./program { Flaw, Program, Start, Unfixed }
import ./side { Side }
import ./step { Curve, Step, Turn, Way }
import ./syntax { BadLine, Line, Mistake, read_point, read_wall }

const heading = "riscar program 1"

pub fn write_program(program: Program) -> Text {
  var text = "{heading}\n\n"
  for name, measurement in program.measurements {
    text.add("input {name} = {measurement.written()}\n")
  }

  start = program.start
  text.add("\nstart {start.wall.from} {start.wall.to} by {start.by}\n")
  for step in program.steps {
    text.add("fix {step.point}\n  on {write_curve(step.first)}\n  on {write_curve(step.second)}\n")
    for side in step.sides { text.add("  where {side.written()}\n") }
  }

  text.add("\n")
  for point, reasons in program.unfixed {
    for reason in reasons { text.add("unfixed {point} - {reason}\n") }
  }

  for name in program.checks() { text.add("check {name}\n") }
  if program.base is some(base) { text.add("base {base.from} {base.to}\n") }
  text + "end\n"
}

fn write_curve(curve: Curve) -> Text {
  match curve {
    :circle(center, radius) => "circle around {center} radius {radius}"
    :line(through, along, turns) => {
      "line through {through} along {along.from} {along.to}"
        + turns.map(turn => " then {turn.way.name} by {turn.by}").join("")
    }
    :arc(chord, turn) =>
      "circle through {chord.from} {chord.to} turning {turn.way.name} by {turn.by}"
  }
}

// A plan can't begin this way, even with a point that's named riscar.
pub fn is_program(text: Str) -> Bool {
  syntax.split_lines(text).first() is some(line) and line.words is ["riscar", "program", ..]
}

type Reader { lines: List<Line>, next: Int = 0 }

// A program may have been edited by hand, so it's held to the same rules as the compiler's own.
pub fn read_program(text: Str) -> Program {
  var reader = Reader { lines: syntax.split_lines(text) }
  reader.program() catch e {
    message = match e {
      Mistake(mistake) => mistake.message
      Flaw(flaw) => describe(flaw)
    }

    fail BadLine { number: reader.line_number(), message }
  }
}

fn describe(flaw: Flaw) -> Text {
  match flaw {
    :not_yet_fixed(point) => "the step that ends here uses {point} before it's fixed"
    :fixed_twice(point) => "{point} is fixed twice"
    :unsuitable(name) => "the step that ends here needs something other than `{name}`"
  }
}

// Returns the number of the line that was read last.
fn Reader.line_number(self) -> Int {
  if @next == 0 { 1 } else { @lines[@next - 1].number }
}

// If the next line begins with the keyword, this moves past it and returns its other words.
fn Reader.accept(edit self, keyword: Str) -> List<Text>? {
  line = try @lines.get(@next)
  if line.words[0] != keyword { return none }

  @next += 1
  line.words[1..]
}

fn Reader.demand(edit self, keyword: Str) -> List<Text> {
  if @accept(keyword) is some(words) { return words }
  if @next == @lines.size { fail Mistake { message: "the program is cut short" } }

  @next += 1
  fail expected("a line that begins with `{keyword}`")
}

fn expected(form: Str) -> Mistake { Mistake { message: "expected {form}" } }

fn Reader.program(edit self) -> Program {
  if @demand("riscar") is not ["program", "1"] { fail expected("`{heading}`") }

  measurements = @inputs()
  [from, to, "by", by] = @demand("start") else fail expected("`start A B by NAME`")
  var program = Program(measurements, Start { wall: read_wall(from, to), by })
  while @accept("fix") is some(words) { program.add(@step(words)) }
  program.set_unfixed(@unfixed(program))

  var checks = List<Text>()
  while @accept("check") is some(words) { checks.push(words.join(" ")) }
  if @accept("base") is some(words) { program.base = syntax.read_base(["base"] + words) }
  if not @demand("end").is_empty() or @next < @lines.size { fail expected("nothing after `end`") }

  confirm_complete(program, checks)
  program
}

fn Reader.inputs(edit self) -> Measurements {
  var measurements = Measurements()
  while @accept("input") is some(words) {
    [name, "=", ..] = words else fail expected("`input NAME = MEASUREMENT`")
    for part in name.replace(".", "-").split('-') { _ = syntax.read_name(part) }
    if measurements.has(name) { fail Mistake { message: "two inputs are named {name}" } }
    measurements[name] = syntax.read_measurement(words[2..]) else fail expected("a measurement")
  }

  measurements
}

fn Reader.step(edit self, words: [Text]) -> Step {
  [name] = words else fail expected("`fix POINT`")
  point = read_point(name)
  first = read_curve(@demand("on"))
  second = read_curve(@demand("on"))
  var sides = List<Side>()
  while @accept("where") is some(side) {
    sides.push(syntax.read_side(side) else fail expected("a side"))
  }

  Step { point, first, second, sides }
}

fn read_curve(words: [Text]) -> Curve {
  match words {
    ["circle", "around", center, "radius", radius] => :circle(read_point(center), radius)
    ["circle", "through", from, to, "turning", way, "by", by] => {
      :arc(read_wall(from, to), read_turn(way, by))
    }
    ["line", "through", through, "along", from, to, ..] => {
      var turns = List<Turn>()
      for phrase in words[6..].chunks(4) {
        ["then", way, "by", by] = phrase else fail expected("a turn such as `then left by NAME`")
        turns.push(read_turn(way, by))
      }

      :line(read_point(through), read_wall(from, to), turns)
    }
    else => fail expected("a line or a circle")
  }
}

fn read_turn(way: Str, by: Str) -> Turn {
  Turn { way: Way.from_name(way) else fail expected("left, right, square or straight"), by }
}

fn Reader.unfixed(edit self, program: Program) -> Unfixed {
  claim if succeeds {
    every point, _ in result { not program.fixes(point) }
  }

  var unfixed = Unfixed()
  while @accept("unfixed") is some(words) {
    [name, "-", _, ..] = words else fail expected("`unfixed POINT - REASON`")
    point = read_point(name)
    reason = words[2..].join(" ")
    if reason.chars.any(c => c.is_unsafe_to_print()) { fail expected("a reason in plain text") }
    if program.fixes(point) {
      fail Mistake { message: "{point} is both fixed and unfixed" }
    }

    if edit unfixed.get(point) is some(reasons) {
      reasons.push(reason)
    } else {
      unfixed[point] = [reason]
    }
  }

  unfixed
}

fn confirm_complete(program: Program, checks: [Text]) {
  spare = program.checks()
  if checks.sorted() != spare.sorted() {
    list = if spare.is_empty() { "none" } else { spare.join(", ") }
    fail Mistake { message: "the checks have to be the inputs that no step uses: {list}" }
  }

  for _, measurement in program.measurements {
    for point in measurement.points() {
      if not program.fixes(point) and not program.unfixed.has(point) {
        fail Mistake { message: "{point} is neither fixed nor listed as unfixed" }
      }
    }
  }
}
