// Says why a step gives no place, in words that tell the architect what to do about it.
import ./blame { Blame }
import ./choice { standing_with }
import ./geometry { Miss, Vec, distance, min_line_degrees }
import ./measurement { Measurements, Point, Unit }
import ./program { Program }
import ./sheet { Sheet }
import ./side { Side, is_decisive }
import ./step { Curve, Step }
import ./trouble { Trouble }

pub fn trouble_with(
  step: Step,
  trouble: Trouble,
  program: Program,
  sheet: Sheet,
  stated: [Side],
) -> Text {
  curves = "{describe(step.first)} and {describe(step.second)}"
  figure = if trouble is :wrong_side(_) { step.needs() } else { step.drawn_from() }
  responsible =
    describe_blame(blame.trace_back(program, step, figure, stated), program.measurements)
  match trouble {
    :miss(miss) => "{curves} {describe_miss(miss)}; {responsible}"
    :ambiguous(one, other) => {
      "{curves} cross in two places, {gap(distance(one, other))} apart; "
        + advice(step, one, other, sheet, program.measurements)
    }
    :wrong_side(broken) => {
      "{curves} don't cross anywhere that fits {broken.map(quoted).join(" and ")}; {responsible}"
    }
    :only_at_own_point => "{curves} meet only at a point that they were drawn from; {responsible}"
    :no_direction(wall) => {
      "{wall.from} and {wall.to} fall in the same place, so they give no direction; {responsible}"
    }
  }
}

pub fn describe(curve: Curve) -> Text {
  match curve {
    :circle(center, _) => "the circle around {center}"
    :line(through, _, _) => "the line through {through}"
    :arc(chord, _) => "the circle through {chord.from} and {chord.to}"
  }
}

fn describe_miss(miss: Miss) -> Text {
  match miss {
    :apart(amount) => "fail to meet by {gap(amount)}"
    :nested(amount) => "fail to meet by {gap(amount)}, as one is inside the other"
    :parallel => "are parallel"
    :nearly_parallel => "are within {min_line_degrees}° of parallel"
    :same_shape => "coincide, so it needs another line or circle"
    :out_of_range => "are too large to work with"
  }
}

fn gap(amount: F64) -> Text {
  if amount < 0.0005 { "less than 0.001 m" } else { Unit.meters.show(amount) }
}

fn quoted(side: Side) -> Text { "`{side.written()}`" }

fn describe_blame(blamed: Blame, measurements: Measurements) -> Text {
  entries = blamed.measurements.map(name => match measurements[name].value() {
    some(value) => "{name} = {value.without_exponent()}"
    none => name
  })

  "responsible: {(entries + blamed.sides.map(quoted)).join(", ")}"
}

fn advice(step: Step, one: Vec, other: Vec, sheet: Sheet, measurements: Measurements) -> Text {
  side = telling_side(step, one, other, sheet, measurements) else {
    drawn = sheet.places.keys().sorted().join(", ")
    return "no side about {drawn} tells them apart, so it needs another measurement"
  }

  "state {quoted(side)} or {quoted(side.reversed())}"
}

// Returns the side that tells two crossings apart most plainly. It's about the points that the step
// was drawn from if those will do, and takes in the others one by one if they won't.
pub fn telling_side(
  step: Step,
  one: Vec,
  other: Vec,
  sheet: Sheet,
  measurements: Measurements,
) -> Side? {
  point = step.point
  own = Set.of(step.drawn_from()).keys().sorted()
  landmarks = own + sheet.places.keys().filter(drawn => not own.has(drawn))
  var choices = List<Side>()
  for index, to in landmarks {
    if index >= own.size and not choices.is_empty() { break }
    for from in landmarks[..index] {
      for side in [
        Side { kind: :left, first: point, second: from, third: to },
        Side { kind: :acute, first: from, second: point, third: to },
        Side { kind: :acute, first: point, second: from, third: to },
        Side { kind: :acute, first: from, second: to, third: point },
      ] {
        if not is_decisive(contrast(side, point, one, other, sheet)) { continue }

        // Either it or its opposite may be stated, and each has to rule out a crossing.
        would_choose = [side, side.reversed()].all(stated => {
          [one, other].any(
            place => standing_with(stated, place, step, sheet, measurements) == :ruled_out
          )
        })

        if would_choose { choices.push(side) }
      }
    }
  }

  choices.max_by(side => contrast(side, point, one, other, sheet))
}

// This is positive only if the side holds at one place, and its opposite at the other.
fn contrast(side: Side, point: Point, one: Vec, other: Vec, sheet: Sheet) -> F64 {
  (here, there) = (sheet.margin(side, point, one), sheet.margin(side, point, other))
  max(min(here, -there), min(-here, there))
}
