// A slip doesn't hide in a fit, and the lists of what to measure again are those of a slow model.
import random { Rng }
import vectors { vec2 }
import ../drawing { draw }
import ../fitting { fit, refit }
import ../geometry { distance }
import ../helpers {
  any_tolerance, compiled_lines, fit_report_or_reason, lines_under, lines_with, usual,
}
import ../inputs { with_values }
import ../listing { read_program, write_program }
import ../outcome { would_pass }
import ../program { Program }
import ../rooms { Room, add_slip, as_measured, convex_room, random_room, reversed_side, whole }
import ../sheet { Sheet }
import ../slips { unchecked }
import ../strain { Strain }
import ../verdict { Tolerance, all_agree, examine }

// Returns every wall and side of a convex room, its diagonals from one corner, and some others.
fn survey(room: Room, edit rng: Rng) -> List<Text> {
  var lines = List<Text>()
  for line in room.complete_plan(meters: 0.001) {
    is_spare = line.words().list() is ["distance", from, to, _]
      and from != "0"
      and to.to_int() != from.to_int().map(index => index + 1)
    if not is_spare or rng.chance(0.5) { lines.push(line) }
  }

  lines
}

test "in an ordinary room, a slip of ten times the tolerance is a suspect or unchecked" (
  seed: u64,
) {
  var rng = random.new(seed)
  var lines = survey(convex_room(edit rng), edit rng)
  tolerance = Tolerance { meters: 0.001 + rng.float() * 0.012, degrees: 0.5 }
  add_slip(edit lines, 10 * tolerance.meters, edit rng)
  report = fit_report_or_reason(compiled_lines(lines), tolerance)
  expect report.contains("\n  slip: the others agree") or report.contains("\n  slip: a slip of")
}

test "in any room that's fitted, such a slip is a suspect or unchecked" (seed: u64) {
  var rng = random.new(seed)
  var lines = random_room(edit rng).generous_plan(edit rng)
  add_slip(edit lines, 0.02, edit rng)
  report = fit_report_or_reason(compiled_lines(lines), Tolerance { meters: 0.002, degrees: 0.1 })
  if report.starts_with("Not fitted") { return }
  expect report.contains("\n  slip: the others agree") or report.contains("\n  slip: a slip of")
}

// Each measurement that has no value is stated of a room in which it's out by a few degrees.
test "a corner or a pair of walls that's out by ten times the tolerance doesn't hide" (seed: u64) {
  var rng = random.new(seed)
  (line, bearing) = rng.choice([
    ("right-angle 0 2 4", 180.0),
    ("perpendicular 0 1 2 4", 90.0),
    ("parallel 0 1 2 4", 180.0),
    ("parallel 1 0 2 4", 0.0),
  ]) else panic("there are four")
  radians =
    (bearing + (1 + 20 * rng.float()) * if rng.chance(0.5) { 1.0 } else { -1.0 }).to_radians()
  wall = vec2(radians.cos(), radians.sin()) * F64(rng.between(1000, 3000))
  (x, y) = (whole(wall.x), whole(wall.y))
  out_by = F64(min(x.abs(), y.abs())).atan2(F64(max(x.abs(), y.abs()))).to_degrees()

  // The wall from 2 to 4 is measured, and may be checked by a diagonal.
  room = Room { corners: [(0, 0), (5000, 0), (0, 4000), (6000, 9000), (x, 4000 + y)] }
  var lines = Room { corners: room.corners[..4] }.complete_plan(meters: 0.001)
    + ["slip: {line}", "distance 2 4 {room.length(2, 4) / 1000}", room.side(4, 2, 1)]
  if rng.chance(0.5) { lines.push("distance 1 4 {room.length(1, 4) / 1000}") }

  tolerance = Tolerance { meters: 0.001 * 100.0.pow(rng.float()), degrees: out_by / 10 }
  report = fit_report_or_reason(compiled_lines(lines), tolerance)
  expect report.contains("\n  slip: the others agree") or report.contains("\n  slip: a slip of")
}

test "a right angle is unchecked if a refit with an angle in its place would hide a slip" (
  seed: u64,
) {
  var rng = random.new(seed)
  program = compiled_lines(as_measured(random_room(edit rng).generous_plan(edit rng), edit rng))
  (drawn, tolerance) = (draw(program), any_tolerance(edit rng))
  fitted = fit(program, drawn, tolerance) catch _ { return }
  listed = unchecked(program, fitted, tolerance).map(slip => slip.name)
  for name, measurement in program.measurements {
    :right_angle(from, corner, to) = measurement else continue
    is_hidden = [-10.0, 10.0].any(factor => {
      var turned = copy program.measurements
      turned[name] = :angle(from, corner, to, 90 + factor * tolerance.degrees)
      drawing = refit(program, fitted, Strain(turned, tolerance, fitted.places)) else return false
      turned.all((_, each_one) => examine(drawing, each_one).is_within(tolerance))
    })

    if is_hidden { expect listed.has(name) }
  }
}

// The model below makes no refits. It fits each changed plan afresh, from its own steps, which
// comes to the same in a room that's well measured.

fn fitted_afresh(program: Program) -> Sheet { fit(program, draw(program), usual) }

fn agrees_afresh(program: Program) -> Bool {
  all_agree(fitted_afresh(program), program.measurements, usual)
}

fn with_errors(program: Program, name: Text, meters: F64) -> List<Program> {
  value = program.measurements[name].value() else panic("a survey has only distances")
  [value + meters, value - meters].map(typed => {
    program.with_inputs(with_values(program.measurements, [(name, "{typed}")]))
  })
}

test "the suspects and the unchecked are those that fresh fits would give" (seed: u64) {
  var rng = random.new(seed)
  var lines = as_measured(survey(convex_room(edit rng), edit rng), edit rng)
  if rng.chance(0.5) { add_slip(edit lines, 0.1, edit rng) }
  program = compiled_lines(lines)
  is_good = agrees_afresh(program)
  var suspects = List<Text>(), unchecked = List<Text>()
  for name, measurement in program.measurements {
    if is_good {
      if with_errors(program, name, 0.1).any(tried => agrees_afresh(tried)) {
        unchecked.push("{name}: a slip of 0.100 m wouldn't show")
      }

      continue
    }

    // A measurement without which a point isn't fixed isn't under strain, so it explains nothing.
    :distance(from, to, _) = measurement else panic("a survey has only distances")
    others = compiled_lines(lines.filter(line => not line.contains("distance {from} {to} ")))
    if not others.unfixed.is_empty() { continue }
    drawing = fitted_afresh(others)
    if all_agree(drawing, others.measurements, usual) {
      length = distance(drawing.at(from), drawing.at(to))
      suspects.push("{name}: the others agree without it, and make it {length.to_fixed(3)} m")
    }
  }

  report = fit_report_or_reason(program)
  expect lines_with("others agree", report) == suspects
  expect lines_with("wouldn't show", report) == unchecked
  expect report.contains("no one measurement") == (not is_good and suspects.is_empty())
}

// Returns a saved program as an architect would edit it, to reverse a side and turn its angles.
fn with_reversed(listed: Str, side: Str) -> Text {
  var edited = listed.replace("where {side}\n", "where {opposite(side)}\n")
  [point, _, "of", from, to] = side.words().list() else return edited
  for line in listed.lines() {
    ["input", name, "=", "angle", a, b, c, _] = line.words().list() else continue
    if [a, b, c].sorted() != [point, from, to].sorted() { continue }
    for next in [" ", "\n"] {
      (left, right) = ("left by {name}{next}", "right by {name}{next}")
      edited = edited.split_text(left).map(part => part.replace(right, left)).join(right)
    }
  }

  edited
}

fn opposite(side: Str) -> Text { reversed_side(side) else panic("that's a side") }

test "the suspect sides are those whose reversal in the saved program would pass" (seed: u64) {
  var rng = random.new(seed)
  room = random_room(edit rng)
  var lines = room.sufficient_plan(edit rng)
  edit false_side = lines.first_where(line => line.contains(" of ")) else return
  false_side = opposite(false_side)
  for _ in 0..=rng.below(3) {
    ends = rng.sample(List.filled_by(room.corners.size, index => index), 2)
    lines.push(room.distance(ends[0], ends[1]))
  }

  program = compiled_lines(if rng.chance(0.5) { as_measured(lines, edit rng) } else { lines })
  report = fit_report_or_reason(program)
  if not report.contains("DISAGREES") { return }

  listed = write_program(program)
  expected = listed.lines().filter_map(line => {
    side = try line.strip_prefix("  where ")
    if not would_pass(read_program(with_reversed(listed, side)), usual) { return none }
    "`{side}`: all agree with `{opposite(side)}`"
  })

  found = expected + lines_with("others agree", report)
  suspects: List<Text> = if found.is_empty() { ["no one measurement explains it"] } else { found }
  expect lines_under("Suspects", report) == suspects
  expect report.ends_with("  {suspects[suspects.size - 1]}\n")
}
