// A fit has the least strain nearby, whatever the order of the plan or the program.
import math { tau }
import random
import vectors { vec2 }
import ../auditor { audit, strain_of }
import ../drawing { draw }
import ../fitting { fit }
import ../helpers { any_tolerance, compiled_lines, fit_report_or_reason }
import ../listing { read_program, write_program }
import ../rooms { add_slip, as_measured, random_room }
import ../verdict { all_agree }

test "a fit has the run's points and sides, the least strain nearby, and an exact verdict" (
  seed: u64,
) {
  var rng = random.new(seed)
  var lines = as_measured(random_room(edit rng).generous_plan(edit rng), edit rng)
  if rng.chance(0.5) { add_slip(edit lines, rng.float() / 2, edit rng) }
  (program, tolerance) = (compiled_lines(lines), any_tolerance(edit rng))
  drawn = draw(program)
  fitted = fit(program, drawn, tolerance) catch _ { return }
  places = fitted.places
  expect places.keys() == drawn.sheet.places.keys()

  stated: List<Text> = lines.map(line => "{line.trim_prefix("slip: ")}")
  agrees = stated.count(line => match audit(line, places) {
    :meters(off_by) => off_by > tolerance.meters + 1e-7
    :degrees(off_by) => off_by > tolerance.degrees + 1e-7
    :side(holds) => {
      expect holds
      false
    }
    :not_drawn => panic("a fit has every point")
  }) == 0

  expect all_agree(fitted, program.measurements, tolerance) == agrees

  least = strain_of(stated, places, tolerance.meters, tolerance.degrees) - 1e-9
  expect least <= strain_of(stated, drawn.sheet.places, tolerance.meters, tolerance.degrees)
  for point, place in places {
    first = rng.float()
    for turn in 0..5 {
      bearing = tau * (first + F64(turn) / 5)
      var moved = copy places
      moved[point] = place + vec2(bearing.cos(), bearing.sin()) * 0.001
      expect least <= strain_of(stated, moved, tolerance.meters, tolerance.degrees)
    }
  }
}

test "a fit is the same for a plan in any order, and for its program with inputs in any order" (
  seed: u64,
) {
  var rng = random.new(seed)
  var lines =
    as_measured(random_room(edit rng).generous_plan(edit rng), edit rng) + ["base {rng.below(2)} 2"]
  if rng.chance(0.5) { add_slip(edit lines, 0.2, edit rng) }
  program = compiled_lines(lines)
  rng.shuffle(edit lines)
  var listed: List<Text> = write_program(compiled_lines(lines)).lines().map(line => "{line}")
  rng.shuffle(edit listed[2..2 + program.measurements.size])
  expect fit_report_or_reason(read_program(listed.join("\n"))) == fit_report_or_reason(program)
}
