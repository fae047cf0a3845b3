// Holds a report's lines on moves up to a slow model, which gives each trial to the saved program
// as `--set` would, and draws it in full.
import random { Rng }
import ../drawing { draw }
import ../geometry { Vec, distance }
import ../helpers { compiled_lines, lines_with, run_report }
import ../inputs { with_values }
import ../listing { read_program, write_program }
import ../measurement { Wall }
import ../program { Program }
import ../rooms { as_measured, random_room }

data Trial { name: Text, error: Text, places: Map<Text, Vec> }

// Spare measurements are tried too.
fn trials(saved: Program, base: Wall) -> List<Trial> {
  var found = List<Trial>()
  for name, measurement in saved.measurements {
    value = measurement.value() else continue
    (step, error) = if measurement.keyword() == "angle" { (0.1, "0.1°") } else { (0.01, "0.01 m") }
    for typed in [value + step, value - step] {
      values = with_values(saved.measurements, [(name, "{typed}")]) catch _ { continue }
      places = draw(saved.with_inputs(values)).sheet.coordinates(base) else continue
      found.push(Trial { name, error, places })
    }
  }

  found
}

fn expected_lines(saved: Program, base: Wall) -> List<Text> {
  places = draw(saved).sheet.coordinates(base) else panic("a report's base is drawn")
  tried = trials(saved, base)
  places.keys().sorted().filter_map(point => {
    moves = tried
      .filter_map(trial => (distance(places[point], try trial.places.get(point)), trial))
      .filter(((meters, _)) => meters > 0.1000000001)
    largest = (try moves.max_by(((meters, _)) => meters)).0.to_fixed(3)
    ties = moves.filter(((meters, _)) => meters.to_fixed(3) == largest)
    (_, first) = try ties.min_by(((_, trial)) => trial.name[..])
    "  {point}: {first.error} in {first.name} moves it by {largest} m"
  })
}

fn expect_true_moves(program: Program) {
  printed = run_report(program)
  title = lines_with("Points", printed).first() else panic("there's a table")
  words = title.words().list()
  base = Wall { from: words[4], to: words[9] }
  expect printed.lines().filter(line => line.contains("moves it by")).map(line => "{line}")
    == expected_lines(read_program(write_program(program)), base)
}

// Returns a plan whose base is any two corners. In a small room, distances move points the most,
// and in a large one, angles do.
fn resized_plan(edit rng: Rng) -> List<Text> {
  room = random_room(edit rng)
  ends = rng.sample(List.filled_by(room.corners.size, index => index), 2)
  var lines = room.haphazard_plan(edit rng) + ["base {ends[0]} {ends[1]}"]
  if rng.chance(0.8) { lines.append(room.sufficient_plan(edit rng)) }

  scale = rng.choice([0.3, 1.0, 5.0]) else panic("there are three scales")
  for edit line in lines {
    ["distance", from, to, value] = line.words().list() else continue
    meters = value.to_float() else panic("a distance has a value")
    line = "distance {from} {to} {meters * scale}"
  }

  if rng.chance(0.5) { as_measured(lines, edit rng) } else { lines }
}

test "a point has a line exactly when a trial moves it over 0.1 m, and it's the largest" (
  seed: u64,
) {
  var rng = random.new(seed)
  program = compiled_lines(resized_plan(edit rng))
  expect_true_moves(program)

  // Another value may leave points out, and the base among them.
  name = rng.choice(program.measurements.keys()) else panic("a program has a distance")
  value = program.measurements[name].value() else return
  values = with_values(program.measurements, [(name, "{value * (1 - rng.float().powi(4) / 2)}")])
  expect_true_moves(program.with_inputs(values))
}
