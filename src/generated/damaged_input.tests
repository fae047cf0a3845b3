// A plan or a program that's been damaged is refused, or else gives real numbers.
import random
import ../compiler { compile }
import ../helpers { compiled_lines, fit_report, run_report, tight }
import ../listing { read_program, write_program }
import ../plan { read_plan }
import ../rooms { random_room }

// Swaps one word of a text for another of its words, or for an extreme number.
fn damaged(text: Str, edit rng: random.Rng) -> Text {
  var words: List<Text> = text.replace("\n", " \n ").split(' ').map(word => "{word}")
  others = words + ["1{"0".repeat(149)}", "0.{"0".repeat(148)}1", "0.{"0".repeat(320)}1"]
  for _ in 0..=rng.below(2) {
    words[rng.below(words.size)] =
      others[if rng.chance(0.3) { words.size + rng.below(3) } else { rng.below(words.size) }]
  }

  words.join(" ")
}

test "a damaged plan or program is refused, or else gives real numbers" (seed: u64) {
  var rng = random.new(seed)
  lines = random_room(edit rng).haphazard_plan(edit rng)
  program = if rng.chance(0.5) {
    compile(read_plan(damaged(lines.join("\n"), edit rng))) catch _ { return }
  } else {
    read_program(damaged(write_program(compiled_lines(lines)), edit rng)) catch _ { return }
  }

  printed = run_report(program, tight)
  expect not printed.contains("NaN") and not printed.contains("inf ")
}

test "a damaged program that's fitted gives real numbers" (seed: u64) {
  var rng = random.new(seed)
  room = random_room(edit rng)
  listed = write_program(compiled_lines(room.sufficient_plan(edit rng) + [room.distance(0, 2)]))
  program = read_program(damaged(listed, edit rng)) catch _ { return }
  printed = fit_report(program, tight) catch _ { return }
  expect not printed.contains("NaN") and not printed.contains("inf ")
}
