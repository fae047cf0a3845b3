import ./compiler { compile }
import ./drawing { draw }
import ./fitting { fit }
import ./plan { read_plan }
import ./report { fit_report }

// Returns the lines under a title of a fit's report. A plan's lines are separated by semicolons.
fn listed(title: Str, lines: Str) -> List<Text> {
  program = compile(read_plan(lines.replace(";", "\n")))
  (drawn, tolerance) = (draw(program), Tolerance { meters: 0.01, degrees: 0.5 })
  printed = fit_report(program, drawn, fit(program, drawn, tolerance), tolerance)
  section = printed.cut_text("\n{title}\n").1 else return []
  section.cut_text("\n\n").0.lines().map(line => "{line.trim()}")
}

const triangle = "distance A B 4; distance B C 3; C left of A B"

test "every measurement that could be at fault is a suspect, and one that nothing checks isn't" {
  expect listed("Suspects", "{triangle}; distance A C 5; distance C A 5.1") == [
    "A-C: the others agree without it, and make it 5.100 m",
    "C-A: the others agree without it, and make it 5.000 m",
  ]
  expect listed("Suspects", "{triangle}; distance A C 5; distance C A 5.01").is_empty()
}

test "a suspect that's over 180 is given its value on that side" {
  expect listed("Suspects", "{triangle}; distance A C 5; angle A B C 265")
    .has("A-B-C: the others agree without it, and make it 270.00°")
}

test "an alignment is a suspect if a bend in its wall would explain it, and has no value" {
  expect listed("Suspects", "distance A B 4; aligned A P B; distance A P 2; distance P B 2.1") == [
    "A-B: the others agree without it, and make it 4.100 m",
    "A-P: the others agree without it, and make it 1.900 m",
    "P-B: the others agree without it, and make it 2.000 m",
    "aligned-A-P-B: the others agree without it",
  ]
}

test "a measurement isn't a suspect if the refit without it loses a side" {
  expect listed("Suspects", "{triangle}; distance A C 4.99; distance C A 5.1; obtuse A B C")
    == ["A-C: the others agree without it, and make it 5.100 m"]
}

test "a wall whose ends fall in one place is a suspect with no value" {
  twins = "{triangle}; distance A C 5; distance A D 5; distance B D 3; D left of A B"
  expect listed("Suspects", "{twins}; parallel A B C D")
    == ["parallel-A-B-C-D: the others agree without it"]
}
