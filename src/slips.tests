import ./helpers { compiled, fit_report, lines_under, usual }
import ./listing { read_program, write_program }

// Returns the lines under a heading of a fit's report.
fn listed(heading: Str, lines: Str, degrees: F64 = usual.degrees) -> List<Text> {
  lines_under(heading, fit_report(compiled(lines), Tolerance { ..usual, degrees }))
}

const triangle = "distance A B 4; distance B C 3; C left of A B"

test "every measurement that could be at fault is a suspect, and one that nothing checks isn't" {
  expect listed("Suspects", "{triangle}; distance A C 5; distance C A 5.1") == [
    "A-C: the others agree without it, and make it 5.100 m",
    "C-A: the others agree without it, and make it 5.000 m",
  ]
  expect listed("Suspects", "{triangle}; distance A C 5; distance C A 5.01").is_empty()
}

test "a suspect that's over 180 is given its value on that side" {
  expect listed("Suspects", "{triangle}; distance A C 5; angle A B C 265")
    .has("A-B-C: the others agree without it, and make it 270.00°")
}

test "an alignment is a suspect if a bend in its wall would explain it, and has no value" {
  expect listed("Suspects", "distance A B 4; aligned A P B; distance A P 2; distance P B 2.1") == [
    "A-B: the others agree without it, and make it 4.100 m",
    "A-P: the others agree without it, and make it 1.900 m",
    "P-B: the others agree without it, and make it 2.000 m",
    "aligned-A-P-B: the others agree without it",
  ]
}

test "a measurement isn't a suspect if the refit without it loses a side" {
  expect listed("Suspects", "{triangle}; distance A C 4.99; distance C A 5.1; obtuse A B C")
    == ["A-C: the others agree without it, and make it 5.100 m"]
}

test "a wall whose ends fall in one place is a suspect with no value" {
  twins = "{triangle}; distance A C 5; distance A D 5; distance B D 3; D left of A B"
  expect listed("Suspects", "{twins}; parallel A B C D")
    == ["parallel-A-B-C-D: the others agree without it"]
}

test "a side is reversed along with the angle that it opens" {
  plan = "{triangle}; right-angle A B C; angle B C D 90; distance C D 4; D right of B C; z: distance D A 3"
  expect listed("Suspects", plan)[..2] == [
    "`C left of A B`: all agree with `C right of A B`",
    "`D right of B C`: all agree with `D left of B C`",
  ]
}

test "an acute side can be a suspect, and is listed once however often a program has it" {
  plan = "distance A B 4; distance A C 3; angle A B C 30; C left of A B; acute A C B; "
    + "distance A M 0.1; aligned A M B; z: distance C M 2.903"
  line = "  where acute A C B\n"
  twice = read_program(write_program(compiled(plan)).replace(line, line + line))
  expect lines_under("Suspects", fit_report(twice)).filter(text => text.starts_with("`"))
    == ["`acute A C B`: all agree with `obtuse A C B`"]
}

test "with nothing spare, every measurement is unchecked, but an alignment isn't listed" {
  plan = "{triangle}; angle A B C 100; right-angle B A D; distance A D 1; D left of A B; "
    + "aligned A P B; z: distance A P 1"
  expect listed("Unchecked", plan) == [
    "A-B: a slip of 0.100 m wouldn't show",
    "A-B-C: a slip of 5.00° wouldn't show",
    "A-D: a slip of 0.100 m wouldn't show",
    "B-C: a slip of 0.100 m wouldn't show",
    "right-angle-B-A-D: a slip of 5.00° wouldn't show",
    "z: a slip of 0.100 m wouldn't show",
  ]
}

test "nothing is listed as unchecked while a measurement disagrees" {
  expect listed("Unchecked", "{triangle}; distance A C 5; distance C A 5.1").is_empty()
}

// Everything is measured twice but the one that's added.
const checked = "{triangle}; distance B A 4; distance C B 3"

test "a slip either way is enough, if --set would take it and the sides hold" {
  angle = each(4, 178, 182, 358)
  expect listed("Unchecked", "{checked}; angle A B C {angle}")
    == ["A-B-C: a slip of 5.00° wouldn't show"]
  expect listed("Unchecked", "{checked}; distance A C 5.01; obtuse A B C")
    == ["A-C: a slip of 0.100 m wouldn't show"]
}

test "a slip shows if it would lose a side one way, and --set would refuse it the other" {
  // D is 5 degrees up from the line of A B, as seen from B.
  fence = "distance B D 2; distance D B 2; angle A B D 175; angle D B A 175; D left of A B"
  expect listed("Unchecked", "{checked}; {fence}; angle A B C 177; C right of B D").is_empty()
}

// In each of these, the wall from C to D is held only by the line that's labeled `turn`.
fn loose_wall() -> Text {
  line = each(
    "right-angle B C D; D left of B C",
    "parallel A B D C; D left of B C",
    "parallel A B C D; D left of B C",
    "perpendicular A M C D; D left of B C; distance A M 3; distance B M 5; M left of A B",
  )
  "{checked}; distance A C 5; distance C D 2; turn: {line}"
}

fn turn_line(lines: Str, degrees: F64 = usual.degrees) -> Text? {
  listed("Unchecked", lines, degrees).first_where(line => line.starts_with("turn:"))
}

test "a right angle, a parallel or a perpendicular is unchecked, unless a diagonal holds it" {
  plan = loose_wall()
  expect turn_line(plan) == "turn: a slip of 5.00° wouldn't show"
  expect turn_line("{plan}; distance B D 3.606") is none
}

test "a turn either way is enough, if the sides hold" {
  // X and Y are on either side of the wall from C to D, and 3 degrees from it.
  marks = "distance A X 3.310; distance B X 4.355; X left of A B; "
    + "distance A Y 3.012; distance B Y 4.131; Y left of A B"
  plan = "{loose_wall()}; {marks}"
  expect turn_line("{plan}; {each("D left of C X", "D right of C Y")}") is not none
  expect turn_line("{plan}; D left of C X; D right of C Y") is none
}

test "a turn of 90 degrees or more doesn't count" {
  plan = loose_wall()
  expect turn_line(plan, 8.9) == "turn: a slip of 89.00° wouldn't show"
  expect turn_line(plan, each(9.0, 18.0, 1e308)) is none
}

test "a refit that brings a point much nearer doesn't overshoot its side" {
  expect listed(
    "Unchecked",
    "distance A B 5.999; right-angle B A C; angle A B C 86.157; C left of B A",
  ).has("A-B-C: a slip of 5.00° wouldn't show")
}

test "a thin triangle that could fold on the way doesn't make a measurement seem checked" {
  plan = "distance A B 1.443; distance A C 0.891; distance C B 0.562; C right of A B; "
    + "distance C D 2.003; distance D B 1.449; D left of C B; "
    + "angle B D E 33.671; angle D B E 11.295; E right of B D; "
    + "angle C E F 26.702; angle E C F 45.149; F left of C E"
  expect listed("Unchecked", plan).size == 9
}
