import ./compiler { compile }
import ./plan { read_plan }

const plan_text = """
  distance A B 4
  east: distance B C 3
  angle A B C 100
  C left of A B
  distance A C 5.4
  right-angle A D C
  distance A D 3
  D left of A C
  distance D E 1
  base B A
  """

const listed = """
  riscar program 1

  input A-B = distance A B 4
  input A-B-C = angle A B C 100
  input A-C = distance A C 5.4
  input A-D = distance A D 3
  input D-E = distance D E 1
  input east = distance B C 3
  input right-angle-A-D-C = right-angle A D C

  start A B by A-B
  fix C
    on circle around B radius east
    on line through B along A B then right by A-B-C
    where C left of A B
  fix D
    on circle around A radius A-D
    on circle through A C turning square by right-angle-A-D-C
    where D left of A C

  unfixed E - it lies on the circle around D, but needs a second line or circle
  check A-C
  check D-E
  base B A
  end

  """

fn mistake_after(old_text: Str, new_text: Str) -> Text {
  _ = read_program(listed.replace(old_text, new_text)) catch e { return "{e.number}: {e.message}" }
  "none"
}

test "a program is written as text, and reads back the same" {
  program = compile(read_plan(plan_text))
  expect write_program(program) == listed
  expect read_program(listed) == program
  expect is_program(listed) and not is_program(plan_text)
}

test "an edit that breaks a rule is refused" {
  expect mistake_after("along A B", "along A D")
    == "15: the step that ends here uses D before it's fixed"
  expect mistake_after("fix D", "fix C") == "19: C is fixed twice"
  expect mistake_after("radius A-D", "radius A-B")
    == "19: the step that ends here needs something other than `A-B`"
  expect mistake_after("check A-C\n", "")
    == "24: the checks have to be the inputs that no step uses: A-C, D-E"
  expect mistake_after("unfixed E", "unfixed F") == "25: E is neither fixed nor listed as unfixed"
  expect mistake_after("unfixed E", "unfixed D") == "21: D is both fixed and unfixed"
  expect mistake_after("it lies", "it\u{1b}lies") == "21: expected a reason in plain text"
  expect mistake_after("input east", "input A-B") == "8: two inputs are named A-B"
  expect mistake_after("program 1", "program 2") == "1: expected `riscar program 1`"
  expect mistake_after("fix D", "fox D") == "16: expected a line that begins with `end`"
}

test "a program that's cut short anywhere is refused" {
  cut = listed.bytes[..each(0..listed.size - 1)].utf8_lossy()
  expect read_program(cut) fails BadLine { .. }
}
