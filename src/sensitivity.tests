import ./drawing { draw }
import ./helpers { compiled, fit_report, lines_under, lines_with, run_report }
import ./inputs
import ./listing { read_program, write_program }
import ./measurement { Wall }

fn moves(program: Program) -> List<Text> { lines_with("moves it by", run_report(program)) }

fn fitted_moves(program: Program) -> List<Text> {
  lines_under("Sensitive to small errors", fit_report(program))
}

// A base that's stated in the plan would change the start too.
fn based_on(from: Point, to: Point, lines: Str) -> Program {
  var program = compiled(lines)
  program.base = Wall { from, to }
  program
}

// X is 11.46 times as far from A as B is.
const spike = "distance A B 0.1; angle B A X 87.5; angle A B X 87.5; X left of A B"
const spike_move = "X: 0.01 m in A-B moves it by 0.115 m"

test "a move of exactly 0.1 m isn't pointed out, and one that's a little more is" {
  // E is as many times farther from A than D is, as C is than B.
  plan = "distance A B 0.5; aligned A B C; right-angle B A D; D left of A B; "
    + "distance A D {each(0.2, 0.3, 0.31, 0.4)}; aligned A D E; parallel B D C E"
  expect moves(compiled("{plan}; distance A C 5")).is_empty()
  expect moves(compiled("{plan}; distance A C 5.001")) == ["E: 0.01 m in A-D moves it by 0.100 m"]
}

test "moves are measured from the base, so the start's own points can move" {
  plan = "distance A B 100; distance B C 1; angle A B C 90; C left of A B"
  expect moves(compiled("{plan}; base A B")).is_empty()
  expect moves(based_on("C", "B", plan)) == ["A: 0.1° in A-B-C moves it by 0.175 m"]
}

test "a trial that loses a point counts for the others, unless it loses the base" {
  // The circles of M touch, so any change to A-B leaves M out.
  plan = "{spike}; distance A M 0.05; distance B M 0.05"
  expect moves(compiled("{plan}; base A B")) == [spike_move]
  expect moves(based_on("A", "M", plan)).is_empty()
}

test "if the start stands in for the base, it does so in a trial that draws the base too" {
  sound = based_on("A", "M", "{spike}; distance A M 0.06; distance B M 0.05; M left of A B")
  program = sound.with_inputs(inputs.with_values(sound.measurements, [("A-M", "0.045")]))
  expect draw(program).unfixed.keys() == ["M"] and moves(program) == [spike_move]
}

test "a trial doesn't count if --set would refuse its value" {
  // The lines of P cross at 0.59 degrees. If 180.09 were taken, it would move P by 1.523 m.
  plan = "distance A B 4; distance B C 0.1; right-angle A B C; C right of A B; "
    + "angle A B P 179.99; P left of A B; angle B C P 89.4; P left of B C"
  expect moves(compiled(plan)) == ["P: 0.1° in B-C-P moves it by 1.407 m"]

  // These can be tried only one way.
  expect moves(compiled(spike.replace("A B 0.1", "A B {each(0.01, 0.004)}"))) == [spike_move]
  expect moves(
    compiled(
      "distance A B 1; distance B C 100; C left of A B; "
        + "angle A B C {each(0.05, 0.1, 179.9, 180.1, 359.9)}"
    )
  ) == ["C: 0.1° in A-B-C moves it by 0.175 m"]
}

test "a tie goes to the first name, whatever the order of a program's inputs" {
  plan = "distance A B 0.2; z: angle B A X 89.5; y: angle A B X 89.5; X left of A B"
  renamed = write_program(compiled(plan)).replace(" z", " a")
  expect moves(compiled(plan)) == ["X: 0.1° in y moves it by 1.273 m"]
  expect moves(read_program(renamed)) == ["X: 0.1° in a moves it by 1.273 m"]
}

test "moves that differ only past the millimeter are a tie" {
  // D is 100 m from B and 100.005 m from C, so `b` moves it by 0.009 mm more than `a` does.
  plan = "distance A B 1; a: angle A B C 90; distance B C 1; C left of A B; "
    + "b: angle B C D 89.427; distance C D 100.005; D left of B C"
  expect moves(compiled(plan)) == ["D: 0.1° in a moves it by 0.175 m"]
}

test "a trial goes on past a step that fails" {
  // A-B can only be tried longer, which parts the circles of M.
  plan = spike.replace("A B 0.1", "A B 0.01")
  program = compiled("{plan}; distance A M 0.006; distance B M 0.008; M left of A B")
  expect program.steps.map(step => step.point) == ["M", "X"] and moves(program) == [spike_move]
}

test "moves are in the order of the table, and not that of the steps" {
  plan = "{spike}; distance X C 0.1; right-angle A X C; C left of A X"
  expect moves(compiled(plan)) == ["C: 0.01 m in A-B moves it by 0.115 m", spike_move]
}

test "with nothing spare, a fit has the run's moves, but no line on a shallow crossing" {
  plan = "distance A B 0.2; angle B A X 89.5; angle A B X 89.5; X left of A B"
  expect fitted_moves(compiled(plan)) == ["X: 0.1° in A-B-X moves it by 1.273 m"]
  expect fitted_moves(compiled(spike)) == [spike_move]
}

test "in a fit, a spare measurement has trials too, and takes its share of an error" {
  program = compiled("{spike.replace("87.5", "89")}; distance B A 0.1")
  expect program.checks() == ["B-A"]
  expect fitted_moves(program) == ["X: 0.1° in A-B-X moves it by 0.151 m"]

  // Each angle now counts for half.
  twice = "distance A B 0.2; X left of A B; angle B A X 89.5; angle A B X 89.5; "
    + "angle X A B 89.5; angle X B A 89.5"
  renamed = read_program(write_program(compiled(twice)).replace("X-B-A", "A"))
  expect renamed.checks().has("A")
  expect fitted_moves(renamed) == ["X: 0.1° in A moves it by 0.603 m"]
}

test "a refit that loses a side isn't a trial" {
  // The trials that flatten this triangle would move C by 0.158 m, or by 0.224 m if it's 5.01.
  plan = "distance A B 10; distance A C 5; C left of A B; distance B C"
  expect fitted_moves(compiled("{plan} 5.005")) == ["C: 0.01 m in A-B moves it by 0.116 m"]
  expect fitted_moves(compiled("{plan} 5.01")).is_empty()
}

test "a fit's moves are measured from the base, and one of exactly 0.1 m gets no line" {
  arm = "distance A B 100; distance B C 1; angle A B C 90; C left of A B"
  expect fitted_moves(based_on("A", "B", arm)).is_empty()
  expect fitted_moves(based_on("C", "B", arm)) == ["A: 0.1° in A-B-C moves it by 0.175 m"]

  plan = "distance A B 0.5; aligned A B C; right-angle B A D; D left of A B; "
    + "distance A D {each(0.2, 0.3, 0.31, 0.4)}; aligned A D E; parallel B D C E"
  expect fitted_moves(compiled("{plan}; distance A C 5")).is_empty()
  expect fitted_moves(compiled("{plan}; distance A C 5.001"))
    == ["E: 0.01 m in A-D moves it by 0.100 m"]
}
