// What `run` or `fit` makes of a program, and whether that's good.
import ./drawing { Drawing, draw }
import ./fitting { NoFit }
import ./program { Program }
import ./sheet { Sheet }
import ./verdict { Tolerance, all_agree }

// `run` follows a program's steps, and `fit` goes on from there.
pub type Method = run | fit

pub type Fit = not_asked | refused(NoFit) | made(Sheet)

// `drawn` is what the program's steps give.
pub data Outcome { drawn: Drawing, fit: Fit }

pub fn Outcome.new(method: Method, program: Program, tolerance: Tolerance) -> Outcome {
  claim identical(result.drawn, draw(program))

  // Only `fit` has a fit. It's the fit of the run's own drawing, whenever there is one.
  claim if method == :run {
    result.fit is :not_asked
  } else if fitting.fit(program, draw(program), tolerance) returns fitted {
    result.fit is :made(made) and identical(made, fitted)
  } else {
    result.fit is :refused(_)
  }

  drawn = draw(program)
  if method == :run { return Outcome { drawn, fit: :not_asked } }

  fitted = fitting.fit(program, drawn, tolerance) catch reason {
    return Outcome { drawn, fit: :refused(reason) }
  }

  Outcome { drawn, fit: :made(fitted) }
}

// Returns the points that are printed and judged.
pub fn Outcome.shown(self) -> read Sheet {
  claim identical(result, if @fit is :made(fitted) { fitted } else { @drawn.sheet })

  if @fit is :made(fitted) { fitted } else { @drawn.sheet }
}

// Only a drawing that has all of its points is fitted.
pub fn Outcome.is_good(self, program: Program, tolerance: Tolerance) -> Bool {
  match @fit {
    :made(fitted) => all_agree(fitted, program.measurements, tolerance)
    :not_asked | :refused(_) => @drawn.is_good(program, tolerance)
  }
}

// Returns whether the command `fit` would exit with 0.
pub fn would_pass(program: Program, tolerance: Tolerance) -> Bool {
  Outcome(:fit, program, tolerance).is_good(program, tolerance)
}
