// The coordinates that are printed, which are taken from the base where that can be done.
import ./geometry { Vec }
import ./measurement { Point, Wall }
import ./outcome { Outcome }
import ./program { Program }
import ./sheet { Sheet }

// If there's no base, the start stands in for it, and the places are the sheet's own.
pub data View { base: Wall?, places: Map<Point, Vec> }

pub fn View.new(program: Program, outcome: Outcome) -> View {
  claim identical(some(result.places), result.coordinates_of(outcome.shown()))

  // The run's drawing has to have the base too. If the steps put its ends in one place, only errors
  // part them in a fit, and the direction between them would turn the whole room by chance.
  base = program.base else program.start.wall
  if outcome.drawn.sheet.axis(base) is not none
      and outcome.shown().coordinates(base) is some(places) {
    return View { base, places }
  }

  View { base: none, places: outcome.shown().places }
}

// Returns another sheet's coordinates, taken in the same way, or none if it doesn't draw the base.
pub fn View.coordinates_of(self, take sheet: Sheet) -> Map<Point, Vec>? {
  if @base is some(base) { sheet.coordinates(base) } else { sheet.places }
}
