// Finds where one step puts its point, by drawing its two curves and choosing among their
// crossings.
import vectors { vec2 }
import ./choice { choose, is_only_fit }
import ./geometry { Shape, Vec }
import ./measurement { Measurements, length_of, opening }
import ./sheet { Sheet }
import ./step { Curve, Step, Turn }
import ./trouble { Trouble }

// `angle` is in degrees. The shallower it is, the farther a small error moves the place.
pub data Crossing { place: Vec, angle: F64, is_touch: Bool }

pub fn locate(step: Step, sheet: Sheet, measurements: Measurements) -> Crossing {
  // No point is put on the wrong side.
  claim if succeeds {
    every side in step.sides { sheet.would_keep(side, step.point, result.place) }
  }

  // No point is put where two straight lines cross at less than 0.5 degrees, rounding aside.
  claim if shape_of(step.first, sheet, measurements) returns :line(_, heading)
      and shape_of(step.second, sheet, measurements) returns :line(_, other_heading)
      and succeeds {
    geometry.angle_between_lines(heading, other_heading) >= 0.5 - 1e-10
  }

  // Where the step's own curves meet, the place is a crossing that fits, and any other is excluded.
  claim if shape_of(step.first, sheet, measurements) returns one
      and shape_of(step.second, sheet, measurements) returns other
      and geometry.crossings(one, other) returns places {
    if succeeds {
      any index, place in places {
        identical(place, result.place) and is_only_fit(places, index, step, sheet, measurements)
      }
    } else {
      every index in 0..places.size { not is_only_fit(places, index, step, sheet, measurements) }
    }
  } else {
    fails
  }

  (first, second) =
    (shape_of(step.first, sheet, measurements), shape_of(step.second, sheet, measurements))
  crossings = geometry.crossings(first, second) catch miss { fail Trouble.miss(miss) }
  place = choose(crossings, step, sheet, measurements)
  is_touch = crossings.size == 1 and (first is :circle(_, _) or second is :circle(_, _))
  Crossing { place, angle: geometry.crossing_angle(first, second, place), is_touch }
}

fn shape_of(curve: Curve, sheet: Sheet, measurements: Measurements) -> Shape {
  match curve {
    :circle(center, radius) => :circle(sheet.at(center), length_of(radius, measurements))
    :line(through, along, turns) => {
      var direction = sheet.direction(along) else fail Trouble.no_direction(along)
      for turn in turns { direction = direction.rotate(rotation(turn, measurements)) }
      :line(sheet.at(through), direction)
    }
    :arc(chord, turn) => {
      if sheet.direction(chord) is none { fail Trouble.no_direction(chord) }
      geometry.circle_seeing(sheet.at(chord.from), sheet.at(chord.to), rotation(turn, measurements))
    }
  }
}

// Returns the cosine and the sine of a turn.
fn rotation(turn: Turn, measurements: Measurements) -> Vec {
  match turn.way {
    :straight => vec2(1.0, 0.0)
    :square => vec2(0.0, 1.0)
    :left | :right => {
      :angle(_, _, _, degrees) = measurements[turn.by] else panic("a program turns by angles")
      radians = opening(degrees).to_radians()
      vec2(radians.cos(), if turn.way == :left { radians.sin() } else { -radians.sin() })
    }
  }
}
