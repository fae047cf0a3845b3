// The whole rule for choosing among the crossings of a step's curves. The step's sides have to
// allow one crossing, and any other has to be ruled out.
import ./geometry { Vec }
import ./measurement { Measurements }
import ./sheet { Sheet }
import ./side { Side }
import ./step { Curve, Step }
import ./trouble { Trouble }

// How a crossing stands with one side, or with all of a step's.
pub type Standing =
  | allowed
  // It goes against a side, so it's never chosen. But small errors could be why, and it may still
  // be the true one, so no other is chosen either.
  | in_doubt
  | ruled_out

pub fn choose(crossings: [Vec], step: Step, sheet: Sheet, measurements: Measurements) -> Vec {
  // A place is given exactly when a crossing fits and any other is excluded, and it's that one.
  claim succeeds
    == any index in 0..crossings.size { is_only_fit(crossings, index, step, sheet, measurements) }
  claim if succeeds {
    any index, place in crossings {
      identical(place, result) and is_only_fit(crossings, index, step, sheet, measurements)
    }
  }

  var chosen: Int? = none, rival: Int? = none
  for index, place in crossings {
    invariant if chosen is some(at) {
      0 <= at < index and fits(crossings[at], step, sheet)
    } else {
      every at in 0..index { not fits(crossings[at], step, sheet) }
    }

    invariant if rival is some(at) {
      0 <= at < index and chosen != at and not is_excluded(crossings[at], step, sheet, measurements)
    } else {
      every at in 0..index {
        chosen == at or is_excluded(crossings[at], step, sheet, measurements)
      }
    }

    match standing_of(place, step, sheet, measurements) {
      :allowed if chosen is none => chosen = index
      :allowed | :in_doubt => rival = index
      :ruled_out => {}
    }
  }

  place = crossings[chosen else fail why_none_is_allowed(crossings, step, sheet)]
  if rival is some(other) { fail Trouble.ambiguous(place, crossings[other]) }
  place
}

// A crossing stands as it does with the side that's most against it.
fn standing_of(place: Vec, step: Step, sheet: Sheet, measurements: Measurements) -> Standing {
  claim (result == :allowed) == fits(place, step, sheet)
  claim (result == :ruled_out) == is_excluded(place, step, sheet, measurements)

  if is_own_point(place, step, sheet) { return :ruled_out }

  var standing: Standing = :allowed
  for side in step.sides {
    match standing_with(side, place, step, sheet, measurements) {
      :allowed => {}
      :in_doubt => standing = :in_doubt
      :ruled_out => return :ruled_out
    }
  }

  standing
}

pub fn standing_with(
  side: Side,
  place: Vec,
  step: Step,
  sheet: Sheet,
  measurements: Measurements,
) -> Standing {
  if sheet.would_keep(side, step.point, place) { return :allowed }
  if always_chooses(side, step, measurements) { return :ruled_out }
  if is_narrow(side, place, step, sheet) { :in_doubt } else { :ruled_out }
}

// A side chooses however narrow it is, if it says which way the step itself bends: from the centers
// of its two circles, or by an angle.
fn always_chooses(side: Side, step: Step, measurements: Measurements) -> Bool {
  if step.first is :circle(one, _) and step.second is :circle(other, _) {
    return side.is_bend_of(step.point, one, other)
  }

  step.measurements().any(name => side.opens(measurements[name]))
}

// Returns whether small errors could decide a side, if the step's point were put at `place`.
fn is_narrow(side: Side, place: Vec, step: Step, sheet: Sheet) -> Bool {
  (first, second, third) = sheet.places_of(side, step.point, place)
  side.kind.is_narrow(first, second, third)
    and not (sheet.coincide(first, second)
      or sheet.coincide(second, third)
      or sheet.coincide(third, first))
}

// A line or an arc comes from the direction between the new point and one that it passes through.
// The two would have no direction if they were in the same place, so that's not a solution.
fn is_own_point(place: Vec, step: Step, sheet: Sheet) -> Bool {
  was_drawn_through(step.first, place, sheet) or was_drawn_through(step.second, place, sheet)
}

fn was_drawn_through(curve: Curve, place: Vec, sheet: Sheet) -> Bool {
  match curve {
    :circle(_, _) => false
    :line(through, _, _) => sheet.coincide(sheet.at(through), place)
    :arc(chord, _) => {
      sheet.coincide(sheet.at(chord.from), place) or sheet.coincide(sheet.at(chord.to), place)
    }
  }
}

fn why_none_is_allowed(crossings: [Vec], step: Step, sheet: Sheet) -> Trouble {
  places = crossings.filter(place => not is_own_point(place, step, sheet))
  if places.is_empty() { return :only_at_own_point }
  :wrong_side(step.sides.filter(side => {
    places.any(place => not sheet.would_keep(side, step.point, place))
  }))
}

// The claims use the terms below, which are kept apart from the standings that the code works out.

pub spec fn is_only_fit(
  crossings: [Vec],
  chosen: Int,
  step: Step,
  sheet: Sheet,
  measurements: Measurements,
) -> Bool {
  fits(crossings[chosen], step, sheet) and every index, other in crossings {
    index == chosen or is_excluded(other, step, sheet, measurements)
  }
}

spec fn fits(place: Vec, step: Step, sheet: Sheet) -> Bool {
  not is_own_point(place, step, sheet)
    and every side in step.sides { sheet.would_keep(side, step.point, place) }
}

// A crossing is passed over only for a side that's plainly broken there, or that always chooses.
spec fn is_excluded(place: Vec, step: Step, sheet: Sheet, measurements: Measurements) -> Bool {
  is_own_point(place, step, sheet) or any side in step.sides {
    not sheet.would_keep(side, step.point, place)
      and (always_chooses(side, step, measurements) or not is_narrow(side, place, step, sheet))
  }
}
