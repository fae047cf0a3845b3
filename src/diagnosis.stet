// Names the points that the compiler couldn't fix, and says what's in the way of each.
import ./blame { Blame }
import ./explain
import ./locating { locate }
import ./measurement { Point }
import ./plan { Plan }
import ./program { Program, Unfixed }
import ./sheet { Sheet }
import ./side { Side }
import ./step { Curve, Step }
import ./survey { Survey }
import ./trouble { Trouble }

// A construction from one start, which has gone as far as it can.
pub data Attempt { program: Program, sheet: Sheet }

pub type Diagnosis { obstacles: Map<Point, Obstacles> }

pub spec fn Diagnosis.names(self, point: Point) -> Bool { @obstacles.has(point) }

// `kept` is the attempt that becomes the plan's program.
pub fn Diagnosis.new(survey: Survey, kept: Attempt) -> Diagnosis {
  claim every point: Point {
    result.names(point) == (survey.plan.points().has(point) and not kept.program.fixes(point))
  }

  offered = survey.curves(kept.sheet)
  var obstacles = Map<Point, Obstacles>()
  for point in survey.plan.points() {
    if kept.program.fixes(point) { continue }
    obstacles[point] = Obstacles(point, offered.get(point) else [], survey, kept)
  }

  Diagnosis { obstacles }
}

// A mistake can stop the one start that would have reached every point, so that another is kept.
// This adds what stopped such an attempt. If that's at a point that the kept one fixes, it's told
// under another of the attempt's points.
pub fn Diagnosis.add_attempt(edit self, survey: Survey, other: Attempt) {
  claim every point: Point { @names(point) == old @names(point) }

  stand_in = other.sheet.places.keys().first_where(point => @obstacles.has(point)) else return
  start = other.program.start.wall
  for point, curves in survey.curves(other.sheet) {
    edit obstacles = @obstacles[if @obstacles.has(point) { point } else { stand_in }]
    for step in survey.steps(point, curves, other.sheet) {
      trouble = trouble_of(step, other)
      if not (is_miss(trouble) or (obstacles.is_vague() and is_about_sides(trouble))) { continue }

      preface = "if the drawing starts from {start.from} {start.to}, then at {point} "
      obstacles.consider(step, trouble, survey.plan, other, preface)
    }
  }
}

pub fn Diagnosis.unfixed(self, plan: Plan) -> Unfixed {
  claim every point: Point { result.has(point) == @names(point) }

  var unfixed = Unfixed()
  for point, obstacles in @obstacles { unfixed[point] = obstacles.reasons() }

  for name, measurement in plan.measurements {
    :angle(from, corner, to, _) = measurement else continue
    if plan.sides.any(side => side.opens(measurement)) { continue }
    for point in measurement.points() {
      edit reasons = unfixed.get(point) else continue
      reasons.push(
        "the angle {name} could open either way; "
          + "state `{to} left of {from} {corner}` or `{to} right of {from} {corner}`"
      )
    }
  }

  unfixed
}

// What's in the way of one point. A point with many curves has very many pairs of them, so one pair
// stands for each kind of trouble. A miss stands only for those that blame nothing more.
type Obstacles {
  found: List<(Complaint, Text)> = [],
  blamed: Set<Text> = Set(),
  blamed_sides: Set<Side> = Set(),
}

fn Obstacles.new(point: Point, curves: [Curve], survey: Survey, kept: Attempt) -> Obstacles {
  var obstacles = Obstacles {}
  match curves {
    [] => obstacles.lack("no line or circle leads to it from the points that are fixed")
    [only] =>
      obstacles.lack("it lies on {explain.describe(only)}, but needs a second line or circle")
    else => for step in survey.steps(point, curves, kept.sheet) {
      obstacles.consider(step, trouble_of(step, kept), survey.plan, kept)
    }
  }

  obstacles
}

fn Obstacles.lack(edit self, reason: Text) { @found.push((:says_too_little, reason)) }

fn Obstacles.consider(
  edit self,
  step: Step,
  trouble: Trouble,
  plan: Plan,
  attempt: Attempt,
  preface: Str = "",
) {
  kind = complaint(trouble, step, attempt)
  is_news = if kind == :fail_to_meet {
    @blame(blame.trace_back(attempt.program, step, step.drawn_from(), plan.sides))
  } else {
    not @has(kind)
  }

  if is_news {
    reason = explain.trouble_with(step, trouble, attempt.program, attempt.sheet, plan.sides)
    @found.push((kind, "{preface}{reason}"))
  }
}

// Returns whether nothing that's been found points to a mistake, or to a side that would help.
fn Obstacles.is_vague(self) -> Bool {
  @found.all(((kind, _)) => kind is :says_too_little | :no_side_helps)
}

// Returns whether it blames anything new.
fn Obstacles.blame(edit self, more: Blame) -> Bool {
  before = @blamed.size + @blamed_sides.size
  @blamed.extend(more.measurements)
  @blamed_sides.extend(more.sides)
  @blamed.size + @blamed_sides.size > before
}

fn Obstacles.has(self, kind: Complaint) -> Bool { @found.any(((known, _)) => known == kind) }

fn Obstacles.reasons(self) -> List<Text> {
  @found.filter_map(((kind, reason)) => match kind {
    :says_too_little if @found.size > 1 => none
    :no_side_helps if @has(:needs_side) => none
    else => reason
  })
}

fn is_miss(trouble: Trouble) -> Bool { trouble is :miss(:apart(_) | :nested(_)) }
fn is_about_sides(trouble: Trouble) -> Bool { trouble is :ambiguous(_, _) | :wrong_side(_) }

fn trouble_of(step: Step, attempt: Attempt) -> Trouble {
  _ = locate(step, attempt.sheet, attempt.program.measurements) catch trouble { return trouble }
  panic("the compiler stops only when no step is left")
}

type Complaint =
  | fail_to_meet
  | parallel
  | out_of_range
  | needs_side
  | no_side_helps
  | wrong_side
  | says_too_little

fn complaint(trouble: Trouble, step: Step, attempt: Attempt) -> Complaint {
  match trouble {
    :miss(:apart(_) | :nested(_)) => :fail_to_meet
    :miss(:parallel | :nearly_parallel) => :parallel
    :miss(:out_of_range) => :out_of_range
    :ambiguous(one, other) => {
      if explain.telling_side(step, one, other, attempt.sheet, attempt.program.measurements)
          is none {
        :no_side_helps
      } else {
        :needs_side
      }
    }
    :wrong_side(_) => :wrong_side
    :miss(:same_shape) | :only_at_own_point | :no_direction(_) => :says_too_little
  }
}
