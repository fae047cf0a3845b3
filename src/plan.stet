// A plan is what the architect wrote down. Its lines have no order, so they're sorted as they're
// read, and nothing after this module can depend on how they came.
import ./measurement { Measurement, Measurements, Point, Wall }
import ./side { Side }
import ./syntax { BadLine, Mistake }

pub data Plan { measurements: Measurements, sides: List<Side>, base: Wall? }

// Returns every point that the plan mentions, in order of their names.
pub fn Plan.points(self) -> List<Point> {
  var points = Set<Point>()
  for _, measurement in @measurements { points.extend(measurement.points()) }
  for side in @sides { points.extend(side.points()) }
  if @base is some(base) { points.extend([base.from, base.to]) }
  points.keys().sorted()
}

// A plan gives the sides that it states, and obtuse ones for the order of its alignments.
pub spec fn Plan.gives(self, side: Side) -> Bool {
  @sides.has(side)
    or (side.kind == :obtuse and any _, measurement in @measurements {
      measurement is :aligned(row)
        and row.has(side.first)
        and row.has(side.second)
        and row.has(side.third)
    })
}

pub spec fn Plan.aligns(self, row: [Point]) -> Bool {
  any _, measurement in @measurements { measurement is :aligned(points) and points == row }
}

type Draft {
  labeled: Measurements = Map(),
  unlabeled: List<Measurement> = [],
  sides: List<Side> = [],
  base: Wall? = none,
}

pub fn read_plan(text: Str) -> Plan {
  var draft = Draft {}
  for line in syntax.split_lines(text) {
    draft.add(line.words) catch e { fail BadLine { number: line.number, message: e.message } }
  }

  var sides = draft.sides.sorted_by(side => side.written())
  sides.dedup()
  Plan { measurements: draft.named_measurements(), sides, base: draft.base }
}

fn Draft.add(edit self, words: [Text]) {
  if words[0].strip_suffix(":") is some(label) {
    name = syntax.read_name(label)
    if @labeled.has(name) {
      fail Mistake { message: "two measurements are labeled {name}" }
    }

    @labeled[name] = syntax.read_measurement(words[1..])
      else fail Mistake { message: "a label has to be followed by a measurement" }
  } else if syntax.read_measurement(words) is some(measurement) {
    @unlabeled.push(measurement)
  } else if syntax.read_base(words) is some(base) {
    if @base is not none { fail Mistake { message: "a plan can have only one base" } }
    @base = base
  } else if syntax.read_side(words) is some(side) {
    @sides.push(side)
  } else {
    fail Mistake {
      message: "expected distance, angle, right-angle, parallel, perpendicular, aligned, base, "
        + "or a side such as `C left of A B`",
    }
  }
}

// A label has no hyphen and no dot, so it can't clash with a name that's made here.
fn Draft.named_measurements(self) -> Measurements {
  var named = copy @labeled, repeats = Map<Text, Int>()
  for measurement in @unlabeled.sorted_by(each_one => each_one.written()) {
    name = default_name(measurement)
    repeats.increment(name)
    named[if repeats[name] == 1 { name } else { "{name}.{repeats[name]}" }] = measurement
  }

  Map.of(named.keys().sorted(), name => (name, named[name]))
}

fn default_name(measurement: Measurement) -> Text {
  points = measurement.points().join("-")
  if measurement.value() is none { "{measurement.keyword()}-{points}" } else { points }
}
