// Angles, parallels and alignments pass a direction on from one wall to another. They can do that
// even through a wall whose ends aren't drawn yet.
import ./measurement { Point, Wall }
import ./plan { Plan }
import ./sheet { Sheet }
import ./step { Curve, Turn, Way }

// A wall, or all the points of an alignment.
type Straight { points: List<Point>, alignment: Text? = none, links: List<Link> = [] }

// There's no turn between straights that share two points, since they're the same line.
type Link { to: Int, turn: Turn? }

// At `point`, the line to the chord's start turns into the line to its end.
type Corner { point: Point, chord: Wall, turn: Turn }

pub type Directions {
  corners: List<Corner> = [],
  straights: List<Straight> = [],
  walls: Map<List<Point>, Int> = Map(),
}

pub fn Directions.new(plan: Plan) -> Directions {
  var directions = Directions {}
  for name, measurement in plan.measurements {
    match measurement {
      :distance(_, _, _) => {}
      :angle(from, corner, to, _) => {
        side = plan.sides.first_where(stated => stated.opens(measurement)) else continue
        way: Way = if side.opens_leftward(measurement) == true { :left } else { :right }
        directions.add_corner(from, corner, to, Turn { way, by: name })
      }
      :right_angle(from, corner, to) => {
        directions.add_corner(from, corner, to, Turn { way: :square, by: name })
      }
      :perpendicular(one, other) => directions.link(one, other, Turn { way: :square, by: name })
      :parallel(one, other) => directions.link(one, other, Turn { way: :straight, by: name })
      :aligned(points) => directions.straights.push(Straight { points, alignment: name })
    }
  }

  directions.link_alignments()
  directions
}

fn Directions.add_corner(edit self, from: Point, corner: Point, to: Point, turn: Turn) {
  @corners.push(Corner { point: corner, chord: Wall { from, to }, turn })
  @link(Wall { from: corner, to: from }, Wall { from: corner, to }, turn)
}

fn Directions.link(edit self, one: Wall, other: Wall, turn: Turn) {
  first = @straight_of(one)
  second = @straight_of(other)
  @straights[first].links.push(Link { to: second, turn })
  @straights[second].links.push(Link { to: first, turn: Turn { ..turn, way: turn.way.undone() } })
}

fn Directions.straight_of(edit self, wall: Wall) -> Int {
  points: List<Point> = [wall.from, wall.to].sorted()
  if @walls.get(points) is some(index) { return index }

  @walls[points] = @straights.size
  @straights.push(Straight { points })
  @straights.size - 1
}

fn Directions.link_alignments(edit self) {
  for index in 0..@straights.size {
    if @straights[index].alignment is none { continue }

    members = Set.of(@straights[index].points)
    for other in 0..@straights.size {
      if other == index or @straights[other].points.count(point => members.has(point)) < 2 {
        continue
      }

      @straights[index].links.push(Link { to: other, turn: none })
      @straights[other].links.push(Link { to: index, turn: none })
    }
  }
}

// A corner that sees two drawn points at a known angle lies on a circle through them.
pub fn Directions.arcs(self, sheet: Sheet) -> List<(Point, Curve)> {
  var arcs = List<(Point, Curve)>()
  for corner in @corners {
    if not sheet.has(corner.point) and sheet.has(corner.chord.from) and sheet.has(corner.chord.to) {
      arcs.push((corner.point, :arc(corner.chord, corner.turn)))
    }
  }

  arcs
}

// How a straight's direction is known: from two of its own points, or from another straight.
type Source = drawn(Wall) | linked(from: Int, turn: Turn?)

// Returns a line for each point that isn't drawn, but shares a straight of known direction with
// one that is.
pub fn Directions.lines(self, sheet: Sheet) -> List<(Point, Curve)> {
  sources = @sources(sheet)
  var lines = List<(Point, Curve)>()
  for index, straight in @straights {
    if sources[index] is none { continue }
    through = straight.points.first_where(point => sheet.has(point)) else continue
    for point in straight.points {
      if not sheet.has(point) { lines.push((point, @line(through, index, sources))) }
    }
  }

  lines
}

// This searches breadth first, so that a direction comes by the shortest route.
fn Directions.sources(self, sheet: Sheet) -> List<Source?> {
  var sources = List<Source?>(), queue = Deque<Int>()
  for index, straight in @straights {
    sources.push(straight.drawn_part(sheet).map(wall => Source.drawn(wall)))
    if sources[index] is not none { queue.push_back(index) }
  }

  while queue.pop_front() is some(from) {
    for link in @straights[from].links {
      if sources[link.to] is not none { continue }
      sources[link.to] = :linked(from, link.turn)
      queue.push_back(link.to)
    }
  }

  sources
}

fn Straight.drawn_part(self, sheet: Sheet) -> Wall? {
  first = try @points.find_where(point => sheet.has(point))
  last = try @points.find_last_where(point => sheet.has(point))
  if first == last { none } else { Wall { from: @points[first], to: @points[last] } }
}

fn Directions.line(self, through: Point, straight: Int, sources: [Source?]) -> Curve {
  var turns = List<Turn>(), at = straight
  loop {
    if @straights[at].alignment is some(name) { turns.push(Turn { way: :straight, by: name }) }
    match sources[at] else panic("a direction is linked only from one that's known") {
      :drawn(along) => return :line(through, along, turns.reversed())
      :linked(from, turn) => {
        if turn is some(taken) { turns.push(taken) }
        at = from
      }
    }
  }
}
