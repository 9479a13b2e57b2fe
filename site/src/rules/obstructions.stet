// Finds the lines and the spots that are drawn on furniture.
import ./layout { Layout }
import ./network { Count }
import ./plan { Plan, tower_radius }
import ./vector { Area, Vector }
import ./words

// The part of a line's step that's on furniture. `line` is the line's number.
pub data Obstruction { line: Count, from: Vector, to: Vector }

// `spots` has positions in the plan.
pub data Obstructions { stretches: List<Obstruction>, spots: List<Size> }

// A domino is about a spacing wide, so it's on furniture if its middle is within half of that.
pub fn of(drawn: Plan, laid: Layout) -> Obstructions {
  var stretches = List<Obstruction>()
  (areas, reach) = (drawn.furniture.map(it => it.area()), laid.gap / 2.0)
  for area in areas {
    bounds = Area.around([area.low, area.high], reach)
    for line, track in laid.tracks {
      for i in 1..track.points.size {
        (from, to) = (track.points[i - 1] * laid.gap, track.points[i] * laid.gap)
        if shares_in(bounds, from, to) is none { continue }
        (first, last) = shares_near(area, reach, from, to) else continue
        stretches.push(Obstruction {
          line: drawn.lines[line].number,
          from: from.toward(to, first),
          to: from.toward(to, last),
        })
      }
    }
  }

  spots = List.filled_by(drawn.spots.size, i => Size(i)).filter(i => {
    at = drawn.spots[i].at.vector()
    if drawn.spots[i].role != :tower { return areas.any(area => area.distance_to(at) <= reach) }
    areas.any(area => area.distance_to(at) < tower_radius)
  })

  Obstructions { stretches, spots }
}

// The first and last shares of the way along a segment that are within reach of an area. That's a
// rectangle with round corners, which is made of two bands and four discs.
fn shares_near(area: Area, reach: F64, from: Vector, to: Vector) -> (F64, F64)? {
  Area { low, high } = area
  bands =
    [Vector { x: reach }, Vector { y: reach }].map(it => Area { low: low - it, high: high + it })
  corners = [low, Vector { x: high.x, y: low.y }, high, Vector { x: low.x, y: high.y }]
  parts = bands.filter_map(band => shares_in(band, from, to))
    + corners.filter_map(corner => shares_in_disc(corner, reach, from, to))

  (try parts.map(it => it.0).min(), try parts.map(it => it.1).max())
}

fn shares_in(area: Area, from: Vector, to: Vector) -> (F64, F64)? {
  across = try shares_between(area.low.x, area.high.x, from.x, to.x)
  down = try shares_between(area.low.y, area.high.y, from.y, to.y)
  (first, last) = (max(across.0, down.0), min(across.1, down.1))
  if first > last { none } else { (first, last) }
}

fn shares_in_disc(center: Vector, radius: F64, from: Vector, to: Vector) -> (F64, F64)? {
  (direction, offset) = ((to - from).unit(), center - from)
  (along, aside) = (offset.dot(direction), offset.dot(direction.turned()))
  if aside.abs() > radius { return none }
  half_chord = (radius * radius - aside * aside).sqrt()
  shares_between(along - half_chord, along + half_chord, 0.0, from.distance_to(to))
}

// The first and last shares of the way from one number to another that are between two bounds.
fn shares_between(low: F64, high: F64, from: F64, to: F64) -> (F64, F64)? {
  if max(from, to) < low or min(from, to) > high { return none }
  if from == to { return (0.0, 1.0) }
  (one, other) = ((low - from) / (to - from), (high - from) / (to - from))
  (max(min(one, other), 0.0), min(max(one, other), 1.0))
}

// What the furniture is in the way of, such as "line C and tower 2". A push or a joint is the end
// of each of its lines, so those are named for it.
pub fn Obstructions.names(self, drawn: Plan) -> Text {
  ending = @spots.filter(it => drawn.spots[it].role != :tower).flat_map(it => drawn.lines_at(it))
  lines = @stretches.map(it => it.line) + ending
  towers =
    @spots.filter(it => drawn.spots[it].role == :tower).map(it => drawn.spots[it].tower_number)
  lone_pushes = @spots.count(it => drawn.spots[it].role == :push and drawn.lines_at(it).is_empty())

  var parts = List<Text>()
  if not lines.is_empty() { parts.push(words.lines(lines)) }
  if not towers.is_empty() {
    parts.push(words.named("tower", towers.sorted().map(it => "{it}")))
  }

  if lone_pushes > 0 {
    parts.push(if lone_pushes == 1 { "a push" } else { "{lone_pushes} pushes" })
  }

  parts.join(" and ")
}
