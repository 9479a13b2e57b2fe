// Finds the lines and the spots that are drawn on furniture.
import ./layout { Layout, tower_radius }
import ./network { Count }
import ./plan { Plan }
import ./vector { Area, Vector }
import ./words

// The part of a line's step that's on furniture. `line` is the line's number.
pub data Obstruction { line: Count, from: Vector, to: Vector }

// `spots` has positions in the plan.
pub data Obstructions { stretches: List<Obstruction>, spots: List<Size> }

// A domino is about a spacing wide, so it's on furniture if its middle is within half of that.
pub fn of(drawn: Plan, laid: Layout) -> Obstructions {
  var stretches = List<Obstruction>()
  areas =
    drawn.furniture.map(it => Area.around([it.low.vector(), it.high.vector()], laid.gap / 2.0))
  for area in areas {
    for line, track in laid.tracks {
      for i in 1..track.points.size {
        (from, to) =
          part_in(area, track.points[i - 1] * laid.gap, track.points[i] * laid.gap) else continue
        stretches.push(Obstruction { line: drawn.lines[line].number, from, to })
      }
    }
  }

  spots = List.filled_by(drawn.spots.size, i => Size(i)).filter(i => {
    at = drawn.spots[i].at.vector()
    if drawn.spots[i].role != :tower { return areas.any(area => area.has(at)) }
    drawn.furniture.any(piece => piece.area().distance_to(at) < tower_radius)
  })

  Obstructions { stretches, spots }
}

// The ends of the part of a segment that's in an area.
fn part_in(area: Area, from: Vector, to: Vector) -> (Vector, Vector)? {
  across = try shares_between(area.low.x, area.high.x, from.x, to.x)
  down = try shares_between(area.low.y, area.high.y, from.y, to.y)
  (first, last) = (max(across.0, down.0), min(across.1, down.1))
  if first > last { none } else { (from.toward(to, first), from.toward(to, last)) }
}

// The first and last shares of the way from one number to another that are between two bounds.
fn shares_between(low: F64, high: F64, from: F64, to: F64) -> (F64, F64)? {
  if max(from, to) < low or min(from, to) > high { return none }
  if from == to { return (0.0, 1.0) }
  (one, other) = ((low - from) / (to - from), (high - from) / (to - from))
  (max(min(one, other), 0.0), min(max(one, other), 1.0))
}

// What the furniture is in the way of, such as "line C and tower 2". A push or a joint is the end
// of each of its lines, so those are named for it.
pub fn Obstructions.names(self, drawn: Plan) -> Text {
  lines = Set.of(@stretches.map(it => it.line)).keys().sorted().map(it => words.line_name(it))
  towers =
    @spots.filter(it => drawn.spots[it].role == :tower).map(it => drawn.spots[it].tower_number)
  lone_pushes = @spots.count(spot => {
    drawn.spots[spot].role == :push and not drawn.lines.any(it => it.from == spot or it.to == spot)
  })

  var parts = List<Text>()
  if not lines.is_empty() { parts.push(words.named("line", lines)) }
  if not towers.is_empty() {
    parts.push(words.named("tower", towers.sorted().map(it => "{it}")))
  }

  if lone_pushes > 0 {
    parts.push(if lone_pushes == 1 { "a push" } else { "{lone_pushes} pushes" })
  }

  parts.join(" and ")
}
