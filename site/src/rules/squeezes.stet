// Finds the stretches where a line, as it's drawn, runs less than one spacing from another line or
// from a distant part of itself.
import ./crossings { Crossing }
import ./network { Count }
import ./plan { Line, Plan }
import ./vector { Vector }

// Lines have to come close at a fork, a crossing or a bend, so this many spacings are left out.
const leeway = 4.0

// A line is looked at on each of its bends, and at least this often in each spacing.
const looks = 4.0

// A stretch of one line, with the numbers of that line and of those that it's too close to.
pub data Squeeze { points: List<Vector>, lines: List<Count> }

// A point on the line that's at this position in the plan, and how far along the line it is.
data Place { line: Size, at: Vector, along: F64 }

// The straight part between two of a line's bends.
data Segment { start: Place, end: Place }

// `gap` is the dominoes' spacing in the plan's units.
pub fn of(drawn: Plan, gap: F64, crossed: [Crossing]) -> List<Squeeze> {
  lines = List.filled_by(drawn.lines.size, line => segments_of(drawn, line))
  squares = by_square(lines.flat_map(it => it), gap)
  bridges = crossed.flat_map(it => it.places)
  var found = List<Squeeze>()
  for segments in lines {
    var was_tight = false
    for place in places_on(segments, gap / looks) {
      near = lines_near(place, squares[square_of(place.at)], drawn, gap)
      is_tight = not near.is_empty() and not bridges.any(at => is_by(place, at, gap))
      if is_tight {
        if not was_tight { found.push(Squeeze { points: [], lines: [] }) }
        found[found.size - 1].extend(place.at, [drawn.lines[place.line].number] + near)
      }

      was_tight = is_tight
    }
  }

  found
}

fn Squeeze.extend(edit self, point: Vector, lines: [Count]) {
  @points.push(point)
  for line in lines {
    if not @lines.has(line) { @lines.push(line) }
  }
}

fn segments_of(drawn: Plan, line: Size) -> List<Segment> {
  points = drawn.curve_of(drawn.lines[line])
  var segments = List<Segment>(), start = Place { line, at: points[0], along: 0.0 }
  for at in points[1..] {
    end = Place { line, at, along: start.along + start.at.distance_to(at) }
    segments.push(Segment { start, end })
    start = end
  }

  segments
}

fn places_on(segments: [Segment], step: F64) -> List<Place> {
  var places: List<Place> = [segments[0].start]
  for segment in segments {
    length = segment.end.along - segment.start.along
    steps = (length / step).ceil().to_int() else panic("the line isn't finite")
    for i in 1..steps {
      along = segment.start.along + length * F64(i) / F64(steps)
      places.push(Place { line: segment.start.line, at: segment.point_at(along), along })
    }

    places.push(segment.end)
  }

  places
}

fn Segment.point_at(self, along: F64) -> Vector {
  @start.at + (@end.at - @start.at).unit() * (along - @start.along)
}

// The numbers of the lines that pass within a spacing of a place, unless it's by a spot where both
// end.
fn lines_near(place: Place, segments: [Segment], drawn: Plan, gap: F64) -> List<Count> {
  var near = List<Count>()
  for segment in segments {
    other = drawn.lines[segment.start.line]
    if near.has(other.number) or not segment.crowds(place, gap) { continue }
    shared = shared_ends(drawn.lines[place.line], other)
    if not shared.any(spot => is_by(place, drawn.spots[spot].at.vector(), gap)) {
      near.push(other.number)
    }
  }

  near
}

// On the place's own line, only what's far enough behind or ahead of it counts.
fn Segment.crowds(self, place: Place, gap: F64) -> Bool {
  if @start.line != place.line {
    return place.at.distance_to_segment(@start.at, @end.at) < gap
  }

  (first, last) = (@start.along, @end.along)
  (behind, ahead) = (place.along - leeway * gap, place.along + leeway * gap)
  if first < behind and @distance_to(place, first, min(behind, last)) < gap { return true }
  ahead < last and @distance_to(place, max(ahead, first), last) < gap
}

// How far a place is from the part of a segment that's between two distances along its line.
fn Segment.distance_to(self, place: Place, from: F64, to: F64) -> F64 {
  place.at.distance_to_segment(@point_at(from), @point_at(to))
}

// Two parts of one line both end at a spot only if the line is a loop.
fn shared_ends(one: Line, other: Line) -> List<Size> {
  if one.number == other.number and one.from != one.to { return [] }
  [one.from, one.to].filter(spot => spot == other.from or spot == other.to)
}

fn is_by(place: Place, point: Vector, gap: F64) -> Bool {
  place.at.distance_to(point) <= leeway * gap
}

// This runs at each move of a drag. So the floor is cut into squares, and a place is compared only
// with the segments that could be within a spacing of its square.
const columns = 30
const rows = 15

fn by_square(segments: [Segment], gap: F64) -> List<List<Segment>> {
  var squares = List.filled(columns * rows, List<Segment>())
  for segment in segments {
    (a, b) = (segment.start.at, segment.end.at)
    for row in row_of(min(a.y, b.y) - gap)..=row_of(max(a.y, b.y) + gap) {
      for column in column_of(min(a.x, b.x) - gap)..=column_of(max(a.x, b.x) + gap) {
        squares[row * columns + column].push(segment)
      }
    }
  }

  squares
}

fn square_of(point: Vector) -> Int { row_of(point.y) * columns + column_of(point.x) }

fn column_of(x: F64) -> Int {
  (x / plan.width * F64(columns)).to_int_clamped(0, columns - 1)
}

fn row_of(y: F64) -> Int { (y / plan.depth * F64(rows)).to_int_clamped(0, rows - 1) }
