// What's taken of the floor, and whether a loop would keep clear of it. Lengths are in gaps.
import math { tau }
import ./curve
import ./floor { Floor, clearance, edge_of, furniture_leeway }
import ./plan { tower_radius }
import ./vector { Area, Vector }

// How far a loop keeps from a wall.
pub const wall_clearance = 1.0

// A domino is over a gap wide, so its middle keeps this far from furniture, and all of it keeps a
// gap.
const furniture_clearance = 1.7

// A loop may come this much nearer, so that one that just fits isn't refused.
pub const tolerance = 0.03

// The floor is cut into squares of this size, so that a loop is compared only with what's near it.
const square = 4.0

// A mark stands for a line's dominoes, for a place that a line is keeping for itself, for a
// tower's rim or for the edge of some furniture.
pub type Kind = dominoes | kept_by(line: Size) | tower(spot: Size) | furniture

pub fn Kind.clearance(self) -> F64 {
  if self is :furniture { furniture_clearance } else { clearance }
}

// A point that's taken. Whatever it's part of has others no more than a gap away.
pub data Mark { at: Vector, kind: Kind }

// `corner` is the floor's far one.
pub type Ground {
  pub readonly corner: Vector,
  columns: Int,
  rows: Int,
  squares: List<List<Mark>>,
  furniture: List<Area> = [],
}

pub fn Ground.new(corner: Vector) -> Ground {
  (columns, rows) =
    ((corner.x / square).to_int_clamped(0) + 1, (corner.y / square).to_int_clamped(0) + 1)
  Ground { corner, columns, rows, squares: List.filled_by(columns * rows, _ => List<Mark>()) }
}

// A floor with its spots and its furniture marked, and no lines yet.
pub fn of(floor: Floor) -> Ground {
  var taken = Ground { ..Ground(floor.corner), furniture: floor.furniture }
  rim_marks = max((tau * tower_radius / floor.gap).ceil().to_int_clamped(), 16)
  for i, spot in floor.spots {
    if spot.role == :tower {
      taken.mark(floor.rim_of(spot, rim_marks), :tower(i))
    } else {
      taken.mark([floor.middle_of(spot)], :dominoes)
    }
  }

  for piece in floor.furniture { taken.mark(edge_of(piece), :furniture) }

  taken
}

fn square_of(place: F64, count: Int) -> Int { (place / square).to_int_clamped(0, count - 1) }

pub fn Ground.mark(edit self, points: [Vector], kind: Kind) {
  for at in points {
    @squares[square_of(at.y, @rows) * @columns + square_of(at.x, @columns)].push(Mark { at, kind })
  }
}

// Does something with each mark in an area.
pub fn Ground.visit(self, area: Area, use: fn(Mark)) {
  (left, right) = (square_of(area.low.x, @columns), square_of(area.high.x, @columns))
  for row in square_of(area.low.y, @rows)..=square_of(area.high.y, @rows) {
    for column in left..=right {
      for mark in @squares[row * @columns + column] {
        if area.has(mark.at) { use(mark) }
      }
    }
  }
}

// Whether something is true of every mark in an area. Unlike `visit`, this can stop early.
fn Ground.all_in(self, area: Area, is_true: fn(Mark) -> Bool) -> Bool {
  (left, right) = (square_of(area.low.x, @columns), square_of(area.high.x, @columns))
  for row in square_of(area.low.y, @rows)..=square_of(area.high.y, @rows) {
    for column in left..=right {
      for mark in @squares[row * @columns + column] {
        if area.has(mark.at) and not is_true(mark) { return false }
      }
    }
  }

  true
}

// Whether a stretch can be drawn out until it's the outline, which has the same two ends. Nothing
// may lie between them, and the outline keeps its distance from everything. It may begin by leaving
// something that the stretch is already too near.
pub fn Ground.is_clear(
  self,
  stretch: [Vector],
  outline: [Vector],
  ignores: fn(Kind) -> Bool,
) -> Bool {
  if @furniture.any(piece => piece.has(stretch[0])) { return false }
  if not @is_off_the_walls(stretch, outline) { return false }
  @all_in(Area.around(stretch + outline, clearance), mark => {
    if ignores(mark.kind) { return true }
    point = nearest_on(outline, mark.at)
    distance = point.distance_to(mark.at)
    is_between = is_beside(mark.at, stretch) != is_beside(mark.at, outline)
    is_far = distance >= mark.kind.clearance() - tolerance and not is_between
    if is_far and mark.kind != :furniture { return true }
    before = nearest_on(stretch, mark.at).distance_to(mark.at)
    if mark.kind == :furniture and before < furniture_leeway { return false }
    is_far
      or before < tolerance
      or (not is_between and is_leaving(point, distance, before, stretch))
  })
}

fn Ground.is_off_the_walls(self, stretch: [Vector], outline: [Vector]) -> Bool {
  enough = wall_clearance - tolerance
  if outline.all(point => @to_a_wall(point) >= enough) { return true }
  var before = wall_clearance
  for point in stretch { before = min(before, @to_a_wall(point)) }

  before < enough and curve.spaced(outline, 0.5).all(point => {
    @to_a_wall(point) >= enough or is_leaving(point, @to_a_wall(point), before, stretch)
  })
}

fn Ground.to_a_wall(self, point: Vector) -> F64 {
  min(min(point.x, @corner.x - point.x), min(point.y, @corner.y - point.y))
}

// Whether a point that's some distance from a thing is no nearer to it than the stretch was before,
// and no nearer to it than to the stretch.
fn is_leaving(point: Vector, distance: F64, before: F64, stretch: [Vector]) -> Bool {
  distance + tolerance >= max(before, nearest_on(stretch, point).distance_to(point))
}

// This is much of the work of sharing out the floor, so it's written out in plain numbers.
fn nearest_on(points: [Vector], point: Vector) -> Vector {
  var least = F64.infinity(), least_x = 0.0, least_y = 0.0
  for i in 1..points.size {
    (from, to) = (points[i - 1], points[i])
    (x, y, run, rise) = (point.x - from.x, point.y - from.y, to.x - from.x, to.y - from.y)
    (ahead, whole) = (x * run + y * rise, run * run + rise * rise)
    share = if ahead <= 0.0 { 0.0 } else if ahead >= whole { 1.0 } else { ahead / whole }
    (off_x, off_y) = (x - run * share, y - rise * share)
    squared = off_x * off_x + off_y * off_y
    if squared < least { (least, least_x, least_y) = (squared, off_x, off_y) }
  }

  Vector { x: point.x - least_x, y: point.y - least_y }
}

// Whether a curve crosses the way from a point to the right-hand wall an odd number of times.
fn is_beside(point: Vector, points: [Vector]) -> Bool {
  var is_odd = false
  for i in 1..points.size {
    (from, to) = (points[i - 1], points[i])
    if (from.y > point.y) == (to.y > point.y) { continue }
    if from.x + (to.x - from.x) * (point.y - from.y) / (to.y - from.y) > point.x {
      is_odd = not is_odd
    }
  }

  is_odd
}
