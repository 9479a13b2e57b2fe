// What's taken of the floor, and whether a loop would keep clear of it. Lengths are in gaps.
import ./vector { Vector }

// How far a detour keeps from other dominoes and from a tower's rim, and how far from a wall.
pub const clearance = 2.0
pub const wall_clearance = 1.0

// A loop may come this much nearer, so that one that just fits isn't refused.
pub const tolerance = 0.03

// The floor is cut into squares of this size, so that a loop is compared only with what's near it.
const square = 4.0

// A mark stands for a line's dominoes, for a place that a line is keeping for itself, or for a
// tower.
pub type Kind = dominoes | kept_by(line: Size) | tower(spot: Size)

// A point that's taken. Whatever it's part of has others no more than a gap away.
pub data Mark { at: Vector, kind: Kind }

pub data Area { low: Vector, high: Vector }

pub fn Area.around(points: [Vector], margin: F64) -> Area {
  var left = F64.infinity(), top = F64.infinity(), right = -F64.infinity(), bottom = -F64.infinity()
  for point in points {
    (left, right) = (min(left, point.x), max(right, point.x))
    (top, bottom) = (min(top, point.y), max(bottom, point.y))
  }

  Area {
    low: Vector { x: left - margin, y: top - margin },
    high: Vector { x: right + margin, y: bottom + margin },
  }
}

pub fn Area.has(self, point: Vector) -> Bool {
  @low.x <= point.x <= @high.x and @low.y <= point.y <= @high.y
}

// `corner` is the floor's far one.
pub type Ground { pub readonly corner: Vector, columns: Int, rows: Int, squares: List<List<Mark>> }

pub fn Ground.new(corner: Vector) -> Ground {
  (columns, rows) = (square_of(corner.x, 9999) + 1, square_of(corner.y, 9999) + 1)
  Ground { corner, columns, rows, squares: List.filled_by(columns * rows, _ => List<Mark>()) }
}

fn square_of(place: F64, count: Int) -> Int { (place / square).to_int_clamped(0, count - 1) }

pub fn Ground.mark(edit self, points: [Vector], kind: Kind) {
  for at in points {
    @squares[square_of(at.y, @rows) * @columns + square_of(at.x, @columns)].push(Mark { at, kind })
  }
}

// Whether something is true of every mark in an area.
pub fn Ground.all_in(self, area: Area, is_true: fn(Mark) -> Bool) -> Bool {
  (left, right) = (square_of(area.low.x, @columns), square_of(area.high.x, @columns))
  for row in square_of(area.low.y, @rows)..=square_of(area.high.y, @rows) {
    for column in left..=right {
      for mark in @squares[row * @columns + column] {
        if area.has(mark.at) and not is_true(mark) { return false }
      }
    }
  }

  true
}

// Whether a stretch can be drawn out until it's the outline, which has the same two ends. Nothing
// may lie between them. The outline keeps its distance from everything, or at least comes no nearer
// than the stretch already is.
pub fn Ground.is_clear(
  self,
  stretch: [Vector],
  outline: [Vector],
  ignores: fn(Kind) -> Bool,
) -> Bool {
  drawn = Area.around(stretch, 0.0)
  edge = Vector { x: wall_clearance, y: wall_clearance }
  allowed = Area.around([drawn.low, drawn.high, edge, @corner - edge], tolerance)
  if not outline.all(point => allowed.has(point)) { return false }
  @all_in(Area.around(stretch + outline, clearance), mark => {
    if ignores(mark.kind) { return true }
    distance = distance_to(mark.at, outline)
    is_between = is_beside(mark.at, stretch) != is_beside(mark.at, outline)
    if distance >= clearance - tolerance and not is_between { return true }
    before = distance_to(mark.at, stretch)
    before < tolerance or (distance >= before - tolerance and not is_between)
  })
}

// This is most of the work of sharing out the floor, so it's written out in plain numbers.
fn distance_to(point: Vector, curve: [Vector]) -> F64 {
  var least = F64.infinity()
  for i in 1..curve.size {
    (from, to) = (curve[i - 1], curve[i])
    (x, y, run, rise) = (point.x - from.x, point.y - from.y, to.x - from.x, to.y - from.y)
    (ahead, whole) = (x * run + y * rise, run * run + rise * rise)
    share = if ahead <= 0.0 { 0.0 } else if ahead >= whole { 1.0 } else { ahead / whole }
    (off_x, off_y) = (x - run * share, y - rise * share)
    squared = off_x * off_x + off_y * off_y
    if squared < least { least = squared }
  }

  least.sqrt()
}

// Whether a curve crosses the way from a point to the right-hand wall an odd number of times.
fn is_beside(point: Vector, curve: [Vector]) -> Bool {
  var is_odd = false
  for i in 1..curve.size {
    (from, to) = (curve[i - 1], curve[i])
    if (from.y > point.y) == (to.y > point.y) { continue }
    if from.x + (to.x - from.x) * (point.y - from.y) / (to.y - from.y) > point.x {
      is_odd = not is_odd
    }
  }

  is_odd
}
