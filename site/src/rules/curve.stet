// Curves, each of which is a list of at least two points that are joined by straight segments.
import ./vector { Vector }

pub fn length(curve: [Vector]) -> F64 {
  var total = 0.0
  for i in 1..curve.size { total += curve[i - 1].distance_to(curve[i]) }

  total
}

// The points that divide a curve into equal steps, including both of its ends.
pub fn divided(curve: [Vector], steps: Int) -> List<Vector> {
  require curve.size >= 2 and steps >= 1
  claim result.size == steps + 1

  step = length(curve) / F64(steps)
  var points: List<Vector> = [curve[0]]
  var segment = 0, passed = 0.0
  for i in 1..steps {
    wanted = step * F64(i)
    var span = curve[segment].distance_to(curve[segment + 1])
    while passed + span < wanted and segment + 2 < curve.size {
      passed += span
      segment += 1
      span = curve[segment].distance_to(curve[segment + 1])
    }

    fraction = if span > 0.0 { (wanted - passed) / span } else { 0.0 }
    points.push(curve[segment].toward(curve[segment + 1], fraction))
  }

  points.push(curve[curve.size - 1])
  points
}

// How many steps of about this length a curve has. There's always a point between its ends.
pub fn step_count(curve: [Vector], step: F64) -> Int {
  max((length(curve) / step).round().to_int() else panic("the curve isn't finite"), 2)
}

pub fn spaced(curve: [Vector], step: F64) -> List<Vector> {
  divided(curve, step_count(curve, step))
}

// Rounds off corners and the shake of a hand. The ends stay where they are.
pub fn smoothed(curve: [Vector], passes: Int) -> List<Vector> {
  var points: List<Vector> = curve
  for _ in 0..passes {
    points = List.filled_by(points.size, i => {
      if i == 0 or i == points.size - 1 { return points[i] }
      (points[i - 1] + points[i] * 2.0 + points[i + 1]) / 4.0
    })
  }

  points
}

// Shifts each point by a share that depends on how far along it is, from 0 to 1.
pub fn pulled(curve: [Vector], shift: Vector, share: fn(F64) -> F64) -> List<Vector> {
  List.filled_by(curve.size, i => curve[i] + shift * share(F64(i) / F64(curve.size - 1)))
}

// The position in the list of the point that's nearest to the target, if it's within reach.
pub fn nearest(points: [Vector], target: Vector, reach: F64) -> Size? {
  var found: Size? = none, least = reach
  for i, point in points {
    if point.distance_to(target) < least { (found, least) = (i, point.distance_to(target)) }
  }

  found
}

// Where two segments cross or touch. Each includes both of its ends, so that a crossing at a
// curve's corner can't slip between two of them.
pub fn crossing(a: Vector, b: Vector, c: Vector, d: Vector) -> Vector? {
  // Most segments are far apart, and this rules them out cheaply.
  if are_apart(a.x, b.x, c.x, d.x) or are_apart(a.y, b.y, c.y, d.y) { return none }
  slant = (b - a).dot((d - c).turned())
  if slant.abs() < 0.000001 { return none }
  along_first = (c - a).dot((d - c).turned()) / slant
  along_second = (c - a).dot((b - a).turned()) / slant
  if 0.0 <= along_first <= 1.0 and 0.0 <= along_second <= 1.0 {
    a.toward(b, along_first)
  } else {
    none
  }
}

// Whether the range from a to b misses the one from c to d.
fn are_apart(a: F64, b: F64, c: F64, d: F64) -> Bool {
  (a < c and a < d and b < c and b < d) or (a > c and a > d and b > c and b > d)
}
