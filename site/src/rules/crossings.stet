// Finds the places where a line runs over another line or over a spot, without being joined there.
import ./curve
import ./network { Count }
import ./plan { Plan, Spot, tower_radius }
import ./vector { Vector }

// Crossings that are close together share a mark, which has all their places and lines' numbers.
pub data Crossing { at: Vector, places: List<Vector>, lines: List<Count> }

pub fn of(drawn: Plan) -> List<Crossing> {
  curves = drawn.lines.map(line => drawn.curve_of(line))
  var found = List<Crossing>()

  // Each end of a line is meant to touch a spot, and on any other visit the line runs over it.
  for index, spot in drawn.spots {
    var touching = List<Count>(), is_run_over = false
    for i, line in drawn.lines {
      count = visits(curves[i], spot)
      if count > 0 { touching.push(line.number) }
      if count > [line.from, line.to].count(end => end == index) { is_run_over = true }
    }

    if is_run_over { mark(edit found, spot.at.vector(), touching) }
  }

  for one in 0..curves.size {
    for other in one..curves.size {
      for at in crossing_points(curves[one], curves[other], one == other) {
        // What happens on a spot has been judged above.
        if drawn.spots.any(spot => spot.at.vector().distance_to(at) < radius(spot)) { continue }
        mark(edit found, at, [drawn.lines[one].number, drawn.lines[other].number])
      }
    }
  }

  found
}

// How much of the floor a spot takes up.
fn radius(spot: Spot) -> F64 {
  if spot.role == :tower { tower_radius } else { 30.0 }
}

// How many separate times a curve comes onto a spot.
fn visits(points: [Vector], spot: Spot) -> Int {
  var count = 0, was_on = false
  for i in 1..points.size {
    is_on = spot.at.vector().distance_to_segment(points[i - 1], points[i]) < radius(spot)
    if is_on and not was_on { count += 1 }
    was_on = is_on
  }

  count
}

fn crossing_points(one: [Vector], other: [Vector], is_same_line: Bool) -> List<Vector> {
  var points = List<Vector>()
  for i in 1..one.size {
    // A segment always touches the next one along its own line.
    first = if is_same_line { i + 2 } else { 1 }
    for j in first..other.size {
      if curve.crossing(one[i - 1], one[i], other[j - 1], other[j]) is some(at) { points.push(at) }
    }
  }

  points
}

fn mark(edit found: List<Crossing>, at: Vector, lines: [Count]) {
  shared = curve.nearest(found.map(known => known.at), at, plan.spot_reach) else found.size
  if shared == found.size { found.push(Crossing { at, places: [], lines: [] }) }
  found[shared].places.push(at)
  for line in lines {
    if not found[shared].lines.has(line) { found[shared].lines.push(line) }
  }
}
