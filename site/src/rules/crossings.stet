// Finds the places where lines were drawn across each other, without a joint.
import ./curve
import ./network { Count }
import ./plan { Plan }
import ./vector { Vector }

// The two numbers are the same for a line that crosses itself.
pub data Crossing { at: Vector, one: Count, other: Count }

data Segment { line: Count, start: Vector, end: Vector }

pub fn of(drawn: Plan) -> List<Crossing> {
  var segments = List<Segment>()
  for line in drawn.lines {
    points = curve.spaced(drawn.curve_of(line), 40.0)
    for i in 1..points.size {
      segments.push(Segment { line: line.number, start: points[i - 1], end: points[i] })
    }
  }

  var found = List<Crossing>()
  for i, a in segments {
    for b in segments[min(i + 2, segments.size)..] {
      at = curve.crossing(a.start, a.end, b.start, b.end) else continue

      // Lines are meant to touch at a spot, and two that run together only need one mark.
      is_new = found.all(known => known.at.distance_to(at) > plan.spot_reach)
      if is_new and drawn.spot_near(at, 30.0) is none {
        found.push(Crossing { at, one: min(a.line, b.line), other: max(a.line, b.line) })
      }
    }
  }

  found
}
