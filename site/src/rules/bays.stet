// Bays, which are the older kind of detour, and the bulges that fill them. finding_bays.stet finds
// them. `points` are always those of the line as it was drawn, and lengths are in gaps.
import math { pi }
import ./curve
import ./piece { turn_radius }
import ./vector { Vector }

// A bulge makes four of the tightest turns, so it takes the place of eight gaps of the line.
pub const bay_width = 8

// Each bulge grows to this height before the next is begun, since a few deep bulges are easier to
// build than many shallow ones.
const full_bulge = 6.0

// A patch of clear floor beside a line, which holds one bulge. It begins at the line's point number
// `first`, and reaches `height` in the direction `out`.
pub data Bay { first: Size, out: Vector, height: F64 }

// How long a line is when every bay is full.
pub fn full_length(points: [Vector], bays: [Bay]) -> F64 {
  curve.length(with_bulges(points, bays, bays.map(bay => bay.height)))
}

// The way that a line goes once its bulges have made it so long. They get longer as the level
// rises, so halving its range finds the one that's wanted.
pub fn path(points: [Vector], bays: [Bay], length: F64) -> List<Vector> {
  var low = 0.0, high = full_bulge * F64(bays.size) + (bays.map(bay => bay.height).max() else 0.0)
  for _ in 0..18 {
    level = (low + high) / 2.0
    tried = with_bulges(points, bays, heights_at(bays, level))
    if curve.length(tried) < length { low = level } else { high = level }
  }

  with_bulges(points, bays, heights_at(bays, high))
}

// The bulges are begun one at a time, from the middle of the line outward, and then deepen
// together.
fn heights_at(bays: [Bay], level: F64) -> List<F64> {
  count = bays.size
  List.filled_by(count, i => {
    turn = if 2 * i < count { count - 1 - 2 * i } else { 2 * i - count }
    begun = (level - full_bulge * F64(turn)).clamp(0.0, full_bulge)
    min(begun + max(level - full_bulge * F64(count), 0.0), bays[i].height)
  })
}

// The line with a bulge of the given height in each bay.
fn with_bulges(points: [Vector], bays: [Bay], heights: [F64]) -> List<Vector> {
  var bulging = List<Vector>(), next = 0
  for i, bay in bays {
    if heights[i] < 0.001 { continue }
    bulging.extend(points[next..bay.first])
    for offset in bulge(heights[i]) {
      bulging.push(point_along(points, F64(bay.first) + offset.x) + bay.out * offset.y)
    }

    next = bay.first + bay_width
  }

  bulging.extend(points[next..])
  bulging
}

fn point_along(points: [Vector], steps: F64) -> Vector {
  before = steps.floor().to_int_clamped(0, points.size - 2)
  points[before].toward(points[before + 1], steps - F64(before))
}

// A bulge, with x along the line and y away from it. It's four equal arcs, and a tall one also has
// two straight sides.
fn bulge(height: F64) -> List<Vector> {
  angle = min(2.0 * (height / (2.0 * turn_radius)).atan(), pi / 2.0)
  radius = turn_radius / angle.sin()
  arc = List.filled_by(7, i => {
    turned = angle * F64(i) / 6.0
    Vector { x: radius * turned.sin(), y: radius * (1.0 - turned.cos()) }
  })

  top = Vector { x: 2.0 * turn_radius, y: height }
  way_out = arc + arc.reversed().map(point => top - point)
  way_out + way_out.reversed().map(point => Vector { x: F64(bay_width) - point.x, y: point.y })
}
