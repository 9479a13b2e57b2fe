// What any detour has to keep clear of, besides the lines: the walls, the spots and the furniture.
// Lengths are in gaps.
import math { tau }
import ./curve
import ./plan { Plan, Spot, tower_radius }
import ./vector { Area, Vector }

// How far a detour keeps from other dominoes and from a tower's rim.
pub const clearance = 2.0

// No detour goes out from a stretch that's within a gap of furniture. This is a little more, since
// an edge is measured only at some points.
pub const furniture_leeway = 1.05

// `corner` is the far one. Only `gap` and `spots` are in the plan's units.
pub data Floor { gap: F64, corner: Vector, spots: List<Spot>, furniture: List<Area> }

pub fn Floor.new(drawn: Plan, gap: F64) -> Floor {
  Floor {
    gap,
    corner: Vector { x: plan.width, y: plan.depth } / gap,
    spots: drawn.spots,
    furniture: drawn.furniture.map(it => Area {
      low: it.low.vector() / gap,
      high: it.high.vector() / gap,
    }),
  }
}

pub fn Floor.middle_of(self, spot: Spot) -> Vector { spot.at.vector() / @gap }

// So many points, evenly spaced round a tower.
pub fn Floor.rim_of(self, tower: Spot, count: Size) -> List<Vector> {
  List.filled_by(count, i => {
    angle = tau * F64(i) / F64(count)
    (tower.at.vector() + Vector { x: angle.cos(), y: angle.sin() } * tower_radius) / @gap
  })
}

// Points all round a rectangle, on its corners and no more than half a gap apart.
pub fn edge_of(piece: Area) -> List<Vector> {
  (low, high) = (piece.low, piece.high)
  corners = [low, Vector { x: high.x, y: low.y }, high, Vector { x: low.x, y: high.y }, low]
  var points = List<Vector>()
  for i in 1..5 {
    steps = (2.0 * corners[i - 1].distance_to(corners[i])).ceil().to_int_clamped(1)
    points.extend(curve.divided(corners[i - 1..i + 1], steps)[1..])
  }

  points
}
