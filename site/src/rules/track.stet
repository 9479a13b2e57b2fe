// Where the dominoes of one line stand, with or without a detour. Lengths here are in gaps, and a
// gap is the distance from one domino to the next.
import math { pi }
import ./curve
import ./network { Count }
import ./vector { Vector }

// A detour is a row of loops. Their turns have a radius of two gaps, which is about as tight as
// real dominoes can go, so each loop takes the place of eight gaps of the line.
pub const turn_radius = 2.0
pub const loop_width = 8

// Each loop grows to this height before the next is begun, since a few deep loops are easier to
// build than many shallow ones.
const full_loop = 6.0

// A patch of clear floor beside a line, which holds one loop. It begins at the line's point number
// `first`, and reaches `height` in the direction `out`.
pub data Bay { first: Size, out: Vector, height: F64 }

// `points` has a spot at each end, and a domino at each point between them.
pub data Track { points: List<Vector>, bays: List<Bay> } where points.size >= 3

pub data Piece { at: Vector, heading: Vector }

pub fn Track.straight_pieces(self) -> Count { @points.size - 2 }

// How many dominoes the longest detour adds.
pub fn Track.room(self) -> Count {
  longest = curve.length(@winding(@bays.map(bay => bay.height)))
  ((longest - @length_for(0)) / @step()).floor().to_int_clamped(0)
}

// The dominoes in order, evenly spaced along the line and a detour that's just long enough.
pub fn Track.pieces(self, detour: Count) -> List<Piece> {
  claim result.size == @straight_pieces() + detour

  path = if detour == 0 { @points } else { @winding(@heights_for(detour)) }
  points = curve.divided(path, @straight_pieces() + detour + 1)
  List.filled_by(points.size - 2, i => Piece {
    at: points[i + 1],
    heading: (points[i + 2] - points[i]).unit(),
  })
}

// A line has a whole number of steps, so each is only close to one gap. If they seem shorter than
// that explains, the line doubles back between two points, and its detour shouldn't be set so
// tight.
fn Track.step(self) -> F64 {
  steps = F64(@points.size - 1)
  max(curve.length(@points), steps - 0.5) / steps
}

fn Track.length_for(self, detour: Count) -> F64 { F64(@points.size - 1 + detour) * @step() }

// The loops get longer as the level rises, so halving its range finds the one that's wanted.
fn Track.heights_for(self, detour: Count) -> List<F64> {
  wanted = @length_for(detour)
  var low = 0.0, high = full_loop * F64(@bays.size) + (@bays.map(bay => bay.height).max() else 0.0)
  for _ in 0..18 {
    level = (low + high) / 2.0
    if curve.length(@winding(@heights_at(level))) < wanted { low = level } else { high = level }
  }

  @heights_at(high)
}

// The loops are begun one at a time, from the middle of the line outward, and then deepen together.
fn Track.heights_at(self, level: F64) -> List<F64> {
  count = @bays.size
  List.filled_by(count, i => {
    turn = if 2 * i < count { count - 1 - 2 * i } else { 2 * i - count }
    begun = (level - full_loop * F64(turn)).clamp(0.0, full_loop)
    min(begun + max(level - full_loop * F64(count), 0.0), @bays[i].height)
  })
}

// The line with a loop of the given height in each bay.
fn Track.winding(self, heights: [F64]) -> List<Vector> {
  var path = List<Vector>(), next = 0
  for i, bay in @bays {
    if heights[i] < 0.001 { continue }
    path.extend(@points[next..bay.first])
    for offset in loop_outline(heights[i]) {
      path.push(@point_along(F64(bay.first) + offset.x) + bay.out * offset.y)
    }

    next = bay.first + loop_width
  }

  path.extend(@points[next..])
  path
}

fn Track.point_along(self, steps: F64) -> Vector {
  before = steps.floor().to_int_clamped(0, @points.size - 2)
  @points[before].toward(@points[before + 1], steps - F64(before))
}

// A loop, with x along the line and y away from it. It's four equal arcs, and a tall one also has
// two straight sides.
fn loop_outline(height: F64) -> List<Vector> {
  angle = min(2.0 * (height / (2.0 * turn_radius)).atan(), pi / 2.0)
  radius = turn_radius / angle.sin()
  arc = List.filled_by(7, i => {
    turned = angle * F64(i) / 6.0
    Vector { x: radius * turned.sin(), y: radius * (1.0 - turned.cos()) }
  })

  top = Vector { x: 2.0 * turn_radius, y: height }
  way_out = arc + arc.reversed().map(point => top - point)
  way_out + way_out.reversed().map(point => Vector { x: F64(loop_width) - point.x, y: point.y })
}
