// Where the dominoes of one line stand, with or without a detour. Lengths here are in gaps, and a
// gap is the distance from one domino to the next.
import math { pi }
import ./curve
import ./loops { Loop, Piece, Tower, turn_radius }
import ./network { Count }
import ./vector { Vector }

// A loop in a bay makes four of the tightest turns, so it takes the place of eight gaps of the
// line.
pub const loop_width = 8

// Each loop grows to this height before the next is begun, since a few deep loops are easier to
// build than many shallow ones.
const full_loop = 6.0

// A patch of clear floor beside a line, which holds one loop. It begins at the line's point number
// `first`, and reaches `height` in the direction `out`.
pub data Bay { first: Size, out: Vector, height: F64 }

// A loop that goes out from a trail, in place of its points from `first` to `last`. Trail 0 is the
// line with its bays filled, and each branch's own outline is the next trail. With n dominoes
// added, up to `pieces`, the loop's length is `replaces` + n.
pub data Branch {
  trail: Size,
  first: Size,
  last: Size,
  shape: Loop,
  replaces: F64,
  pieces: Count = 0,
  tower: Tower? = none,  // The one that a swing ends at.
}

// A swing to a tower at the line's head is shaped from `last` back to `first`.
pub fn Branch.is_backward(self) -> Bool { @first == 0 }

pub fn Branch.reach_for(self, pieces: Int) -> F64 { @shape.reach_for(@replaces + F64(pieces)) }

// How many dominoes the branch would add at some reach.
pub fn Branch.pieces_at(self, reach: F64) -> Count {
  if reach <= @shape.lowest() { return 0 }
  (@shape.length(reach) - @replaces).floor().to_int_clamped(0)
}

pub fn Branch.outline(self, pieces: Int) -> List<Piece> {
  outline = @shape.outline(@reach_for(pieces))
  if @is_backward() { loops.turned_round(outline) } else { outline }
}

pub fn Branch.overlaps(self, other: Branch) -> Bool {
  @trail == other.trail and @first < other.last and other.first < @last
}

// `points` has a spot at each end, and a domino at each point between them. A detour fills the
// bays, and then each of the branches in turn.
pub data Track { points: List<Vector>, bays: List<Bay> = [], branches: List<Branch> = [] }
  where points.size >= 3

pub fn Track.straight_pieces(self) -> Count { @points.size - 2 }

// How many dominoes the longest detour adds.
pub fn Track.room(self) -> Count { @room_in_bays() + @branches.sum(branch => branch.pieces) }

fn Track.room_in_bays(self) -> Count {
  if @bays.is_empty() { return 0 }
  longest = curve.length(@winding(@bays.map(bay => bay.height)))
  ((longest - @length_for(0)) / @step()).floor().to_int_clamped(0)
}

// The dominoes in order, evenly spaced along the line and a detour that's just long enough.
pub fn Track.pieces(self, detour: Count) -> List<Piece> {
  claim result.size == @straight_pieces() + detour

  points = curve.divided(@path(detour), @straight_pieces() + detour + 1)
  List.filled_by(points.size - 2, i => Piece {
    at: points[i + 1],
    heading: (points[i + 2] - points[i]).unit(),
  })
}

fn Track.path(self, detour: Count) -> List<Vector> {
  if detour == 0 { return @points }
  var left: Int = detour - @room_in_bays()
  if left <= 0 { return @winding(@heights_for(detour)) }
  var trails: List<List<Vector>> = [@first_trail()]
  for branch in @branches {
    if left <= 0 { break }
    trails.push(branch.outline(min(left, branch.pieces)).map(piece => piece.at))
    left -= branch.pieces
  }

  // Going backward, a trail is whole before it's put in, and no stretch has moved before its turn.
  used = List.filled_by(trails.size - 1, i => i)
  for i in used.sorted_by(i => (-@branches[i].trail, -@branches[i].first)) {
    Branch { trail, first, last, .. } = @branches[i]
    trails[trail] = trails[trail][..first] + trails[i + 1] + trails[trail][last + 1..]
  }

  trails[0]
}

pub fn Track.first_trail(self) -> List<Vector> {
  room = @room_in_bays()
  if room == 0 { @points } else { curve.spaced(@winding(@heights_for(room)), 0.5) }
}

// How much the first trail is short of what its dominoes need. The first branch makes that up.
pub fn Track.shortfall(self) -> F64 { @length_for(@room_in_bays()) - curve.length(@first_trail()) }

// A line has a whole number of steps, so each is only close to one gap. If they seem shorter than
// that explains, the line doubles back between two points, and its detour shouldn't be set so
// tight.
fn Track.step(self) -> F64 {
  steps = F64(@points.size - 1)
  max(curve.length(@points), steps - 0.5) / steps
}

fn Track.length_for(self, detour: Count) -> F64 { F64(@points.size - 1 + detour) * @step() }

// The loops get longer as the level rises, so halving its range finds the one that's wanted.
fn Track.heights_for(self, detour: Count) -> List<F64> {
  wanted = @length_for(detour)
  var low = 0.0, high = full_loop * F64(@bays.size) + (@bays.map(bay => bay.height).max() else 0.0)
  for _ in 0..18 {
    level = (low + high) / 2.0
    if curve.length(@winding(@heights_at(level))) < wanted { low = level } else { high = level }
  }

  @heights_at(high)
}

// The loops are begun one at a time, from the middle of the line outward, and then deepen together.
fn Track.heights_at(self, level: F64) -> List<F64> {
  count = @bays.size
  List.filled_by(count, i => {
    turn = if 2 * i < count { count - 1 - 2 * i } else { 2 * i - count }
    begun = (level - full_loop * F64(turn)).clamp(0.0, full_loop)
    min(begun + max(level - full_loop * F64(count), 0.0), @bays[i].height)
  })
}

// The line with a loop of the given height in each bay.
fn Track.winding(self, heights: [F64]) -> List<Vector> {
  var path = List<Vector>(), next = 0
  for i, bay in @bays {
    if heights[i] < 0.001 { continue }
    path.extend(@points[next..bay.first])
    for offset in loop_outline(heights[i]) {
      path.push(@point_along(F64(bay.first) + offset.x) + bay.out * offset.y)
    }

    next = bay.first + loop_width
  }

  path.extend(@points[next..])
  path
}

fn Track.point_along(self, steps: F64) -> Vector {
  before = steps.floor().to_int_clamped(0, @points.size - 2)
  @points[before].toward(@points[before + 1], steps - F64(before))
}

// A loop, with x along the line and y away from it. It's four equal arcs, and a tall one also has
// two straight sides.
fn loop_outline(height: F64) -> List<Vector> {
  angle = min(2.0 * (height / (2.0 * turn_radius)).atan(), pi / 2.0)
  radius = turn_radius / angle.sin()
  arc = List.filled_by(7, i => {
    turned = angle * F64(i) / 6.0
    Vector { x: radius * turned.sin(), y: radius * (1.0 - turned.cos()) }
  })

  top = Vector { x: 2.0 * turn_radius, y: height }
  way_out = arc + arc.reversed().map(point => top - point)
  way_out + way_out.reversed().map(point => Vector { x: F64(loop_width) - point.x, y: point.y })
}
