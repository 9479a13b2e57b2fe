// Where the dominoes of one line stand, with or without a detour. Lengths here are in gaps, and a
// gap is the distance from one domino to the next.
//
// There are two kinds of detour, and neither kind's files use the other's.
// - Branches are the usual kind. They're loops, which go out from the line and from each other over
//   any clear floor. See branches.stet, loops.stet, ground.stet and winding.stet.
// - Bays came first. They're a row of small patches beside the line, with a bulge in each. See
//   bays.stet and finding_bays.stet.
//
// Branches nearly always hold more, but on a crowded floor they may not. A saved run has only the
// length of each detour, which may be all that its bays held. So every line is guaranteed the room
// of its bays, and sharing.stet leaves it those if branches can't match them. Most tracks have
// none.
import ./bays { Bay }
import ./branches { Branch }
import ./curve
import ./network { Count }
import ./piece { Piece }
import ./vector { Vector }

// `points` has a spot at each end, and a domino at each point between them. A detour fills the
// bays, and then each of the branches in turn.
pub data Track { points: List<Vector>, bays: List<Bay> = [], branches: List<Branch> = [] }
  where points.size >= 3

pub fn Track.straight_pieces(self) -> Count { @points.size - 2 }

// How many dominoes the longest detour adds.
pub fn Track.room(self) -> Count { @room_in_bays() + @branches.sum(branch => branch.pieces) }

fn Track.room_in_bays(self) -> Count {
  if @bays.is_empty() { return 0 }
  longest = bays.full_length(@points, @bays)
  ((longest - @length_for(0)) / @step()).floor().to_int_clamped(0)
}

// The dominoes in order, evenly spaced along the line and a detour that's just long enough.
pub fn Track.pieces(self, detour: Count) -> List<Piece> {
  claim result.size == @straight_pieces() + detour

  points = curve.divided(@path(detour), @straight_pieces() + detour + 1)
  List.filled_by(points.size - 2, i => Piece {
    at: points[i + 1],
    heading: (points[i + 2] - points[i]).unit(),
  })
}

fn Track.path(self, detour: Count) -> List<Vector> {
  if detour == 0 { return @points }
  in_bays = @room_in_bays()
  if detour <= in_bays { return bays.path(@points, @bays, @length_for(detour)) }
  branches.path(@first_trail(), @branches, detour - in_bays)
}

// What the first branches go out from, which is the line with any bays filled.
pub fn Track.first_trail(self) -> List<Vector> {
  room = @room_in_bays()
  if room == 0 {
    @points
  } else {
    curve.spaced(bays.path(@points, @bays, @length_for(room)), 0.5)
  }
}

// How much the first trail is short of what its dominoes need. The first branch makes that up.
pub fn Track.shortfall(self) -> F64 { @length_for(@room_in_bays()) - curve.length(@first_trail()) }

// A line has a whole number of steps, so each is only close to one gap. If they seem shorter than
// that explains, the line doubles back between two points, and its detour shouldn't be set so
// tight.
fn Track.step(self) -> F64 {
  steps = F64(@points.size - 1)
  max(curve.length(@points), steps - 0.5) / steps
}

fn Track.length_for(self, detour: Count) -> F64 { F64(@points.size - 1 + detour) * @step() }
