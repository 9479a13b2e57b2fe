// Branches, which are the usual kind of detour. Each is a loop that goes out from the line or from
// an earlier branch. winding.stet finds them. Lengths are in gaps.
import ./loops { Loop, Tower }
import ./network { Count }
import ./piece { Piece, turned_round }
import ./vector { Vector }

// A loop that goes out from a trail, in place of its points from `first` to `last`. Trail 0 is the
// track's first, and each branch's own outline is the next trail. With n dominoes
// added, up to `pieces`, the loop's length is `replaces` + n.
pub data Branch {
  trail: Size,
  first: Size,
  last: Size,
  shape: Loop,
  replaces: F64,
  pieces: Count = 0,
  tower: Tower? = none,  // The one that a swing ends at.
}

// A swing to a tower at the line's head is shaped from `last` back to `first`.
pub fn Branch.is_backward(self) -> Bool { @first == 0 }

pub fn Branch.reach_for(self, pieces: Int) -> F64 { @shape.reach_for(@replaces + F64(pieces)) }

// How many dominoes the branch would add at some reach.
pub fn Branch.pieces_at(self, reach: F64) -> Count {
  if reach <= @shape.lowest() { return 0 }
  (@shape.length(reach) - @replaces).floor().to_int_clamped(0)
}

pub fn Branch.outline(self, pieces: Int) -> List<Piece> {
  outline = @shape.outline(@reach_for(pieces))
  if @is_backward() { turned_round(outline) } else { outline }
}

pub fn Branch.overlaps(self, other: Branch) -> Bool {
  @trail == other.trail and @first < other.last and other.first < @last
}

// The way that a line goes once its branches, each in turn, have added so many dominoes in all.
pub fn path(take first_trail: List<Vector>, branches: [Branch], pieces: Int) -> List<Vector> {
  var trails: List<List<Vector>> = [first_trail], left = pieces
  for branch in branches {
    if left <= 0 { break }
    trails.push(branch.outline(min(left, branch.pieces)).map(it => it.at))
    left -= branch.pieces
  }

  // Going backward, a trail is whole before it's put in, and no stretch has moved before its turn.
  used = List.filled_by(trails.size - 1, i => i)
  for i in used.sorted_by(i => (-branches[i].trail, -branches[i].first)) {
    Branch { trail, first, last, .. } = branches[i]
    trails[trail] = trails[trail][..first] + trails[i + 1] + trails[trail][last + 1..]
  }

  trails[0]
}
